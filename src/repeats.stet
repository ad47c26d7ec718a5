// Guesses which of an invoice's lines have already been paid on another invoice.
import ./invoice { Item }
import ./worksheet { Worksheet }

// How many lines are possible repeats, and the position and title of the earliest invoice that they
// match.
pub data Repeats { count: Size, earliest: Size, title: Text }

// All that decides whether two lines match.
fn key(item: Item) -> (Int, Int) { (item.treated.day_number(), item.charge.units) }

pub fn find(sheet: Worksheet, shown: Size) -> Repeats? {
  require shown < sheet.invoices.size

  var first_paid_on = Map<(Int, Int), Size>()
  for at, bill in reverse sheet.invoices {
    if at == shown or not sheet.is_paid(at) { continue }
    for line in bill.lines {
      if line.item.charge > 0 { first_paid_on[key(line.item)] = at }
    }
  }

  matches = sheet.invoices[shown].lines.filter_map(line => first_paid_on.get(key(line.item)))
  earliest = try matches.min()
  Repeats { count: matches.size, earliest, title: sheet.invoices[earliest].title }
}
