// Guesses which of an invoice's lines have already been paid on another invoice.
import ./invoice { Item }
import ./worksheet { Worksheet }

// How many lines are possible repeats, and the position and title of the earliest invoice that they
// match.
pub data Repeats { count: Size, earliest: Size, title: Text }

// A treatment's day and its charge in cents, which are all that decides whether two lines match.
type Key = (Int, Int)

fn key(item: Item) -> Key {
  claim result.0 == item.treated.day_number() and result.1 == item.charge.units

  (item.treated.day_number(), item.charge.units)
}

// Whether the invoice at `at` makes such a line of the shown one a possible repeat.
spec fn has_paid(sheet: Worksheet, at: Size, shown: Size, wanted: Key) -> Bool {
  at < sheet.invoices.size
    and at != shown
    and sheet.is_paid(at)
    and any line in sheet.invoices[at].lines { line.item.charge > 0 and key(line.item) == wanted }
}

spec fn is_repeat(sheet: Worksheet, shown: Size, item: Item) -> Bool {
  any at in 0..sheet.invoices.size { has_paid(sheet, at, shown, key(item)) }
}

pub fn find(sheet: Worksheet, shown: Size) -> Repeats? {
  require shown < sheet.invoices.size
  spec lines = sheet.invoices[shown].lines
  claim (result?.count else 0) == lines.count(line => is_repeat(sheet, shown, line.item))
  claim if result is some(found) {
    found.title == sheet.invoices[found.earliest].title
      and any line in lines { has_paid(sheet, found.earliest, shown, key(line.item)) }
      and every at in 0..found.earliest {
        every line in lines { not has_paid(sheet, at, shown, key(line.item)) }
      }
  }

  first_paid_on = paid_elsewhere(sheet, shown)
  matches = sheet.invoices[shown].lines.filter_map(line => first_paid_on.get(key(line.item)))
  prove matches.size == lines.count(line => first_paid_on.has(key(line.item)))
  proof count_same(
    lines,
    line => first_paid_on.has(key(line.item)),
    line => is_repeat(sheet, shown, line.item),
  )

  earliest = try matches.min()
  Repeats { count: matches.size, earliest, title: sheet.invoices[earliest].title }
}

// The other invoices' paid lines, each with the earliest invoice that has one like it.
fn paid_elsewhere(sheet: Worksheet, shown: Size) -> Map<Key, Size> {
  claim every wanted, at in result { has_paid(sheet, at, shown, wanted) }
  claim every wanted: Key {
    every at in 0..sheet.invoices.size {
      if has_paid(sheet, at, shown, wanted) { result.get(wanted) is some(first) and first <= at }
    }
  }

  // It goes backward, so that an earlier invoice replaces a later one.
  var first_paid_on = Map<Key, Size>()
  for at, bill in reverse sheet.invoices {
    invariant every wanted, first in first_paid_on { has_paid(sheet, first, shown, wanted) }

    if at == shown or not sheet.is_paid(at) { continue }
    for done, line in bill.lines {
      invariant every wanted, first in first_paid_on { has_paid(sheet, first, shown, wanted) }
      invariant every wanted: Key {
        every later in at + 1..sheet.invoices.size {
          if has_paid(sheet, later, shown, wanted) {
            first_paid_on.get(wanted) is some(first) and first <= later
          }
        }
      }

      invariant every earlier in bill.lines[..done] {
        if earlier.item.charge > 0 { first_paid_on.get(key(earlier.item)) == at }
      }

      if line.item.charge > 0 { first_paid_on[key(line.item)] = at }
    }
  }

  first_paid_on
}
