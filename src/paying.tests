import ./invoice { Invoice }
import ./model { Row, Terms, World }
import ./samples { add_item, item, reviewed, slip }

fn pay(take sheet: Worksheet, at: Size) -> Worksheet {
  carry_out(edit sheet, :pay(at, slip()))
  sheet
}

test "a draft only stops a payment that would pay or correct it" {
  expect quote(samples.biscuit(), 1) fails :draft("Maple Vet 1187", 1)
  expect quote(samples.biscuit(), 0).sent == 0

  // This line makes the paid invoice a draft, but doesn't change what it pays.
  var sheet = pay(reviewed(), 1)
  add_item(edit sheet.invoices[1], item("2026-06-12", none, 65))
  expect quote(sheet, 0).parts.size == 1
  sheet.invoices[1].remove_line(0)
  expect quote(sheet, each(0, 1)) fails :draft("Maple Vet 1187", 1)
}

test "an empty invoice can't be paid, but can be corrected" {
  var sheet = pay(reviewed(), 1)
  sheet.invoices.push(Invoice.new("Empty"))
  for _ in 0..5 { sheet.invoices[1].remove_line(0) }
  expect quote(sheet, 2) fails :empty
  expect quote(sheet, 1).carried == 494.4
}

test "an overpayment is carried into a later year" {
  var sheet = pay(reviewed(), 1)
  sheet.invoices[0].remove_line(1)
  sheet = pay(sheet, 1)
  sheet.invoices.push(Invoice.new("Next year"))
  add_item(edit sheet.invoices[2], item("2027-03-01", :injury, 350))
  expect quote(sheet, 2).withheld() == 72 and quote(sheet, 2).sent == 8
}

// Only what the plain model can follow. New terms are its way to make a paid invoice change.
type ModelStep = pay(u8) | set_terms(Terms)
type ModelSteps = List<ModelStep> where it.size <= 12

fn total(rows: [Row]) -> Int { rows.sum(row => row.paid) }

fn needs_class(row: Row) -> Bool {
  row.line.category is none and row.line.year() > 0 and not row.line.is_preexisting()
}

test "payments and refusals agree with a plain model" (start: World, steps: ModelSteps) {
  var world = copy start
  if each(false, true) {  // Otherwise most invoices would be drafts.
    for edit bill in world.bills { bill.retain(line => line.category is not none) }
  }

  var sheet = world.sheet(), recorded = Map<Int, Int>(), net_sent = 0
  for step in steps {
    shown = match step {
      :pay(choice) => choice % world.bills.size
      :set_terms(terms) => {
        world.terms = terms
        sheet.policy = world.sheet().policy
        continue
      }
    }

    rows = world.settled()
    own: List<Int> = if recorded.has(shown) { [] } else { [shown] }
    due = own + recorded.keys().sorted().filter(at => recorded[at] != total(rows[at]))
    if own.any(at => rows[at].is_empty()) {
      expect quote(sheet, shown) fails :empty
    } else if due.is_empty() {
      expect quote(sheet, shown) fails :nothing_due
    } else if due.any(at => rows[..at + 1].any(bill => bill.any(row => needs_class(row)))) {
      expect quote(sheet, shown) fails :draft(_, _)
    } else {
      expect quote(sheet, shown).parts.map(part => part.lines.map(line => line.paid.units))
        == due.map(at => rows[at].map(row => row.paid))

      sheet = pay(sheet, shown)
      for at in due { recorded[at] = total(rows[at]) }
      owed = recorded.keys().sum(at => total(rows[at]))
      net_sent = max(net_sent, owed)
      expect sheet.account.net_sent().units == net_sent
      expect sheet.account.carried().units == net_sent - owed
    }
  }
}
