import ./invoice { Item, Split }
import ./model { World }
import ./samples { invoice_of, item }

fn sheet_of(take invoices: List<Invoice>) -> Worksheet {
  Worksheet { ..samples.biscuit(), invoices }
}

test "within an invoice, the earliest treatment bears the deductible" {
  bill = invoice_of([item("2026-06-02", :injury, 300), item("2026-06-01", :illness, 300)])
  statement = Statement.of(sheet_of([bill]), 0)
  expect bill.lines.map(line => statement.settlement(line).portions.deductible) == [0, 250]
}

test "a late invoice for an earlier visit doesn't take the deductible again" {
  sheet = sheet_of([
    invoice_of([item("2026-09-01", :injury, 300)]),
    invoice_of([item("2026-06-01", :injury, 300)]),
  ])
  expect Statement.of(sheet, 0).paid() == 40 and Statement.of(sheet, 1).paid() == 240
}

test "the order of typing doesn't matter, even where a limit would swallow the deductible" {
  routine = item("2026-06-01", :routine, 600)
  injury = item("2026-06-01", :injury, 400)
  expect Statement.of(sheet_of([invoice_of([routine, injury])]), 0).paid() == 270
  expect Statement.of(sheet_of([invoice_of([injury, routine])]), 0).paid() == 270
}

test "on separate invoices, the order of entry can change what the year pays in all" {
  routine = invoice_of([item("2026-06-01", :routine, 600)])
  injury = invoice_of([item("2026-07-01", :injury, 400)])
  expect payments(sheet_of([routine, injury])) == [150, 320]
  expect payments(sheet_of([injury, routine])) == [120, 150]
}

test "a split can move the payment by two cents, as the deductible shifts to other lines" {
  charges: [Usd; 3] = [83.59, 73.73, 74.84]
  bill = invoice_of(charges.map(charge => item("2026-06-01", :injury, charge)))
  var sheet = sheet_of([bill])
  sheet.policy.deductible = 100
  before = Statement.of(sheet, 0).paid()
  split = Split { amount: 34.77, new_description: "Part", rest_description: "Rest" }
  sheet.invoices[0].split_line(0, split, reserved: Set())

  expect before == 105.72 and Statement.of(sheet, 0).paid() == 105.74
}

test "an empty invoice pays nothing" {
  expect Statement.of(sheet_of([invoice_of([])]), 0).paid() == 0
}

test "payments agree with a plain model" (world: World) {
  sheet = world.sheet()
  expected = world.settled().map(rows => Usd.units(rows.sum(row => row.paid)))
  expect payments(sheet) == expected
  for at, paid in expected {
    statement = Statement.of(sheet, at)
    expect statement.paid() == paid
    expect statement.charged() == sheet.invoices[at].lines.sum(line => line.item.charge)
    expect statement.paid() + statement.unpaid() == statement.charged()
  }
}
