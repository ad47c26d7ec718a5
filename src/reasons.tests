import ./category { Category }
import ./invoice { Invoice }
import ./samples { invoice_of, item }
import ./worksheet { Worksheet }

// The reasons for the first line of the last of these invoices, under Biscuit's policy.
fn reasons_after(invoices: List<Invoice>) -> List<Text> {
  statement = Statement.of(Worksheet { ..samples.biscuit(), invoices }, invoices.size - 1)
  of(statement, statement.settlements()[0]).map(reason => "{reason.amount} {reason.why}")
}

// The reasons for the last of these lines. Each has its own invoice, so they're settled in order.
fn explained(items: [Item]) -> List<Text> { reasons_after(items.map(only => invoice_of([only]))) }

test "each exclusion has its own words" {
  expect explained([item("2026-02-01", :injury, 10)])
    == ["10.00 This was before the policy started on 2026-03-01."]
  expect explained([Item { ..item("2026-06-01", :injury, 10), is_preexisting: true }])
    == ["10.00 The policy excludes pre-existing conditions."]
  expect explained([item("2026-06-01", none, 10)]) == ["10.00 This line hasn't been reviewed yet."]
  expect explained([item("2026-06-01", :food, 10)]) == ["10.00 The policy doesn't cover food."]
  expect explained([item("2026-03-14", :illness, 10)])
    == ["10.00 This was day 14 of the 14-day waiting period for illness care."]
  expect explained([item("2026-03-01", :dental, 10)])
    == ["10.00 This was day 1 of the 180-day waiting period for dental care."]
}

test "a line can lose something at every step" {
  expect explained([item("2026-06-01", :illness, 100), item("2026-06-01", :routine, 400)]) == [
    "150.00 $150.00 of the $250.00 for the year was still due.",
    "50.00 The policy repays 80% of $250.00, which is $200.00.",
    "50.00 $150.00 was left of the $150.00 yearly limit for routine care.",
  ]
}

test "a limit that's used up says so" {
  expect explained([item("2026-06-01", :illness, 9000), item("2026-06-01", :injury, 10)]) == [
    "2.00 The policy repays 80% of $10.00, which is $8.00.",
    "8.00 The $5,000.00 yearly limit for all claims was already used up.",
  ]
}

test "when both limits hold money back, each says what was left of it" {
  expect explained([item("2026-06-01", :illness, 6450), item("2026-06-01", :routine, 400)]) == [
    "80.00 The policy repays 80% of $400.00, which is $320.00.",
    "170.00 $150.00 was left of the $150.00 yearly limit for routine care.",
    "110.00 $40.00 was left of the $5,000.00 yearly limit for all claims.",
  ]
}

test "a free line needs no reason" { expect explained([item("2026-06-01", :food, 0)]).is_empty() }

test "a line's discount is its first reason, and names the whole invoice's" {
  (category, next) = each(
    (Category.food, "45.00 The policy doesn't cover food."),
    (Category.injury, "45.00 $250.00 of the $250.00 for the year was still due."),
  )

  var bill = invoice_of([item("2026-06-01", category, 50), item("2026-06-02", :food, 150)])
  bill.set_discount(20)
  expect reasons_after([bill]) == ["5.00 This is part of the $20.00 discount.", next]
}
