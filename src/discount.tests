import ./invoice { Item }
import ./model { World }
import ./money { Usd, max_amount }
import ./samples { invoice_of, item }
import ./statement

// The lines' discounts, in the order that the items were added.
fn discounts_for(discount: Amount, items: [Item]) -> List<Amount> {
  var bill = invoice_of(items)
  bill.set_discount(discount)
  spread(bill).sorted_by(each_one => each_one.line.number).map(each_one => each_one.discount)
}

fn injuries(charges: [Amount]) -> List<Item> {
  charges.map(charge => item("2026-06-01", :injury, charge))
}

test "the odd cents go to the lines that rounding took the most from" {
  expect discounts_for(0.1, injuries([4, 2, 1])) == [0.06, 0.03, 0.01]
  expect discounts_for(0.02, injuries([0.01, 0, 0.01, 0.01])) == [0.01, 0, 0.01, 0]
}

test "free lines need no discount to share" { expect discounts_for(0, injuries([0, 0])) == [0, 0] }

test "the largest discount is spread over the largest charges" {
  expect discounts_for(max_amount, injuries([max_amount, max_amount]))
    == [500_000_000, 499_999_999.99]
}

test "a tie for a cent doesn't go by the order of typing" {
  loser = item("2026-06-02", :illness, 10)
  winner = each(item("2026-06-01", :illness, 10), item("2026-06-02", :injury, 10), Item {
    ..loser,
    is_preexisting: true,
  })

  expect discounts_for(0.01, [winner, loser]) == [0.01, 0]
  expect discounts_for(0.01, [loser, winner]) == [0, 0.01]
}

test "typing the lines backward changes no payment" (world: World) {
  backward = World { ..world, bills: world.bills.map(bill => bill.reversed()) }
  expect statement.payments(backward.sheet()) == statement.payments(world.sheet())
}
