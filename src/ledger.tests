import ./invoice { Item }
import ./samples { item }

// Biscuit's policy starts on 2026-03-01. It has a deductible of 250 and repays 80%, with limits of
// 3,000 for injuries, 150 for routine care and 5,000 overall.
fn settled(items: [Item]) -> List<Portions> {
  var ledger = Ledger.new(samples.biscuit().policy)
  for at, each_item in items {
    ledger.settle(Line { number: at + 1, item: each_item }, discount: 0)
  }

  ledger.settlements.map(settlement => settlement.portions)
}

test "the deductible is shared among lines, and taken once" {
  portions = settled([
    item("2026-06-01", :injury, 100),
    item("2026-06-01", :food, 100),
    item("2026-07-01", :illness, 200),
    item("2026-08-01", :injury, 100),
  ])
  expect portions.map(line => line.deductible) == [100, 0, 150, 0]
  expect portions.map(line => line.paid) == [0, 0, 40, 80]
}

test "the treatment date chooses the year, whatever order the lines come in" {
  portions = settled([
    item("2027-03-01", :injury, 300),
    item("2027-02-28", :injury, 300),
    item("2027-03-02", :injury, 300),
    item("2026-06-01", :injury, 300),
  ])
  expect portions.map(line => line.deductible) == [250, 250, 0, 0]
}

test "limits run out, and come back at renewal" {
  portions = settled([
    item("2026-06-01", :injury, 5250),
    item("2026-06-02", :routine, 100),
    item("2026-06-03", :routine, 100),
    item("2026-06-04", :illness, 5000),
    item("2027-06-01", :routine, 350),
  ])
  expect portions.map(line => line.paid) == [3000, 80, 70, 1850, 80]
  expect portions.map(line => line.over_category) == [1000, 0, 10, 0, 0]
  expect portions.map(line => line.over_overall) == [0, 0, 0, 2150, 0]
}

test "a discount comes off before exclusions and the deductible" {
  var ledger = Ledger.new(samples.biscuit().policy)
  for at, category in [Category.food, :injury, :injury] {
    ledger.settle(Line { number: at + 1, item: item("2026-06-01", category, 200) }, discount: 20)
  }

  expect ledger.settlements.map(settlement => settlement.portions) == [
    Portions { discount: 20, excluded: 180 },
    Portions { discount: 20, deductible: 180 },
    Portions { discount: 20, deductible: 70, owner_share: 22, paid: 88 },
  ]
}
