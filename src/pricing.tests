const unlimited = Allowance { deductible: 0, category: none, overall: none }

test "the deductible, the percentage and the two limits apply in that order" {
  portions = price(1000, 80, Allowance { deductible: 250, category: 500, overall: 420 })
  expect portions == Portions {
    deductible: 250,
    owner_share: 150,
    over_category: 100,
    over_overall: 80,
    paid: 420,
  }

  expect portions.covered() == 1000 and portions.after_deductible() == 750
  expect portions.after_percent() == 600 and portions.unpaid() == 580
}

test "a small charge all goes to the deductible" {
  expect price(40, 80, Allowance { ..unlimited, deductible: 250 }) == Portions { deductible: 40 }
}

test "a repayment is rounded to the nearest cent, and half a cent goes to the owner" {
  expect price(0.01, 50, unlimited).paid == 0.01
  expect price(0.01, 49, unlimited).paid == 0
  expect price(54.99, 80, unlimited) == Portions { owner_share: 11, paid: 43.99 }
}

test "the largest charge can be repaid in full, or not at all" {
  expect price(money.max_amount, 100, unlimited) == Portions { paid: money.max_amount }
  expect price(money.max_amount, 0, unlimited) == Portions { owner_share: money.max_amount }
}
