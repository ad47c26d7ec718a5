import ./samples { day, item }

fn starting(start: Str) -> Policy { Policy { ..samples.biscuit().policy, start: day(start) } }

test "a policy year ends the day before the anniversary" {
  policy = starting("2026-03-01")
  expect policy.year_of(day("2026-02-28")) is none
  expect policy.year_of(day("2026-03-01")) == 1
  expect policy.year_of(day("2027-01-01")) == 1
  expect policy.year_of(day("2027-02-28")) == 1
  expect policy.year_of(day("2027-03-01")) == 2
  expect policy.year_of(day("2028-02-29")) == 2
  expect policy.year_start(day("2028-02-29")) == day("2027-03-01")
  expect starting("0000-01-01").year_of(day("9999-12-31")) == 10_000
}

test "a policy from February 29 renews on March 1 in other years" {
  policy = starting("2024-02-29")
  expect policy.year_of(day("2025-02-28")) == 1
  expect policy.year_of(day("2025-03-01")) == 2
  expect policy.year_start(day("2025-06-01")) == day("2025-03-01")
  expect policy.year_start(day("2028-02-29")) == day("2028-02-29")
}

test "a year's first day is in that year, and the day before isn't" (start: Date, date: Date) {
  policy = Policy { ..samples.biscuit().policy, start }
  first = policy.year_start(date) else {
    expect date < start
    return
  }

  expect policy.year_of(first) == policy.year_of(date)
  if first.plus_days(-1) is some(eve) { expect policy.year_of(eve) != policy.year_of(date) }
}

test "a wait of 14 days ends on the 15th day, and isn't repeated at renewal" {
  policy = starting("2026-03-01")
  expect policy.standing(item("2026-03-14", :illness, 1)) is :excluded(:waiting(_))
  expect policy.standing(item("2026-03-15", :illness, 1)) is :covered(_, 1)
  expect policy.standing(item("2026-03-14", :injury, 1)) is :covered(_, 1)
  expect policy.standing(item("2027-03-01", :illness, 1)) is :covered(_, 2)
}

test "each exclusion is named" {
  policy = starting("2026-03-01")
  preexisting = Item { ..item("2026-06-01", :injury, 1), is_preexisting: true }
  expect policy.standing(preexisting) == :excluded(:preexisting)
  expect policy.standing(item("2026-02-28", :food, 1)) == :excluded(:before_start)
  expect policy.standing(item("2026-06-01", none, 1)) == :excluded(:unclassified)
  expect policy.standing(item("2026-06-01", :food, 1)) == :excluded(:not_covered(:food))
}

test "of several exclusions, the first is named" {
  policy = starting("2026-03-01")
  category: Category? = each(none, :food, :illness)
  marked = Item { ..item("2026-03-01", category, 1), is_preexisting: true }
  expect policy.standing(marked) == :excluded(:preexisting)
  expect policy.standing(Item { ..marked, treated: day("2026-02-28") }) == :excluded(:before_start)
}
