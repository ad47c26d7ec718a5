import ./samples

test "a line comes back from its form as it was" (drawn: Item) {
  item = Item { ..drawn, description: "Exam" }
  expect LineForm.of(item).read(today: item.treated) == item
}

test "a policy comes back from its form with the same terms" (drawn: Policy) {
  terms = Policy { ..drawn, owner: "Dana", pet: "Biscuit" }
  back = PolicyForm.of(terms).read()
  expect Policy { ..back, covers: terms.covers } == terms
  for category in Category.all { expect back.cover(category) == terms.cover(category) }
}

test "a bad term is refused by the name of its input" {
  form = PolicyForm.of(samples.biscuit().policy)
  expect PolicyForm { ..form, percent: each("", "101", "-1", "80.5") }.read() fails Problem {
    field: "Percent repaid",
    ..,
  }

  expect PolicyForm { ..form, deductible: "" }.read() fails Problem { field: "Deductible", .. }

  dental = CoverForm { category: :dental, is_covered: true }
  expect CoverForm { ..dental, wait: "-1" }.read() fails Problem { field: "Dental wait", .. }
  expect CoverForm { ..dental, limit: "lots" }.read() fails Problem { field: "Dental limit", .. }
}

test "a category that's unchecked is excluded, though its terms are still typed in" {
  var form = PolicyForm.of(samples.biscuit().policy)
  form.covers[0].is_covered = false
  expect form.read().covers.map(cover => cover.category) == [:illness, :dental, :routine]
}

test "a blank limit is no limit, and 0 pays nothing" {
  expect read_limit("Limit", " ") is none and read_limit("Limit", "0") == 0
}
