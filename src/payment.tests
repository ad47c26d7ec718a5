import ./samples { part }

test "an overpayment is withheld as far as the parts reach, and the rest is carried" {
  // What the invoice pays now, and then what's sent, withheld and carried.
  cases: [(Amount, Usd, Usd, Usd); 4] = [
    (260, 128, 32, 0),
    (132, 0, 32, 0),
    (110, 0, 10, 22),
    (90, 0, 0, 42),
  ]

  (after, sent, withheld, carried) = each(cases)
  payment = Payment.of([part(1, 100, after)], carried_before: 32)
  expect payment.sent == sent and payment.withheld() == withheld and payment.carried == carried
}

// What each line pays, or none if it's missing. There are few amounts, so that they often agree.
type Cents = Int where 0 <= it <= 2
type Version = [Cents?; 6]

fn paid_lines(version: Version, description: Str) -> List<PaidLine> {
  var lines = List<PaidLine>()
  for at, paid in version {
    cents = paid else continue
    lines.push(PaidLine { number: at + 1, description, paid: Usd.units(cents) })
  }

  lines
}

test "just the lines that differ are listed, by their latest descriptions" (
  before: Version,
  after: Version,
) {
  var expected = List<LineChange>()
  for at in 0..before.size {
    (was, now) = (Usd.units(before[at] else 0), Usd.units(after[at] else 0))
    description = if after[at] is none { "Old" } else { "New" }
    if was != now {
      expected.push(LineChange { number: at + 1, description, before: was, after: now })
    }
  }

  expect line_changes(paid_lines(before, "Old"), paid_lines(after, "New")) == expected
}
