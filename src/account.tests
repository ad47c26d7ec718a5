import ./samples { part, slip }

// The net amount sent, the overpayment carried and what's recorded for the invoice.
fn Account.figures(self) -> (Usd, Usd, Usd?) { (@net_sent(), @carried(), @recorded(1)?.after) }

test "each void takes back the latest entry that counts, and leaves it listed" {
  var account = Account.new()
  account.add_payment(slip(), Payment.of([part(1, none, 494.4)], 0))
  account.add_payment(slip(), Payment.of([part(1, 494.4, 422.4)], 0))
  account.add_refund(slip(), 50)
  recorded = copy account.entries
  expect account.figures() == (444.4, 22, 422.4)
  account.void_latest()
  expect account.figures() == (494.4, 72, 422.4)
  account.void_latest()
  expect account.figures() == (494.4, 0, 494.4)
  account.void_latest()
  expect account.figures() == (0, 0, none) and account.latest() is none
  expect account.entries == recorded.map(entry => Entry { ..entry, is_void: true })
}
