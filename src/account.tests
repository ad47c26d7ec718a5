import ./samples { part, slip }

// The net amount sent, the overpayment carried and what's recorded for the invoice.
fn Account.figures(self) -> (Usd, Usd, Usd?) { (@net_sent(), @carried(), @recorded(1)?.after) }

test "each void takes back the latest entry that counts, and leaves it listed" {
  var books = Account.new()
  books.add_payment(slip(), Payment.of([part(1, none, 494.4)], 0))
  books.add_payment(slip(), Payment.of([part(1, 494.4, 422.4)], 0))
  books.add_refund(slip(), 50)
  recorded = copy books.entries
  expect books.figures() == (444.4, 22, 422.4)
  books.void_latest()
  expect books.figures() == (494.4, 72, 422.4)
  books.void_latest()
  expect books.figures() == (494.4, 0, 494.4)
  books.void_latest()
  expect books.figures() == (0, 0, none) and books.latest() is none
  expect books.entries == recorded.map(entry => Entry { ..entry, is_void: true })
}
