// Lemmas that only the proofs in statement.stet use.
part of statement

// Where an invoice's settlements begin in the ledger.
spec fn first_settlement(invoices: [Invoice], at: Int) -> Int {
  require 0 <= at <= invoices.size

  invoices[..at].sum(current => current.lines.size)
}

// What an invoice's lines pay in the whole worksheet's ledger.
spec fn paid_by(settlements: [Settlement], invoices: [Invoice], at: Int) -> Usd {
  require 0 <= at < invoices.size

  (first, end) = (first_settlement(invoices, at), first_settlement(invoices, at + 1))
  if 0 <= first <= end <= settlements.size {
    settlements[first..end].sum(settlement => settlement.portions.paid)
  } else {
    0
  }
}

proof fn queue_has_every_line(invoices: [Invoice]) {
  require every current in invoices { spread(current) returns _ }
  claim invoices.flat_map(current => spread(current)).size
    == invoices.sum(current => current.lines.size)

  if invoices.size > 0 { queue_has_every_line(invoices[..invoices.size - 1]) }
}

proof fn queue_keeps_count(invoices: [Invoice], counts: fn(Line) -> Bool) {
  require every current in invoices { spread(current) returns _ }
  claim invoices.flat_map(current => spread(current)).count(next => counts(next.line))
    == invoices.sum(current => current.lines.count(counts))

  if invoices.last() is some(last) {
    spec earlier = invoices[..invoices.size - 1]
    queue_keeps_count(earlier, counts)
    prove last.in_settlement_order().count(counts) == last.lines.count(counts)
    prove spread(last).count(next => counts(next.line)) == last.lines.count(counts)
  }
}

// An invoice's own statement agrees with its lines in the whole worksheet's ledger.
proof fn statement_agrees_with_ledger(sheet: Worksheet, at: Size, ledger: Ledger) {
  require at < sheet.invoices.size, identical(ledger.terms, sheet.policy)
  require every current in sheet.invoices { spread(current) returns _ }
  require ledger.settlements.map(settlement => as_queued(settlement))
    == sheet.invoices.flat_map(current => spread(current))
  claim first_settlement(sheet.invoices, at + 1) <= ledger.settlements.size
  claim if Statement.of(sheet, at) returns settled {
    settled.settlements()
      == ledger.settlements[
        first_settlement(sheet.invoices, at)..first_settlement(sheet.invoices, at + 1)
      ]
  }

  // The statement's ledger was given the start of the same queue.
  spec done = sheet.invoices[..at + 1].flat_map(current => spread(current))
  prove sheet.invoices == sheet.invoices[..at + 1] + sheet.invoices[at + 1..]
  queue_has_every_line(sheet.invoices[..at + 1])
  if Statement.of(sheet, at) returns settled {
    later_lines_are_ignored(settled.ledger, ledger, done.size)
  }
}
