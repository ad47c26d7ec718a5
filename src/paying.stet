// Compares what the invoices pay now with what the account has recorded, and settles the
// difference.
part proofs/paying

import ./account { Slip }
import ./invoice { InvoiceId }
import ./ledger { Ledger, Settlement }
import ./money { Amount, Total, Usd }
import ./payment { PaidLine, Part, Payment }
import ./statement { Statement }
import ./worksheet { Worksheet }

// What an invoice pays now, and what was last recorded for it, which is none if it's unpaid.
pub data Status { now: Usd, recorded: Total? }

pub fn Status.has_changed(self) -> Bool { @recorded is some(before) and before != @now }

// What it would add to a payment that paid or corrected it.
pub fn Status.difference(self) -> Usd { @now - (@recorded else 0) }

pub fn statuses(sheet: Worksheet) -> List<Status> {
  claim result.size == sheet.invoices.size and statement.payments(sheet) returns _
  claim every at, status in result {
    status.now == statement.payments(sheet)[at] and status.recorded == sheet.recorded(at)?.after
  }

  amounts = statement.payments(sheet)
  List.filled_by(amounts.size, at => Status {
    now: amounts[at],
    recorded: sheet.recorded(at)?.after,
  })
}

// Whether voiding the entry at this position needs a warning. While any invoice has changed, a
// payment that's recorded again would use the new amounts, and not those that were sent.
pub fn is_risky_to_void(sheet: Worksheet, at: Size) -> Bool {
  sheet.account.entries[at].transfer is :payment(_)
    and statuses(sheet).any(status => status.has_changed())
}

// What each of an invoice's lines pays, in order of line number.
pub fn paid_lines(settlements: [Settlement]) -> List<PaidLine> {
  var lines = settlements.map(settlement => PaidLine {
    number: settlement.line.number,
    description: settlement.line.item.description,
    paid: settlement.portions.paid,
  })

  lines.sort_by_int(line => line.number)
  lines
}

pub type Refusal = draft(title: Text, pending: Size) | empty | nothing_due

pub fn Refusal.message(self) -> Text {
  match self {
    :draft(title, pending) => {
      lines = pending.with_noun("line needs", "lines need")
      "Can't pay: {title} is a DRAFT, since {lines} a class on it or an earlier invoice."
    }
    :empty => "Can't pay: this invoice has no lines."
    :nothing_due => "There's nothing to pay or correct: this invoice is paid, and none has changed."
  }
}

// What the paid invoices now pay.
spec fn owed_for_paid(all: [Status]) -> Usd {
  all.sum(status => if status.recorded is none { 0 } else { status.now })
}

spec fn is_due(status: Status, is_shown: Bool) -> Bool {
  if status.recorded is some(before) { before != status.now } else { is_shown }
}

// Whether there's a part for just the invoices that are due, which takes each to what it now pays.
spec fn pays_what_is_due(parts: [Part], sheet: Worksheet, all: [Status], shown: Size) -> Bool {
  all.size == sheet.invoices.size
    and every part in parts {
      any at, status in all {
        is_due(status, at == shown)
          and part.invoice == id_for(sheet, at)
          and part.before == status.recorded
          and part.after == status.now
      }
    }
    and every at, status in all {
      if is_due(status, at == shown) {
        any part in parts { part.invoice == id_for(sheet, at) }
      }
    }
}

spec fn is_settled(all: [Status]) -> Bool {
  every status in all {
    if status.recorded is some(before) { before == status.now }
  }
}

// The payment for an invoice, if that's unpaid, with a correction for each one that has changed.
pub fn quote(sheet: Worksheet, shown: Size) -> Payment {
  require shown < sheet.invoices.size

  // With it, the net amount sent, less what's carried, is what this and the paid invoices now pay.
  claim if succeeds {
    sheet.account.net_sent() + result.sent - result.carried
      == owed_for_paid(statuses(sheet))
        + if sheet.is_paid(shown) { 0 } else { statuses(sheet)[shown].now }
  }

  claim if succeeds {
    pays_what_is_due(result.parts, sheet, statuses(sheet), shown)
  }

  // Nothing is paid a second time.
  claim if sheet.is_paid(shown) and is_settled(statuses(sheet)) { fails }
  claim statuses(sheet) returns _

  all = statuses(sheet)
  is_unpaid = all[shown].recorded is none
  if is_unpaid and sheet.invoices[shown].lines.is_empty() { fail Refusal.empty }

  var due: List<Size> = if is_unpaid { [shown] } else { [] }
  for at, status in all {
    invariant every other in due { other < all.size and is_due(all[other], other == shown) }
    invariant every other in 0..at {
      if is_due(all[other], other == shown) { due.has(other) }
    }

    invariant due.sum(other => all[other].now - (all[other].recorded else 0))
      == owed_for_paid(all[..at])
        - all[..at].sum(done => done.recorded else 0)
        + if is_unpaid { all[shown].now } else { 0 }

    if status.has_changed() { due.push(at) }
  }

  // If any of them is a draft, so is the last.
  last = due.max() else fail Refusal.nothing_due
  settled = Statement.of(sheet, last)
  pending = settled.pending_count()
  if pending > 0 { fail Refusal.draft(sheet.invoices[last].title, pending) }

  parts = due.map(at => part_for(sheet, at, all[at], settled.ledger))

  // The parts come to the differences that the loop added up.
  prove parts.sum(part => part.after - (part.before else 0))
    == due.sum(other => all[other].now - (all[other].recorded else 0))
  proof account_adds_up(sheet)
  Payment.of(parts, sheet.account.carried())
}

// The id that an invoice has once the next entry has paid or corrected it.
fn id_for(sheet: Worksheet, at: Size) -> InvoiceId {
  sheet.recorded(at)?.invoice else (sheet.account.entries.size + 1)
}

// `ledger` has settled the worksheet at least as far as this invoice.
fn part_for(sheet: Worksheet, at: Size, status: Status, ledger: Ledger) -> Part {
  bill = sheet.invoices[at]
  first = sheet.invoices[..at].sum(earlier => earlier.lines.size)
  Part {
    invoice: id_for(sheet, at),
    title: bill.title,
    before: status.recorded,
    after: status.now,
    lines: paid_lines(ledger.settlements[first..first + bill.lines.size]),
  }
}

// What the reviewer can do to the account. A payment is for the invoice at that position.
pub type Request = pay(Size, Slip) | refund(Amount, Slip) | void

// allow(slow-guard): checking it here means that a file is never saved that couldn't be opened.
pub fn carry_out(edit sheet: Worksheet, request: Request) {
  match request {
    :pay(shown, slip) => add_payment(edit sheet, shown, slip)
    :refund(amount, slip) => sheet.account.add_refund(slip, amount)
    :void => sheet.account.void_latest()
  }
}

// allow(slow-guard): as above.
fn add_payment(edit sheet: Worksheet, shown: Size, slip: Slip) {
  // This invoice is then paid, no other becomes paid, and none is left to correct.
  claim if succeeds {
    every at in 0..sheet.invoices.size {
      sheet.is_paid(at) == (at == shown or (old sheet).is_paid(at))
    }
  }

  claim if succeeds {
    if statuses(sheet) returns all {
      is_settled(all) and sheet.account.net_sent() - sheet.account.carried() == owed_for_paid(all)
    }
  }

  spec was = sheet
  made = quote(sheet, shown)
  spec parts = made.parts

  // The entry and the invoice's id refer to each other, so they go in together.
  var invoices = copy sheet.invoices, account = copy sheet.account
  account.add_payment(slip, made)
  if not sheet.is_paid(shown) { invoices[shown].id = id_for(sheet, shown) }
  prove every at, status in statuses(was) {
    account.recorded(invoices[at].id)?.after
      == if at == shown or was.is_paid(at) { some(status.now) } else { none }
  } by {
    invoice_finds_its_part(parts, was, statuses(was), shown, at)
  }

  sheet = Worksheet { ..sheet, invoices, account }
  proof statement.account_is_ignored(was, sheet)
  proof account_adds_up(sheet)
}
