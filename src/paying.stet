// Compares what the invoices pay now with what the account has recorded, and settles the
// difference.
import ./account { Slip }
import ./invoice { InvoiceId }
import ./ledger { Ledger }
import ./money { Amount, Total, Usd }
import ./payment { PaidLine, Part, Payment }
import ./statement { Statement }
import ./worksheet { Worksheet }

// What an invoice pays now, and what was last recorded for it, which is none if it's unpaid.
pub data Status { now: Usd, recorded: Total? }

pub fn Status.has_changed(self) -> Bool { @recorded is some(before) and before != @now }

// What it would add to a payment that paid or corrected it.
pub fn Status.difference(self) -> Usd { @now - (@recorded else 0) }

pub fn statuses(sheet: Worksheet) -> List<Status> {
  amounts = statement.payments(sheet)
  List.filled_by(amounts.size, at => Status {
    now: amounts[at],
    recorded: sheet.recorded(at)?.after,
  })
}

// What each of an invoice's lines pays, in order of line number.
pub fn paid_lines(entries: [ledger.Entry]) -> List<PaidLine> {
  var lines = entries.map(entry => PaidLine {
    number: entry.line.number,
    description: entry.line.item.description,
    paid: entry.portions.paid,
  })

  lines.sort_by_int(line => line.number)
  lines
}

pub type Refusal = draft(title: Text, pending: Size) | empty | nothing_due

pub fn Refusal.message(self) -> Text {
  match self {
    :draft(title, pending) => {
      lines = pending.with_noun("line needs", "lines need")
      "Can't pay: {title} is a DRAFT, since {lines} a class on it or an earlier invoice."
    }
    :empty => "Can't pay: this invoice has no lines."
    :nothing_due => "There's nothing to pay or correct: this invoice is paid, and none has changed."
  }
}

// The payment for an invoice, if that's unpaid, with a correction for each one that has changed.
pub fn quote(sheet: Worksheet, shown: Size) -> Payment {
  require shown < sheet.invoices.size

  all = statuses(sheet)
  is_unpaid = all[shown].recorded is none
  if is_unpaid and sheet.invoices[shown].lines.is_empty() { fail Refusal.empty }

  var due: List<Size> = if is_unpaid { [shown] } else { [] }
  for at, status in all {
    if status.has_changed() { due.push(at) }
  }

  // If any of them is a draft, so is the last.
  last = due.max() else fail Refusal.nothing_due
  settled = Statement.of(sheet, last)
  pending = settled.pending_count()
  if pending > 0 { fail Refusal.draft(sheet.invoices[last].title, pending) }

  Payment.of(due.map(at => part_for(sheet, at, all[at], settled.books)), sheet.account.carried())
}

// The id for an invoice that the next entry pays.
fn next_id(sheet: Worksheet) -> InvoiceId { sheet.account.entries.size + 1 }

// `books` has settled the worksheet at least as far as this invoice.
fn part_for(sheet: Worksheet, at: Size, status: Status, books: Ledger) -> Part {
  bill = sheet.invoices[at]
  first = sheet.invoices[..at].sum(earlier => earlier.lines.size)
  Part {
    invoice: sheet.recorded(at)?.invoice else next_id(sheet),
    title: bill.title,
    before: status.recorded,
    after: status.now,
    lines: paid_lines(books.entries[first..first + bill.lines.size]),
  }
}

// What the reviewer can do to the account. A payment is for the invoice at that position.
pub type Request = pay(Size, Slip) | refund(Amount, Slip) | void

pub fn carry_out(edit sheet: Worksheet, request: Request) {
  match request {
    :pay(shown, slip) => add_payment(edit sheet, shown, slip)
    :refund(amount, slip) => sheet.account.add_refund(slip, amount)
    :void => sheet.account.void_latest()
  }
}

fn add_payment(edit sheet: Worksheet, shown: Size, slip: Slip) {
  // The entry and the invoice's id refer to each other, so they go in together.
  var invoices = copy sheet.invoices, books = copy sheet.account
  books.add_payment(slip, quote(sheet, shown))
  if not sheet.is_paid(shown) { invoices[shown].id = next_id(sheet) }
  sheet = Worksheet { ..sheet, invoices, account: books }
}
