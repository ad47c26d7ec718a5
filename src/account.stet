// What the owner has been sent and has sent back.
import json { Json }
import time { Date }
import ./invoice { InvoiceId, LineNumber }
import ./money { Amount, Total, Usd, dollars }
import ./payment { Part, Payment }

// When money changed hands, and under what reference, such as a check's number.
pub data Slip { date: Date, reference: Text? = none }

// As in "on 2026-06-20, reference CHK 1001".
pub fn Slip.phrase(self) -> Text {
  if @reference is some(given) { "on {@date}, reference {given}" } else { "on {@date}" }
}

pub data Refund { carried_before: Total, amount: Amount, carried: Total }
  where amount > 0 and carried == carried_before - amount, "doesn't add up"

// The whole state is copied for each event, so a payment's lines are shared.
pub type Transfer = payment(Frozen<Payment>) | refund(Refund)

// The overpayment that's carried after this.
pub fn Transfer.carried(self) -> Total {
  match self {
    :payment(made) => made.carried
    :refund(refund) => refund.carried
  }
}

// As in "payment of $494.40".
pub fn Transfer.phrase(self) -> Text {
  match self {
    :payment(made) => "payment of {dollars(made.sent)}"
    :refund(refund) => "refund of {dollars(refund.amount)}"
  }
}

pub data Entry { slip: Slip, transfer: Transfer, is_void: Bool = false }

// The invoices that this pays or corrects. A void entry has none.
pub fn Entry.parts(self) -> [Part] {
  if not @is_void and @transfer is :payment(made) { made.parts[..] } else { [] }
}

pub fn Entry.covers(self, id: InvoiceId) -> Bool { @parts().any(part => part.invoice == id) }

fn Entry.net_sent(self) -> Usd {
  match @transfer {
    _ if @is_void => 0
    :payment(made) => made.sent
    :refund(refund) => -refund.amount
  }
}

// Whether each entry that counts starts from just what the earlier ones left.
fn follow_on(entries: [Entry]) -> Bool {
  var carried: Total = 0, recorded = Map<InvoiceId, Total>()
  for entry in entries {
    carried_before = match entry.transfer {
      _ if entry.is_void => continue
      :payment(made) => made.carried_before
      :refund(refund) => refund.carried_before
    }

    if carried_before != carried { return false }
    carried = entry.transfer.carried()
    for part in entry.parts() {
      if part.before != recorded.get(part.invoice) { return false }
      recorded[part.invoice] = part.after
    }
  }

  true
}

// The entries are in the order that they were recorded.
pub type Account { pub readonly entries: List<Entry> = [] }
  where follow_on(entries), "doesn't add up"
  claim every method { @keeps(old self) }

// Whether all of an earlier account's entries are still here, unaltered but for being marked void.
pub spec fn Account.keeps(self, earlier: Account) -> Bool {
  earlier.entries.size <= @entries.size and every at, entry in earlier.entries {
    @entries[at] == entry or @entries[at] == Entry { ..entry, is_void: true }
  }
}

pub Entry is Json
pub Account is Json
pub Account is Equal

pub fn Account.new() -> Account { Account {} }

// Payments less refunds.
pub fn Account.net_sent(self) -> Usd { @entries.sum(entry => entry.net_sent()) }

// The position of the latest entry that isn't void.
pub fn Account.latest(self) -> Size? { @entries.find_last_where(entry => not entry.is_void) }

pub fn Account.carried(self) -> Total { @entries[@latest() else return 0].transfer.carried() }

pub spec fn last_part(entries: [Entry], id: InvoiceId) -> Part? {
  claim if result is some(part) { part.invoice == id }

  last = try entries.last()
  if last.parts().first_where(part => part.invoice == id) is some(part) { return part }
  last_part(entries[..entries.size - 1], id)
}

// What was last recorded for an invoice, or none if it's unpaid.
pub fn Account.recorded(self, id: InvoiceId?) -> read Part? {
  claim if id is some(given) { result == last_part(@entries, given) } else { result is none }

  wanted = try id
  for at, entry in reverse @entries {
    invariant last_part(@entries, wanted) == last_part(@entries[..at], wanted)

    if entry.parts().first_where(part => part.invoice == wanted) is some(part) { return part }
  }

  none
}

// The numbers of all the lines that have been recorded for an invoice. Earlier payments count too,
// since a void can make one of them the latest.
pub fn Account.line_numbers(self, id: InvoiceId?) -> Set<LineNumber> {
  claim every entry in @entries {
    every part in entry.parts() {
      if part.invoice == id {
        every line in part.lines { result.has(line.number) }
      }
    }
  }

  var numbers = Set<LineNumber>()
  for entry in @entries {
    for part in entry.parts() {
      if part.invoice != id { continue }
      for line in part.lines { numbers.add(line.number) }
    }
  }

  numbers
}

// allow(slow-guard): it's checked once for each entry, which is then saved with all the rest.
pub fn Account.add_payment(edit self, take slip: Slip, take made: Payment) {
  claim every id: InvoiceId {
    last_part(@entries, id)
      == if (old made).parts.first_where(part => part.invoice == id) is some(part) {
        some(part)
      } else {
        last_part(old @entries, id)
      }
  }

  @entries.push(Entry { slip, transfer: :payment(Frozen.of(made)) })
}

// allow(slow-guard): as for a payment.
pub fn Account.add_refund(edit self, take slip: Slip, amount: Amount) {
  require 0 < amount <= @carried()
  claim @net_sent() == (old self).net_sent() - amount
    and @carried() == (old self).carried() - amount

  refund = Refund { carried_before: @carried(), amount, carried: @carried() - amount }
  @entries.push(Entry { slip, transfer: :refund(refund) })
}

// allow(slow-guard): as for a payment.
pub fn Account.void_latest(edit self) {
  claim @entries.size == old @entries.size
  claim every at, entry in old @entries {
    @entries[at].is_void
      == (entry.is_void or every later in (old @entries)[at + 1..] { later.is_void })
  }

  if @latest() is some(at) { @entries[at].is_void = true }
}
