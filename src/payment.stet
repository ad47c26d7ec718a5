// What one payment to the owner is made of, and how much of it is sent.
import json { Json }
import ./invoice { InvoiceId, LineNumber }
import ./money { Amount, Total, Usd }

pub data PaidLine { number: LineNumber, description: Text, paid: Amount }

// An invoice as it was when a payment paid or corrected it.
pub data Part {
  invoice: InvoiceId,
  title: Text,
  before: Total?,  // What was last recorded for it. It's none unless this is a correction.
  after: Total,
  lines: List<PaidLine>,
}
  where after == lines.sum(line => line.paid), "doesn't add up",
    every i in 1..lines.size { lines[i - 1].number < lines[i].number }, "has lines out of order"

// What this adds to a payment. It's negative for a correction downward.
pub fn Part.amount(self) -> Usd { @after - (@before else 0) }

// `carried_before` and `carried` are the overpayment that's carried into this payment and out of
// it.
pub data Payment { parts: List<Part>, carried_before: Total, sent: Total, carried: Total }
  where parts.size > 0, "pays nothing",
    i128(sent.units) - carried.units + carried_before.units
      == parts.sum(part => i128(part.amount().units)), "doesn't add up",
    sent == 0 or carried == 0, "sends money while it carries an overpayment"

pub Payment is Json

pub fn Payment.of(take parts: List<Part>, carried_before: Total) -> Payment {
  claim result.parts == old parts and result.carried_before == carried_before
  claim result.sent - result.carried
    == (old parts).sum(part => part.after - (part.before else 0)) - carried_before

  owed = parts.sum(part => part.amount()) - carried_before
  Payment { parts, carried_before, sent: max(owed, 0), carried: max(-owed, 0) }
}

// How much of the earlier overpayment this takes back.
pub fn Payment.withheld(self) -> Total { max(@carried_before - @carried, 0) }

// What becomes of the parts, as labels and amounts to list below them.
pub fn Payment.outcome(self) -> List<(Text, Usd)> {
  var amounts = List<(Text, Usd)>()
  if @withheld() > 0 { amounts.push(("Overpayment withheld", -@withheld())) }
  amounts.push(("Amount sent", @sent))
  if @carried > 0 { amounts.push(("Overpayment carried", @carried)) }
  if @carried >= @carried_before > 0 {
    amounts.push(("Of that, carried from before", @carried_before))
  }

  amounts
}

pub data LineChange { number: LineNumber, description: Text, before: Amount, after: Amount }

// Lists the lines whose paid amounts differ between two versions of an invoice. The versions and
// the result are all in order of line number. A line pays 0 where it's missing.
pub fn line_changes(before: [PaidLine], after: [PaidLine]) -> List<LineChange> {
  // The differences add up to the invoice's change.
  claim result.sum(change => change.after - change.before)
    == after.sum(line => line.paid) - before.sum(line => line.paid)
  claim every change in result { change.before != change.after }

  var changes = List<LineChange>(), i = 0, j = 0
  while i < before.size or j < after.size {
    invariant changes.sum(change => change.after - change.before)
      == after[..j].sum(line => line.paid) - before[..i].sum(line => line.paid)

    was_there = i < before.size and (j == after.size or before[i].number <= after[j].number)
    is_there = j < after.size and (i == before.size or after[j].number <= before[i].number)
    latest = if is_there { after[j] } else { before[i] }
    change = LineChange {
      number: latest.number,
      description: latest.description,
      before: if was_there { before[i].paid } else { 0 },
      after: if is_there { after[j].paid } else { 0 },
    }

    if change.before != change.after { changes.push(change) }
    if was_there { i += 1 }
    if is_there { j += 1 }
  }

  changes
}
