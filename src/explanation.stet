// The itemized explanation of one invoice, for the pet's owner.
import printf
import ./account { Account }
import ./invoice { InvoiceId }
import ./ledger { Settlement }
import ./money { Usd, dollars }
import ./paying
import ./payment { PaidLine, Part }
import ./plain_text { slug, wrap }
import ./reasons { Step }
import ./statement { Statement }
import ./worksheet { Worksheet }

const width = 72

type Page { text: Text = "" }

fn Page.paragraph(edit self, text: Str, indent: Size = 0) {
  for row in wrap(printf.replace_control_chars(text), width - indent) {
    @text.add("{" ".repeat(indent)}{row}\n")
  }
}

fn Page.blank(edit self) {
  if not @text.ends_with("\n\n") { @text.push('\n') }
}

fn Page.heading(edit self, title: Str) {
  @blank()
  @text.add("{title}\n{"-".repeat(width)}\n")
}

fn Page.amount(edit self, label: Str, amount: Usd, sign: Str = "") {
  figure = " {sign}{dollars(amount)}"
  @text.add("{"  {label} ".pad_end(width - figure.size, '.')}{figure}\n")
}

pub fn write(sheet: Worksheet, at: Size) -> Text {
  claim never uses Clock  // It reads the same on any day.
  claim before Page.account_now(_, account, _) { account == sheet.account }

  settled = Statement.of(sheet, at)
  var page = Page { text: "EXPLANATION OF PAYMENT\n\n" }
  recorded = sheet.recorded(at)
  if recorded is some(last) and last.after != settled.paid() { page.revision(last, settled) }
  page.paragraph("For {sheet.policy.owner}, about {sheet.policy.pet}")
  page.paragraph("Invoice: {sheet.invoices[at].title}")
  page.summary(settled)
  page.heading("Each charge, in the order that it was settled")
  for settlement in settled.settlements() { page.itemize(settled, settlement) }
  page.totals(settled)
  page.allowances(settled)
  if recorded is some(last) {
    page.payments(sheet.account, last.invoice)
    page.account_now(sheet.account, last.invoice)
  }

  page.text
}

// Such as "biscuit-maple-vet-1187", to go in a file's name.
pub fn name(sheet: Worksheet, at: Size) -> Text {
  slug("{sheet.policy.pet} {sheet.invoices[at].title}")
}

fn Page.summary(edit self, settled: Statement) {
  @blank()
  pending = settled.pending_count()
  if pending > 0 {
    lines = pending.with_noun("line", "lines")
    @paragraph(
      "DRAFT: with {lines} still to review on this invoice or an earlier one, the amounts may change."
    )
    @blank()
  }

  (charged, paid, unpaid) = (settled.charged(), settled.paid(), settled.unpaid())
  @paragraph(
    "Of the {dollars(charged)} charged, the policy pays {dollars(paid)} and leaves {dollars(unpaid)} unpaid."
  )

  discount = settled.discount
  if discount > 0 {
    @blank()
    @paragraph(
      "The policy only repays what you spent, so the vet's discount of {dollars(discount)} comes off "
        + "first. It's spread over all of the charges, in proportion to their amounts."
    )
  }

  terms = settled.ledger.terms
  turn = if discount > 0 { "next" } else { "first" }
  @blank()
  @paragraph(
    "Anything that isn't covered is set aside {turn}. You pay the first {dollars(terms.deductible)} "
      + "of covered charges in each policy year, which is the deductible. The policy then repays "
      + "{terms.percent}% of the rest, up to any yearly limits."
  )
}

fn Page.itemize(edit self, settled: Statement, settlement: Settlement) {
  item = settlement.line.item
  kind = item.category.map(category => ", {category.phrase}") else ""
  @paragraph("{item.description} ({item.treated}{kind})")
  if item.split_from is some(whole) { @paragraph("Billed as part of \"{whole}\".", indent: 2) }
  @amount("Charged", item.charge)
  for reason in reasons.of(settled, settlement) {
    @amount(reason.step.title, reason.amount, "-")
    @paragraph(reason.why, indent: 4)
  }

  @amount("Paid", settlement.portions.paid)
  @blank()
}

fn Page.totals(edit self, settled: Statement) {
  @heading("The whole invoice")
  @amount("Charged", settled.charged())
  for step in Step.all {
    amount = settled.total(settlement => step.amount(settlement.portions))
    if amount > 0 { @amount(step.total_title, amount, "-") }
  }

  @amount("Paid", settled.paid())
}

// Covers each policy year in which the invoice has a treatment.
fn Page.allowances(edit self, settled: Statement) {
  terms = settled.ledger.terms
  for settlements in settled.settlements().chunks_by(settlement => settlement.year) {
    first = settlements[0]
    (some(year), some(start)) =
      (first.year, terms.year_start(first.line.item.treated)) else continue
    @heading("What remains for the policy year from {start}")
    @paragraph("These amounts count this invoice and the earlier ones only.")
    @amount(
      "Deductible still due, of {dollars(terms.deductible)}",
      settled.ledger.deductible_due(year),
    )
    for balance in settled.balances(year) {
      @amount("{balance.title}, of a limit of {dollars(balance.limit)}", balance.left)
    }
  }
}

fn Page.line_changes(edit self, before: [PaidLine], after: [PaidLine], indent: Size) {
  for change in payment.line_changes(before, after) {
    amounts = "from {dollars(change.before)} to {dollars(change.after)}"
    @paragraph("Line {change.number}, {change.description}, {amounts}.", indent)
  }
}

// For an invoice that no longer pays what was last recorded for it.
fn Page.revision(edit self, last: Part, settled: Statement) {
  difference = money.signed_dollars(settled.paid() - last.after)
  @paragraph(
    "REVISED: this invoice's payment has changed from {dollars(last.after)} to "
      + "{dollars(settled.paid())}. The difference of {difference} isn't settled yet."
  )
  @line_changes(last.lines, paying.paid_lines(settled.settlements()), indent: 2)
  @blank()
}

// Lists each payment that paid or corrected an invoice, just as it was recorded.
fn Page.payments(edit self, account: Account, id: InvoiceId) {
  var earlier_lines: [PaidLine] = []
  for entry in account.entries {
    :payment(made) = entry.transfer else continue
    if not entry.covers(id) { continue }

    @heading("Payment on {entry.slip.date}")
    if entry.slip.reference is some(reference) { @paragraph("Reference: {reference}") }
    for part in made.parts {
      @part(part)
      if part.invoice != id { continue }
      if part.before is not none { @line_changes(earlier_lines, part.lines, indent: 4) }
      earlier_lines = part.lines
    }

    for (label, amount) in made.outcome() { @amount(label, amount) }
  }
}

fn Page.part(edit self, part: Part) {
  if part.before is some(before) {
    @amount("Correction", part.amount())
    @paragraph("{part.title}, from {dollars(before)} to {dollars(part.after)}.", indent: 4)
  } else {
    @amount("Invoice paid", part.amount())
    @paragraph(part.title, indent: 4)
  }
}

// If an invoice's last payment left an overpayment, says what has become of that since.
fn Page.account_now(edit self, account: Account, id: InvoiceId) {
  // If there's a section at all, its last amount is the account's own.
  claim @text == old @text
    or (last Page.amount(_, label, amount, sign) returned _
      and label == "Overpayment now carried"
      and amount == account.carried()
      and sign == "")

  last = account.entries.find_last_where(entry => entry.covers(id)) else return
  if account.entries[last].transfer.carried() == 0 { return }

  @heading("Your account now")
  @paragraph("This counts your whole account, later invoices included.")
  for entry in account.entries[last + 1..] {
    if not entry.is_void and entry.transfer is :refund(refund) {
      @amount("Refund on {entry.slip.date}", refund.amount)
      if entry.slip.reference is some(reference) { @paragraph("Reference: {reference}", indent: 4) }
    }
  }

  @amount("Overpayment now carried", account.carried())
}
