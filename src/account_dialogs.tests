import ./account_steps { AccountSteps, take_step }
import ./invoice
import ./keys { clear, down, escape, left, page_down, save_form }
import ./money { dollars }
import ./policy { Policy }
import ./reading { words_of }
import ./samples
import ./view { Columns, Desk }
import ./worksheet { Worksheet }

const void_warning = "Amounts have changed since. Recording it again would use the new ones, so don't void it if the money was really sent."

// Asks to void the latest entry, and returns the question.
fn Desk.void_question(edit self) -> Text {
  _ = @press("Ax")
  @dialog_words("Void the latest entry?")
}

// Leaves the question, and then the account.
fn Desk.cancel_void(edit self) {
  for _ in 0..2 { _ = @press(escape) }
}

// Whether the account would end up with the same amounts if its latest entry, this payment, were
// voided and recorded again.
fn can_be_repeated(sheet: Worksheet, made: payment.Payment) -> Bool {
  var voided = copy sheet
  paying.carry_out(edit voided, :void) catch _ { panic("a void isn't refused") }
  shown = sheet.invoices.find_where(bill => bill.id == made.parts[0].invoice) else never
  again = paying.quote(voided, shown) catch _ { return false }
  (again.sent, again.carried) == (made.sent, made.carried)
}

test "the payment form's amounts line up" {
  var desk = Desk.new(samples.biscuit())
  _ = desk.press("j1$")
  expect desk.render().count(" $504.40  │") == 2
}

test "the payment form keeps its inputs in view, however many corrections there are" {
  var desk = Desk.new(samples.paid())
  for number in 1..=30 {
    desk.app.add_invoice("Vet {number}")
    desk.app.add_line(samples.item("2026-07-01", :illness, 10))
    desk.app.record(:pay(desk.app.invoice_at, samples.slip()))
  }

  desk.app.set_policy(Policy { ..desk.app.sheet.policy, percent: 0 })
  form = desk.press("${clear}soon{save_form}")
  for shown in [
    "Correction to Maple Vet 1187 -$494.40",
    "Overpayment carried $734.40",
    "Date must be",
    "Esc cancel",
  ] {
    expect form.contains(shown)
  }

  expect desk.press(page_down.repeat(3)).contains("Correction to Vet 30 -$8.00")
}

test "neither the account nor the payment form cuts an amount short" (width: Columns) {
  var desk = Desk.new(samples.each_at_every_limit(), (width, 40))
  [status] = paying.statuses(desk.app.sheet) else panic("there's one invoice")
  expect words_of(desk.press("$")).contains("Amount sent {dollars(status.difference())} ")

  _ = desk.press(escape)
  shown = words_of(desk.press("A"))
  expect shown.contains(" {dollars(status.now)} ")
    and shown.contains(" +{dollars(status.difference())} ")
  expect shown.contains("Net amount sent {dollars(status.recorded else 0)} ")
}

test "A lists the invoices, the entries and the totals, and changes nothing" {
  var desk = Desk.new(samples.paid())
  before = desk.press("{left}1j")
  expect words_of(desk.press("A")).contains(
    "Invoice Pays now Recorded Difference Maple Vet 1042 $0.00 unpaid $0.00 "
      + "Maple Vet 1187 $548.80 $494.40 +$54.40 "
      + "Entries 1. Payment on 2026-06-20, reference CHK 1001 $494.40 "
      + "Payment for Maple Vet 1187 $494.40 Amount sent $494.40 "
      + "Net amount sent $494.40 Overpayment carried $0.00"
  )

  expect desk.press("d2u{escape}") == before
}

test "an account with no entries says so, and lists all that an unpaid invoice pays" {
  var desk = Desk.new(samples.reviewed())
  _ = desk.press("s240.01{escape}")
  expect words_of(desk.press("A"))
    .contains("Maple Vet 1187 $494.40 unpaid +$494.40 Entries Nothing has been recorded yet.")
}

test "the account scrolls" {
  var desk = Desk.new(samples.paid(), (80, 10))
  expect not desk.press("A").contains("Net amount sent")
  expect desk.press(down.repeat(10)).contains("Net amount sent $494.40")
}

test "the refund form shows the most that can be refunded, however much that is" {
  lines = each(1, 2, 1001)
  var sheet = samples.biscuit()
  sheet.policy = Policy { ..sheet.policy, deductible: 0, percent: 100, overall_limit: none }
  sheet.invoices = [invoice.Invoice.new("Vet")]
  for _ in 0..lines {
    samples.add_item(edit sheet.invoices[0], samples.item("2026-06-12", :illness, money.max_amount))
  }

  for percent in [100, 0] {
    sheet.policy.percent = percent
    paying.carry_out(edit sheet, :pay(0, samples.slip()))
  }

  for width in 40..=50 {
    var desk = Desk.new(sheet, (width, 24))
    for keys in ["Ar", "\t"] {
      expect desk.press(keys).contains("up to {dollars(money.max_amount * lines)} ")
    }
  }
}

test "the question before a void warns while the payment couldn't be recorded as it was" {
  var desk = Desk.new(samples.paid())
  plain = desk.void_question()
  expect plain
    == "The payment of $494.40 on 2026-06-20, reference CHK 1001 will stay listed, but count for "
      + "nothing. This can't be undone. y void it escape cancel"

  warned = plain.replace("undone.", "undone. {void_warning}")
  for (keys, expected) in [(Text("{left}jx"), warned), ("x", plain)] {
    desk.cancel_void()
    _ = desk.press(keys)
    expect desk.void_question() == expected and desk.app.request is none
  }

  desk.cancel_void()
  _ = desk.press("xAxy")
  desk.app.record(desk.app.request else panic("y didn't void it"))
  expect desk.app.sheet.account.entries[0].is_void and desk.app.sheet.account.net_sent() == 0
}

test "the question warns even if it's another invoice that has changed" {
  var desk = Desk.new(samples.oak())
  for at in 1..=2 { desk.app.record(:pay(at, samples.slip())) }
  expect desk.press("{left}{left}jx").contains("1 invoice has changed")
  question = desk.void_question()
  expect question.starts_with("The payment of $360.00") and question.contains(void_warning)
}

test "no payment is voided without a warning, unless it could be recorded again as it was" (
  steps: AccountSteps,
) {
  var sheet = samples.overpaid()
  for number, step in steps {
    take_step(edit sheet, number, step)
    latest = sheet.account.entries[sheet.account.latest() else continue]
    var desk = Desk.new(sheet)
    has_changed = desk.press("").contains(" changed\n")
    is_warned = desk.void_question().contains(void_warning)
    if latest.transfer is :payment(made) {
      expect is_warned or can_be_repeated(sheet, made)
      expect is_warned == has_changed
    } else {
      expect not is_warned
    }
  }
}

const account_actions = ["$\r\r", "x$\r\r", "Ar1\r\r\r", "Axy"]

test "no keys break the screen of a worksheet with payments" (choices: List<u8>, columns: u8) {
  var desk = Desk.new(samples.paid(), (columns + 1, 24))
  _ = desk.press("")
  for choice in choices.first_items(40) {
    if choice % 4 == 0 {
      _ = desk.press(account_actions[choice / 4 % account_actions.size])
    } else {
      events = desk.session.active_events()
      desk.session.send_event(events[choice % events.size])
      _ = desk.press("")
    }

    if desk.session.has_quit() { break }
    if desk.app.request.take() is some(request) { desk.app.record(request) }
  }

  expect desk.app.sheet.account.entries[0].transfer == samples.paid().account.entries[0].transfer
}
