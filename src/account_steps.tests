// Drawn histories of an account, for the tests of what's said about it. Unlike the actions in
// app.tests, they soon lead to corrections, overpayments, refunds and voids.
import ./account { Slip }
import ./invoice { Invoice, Item }
import ./money { Usd }
import ./paying
import ./samples { add_item, day, item }
import ./worksheet { Worksheet }

pub type AccountStep = pay(u8) | pay_new | toggle_mark(u8) | refund(u8) | void
pub type AccountSteps = List<AccountStep> where it.size <= 16

// Does nothing if the step would be refused. `number` gives an entry a date and a reference of its
// own, though every third has no reference. The dates run backward.
pub fn take_step(edit sheet: Worksheet, number: Size, step: AccountStep) {
  reference: Text? = if number % 3 == 0 { none } else { "No. {number}" }
  own = Slip { date: day("2026-08-{(28 - number).zero_pad(2)}"), reference }
  request: paying.Request = match step {
    :pay(choice) => :pay(choice % sheet.invoices.size, own)
    :pay_new => {
      sheet.invoices.push(Invoice.new("Vet {number}"))
      add_item(edit sheet.invoices[sheet.invoices.size - 1], item("2026-08-01", :illness, 50))
      :pay(sheet.invoices.size - 1, own)
    }
    :toggle_mark(choice) => {
      edit bill = sheet.invoices[choice % sheet.invoices.size]
      was = copy bill.lines[0].item
      return bill.set_item(0, Item { ..was, is_preexisting: not was.is_preexisting })
    }
    :refund(dollars) => {
      amount = min(Usd.units(100 * (Int(dollars) + 1)), sheet.account.carried())
      if amount == 0 { return }
      :refund(amount, own)
    }
    :void => :void
  }

  paying.carry_out(edit sheet, request) catch :nothing_due {}
}
