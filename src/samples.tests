// Values that several modules' tests start from.
import time { Date }
import ./account { Slip }
import ./category { Category }
import ./invoice { Invoice, InvoiceId, Item, Split }
import ./money { Amount, Total, Usd }
import ./paying
import ./payment { PaidLine, Part }
import ./policy { Cover }
import ./worksheet { Worksheet }

pub const biscuit_json: [u8] = embed "../examples/biscuit.json"
pub const biscuit_explanation: [u8] = embed "../examples/biscuit-explanation.txt"

pub fn biscuit() -> Worksheet {
  Worksheet.decode(biscuit_json) catch e { panic("{e}") }
}

// The sample, with its mixed line split and classified.
pub fn reviewed() -> Worksheet {
  var sheet = biscuit()
  edit bill = sheet.invoices[1]
  checkup = Split { amount: 65, new_description: "Checkup", rest_description: "Stitches" }
  bill.split_line(1, checkup, reserved: Set())
  bill.set_item(1, Item { ..bill.lines[1].item, category: :injury })
  bill.set_item(2, Item { ..bill.lines[2].item, category: :routine })
  sheet
}

// The reviewed sample, with its second invoice paid.
pub fn paid() -> Worksheet {
  var sheet = reviewed()
  paying.carry_out(edit sheet, :pay(1, slip())) catch refusal { panic("{refusal.message()}") }
  sheet
}

// The paid sample, corrected as in README.md, so that it carries an overpayment of $72.00.
pub fn overpaid() -> Worksheet {
  var sheet = paid()
  sheet.invoices[0].set_item(1, Item { ..sheet.invoices[0].lines[1].item, is_preexisting: true })
  paying.carry_out(edit sheet, :pay(1, slip())) catch refusal { panic("{refusal.message()}") }
  sheet
}

// The reviewed sample with a third invoice, which pays $360.00 if it has no discount.
pub fn oak(discount: Amount = 0) -> Worksheet {
  var sheet = reviewed(), bill = Invoice.new("Oak Vet 77")
  add_item(edit bill, Item { ..item("2026-07-01", :injury, 300), description: "Splint" })
  add_item(edit bill, Item { ..item("2026-07-01", :illness, 150), description: "Ear drops" })
  add_item(edit bill, Item { ..item("2026-07-01", :food, 50), description: "Treats" })
  bill.set_discount(discount)
  sheet.invoices.push(bill)
  sheet
}

// Every category has a limit, and the only line loses something at every step. A test that calls
// this runs with amounts of several lengths, and with and without a discount.
pub fn each_at_every_limit() -> Worksheet {
  var sheet = biscuit()
  unit = Usd.units(100 * each(1, 10, 100, 1_000_000))
  sheet.policy.deductible = unit * 100
  sheet.policy.overall_limit = unit * 200
  sheet.policy.covers = Category.all.map(category => Cover { category, limit: unit * 300 })
  sheet.invoices = [Invoice.new("Vet")]
  add_item(edit sheet.invoices[0], item("2026-06-12", :injury, unit * 999))
  sheet.invoices[0].set_discount(unit * each(0, 111))

  // It may also have been paid under a lower limit, so that it has changed.
  if each(false, true) {
    sheet.policy.overall_limit = unit
    paying.carry_out(edit sheet, :pay(0, slip()))
    sheet.policy.overall_limit = unit * 200
  }

  sheet
}

pub fn day(text: Str) -> Date { Date.parse(text) else panic("{text} isn't a date") }

pub fn item(treated: Str, category: Category?, charge: Amount) -> Item {
  Item { treated: day(treated), description: "Treatment", charge, category }
}

// Adds a line where there are no recorded lines whose numbers have to be avoided.
pub fn add_item(edit bill: Invoice, take added: Item) { bill.add(added, reserved: Set()) }

pub fn invoice_of(items: [Item]) -> Invoice {
  var bill = Invoice.new("Vet")
  for each_item in items { add_item(edit bill, each_item) }
  bill
}

// A payment's part for an invoice of one line.
pub fn part(id: InvoiceId, before: Total?, after: Amount) -> Part {
  line = PaidLine { number: 1, description: "Treatment", paid: after }
  Part { invoice: id, title: "Vet", before, after, lines: [line] }
}

pub fn slip() -> Slip { Slip { date: day("2026-06-20"), reference: "CHK 1001" } }
