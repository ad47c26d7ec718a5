import random
import ./account_steps { AccountSteps, take_step }
import ./invoice { Invoice, Item }
import ./model { Row, Terms, World, figure }
import ./policy { Policy }
import ./reading { words_of }
import ./samples { add_item, item, reviewed }

test "the sample's explanation" {
  expect write(reviewed(), 1) == samples.biscuit_explanation.utf8_lossy()
}

test "it's marked as a draft while a line is unclassified" {
  expect write(samples.biscuit(), 1).contains("DRAFT: with 1 line still to review")

  var sheet = reviewed()
  add_item(edit sheet.invoices[0], item("2026-05-01", none, 100))
  expect write(sheet, 1).contains("DRAFT")
}

test "an invoice that spans a renewal shows both years" {
  var sheet = reviewed()
  add_item(edit sheet.invoices[1], item("2027-03-01", :injury, 100))
  add_item(edit sheet.invoices[1], item("2026-01-01", :injury, 100))
  text = write(sheet, 1)
  expect text.count("What remains") == 2 and text.contains("policy year from 2027-03-01")
  expect text.contains("still due, of $250.00 ............................. $150.00")
}

test "a description can't send codes to the terminal" {
  var sheet = reviewed()
  add_item(edit sheet.invoices[1], Item {
    ..item("2026-06-12", :food, 1),
    description: "\x1b[2JTreats",
  })

  expect not write(sheet, 1).contains("\x1b")
}

// Reads the page as the owner would, subtracting each amount from the charge above it.
fn count_correct_sums(text: Str) -> Int {
  var balance: Usd = 0, sums = 0
  for row in text.lines() {
    (label, some(figure)) = row.cut_text(".. ") else continue
    amount = Usd.read(figure.replace("$", "").replace(",", "")) else panic("{row} has no amount")
    if label.starts_with("  Charged") { balance = amount }
    if amount < 0 { balance += amount }
    if label.starts_with("  Paid") and amount == balance { sums += 1 }
  }

  sums
}

test "the printed amounts add up, however the lines are arranged" (
  terms: Policy,
  items: List<Item>,
  coupon: money.Amount,
  seed: u64,
) {
  var bill = Invoice.new("Vet"), rng = random.new(seed)
  for drawn in items {
    add_item(edit bill, Item { ..drawn, description: "Care", split_from: none })
  }

  bill.set_discount(min(each(0, coupon), bill.charged()))
  policy = Policy { ..terms, owner: "Dana", pet: "Biscuit" }
  text = write(Worksheet { policy, invoices: [bill] }, 0)
  expect count_correct_sums(text) == items.size + 1

  for at in 0..items.size { bill.swap_lines(at, rng.below(at + 1)) }
  expect write(Worksheet { policy, invoices: [bill] }, 0) == text
}

fn expected_totals(rows: [Row]) -> Text {
  var text = "The whole invoice Charged ${figure(rows.sum(row => row.line.cents))}"
  for (title, amount) in [
    ("Discount", rows.sum(row => row.discount)),
    ("Not covered", rows.sum(row => row.line.cents - row.discount - row.covered)),
    ("Deductible", rows.sum(row => row.taken)),
    ("Your share", rows.sum(row => row.covered - row.taken - row.repaid)),
    ("Over a category's limit", rows.sum(row => row.repaid - row.within_category)),
    ("Over the limit for all claims", rows.sum(row => row.within_category - row.paid)),
  ] {
    if amount > 0 { text.add(" {title} -${figure(amount)}") }
  }

  text + " Paid ${figure(rows.sum(row => row.paid))}"
}

fn expected_allowances(terms: Terms, history: [Row], year: Int) -> Text {
  var text = " What remains for the policy year from {2025 + year}-03-01"
  text.add(" These amounts count this invoice and the earlier ones only.")
  due = terms.deductible_due(history, year)
  text.add(" Deductible still due, of ${figure(terms.deductible)} ${figure(due)}")
  if terms.overall is some(limit) and terms.overall_left(history, year) is some(left) {
    text.add(" All claims, of a limit of ${figure(limit)} ${figure(left)}")
  }

  for category in model.covered {
    if terms.limit is some(limit) and terms.category_left(history, year, category) is some(left) {
      text.add(" {category.title}, of a limit of ${figure(limit)} ${figure(left)}")
    }
  }

  text
}

test "the opening, the totals and what remains agree with a plain model" (world: World) {
  sheet = world.sheet()
  var history = List<Row>()
  for at, rows in world.settled() {
    history.extend(rows)
    text = words_of(write(sheet, at))
    (charged, paid) = (rows.sum(row => row.line.cents), rows.sum(row => row.paid))
    expect text.contains(
      "Of the ${figure(charged)} charged, the policy pays ${figure(paid)} and leaves ${figure(charged - paid)} unpaid."
    )

    expect text.contains("You pay the first ${figure(world.terms.deductible)} of covered charges")
    expect text.contains("then repays {world.terms.percent}% of the rest")

    discount = world.discount(at)
    expect text.contains("iscount") == (discount > 0)
    expect text.count("This is part of the ${figure(discount)} discount.")
      == rows.count(row => row.discount > 0)

    is_draft = history.any(
      row => row.line.category is none and row.line.year() > 0 and not row.line.is_preexisting()
    )
    expect text.contains("DRAFT") == is_draft

    var ending = expected_totals(rows)
    for year in 1..=2 {
      if rows.any(row => row.line.year() == year) {
        ending.add(expected_allowances(world.terms, history, year))
      }
    }

    expect text.ends_with(ending)
  }
}

test "a name is safe for a file" {
  var sheet = samples.biscuit()
  sheet.invoices[0].title = "../Café Vet #12/b"
  expect name(sheet, 0) == "biscuit-café-vet-12-b"
}

test "a paid invoice's explanation ends with its payment, and an unpaid one's is as it was" {
  (before, after) = (write(reviewed(), 1), write(samples.paid(), 1))
  expect after.starts_with(before)
    and words_of(after[before.size..])
      == "Payment on 2026-06-20 Reference: CHK 1001 Invoice paid $494.40 Maple Vet 1187 Amount sent $494.40"
  expect write(samples.paid(), 0) == write(reviewed(), 0)

  var voided = samples.paid()
  paying.carry_out(edit voided, :void)
  expect write(voided, 1) == before
}

test "a correction keeps the titles and descriptions that it was recorded with" {
  var sheet = samples.paid()
  sheet.invoices[0].remove_line(1)
  sheet.invoices[1].title = "Second title"
  paying.carry_out(edit sheet, :pay(1, account.Slip { date: samples.day("2026-07-01") }))
  sheet.invoices[1].title = "Third title"
  sheet.invoices[1].set_item(1, Item { ..sheet.invoices[1].lines[1].item, description: "Sutures" })

  expect words_of(write(sheet, 1)).ends_with(
    "Maple Vet 1187 Amount sent $494.40 Payment on 2026-07-01 Correction -$72.00 "
      + "Second title, from $494.40 to $422.40. Line 2, Stitches, from $152.40 to $80.40. "
      + "Amount sent $0.00 Overpayment carried $72.00 Your account now "
      + "This counts your whole account, later invoices included. Overpayment now carried $72.00"
  )
}

test "a recorded title or reference wraps, and can't send codes to the terminal" {
  var sheet = reviewed()
  odd = "\x1b[2J long".repeat(30)
  sheet.invoices[1].title = odd
  paying.carry_out(edit sheet, :pay(1, account.Slip { ..samples.slip(), reference: odd }))
  expect write(sheet, 1).lines().all(row => row.char_count() <= width and not row.contains("\x1b"))
}

test "a refund's reference wraps too, and can't send codes to the terminal" {
  var sheet = samples.overpaid()
  sheet.account.add_refund(
    account.Slip { ..samples.slip(), reference: "\x1b[2J long".repeat(30) },
    1,
  )
  text = write(sheet, 1)
  expect text.count("long") == 30
  expect text.lines().all(row => row.char_count() <= width and not row.contains("\x1b"))
}

fn expected_changes(before: [Row], after: [Row]) -> Text {
  var text = ""
  for at, row in after {
    if row.paid != before[at].paid {
      text.add(" Line {at + 1}, Treatment, from ${figure(before[at].paid)} to ${figure(row.paid)}.")
    }
  }

  text
}

type Revisions = List<Terms> where it.size <= 4

test "each revision and correction lists the lines that a plain model says differ" (
  first: Terms,
  revisions: Revisions,
  drawn: List<model.Drawn>,
  coupon: model.Small?,
) {
  injury = model.Drawn { day: 3, cents: 3000, category: :injury, flaw: 0 }
  var world = World {
    terms: first,
    bills: [drawn.filter(line => line.category is not none) + [injury]],
    coupons: [coupon; 3],
  }

  var sheet = world.sheet(), recorded = copy world.settled()[0], corrections = List<Text>()
  paying.carry_out(edit sheet, :pay(0, samples.slip()))
  for terms in revisions {
    world.terms = terms
    sheet.policy = world.sheet().policy
    rows = copy world.settled()[0]
    (was, now) = (recorded.sum(row => row.paid), rows.sum(row => row.paid))
    if was != now {
      (amounts, lines) =
        ("from ${figure(was)} to ${figure(now)}.", expected_changes(recorded, rows))
      revised = words_of(write(sheet, 0))
      expect revised.starts_with(
        "EXPLANATION OF PAYMENT REVISED: this invoice's payment has changed {amounts}"
      )
      expect revised.contains("isn't settled yet.{lines} For Dana")
      paying.carry_out(edit sheet, :pay(0, samples.slip()))
      corrections.push("Vet, {amounts}{lines}")
      recorded = rows
    }

    text = words_of(write(sheet, 0))
    expect not text.contains("REVISED") and corrections.all(listed => text.contains(listed))
    expect text.count("Line ") == corrections.sum(listed => listed.count("Line "))
  }
}

test "a discount is explained at the top, on each line and in the totals" {
  text = words_of(write(samples.oak(discount: 50), 2))
  for passage in [
    "the vet's discount of $50.00 comes off first.",
    "Anything that isn't covered is set aside next.",
    "Charged $300.00 Discount -$30.00 This is part of the $50.00 discount. Your share -$54.00",
    "Charged $150.00 Discount -$15.00 This is part of the $50.00 discount. Your share -$27.00",
    "Charged $50.00 Discount -$5.00 This is part of the $50.00 discount. Not covered -$45.00",
    "Charged $500.00 Discount -$50.00 Not covered -$45.00 Your share -$81.00 Paid $324.00",
    "All claims, of a limit of $5,000.00 $4,181.60",
  ] {
    expect text.contains(passage)
  }
}

// What should follow an invoice's payments. It adds up the overpayment from the money that has
// changed hands, and doesn't use the one that each entry has recorded.
fn expected_account(sheet: Worksheet, at: Size) -> Text? {
  var carried: Usd = 0, is_shown = false, refunds = ""
  for entry in sheet.account.entries {
    match entry.transfer {
      _ if entry.is_void => {}
      :payment(made) => {
        carried += made.sent - made.parts.sum(part => part.after - (part.before else 0))
        if made.parts.any(part => part.invoice == sheet.invoices[at].id) {
          (is_shown, refunds) = (carried > 0, "")
        }
      }
      :refund(refund) => {
        carried -= refund.amount
        refunds.add(" Refund on {entry.slip.date} ${figure(refund.amount.units)}")
        if entry.slip.reference is some(given) { refunds.add(" Reference: {given}") }
      }
    }
  }

  if not is_shown { return none }
  "This counts your whole account, later invoices included.{refunds} Overpayment now carried ${figure(carried.units)}"
}

test "no explanation ends with an overpayment that isn't the account's" (steps: AccountSteps) {
  var sheet = samples.overpaid()
  for number, step in steps {
    take_step(edit sheet, number, step)
    for at in 0..sheet.invoices.size {
      text = words_of(write(sheet, at))
      expect text.cut_text(" Your account now ").1.map(rest => Text(rest))
        == expected_account(sheet, at)
    }
  }
}
