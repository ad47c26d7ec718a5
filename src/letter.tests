import random
import ./invoice { Invoice, Item, Split }
import ./samples { item }

// The sample, with its mixed line split and classified.
fn reviewed() -> Worksheet {
  var sheet = samples.biscuit()
  edit bill = sheet.invoices[1]
  bill.split_line(1, Split { amount: 65, new_description: "Checkup", rest_description: "Stitches" })
  bill.set_item(1, Item { ..bill.lines[1].item, category: :injury })
  bill.set_item(2, Item { ..bill.lines[2].item, category: :routine })
  sheet
}

const expected: [u8] = embed "../examples/biscuit-explanation.txt"

test "the sample's explanation" { expect write(reviewed(), 1) == expected.utf8_lossy() }

test "it's marked as a draft while a line is unclassified" {
  expect write(samples.biscuit(), 1).contains("DRAFT: with 1 line still to review")

  var sheet = reviewed()
  sheet.invoices[0].add(item("2026-05-01", none, 100))
  expect write(sheet, 1).contains("DRAFT")
}

test "an invoice that spans a renewal shows both years" {
  var sheet = reviewed()
  sheet.invoices[1].add(item("2027-03-01", :injury, 100))
  sheet.invoices[1].add(item("2026-01-01", :injury, 100))
  text = write(sheet, 1)
  expect text.count("What remains") == 2 and text.contains("policy year from 2027-03-01")
  expect text.contains("still due, of $250.00 ............................. $150.00")
}

test "a description can't send codes to the terminal" {
  var sheet = reviewed()
  sheet.invoices[1].add(Item { ..item("2026-06-12", :food, 1), description: "\x1b[2JTreats" })
  expect not write(sheet, 1).contains("\x1b")
}

// Reads the page as the owner would, subtracting each amount from the charge above it.
fn count_correct_sums(text: Str) -> Int {
  var balance: Usd = 0, sums = 0
  for row in text.lines() {
    (label, some(figure)) = row.cut_text(".. ") else continue
    amount = Usd.read(figure.replace("$", "").replace(",", "")) else panic("{row} has no amount")
    if label.starts_with("  Charged") { balance = amount }
    if amount < 0 { balance += amount }
    if label.starts_with("  Paid") and amount == balance { sums += 1 }
  }

  sums
}

test "the printed amounts add up, however the lines are arranged" (
  terms: Policy,
  items: List<Item>,
  seed: u64,
) {
  var bill = Invoice.new("Vet"), rng = random.new(seed)
  for drawn in items {
    bill.add(Item { ..drawn, description: "Care", split_from: none })
  }

  policy = Policy { ..terms, owner: "Dana", pet: "Biscuit" }
  text = write(Worksheet { policy, invoices: [bill] }, 0)
  expect count_correct_sums(text) == items.size + 1

  for at in 0..items.size { bill.swap_lines(at, rng.below(at + 1)) }
  expect write(Worksheet { policy, invoices: [bill] }, 0) == text
}

test "a name is safe for a file" {
  var sheet = samples.biscuit()
  sheet.invoices[0].title = "../Café Vet #12/b"
  expect name(sheet, 0) == "biscuit-café-vet-12-b"
}
