// The worksheet's screen and its keys. The table's cells are tested in columns.tests.
import ./keys { clear, delete, down, escape, left, right, save_form, shift_down, shift_up }

// The selected line and its policy year

test "the selected line's unpaid amounts are explained" {
  screen = screen_after("")
  expect screen.contains("$160.00 Deductible $160.00 of the $250.00 for the year was still due.")
  expect screen.contains("$16.00 Your share The policy repays 80% of $80.00, which is $64.00.")
  expect screen.contains("$64.00 Paid")
  expect screen_after(down + down + down)
    .contains("$54.99 Not covered The policy doesn't cover food.")
}

test "the panel gives the line's whole charge, and its payment after the limits" {
  expect screen_after(down + down + down).contains("Line 4 · 2026-06-12 · $54.99 · Kibble, 12 lb")
  screen = screen_after("4" + down + down)
  expect screen.contains("$22.00 Over limit $86.00 was left of the $150.00")
  expect screen.contains("$86.00 Paid")
}

test "a line that loses something at every step has all of its reasons in full" {
  screen = screen_after("p\r\r\r{clear}1000\r\r{clear}2500{save_form}e\r{clear}12000{save_form}")
  expect screen.contains("$8,872.00.") and screen.contains("for all claims.")
}

test "the year's allowances are as they stand after the invoice that's shown" {
  expect screen_after(left)
    .contains("from 2026-03-01 · $160.00 of the $250.00 deductible still due")
  expect screen_after("").contains("$0.00 of the $250.00 deductible still due")
  expect screen_after("")
    .contains("Left: All claims $4,828.00 · Injury $2,936.00 · Dental $500.00 · Routine $42.00")
}

test "the allowances are those of the selected line's policy year" {
  var desk = Desk.new(samples.biscuit())
  expect desk.press("aBooster\r300\r{clear}2027-03-01\r4")
    .contains("Left: All claims $4,960.00 · Injury $3,000.00 · Dental $500.00 · Routine $110.00")
  expect desk.press("k")
    .contains("Left: All claims $4,828.00 · Injury $2,936.00 · Dental $500.00 · Routine $42.00")
}

test "a line from before the policy has no allowances, and needs no class" {
  var desk = Desk.new(samples.reviewed())
  screen = desk.press("e\r\r{clear}2026-02-28\r0")
  expect screen.contains("\nThe policy started on 2026-03-01.\n") and not screen.contains("Left:")
  expect screen.contains("1 Leg X-rays ? ") and not screen.contains("to classify")
  expect desk.press("$").contains("Amount sent $302.40")
}

// The title bar, the discount and the status row

test "the title counts the lines to classify, with those on earlier invoices" {
  expect screen_after("0").contains("2 to classify")
  expect screen_after(left + "0" + right).contains("2 to classify")
  expect not screen_after(down + "x").contains("to classify")
}

test "an invoice's discount is shown, and costs the table no row at 80 by 24" {
  discount: money.Amount = each(0, 50)
  var desk = Desk.new(samples.oak(discount))
  desk.app.record(:pay(2, samples.slip()))
  screen = desk.press("aExtra\r5\r\r1".repeat(10))
  expect screen.count(" Extra Injury ") == 9
  expect screen.lines()[1]
    == if discount == 0 { "After Repaid Left for" } else { "Discount $50.00 After Repaid Left for" }
  expect not desk.press(left).contains("Discount")
}

test "every invoice says whether it's paid, and how many have changed" {
  expect screen_after("").contains("\nUnpaid\n")

  var desk = Desk.new(samples.paid())
  expect desk.press("").contains("\nPaid\n") and desk.press(left).contains("\nUnpaid\n")
  expect desk.press("1").contains("\nUnpaid · 1 invoice has changed\n")
  expect desk.press(right).contains("\nChanged by +$54.40 · 1 invoice has changed\n")
  expect desk.press("ujx{right}").contains("\nChanged by -$72.00 · 1 invoice has changed\n")
  expect desk.press("u{right}").contains("\nPaid\n")
}

test "the status row is shortened just when it wouldn't fit" {
  (width, count) = each((41, "1 changed"), (42, "1 invoice has changed"))
  var desk = Desk.new(samples.paid(), (width, 24))
  expect desk.press("{left}jx{right}").contains("\nChanged by -$72.00 · {count}\n")
}

test "at 80 by 24 the status takes one row, and leaves the table nine lines" {
  var desk = Desk.new(samples.paid())
  screen = desk.press("aExtra\r5\r\r1".repeat(10))
  expect screen.contains("1 invoice has changed") and screen.count(" Extra Injury ") == 9
}

test "a deleted line and the one that's added after a restart are told apart" {
  var desk = Desk.new(samples.paid())
  expect desk.press("JJJr{clear}Renamed\r").contains("\nPaid\n")
  expect desk.press("kkd").contains("Deleted line 5.")

  desk.app = App.new(Worksheet.decode(desk.app.sheet.encode()), :own)
  expect desk.press("aBandage\r65\r{clear}2026-06-12\r$").contains("Renamed is a DRAFT")
  expect desk.press("{left}$").contains("Renamed is a DRAFT")
  expect desk.press("{right}jjjj1").contains("Changed by +$10.00")
  expect words_of(explanation.write(desk.app.sheet, 1)).contains(
    "from $494.40 to $504.40. The difference of +$10.00 isn't settled yet. "
      + "Line 5, Checkup, from $42.00 to $0.00. Line 6, Bandage, from $0.00 to $52.00. For Dana"
  )
}

// Screens of other sizes

test "a short screen keeps the table" {
  expect screen_after("", (60, each(10..24))).contains("1 Leg X-rays")
}

test "no screen cuts an amount or a reason short, or crowds out the table" (
  width: Columns,
  height: Rows,
) {
  var desk = Desk.new(samples.each_at_every_limit(), (width, height))
  charge = desk.app.invoice().lines[0].item.charge
  rows = desk.press("").lines()
  expect rows[3].starts_with("1 ") and rows[3].contains(" {money.figure(charge)} ")

  // The title bar and the keys at the bottom may be cut, and so may the panel's description.
  for row in rows[1..height - 2] {
    expect if row.starts_with("╭") { row.contains(dollars(charge)) } else { not row.contains("…") }
  }
}

test "from 80 by 24 up, every reason and allowance is shown" (width: Columns, height: Rows) {
  var desk = Desk.new(samples.each_at_every_limit(), (max(width, 80), max(height, 24)))
  shown = words_of(desk.press(""))
  settled = desk.app.statement()
  for reason in reasons.of(settled, settled.settlements()[0]) {
    expect shown.contains("{dollars(reason.amount)} {reason.step.title} {reason.why}")
  }

  for balance in settled.balances(1) {
    expect shown.contains("{balance.title} {dollars(balance.left)}")
  }
}

test "every screen shows the whole discount, and moves no heading for it" (
  width: Columns,
  height: Rows,
) {
  var desk = Desk.new(samples.each_at_every_limit(), (width, height))
  discount = desk.app.invoice().discount
  rows = desk.render().lines()
  expect rows[1].starts_with("Discount {dollars(discount)}") == (discount > 0)
  expect rows[1].find_bytes("Left for") == rows[2].find_bytes("the year")
}

// The keys

test "Left and Right turn to other invoices, and stop at the ends" {
  expect screen_after(left + left).contains("Maple Vet 1042 ← invoice 1 of 2")
  expect screen_after(left + right + right)
    .contains("Maple Vet 1187 1 to classify ← invoice 2 of 2")
}

test "a digit classifies the selected line, and the payment follows" {
  expect screen_after(down + "1").contains("Total 845.49 790.50 630.50 504.40 504.40\n")
  expect screen_after("0").contains("1 Leg X-rays ? 240.00 0.00")
  expect screen_after("x").contains("$240.00 Not covered The policy excludes pre-existing")
  expect screen_after("xx") == screen_after("")
}

test "a dental line waits its 180 days and meets its limit, and other items aren't covered" {
  var desk = Desk.new(samples.reviewed())
  expect words_of(desk.press("aCleaning\r700\r{clear}2026-08-27\r3")).contains(
    "$700.00 Not covered This was day 180 of the 180-day waiting period for dental care. $0.00 Paid"
  )

  covered = desk.press("e\r\r{clear}2026-08-28\r")
  for row in ["$140.00 Your share", "$60.00 Over limit", "$500.00 Paid"] {
    expect covered.contains(row)
  }

  expect desk.app.statement().paid() == 994.4
  expect words_of(desk.press("6"))
    .contains("$700.00 Not covered The policy doesn't cover other items. $0.00 Paid")
}

test "moving a line changes the order on the screen, and no amount" {
  var desk = Desk.new(samples.biscuit())
  before = desk.press("")
  after = desk.press("KJJJJ")
  expect desk.app.invoice().lines.map(line => line.number) == [2, 3, 4, 1]
  expect after != before and after.lines().sorted() == before.lines().sorted()
  expect desk.press("KKK") == before
}

test "Shift and an arrow move a line, Enter edits it and Delete deletes it" {
  var desk = Desk.new(samples.reviewed())
  before = desk.press("")
  moved = desk.press(shift_down).lines()
  expect moved[3].starts_with("2 Stitches ") and moved[4].starts_with("1 Leg X-rays ")
  expect desk.press(shift_up) == before

  _ = desk.press("\r")
  expect desk.dialog_words("Edit the line").starts_with("Description Leg X-rays Charge 240.00")
  _ = desk.press(escape)
  expect desk.press(delete).contains("\nDeleted line 1. Press u to undo.\n")
  expect desk.app.statement().paid() == 302.4
}

test "keys for a line do nothing in an empty invoice" {
  var desk = Desk.new(samples.biscuit())
  _ = desk.press("dddd")
  expect desk.press("d1xJK").contains("Total 0.00")
  expect desk.press("uuuu") == screen_after("")
}

test "an invoice can be deleted and brought back, unless it's the only one" {
  expect screen_after("DD").contains("The only invoice can't be deleted.")
  expect screen_after("DDu") == screen_after("")
}

test "a change to an earlier invoice says what it did to later payments" {
  expect screen_after(left + "1").contains("Maple Vet 1187 now pays $226.40, not $172.00.")
  expect screen_after(left + "1u").contains("Maple Vet 1187 now pays $172.00, not $226.40.")
  expect screen_after(left + "D").contains("Maple Vet 1187 now pays $100.00, not $172.00.")
  expect not screen_after(left + "J").contains("now pays")
}

test "undo goes back to the invoice and the line that were changed" {
  var desk = Desk.new(samples.biscuit())
  expect desk.press(down + "d").contains("Deleted line 2.")
  expect desk.press(left + "u") == screen_after(down)
  expect not desk.press("U").contains("Stitches")
  expect desk.press("u3U").contains("nothing to redo")
  expect desk.press("uu").contains("nothing to undo")
  expect not desk.press(down).contains("nothing to undo")
}

// Whole actions, since single random keys would seldom get a form accepted.
const actions = [
  "aExam\r99.99\r{clear}2026-03-10\r",
  "aSurgery\r999999999.99\r{clear}2027-03-01\r",
  "s0.01\rPart\r\r",
  "nVet\r",
  "-{clear}99.99\r",
  "-{clear}800\r",
  "p\r\r{clear}2026-06-12{save_form}",
]

test "no keys break the screen, and undo takes them all back" (choices: List<u8>, columns: u8) {
  var desk = Desk.new(samples.biscuit(), (columns + 1, 24))
  _ = desk.press("")
  for choice in choices.first_items(40) {
    if choice % 4 == 0 {
      _ = desk.press(actions[choice / 4 % actions.size])
    } else {
      events = desk.session.active_events()
      desk.session.send_event(events[choice % events.size])
      _ = desk.press("")
    }

    if desk.session.has_quit() { break }
    expect desk.app.line() is not none or desk.app.invoice().lines.is_empty()
  }

  while not desk.app.notice.contains("nothing to undo") { desk.app.undo() }
  expect desk.app.sheet == samples.biscuit()
}
