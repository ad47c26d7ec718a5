import clock { FakeClock }
import time { Date }
import ./explanation
import ./invoice { Item }
import ./keys { clear, down, left, save_form }
import ./money { Usd }
import ./reading { words_of }
import ./reasons
import ./samples
import ./view { Desk, screen_after }

test "a new line goes last, unclassified, with its neighbor's date" {
  var desk = Desk.new(samples.biscuit(), (120, 24))
  expect desk.press("aQuick exam\r$1,020.5\r\r").contains("5 2026-06-12 Quick exam ? 1,020.50 0.00")
  expect desk.press("2").contains("Quick exam Illness 1,020.50 1,020.50 1,020.50 816.40")
}

test "a description that's pasted with tabs leaves the amounts in view, and reads well" {
  var desk = Desk.new(samples.biscuit())
  expect desk.press("a\x1b[200~4410\tExam\t1\x1b[201~\r100\r\r2")
    .contains("5 4410 Exam 1 Illness 100.00 100.00 100.00 80.00 80.00 4,748.00\n")
  expect explanation.write(desk.app.sheet, 1).contains("4410 Exam 1 (2026-06-12")
}

test "editing a line keeps its class, and a new date can move it to another policy year" {
  screen = screen_after("e\r\r{clear}2027-03-01\r")
  expect screen.contains("1 Leg X-rays Injury 240.00 240.00 0.00 0.00 0.00")
  expect screen.contains("Policy year from 2027-03-01 · $10.00 of the $250.00 deductible")
}

test "a pre-existing line still pays nothing once it's edited" {
  expect screen_after("xe\r{clear}300\r\r")
    .contains("1 Leg X-rays Pre-ex. 300.00 0.00 0.00 0.00 0.00")
}

// Any minute from 1970 to 2070.
type Minute = Int where 0 <= it <= 100 * 365 * 24 * 60

type Dating = typed_in_new_line | offered_to_new_line | typed_in_edit | kept_by_edit | kept_by_split

test "every form dates a line as late as tomorrow, and no later" (minute: Minute)
    with Clock = FakeClock { frozen: true } {
  set_time_limit(120s)
  Clock.ms = minute * 60_000
  days_ahead = each(-400, 0, 1, 2, 13_000)
  treated = Date.from_day_number(minute / (24 * 60) + days_ahead)
  (keys, is_already_dated) = match each(Dating.all) {
    :typed_in_new_line => (Text("aBooster\r5\r{clear}{treated}\r"), false)
    :offered_to_new_line => (Text("aBooster\r5{save_form}"), true)
    :typed_in_edit => (Text("e{clear}Booster\r\r{clear}{treated}{save_form}"), false)
    :kept_by_edit => (Text("e{clear}Booster\r\r\r"), true)
    :kept_by_split => (Text("s5\rBooster\r\r"), true)
  }

  var desk = Desk.new(samples.biscuit())
  if is_already_dated {
    desk.app.set_item(Item { ..desk.app.invoice().lines[0].item, treated })
  }

  before = copy desk.app.sheet
  screen = desk.press(keys)
  if days_ahead <= 1 {
    expect desk.app.dialog is none and desk.app.line()?.item.description == "Booster"
    expect desk.app.line()?.item.treated == treated
  } else {
    expect desk.app.dialog is not none and desk.app.sheet == before
    expect screen.contains("Booster") and words_of(screen).contains("in the future")
  }
}

test "a mixed line is split, and each piece gets its own class" {
  var desk = Desk.new(samples.biscuit())
  expect desk.press(down + "1s65").contains("That leaves $350.50.")
  screen = desk.press("\rCheckup\r{clear}Stitches\r4")
  expect screen.contains("2 Stitches Injury 350.50 350.50 190.50 152.40 152.40")
  expect screen.contains("5 Checkup Routine 65.00 65.00 65.00 52.00 42.00 0.00\n3 Vaccinations")
  expect screen.contains("Total 845.49 790.50 630.50 504.40 494.40")
}

test "neither piece of a pre-existing line is paid" {
  screen = screen_after("xs100\rSedation\r\r")
  expect screen.contains("1 Leg X-rays Pre-ex. 140.00 0.00 0.00 0.00 0.00")
  expect screen.contains("5 Sedation Pre-ex. 100.00 0.00 0.00 0.00 0.00")
}

test "a split has to leave something on both lines" {
  expect screen_after("s{each("0", "240", "240.01")}\rPart{save_form}")
    .contains("Split off must be more than 0 and less than $240.00.")
}

test "the split form says that an amount is too much as soon as it's typed" {
  var desk = Desk.new(samples.reviewed())
  expect desk.press("s240.01").contains("That's more than the charge.")
}

test "a piece of a piece still names the vet's own line" {
  var desk = Desk.new(samples.biscuit())
  _ = desk.press("s100\rSedation\r\rs10\rSyringe\r\r")
  expect desk.app.invoice().lines[..3].all(line => line.item.split_from == "Leg X-rays")
}

test "a new invoice carries on from the year's earlier ones" {
  var desk = Desk.new(samples.biscuit())
  expect desk.press("nOak Vet 7\r").contains("Oak Vet 7 1 to classify ← invoice 3 of 3")
  expect desk.press("aBooster\r100\r2026-04-01\r4")
    .contains("Routine 100.00 100.00 100.00 80.00 42.00")
  expect desk.press("r{clear}Oak Vet 8\r").contains("Oak Vet 8 1 to classify ← invoice 3 of 3")
}

test "- offers the present discount, which can be changed, undone and removed" {
  expect screen_after("?").contains("- Take a discount off the whole invoice")

  var desk = Desk.new(samples.oak())
  expect desk.press("-50\r-").contains("Discount 50.00")
  expect desk.press("{clear}100\r").contains("Total 500.00 360.00 360.00 288.00 288.00\n")
  expect desk.press("u").contains("Total 500.00 405.00 405.00 324.00 324.00\n")

  var plain = Desk.new(samples.oak())
  expect desk.press("-{clear}{each("", " ", "0")}\r") == plain.press("")
  expect desk.app.statement().paid() == 360
  expect explanation.write(desk.app.sheet, 2) == explanation.write(samples.oak(), 2)
}

test "a discount has to be an amount, and no more than the invoice's total" {
  (typed, complaint) = each(
    ("500.01", "Discount can't be more than the $500.00 charged."),
    ("-5", "Discount must be an amount"),
    ("ten", "Discount must be an amount"),
  )

  var desk = Desk.new(samples.oak())
  expect desk.press("-{typed}\r").contains(complaint) and desk.app.sheet == samples.oak()
  expect screen_after("nEmpty\r-1\r").contains("can't be more than the $0.00 charged.")
}

test "a discount of the whole bill is each line's only reason" {
  var desk = Desk.new(samples.oak())
  expect desk.press("-500\r").contains("Total 500.00 0.00 0.00 0.00 0.00\n")
  settled = desk.app.statement()
  for settlement in settled.settlements() {
    expect reasons.of(settled, settlement).map(reason => reason.step) == [:discount]
  }
}

test "a discount leaves more of the deductible for a later invoice" {
  var desk = Desk.new(samples.reviewed())
  screen = desk.press("{left}-15.80\r")
  expect screen.contains("$6.80 Discount This is part of the $15.80 discount.")
  expect screen.contains("$61.20 Not covered This was day 9 of the 14-day waiting period")
  expect screen.contains("Maple Vet 1187 now pays $487.20, not $494.40.")
  expect desk.press(down).contains("$9.00 Discount")
    and desk.press("").contains("$81.00 Deductible")
}

test "no deletion or edit of a line brings the total below the discount" {
  var desk = Desk.new(samples.oak(discount: 250))
  expect desk.press("d").contains(
    "\nCan't delete: that would bring the total to $200.00, below the $250.00 discount.\n"
  )
  expect words_of(desk.press("e\r{clear}49.99\r\r"))
    .contains("Charge would bring the total to $249.99, below the $250.00")
  expect desk.session.focused_name() == "Charge"
  expect desk.app.sheet == samples.oak(discount: 250) and not desk.app.is_unsaved

  expect desk.press("{clear}50{save_form}").contains("Total 250.00 0.00 0.00 0.00 0.00\n")
}

test "a line can be deleted if that leaves just the discount" {
  var desk = Desk.new(samples.oak(discount: 200))
  expect desk.press("d").contains("Deleted line 1.") and desk.app.invoice().discount == 200
}

fn Desk.line_discounts(self) -> List<Usd> {
  settled = @app.statement()
  @app.invoice().lines.map(line => settled.settlement(line).portions.discount)
}

test "the discount is spread afresh when a line is split or added" {
  var desk = Desk.new(samples.oak(discount: 50))
  expect desk.press("s").contains("Split a charge of $300.00")
  _ = desk.press("100\rPadding\r\r")
  expect desk.line_discounts() == [20, 10, 15, 5] and desk.app.statement().paid() == 324

  _ = desk.press("uaSurgery\r500\r\r")
  expect desk.line_discounts() == [15, 7.5, 2.5, 25]
  expect desk.press("1").contains(" 722.00 722.00\n")
}
