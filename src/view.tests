import clock { FakeClock }
import time { Date }
import unicode
import ./invoice { Item }
import ./keys { clear, down, end, escape, home, left, page_down, right, save_form }
import ./model { Row, Terms, World, figure }
import ./reading { words_of }
import ./samples
import ./worksheet { Worksheet }
import ./payment

test "the columns show each amount shrinking, and what's left for the year" {
  screen = screen_after("")
  expect screen.contains("1 Leg X-rays Injury 240.00 240.00 80.00 64.00 64.00 2,936.00\n")
  expect screen.contains("4 Kibble, 12 lb Food 54.99 0.00 0.00 0.00 0.00 -\n")
  expect screen.contains("Total 845.49 375.00 215.00 172.00 172.00\n")
}

test "a wide screen has more columns, and a narrow one keeps the charge and the payment" {
  wide = screen_after("", (120, 24))
  expect wide.contains(
    "2026-06-12 Leg X-rays Injury 240.00 240.00 80.00 64.00 64.00 176.00 2,936.00"
  )
  expect screen_after("", (34, 24)).contains("1 Leg X-rays 240.00 64.00\n")
}

test "a narrow screen never cuts an amount short" {
  var desk = Desk.new(samples.biscuit(), (each(50..=150), 24))
  _ = desk.press("e\r{clear}999999999.99\r\r")
  rows = desk.press("").lines()
  expect rows[3].contains(" 999,999,999.99 ") and rows[3].contains(" 3,000.00")
  expect rows.any(row => row.starts_with("Total 1,000,000,605.48 ") and row.contains(" 3,108.00"))
  expect rows[3].words().all(word => not word.contains("…"))
}

fn expected_left(terms: Terms, history: [Row], line: model.Drawn) -> Text {
  category = line.category else return "-"
  if line.year() == 0 or not model.covered.has(category) { return "-" }
  match (
    terms.category_left(history, line.year(), category),
    terms.overall_left(history, line.year()),
  ) {
    (some(a), some(b)) => figure(min(a, b))
    (some(only), none) | (none, some(only)) => figure(only)
    (none, none) => "no limit"
  }
}

// The columns from Charge to Unpaid, for one row or the total of several.
fn expected_figures(rows: [Row]) -> Text {
  [
    rows.sum(row => row.line.cents),
    rows.sum(row => row.covered),
    rows.sum(row => row.covered - row.taken),
    rows.sum(row => row.repaid),
    rows.sum(row => row.paid),
    rows.sum(row => row.line.cents - row.paid),
  ]
    .map(amount => figure(amount))
    .join(" ")
}

test "every figure in the table agrees with a plain model" (world: World) {
  settled = world.settled()
  history = settled.flat_map(rows => rows)
  rows = settled[settled.size - 1]
  var desk = Desk.new(world.sheet(), (140, rows.size + 24))
  screen = desk.press("").lines()
  for at, row in rows {
    left_for_year = expected_left(world.terms, history, row.line)
    expect screen[3 + at].starts_with("{at + 1} ")
    expect screen[3 + at].ends_with(" {expected_figures([row])} {left_for_year}")
  }

  expect screen.has("Total {expected_figures(rows)}")
}

test "no description moves a line's class or amounts" (drawn: Text) {
  description = each("", "\t", "\n", "\x1b", "\u{200e}", "\u{301}", "診") + drawn
  var desk = Desk.new(samples.biscuit())
  desk.app.set_item(Item { ..desk.app.invoice().lines[0].item, description })
  row = desk.render().lines()[3]
  expect row.ends_with(" Injury  240.00  240.00   80.00  64.00  64.00 2,936.00")
  expect unicode.display_width(row) == 80 - scrollbar_width
}

test "a short screen keeps the table" {
  expect screen_after("", (60, each(10..24))).contains("1 Leg X-rays")
}

test "Left and Right turn to other invoices, and stop at the ends" {
  expect screen_after(left + left).contains("Maple Vet 1042 ← invoice 1 of 2")
  expect screen_after(left + right + right)
    .contains("Maple Vet 1187 1 to classify ← invoice 2 of 2")
}

test "the selected line's unpaid amounts are explained" {
  screen = screen_after("")
  expect screen.contains("$160.00 Deductible $160.00 of the $250.00 for the year was still due.")
  expect screen.contains("$16.00 Your share The policy repays 80% of $80.00, which is $64.00.")
  expect screen.contains("$64.00 Paid")
  expect screen_after(down + down + down)
    .contains("$54.99 Not covered The policy doesn't cover food.")
}

test "the panel gives the line's whole charge, and its payment after the limits" {
  expect screen_after(down + down + down).contains("Line 4 · 2026-06-12 · $54.99 · Kibble, 12 lb")
  screen = screen_after("4" + down + down)
  expect screen.contains("$22.00 Over limit $86.00 was left of the $150.00")
  expect screen.contains("$86.00 Paid")
}

test "a line that loses something at every step has all of its reasons in full" {
  screen = screen_after("p\r\r\r{clear}1000\r\r{clear}2500{save_form}e\r{clear}12000{save_form}")
  expect screen.contains("$8,872.00.") and screen.contains("for all claims.")
}

test "the explanation keeps its amounts on a narrower screen" {
  expect screen_after("v", (72, 40)).contains("-$415.50")
}

test "no screen cuts an amount or a reason short, or crowds out the table" (
  width: Columns,
  height: Rows,
) {
  var desk = Desk.new(samples.each_at_every_limit(), (width, height))
  charge = desk.app.invoice().lines[0].item.charge
  rows = desk.press("").lines()
  expect rows[3].starts_with("1 ") and rows[3].contains(" {money.figure(charge)} ")

  // The title bar and the keys at the bottom may be cut, and so may the panel's description.
  for row in rows[1..height - 2] {
    expect if row.starts_with("╭") { row.contains(dollars(charge)) } else { not row.contains("…") }
  }
}

test "from 80 by 24 up, every reason and allowance is shown" (width: Columns, height: Rows) {
  var desk = Desk.new(samples.each_at_every_limit(), (max(width, 80), max(height, 24)))
  shown = words_of(desk.press(""))
  settled = desk.app.statement()
  for reason in reasons.of(desk.app.sheet.policy, settled.discount(), settled.entries()[0]) {
    expect shown.contains("{dollars(reason.amount)} {reason.step.title} {reason.why}")
  }

  for balance in settled.balances(1) {
    expect shown.contains("{balance.title} {dollars(balance.left)}")
  }
}

// Rules and dotted leaders may be broken anywhere.
fn without_rules(text: Str) -> Text { words_of(text.replace("-", "").replace(".", "")) }

test "v shows every word of the explanation, at any width" (width: Columns) {
  var desk = Desk.new(samples.each_at_every_limit(), (width, 150))
  _ = desk.press("v")
  expect without_rules(desk.dialog_words("For the owner"))
    .contains(without_rules(letter.write(desk.app.sheet, 0)))
}

test "the allowances are those of the selected line's policy year" {
  var desk = Desk.new(samples.biscuit())
  expect desk.press("aBooster\r300\r{clear}2027-03-01\r4")
    .contains("Left: All claims $4,960.00 · Injury $3,000.00 · Dental $500.00 · Routine $110.00")
  expect desk.press("k")
    .contains("Left: All claims $4,828.00 · Injury $2,936.00 · Dental $500.00 · Routine $42.00")
}

test "the title counts the lines to classify, with those on earlier invoices" {
  expect screen_after("0").contains("2 to classify")
  expect screen_after(left + "0" + right).contains("2 to classify")
  expect not screen_after(down + "x").contains("to classify")
}

test "the year's allowances are as they stand after the invoice that's shown" {
  expect screen_after(left)
    .contains("from 2026-03-01 · $160.00 of the $250.00 deductible still due")
  expect screen_after("").contains("$0.00 of the $250.00 deductible still due")
  expect screen_after("")
    .contains("Left: All claims $4,828.00 · Injury $2,936.00 · Dental $500.00 · Routine $42.00")
}

test "what's left for the year is the lower of the two limits, if there's any" {
  var desk = Desk.new(samples.biscuit())
  overall_limit = "p\r\r\r\r\r{clear}"
  screen = desk.press("{overall_limit}300{save_form}")
  expect screen.contains("1 Leg X-rays Injury 240.00 240.00 80.00 64.00 64.00 128.00\n")
  expect screen.contains("3 Vaccinations Routine 135.00 135.00 135.00 108.00 108.00 42.00\n")

  // Illness has no limit of its own.
  expect desk.press("2").contains("Illness 240.00 240.00 80.00 64.00 64.00 128.00\n")
  expect desk.press("{overall_limit}{save_form}")
    .contains("Illness 240.00 240.00 80.00 64.00 64.00 no limit\n")
}

test "a digit classifies the selected line, and the payment follows" {
  expect screen_after(down + "1").contains("Total 845.49 790.50 630.50 504.40 504.40\n")
  expect screen_after("0").contains("1 Leg X-rays ? 240.00 0.00")
  expect screen_after("x").contains("$240.00 Not covered The policy excludes pre-existing")
  expect screen_after("xx") == screen_after("")
}

test "moving a line changes the order on the screen, and no amount" {
  var desk = Desk.new(samples.biscuit())
  before = desk.press("")
  after = desk.press("KJJJJ")
  expect desk.app.invoice().lines.map(line => line.number) == [2, 3, 4, 1]
  expect after != before and after.lines().sorted() == before.lines().sorted()
  expect desk.press("KKK") == before
}

test "undo goes back to the invoice and the line that were changed" {
  var desk = Desk.new(samples.biscuit())
  expect desk.press(down + "d").contains("Deleted line 2.")
  expect desk.press(left + "u") == screen_after(down)
  expect not desk.press("U").contains("Stitches")
  expect desk.press("u3U").contains("nothing to redo")
  expect desk.press("uu").contains("nothing to undo")
  expect not desk.press(down).contains("nothing to undo")
}

test "keys for a line do nothing in an empty invoice" {
  var desk = Desk.new(samples.biscuit())
  _ = desk.press("dddd")
  expect desk.press("d1xJK").contains("Total 0.00")
  expect desk.press("uuuu") == screen_after("")
}

test "a new line goes last, unclassified, with its neighbor's date" {
  var desk = Desk.new(samples.biscuit(), (120, 24))
  expect desk.press("aQuick exam\r$1,020.5\r\r").contains("5 2026-06-12 Quick exam ? 1,020.50 0.00")
  expect desk.press("2").contains("Quick exam Illness 1,020.50 1,020.50 1,020.50 816.40")
}

test "a description that's pasted with tabs leaves the amounts in view, and reads well" {
  var desk = Desk.new(samples.biscuit())
  expect desk.press("a\x1b[200~4410\tExam\t1\x1b[201~\r100\r\r2")
    .contains("5 4410 Exam 1 Illness 100.00 100.00 100.00 80.00 80.00 4,748.00\n")
  expect letter.write(desk.app.sheet, 1).contains("4410 Exam 1 (2026-06-12")
}

test "editing a line keeps its class, and a new date can move it to another policy year" {
  screen = screen_after("e\r\r{clear}2027-03-01\r")
  expect screen.contains("1 Leg X-rays Injury 240.00 240.00 0.00 0.00 0.00")
  expect screen.contains("Policy year from 2027-03-01 · $10.00 of the $250.00 deductible")
}

test "a pre-existing line still pays nothing once it's edited" {
  expect screen_after("xe\r{clear}300\r\r")
    .contains("1 Leg X-rays Pre-ex. 300.00 0.00 0.00 0.00 0.00")
}

test "a form stays with its line, though another is clicked behind it" {
  click_on_line_2 = "\x1b[<0;2;5M\x1b[<0;2;5m"
  wheel_down = "\x1b[<65;2;5M"
  expect screen_after(click_on_line_2).contains("Line 2 ·")

  var desk = Desk.new(samples.biscuit())
  _ = desk.press("e")
  _ = desk.press(each(click_on_line_2, wheel_down, page_down))
  _ = desk.press("{clear}Scan{save_form}")
  expect desk.app.invoice().lines[..2].map(line => line.item.description)
    == ["Scan", "Stitches and checkup"]
}

test "a form that's refused says why, and goes to the input to mend" {
  var desk = Desk.new(samples.biscuit())
  expect desk.press("a{save_form}").contains("Description can't be blank.")
  expect desk.press("Exam\r12,50\r\r").contains("Charge must be an amount")
  expect desk.session.focused_name() == "Charge"
  expect desk.press("{clear}12.50\r{clear}2026-02-30\r").contains("Treated on must be a date")
  expect desk.press(escape) == screen_after("")
  expect not desk.press("a").contains("must be")
}

// Any minute from 1970 to 2070.
type Minute = Int where 0 <= it <= 100 * 365 * 24 * 60

type Dating = typed_in_new_line | offered_to_new_line | typed_in_edit | kept_by_edit | kept_by_split

test "every form dates a line as late as tomorrow, and no later" (minute: Minute)
    with Clock = FakeClock { frozen: true } {
  set_time_limit(120s)
  Clock.ms = minute * 60_000
  days_ahead = each(-400, 0, 1, 2, 13_000)
  treated = Date.from_day_number(minute / (24 * 60) + days_ahead)
  (keys, is_already_dated) = match each(Dating.all) {
    :typed_in_new_line => (Text("aBooster\r5\r{clear}{treated}\r"), false)
    :offered_to_new_line => (Text("aBooster\r5{save_form}"), true)
    :typed_in_edit => (Text("e{clear}Booster\r\r{clear}{treated}{save_form}"), false)
    :kept_by_edit => (Text("e{clear}Booster\r\r\r"), true)
    :kept_by_split => (Text("s5\rBooster\r\r"), true)
  }

  var desk = Desk.new(samples.biscuit())
  if is_already_dated {
    desk.app.set_item(Item { ..desk.app.invoice().lines[0].item, treated })
  }

  before = copy desk.app.sheet
  screen = desk.press(keys)
  if days_ahead <= 1 {
    expect desk.app.dialog is none and desk.app.line()?.item.description == "Booster"
    expect desk.app.line()?.item.treated == treated
  } else {
    expect desk.app.dialog is not none and desk.app.sheet == before
    expect screen.contains("Booster") and words_of(screen).contains("in the future")
  }
}

test "a mixed line is split, and each part gets its own class" {
  var desk = Desk.new(samples.biscuit())
  expect desk.press(down + "1s65").contains("That leaves $350.50.")
  screen = desk.press("\rCheckup\r{clear}Stitches\r4")
  expect screen.contains("2 Stitches Injury 350.50 350.50 190.50 152.40 152.40")
  expect screen.contains("5 Checkup Routine 65.00 65.00 65.00 52.00 42.00 0.00\n3 Vaccinations")
  expect screen.contains("Total 845.49 790.50 630.50 504.40 494.40")
}

test "neither part of a pre-existing line is paid" {
  screen = screen_after("xs100\rSedation\r\r")
  expect screen.contains("1 Leg X-rays Pre-ex. 140.00 0.00 0.00 0.00 0.00")
  expect screen.contains("5 Sedation Pre-ex. 100.00 0.00 0.00 0.00 0.00")
}

test "a split has to leave something on both lines" {
  expect screen_after("s{each("0", "240", "240.01")}\rPart{save_form}")
    .contains("Split off must be more than 0 and less than $240.00.")
}

test "a part of a part still names the vet's own line" {
  var desk = Desk.new(samples.biscuit())
  _ = desk.press("s100\rSedation\r\rs10\rSyringe\r\r")
  expect desk.app.invoice().lines[..3].all(line => line.item.split_from == "Leg X-rays")
}

test "a new invoice carries on from the year's earlier ones" {
  var desk = Desk.new(samples.biscuit())
  expect desk.press("nOak Vet 7\r").contains("Oak Vet 7 1 to classify ← invoice 3 of 3")
  expect desk.press("aBooster\r100\r2026-04-01\r4")
    .contains("Routine 100.00 100.00 100.00 80.00 42.00")
  expect desk.press("r{clear}Oak Vet 8\r").contains("Oak Vet 8 1 to classify ← invoice 3 of 3")
}

test "a change to an earlier invoice says what it did to later payments" {
  expect screen_after(left + "1").contains("Maple Vet 1187 now pays $226.40, not $172.00.")
  expect screen_after(left + "1u").contains("Maple Vet 1187 now pays $172.00, not $226.40.")
  expect screen_after(left + "D").contains("Maple Vet 1187 now pays $100.00, not $172.00.")
  expect not screen_after(left + "J").contains("now pays")
}

test "an invoice can be deleted and brought back, unless it's the only one" {
  expect screen_after("DD").contains("The only invoice can't be deleted.")
  expect screen_after("DDu") == screen_after("")
}

test "new terms settle every invoice again" {
  screen = screen_after("p\r\r\r{clear}0\r{clear}100%{save_form}")
  expect screen.contains("at 100%") and screen.contains("Total 845.49 375.00 375.00 375.00 375.00")
  expect screen.contains("Maple Vet 1042 now pays $90.00, not $0.00.\n1 more changed too.")
  expect screen_after("p{save_form}u").contains("nothing to undo")
}

test "v shows the owner's explanation, and changes nothing" {
  expect screen_after("v").contains("the policy pays $172.00 and leaves $673.49")
  expect screen_after("vd1{escape}") == screen_after("")
}

test "v explains the invoice that's shown" {
  screen = screen_after(left + "v")
  expect screen.contains("Invoice: Maple Vet 1042") and screen.contains("Of the $158.00 charged")
}

test "? lists the keys, and j and k move the selection" {
  expect screen_after("?").contains("Move the line up or down")
  expect screen_after("??jjjjjk") == screen_after(down + down)
}

test "q asks first while a change is unsaved" {
  var desk = Desk.new(samples.biscuit())
  expect desk.press("dq").contains("Your changes aren't saved") and not desk.session.has_quit()
  expect not desk.press(escape).contains("aren't saved") and not desk.session.has_quit()
  _ = desk.press("qy")
  expect desk.session.has_quit()
}

// Whole actions, since single random keys would seldom get a form accepted.
const actions = [
  "aExam\r99.99\r{clear}2026-03-10\r",
  "aSurgery\r999999999.99\r{clear}2027-03-01\r",
  "s0.01\rPart\r\r",
  "nVet\r",
  "-{clear}99.99\r",
  "-{clear}800\r",
  "p\r\r{clear}2026-06-12{save_form}",
]

test "no keys break the screen, and undo takes them all back" (choices: List<u8>, columns: u8) {
  var desk = Desk.new(samples.biscuit(), (columns + 1, 24))
  _ = desk.press("")
  for choice in choices.first_items(40) {
    if choice % 4 == 0 {
      _ = desk.press(actions[choice / 4 % actions.size])
    } else {
      events = desk.session.active_events()
      desk.session.send_event(events[choice % events.size])
      _ = desk.press("")
    }

    if desk.session.has_quit() { break }
    expect desk.app.line() is not none or desk.app.invoice().lines.is_empty()
  }

  while not desk.app.notice.contains("nothing to undo") { desk.app.undo() }
  expect desk.app.sheet == samples.biscuit()
}

test "every invoice says whether it's paid, and how many have changed" {
  expect screen_after("").contains("\nUnpaid\n")

  var desk = Desk.new(samples.paid())
  expect desk.press("").contains("\nPaid\n") and desk.press(left).contains("\nUnpaid\n")
  expect desk.press("1").contains("\nUnpaid · 1 invoice has changed\n")
  expect desk.press(right).contains("\nChanged by +$54.40 · 1 invoice has changed\n")
  expect desk.press("ujx{right}").contains("\nChanged by -$72.00 · 1 invoice has changed\n")
  expect desk.press("u{right}").contains("\nPaid\n")
}

test "at 80 by 24 the status takes one row, and leaves the table nine lines" {
  var desk = Desk.new(samples.paid())
  screen = desk.press("aExtra\r5\r\r1".repeat(10))
  expect screen.contains("1 invoice has changed") and screen.count(" Extra Injury ") == 9
}

test "the payment form keeps its inputs in view, however many corrections there are" {
  var desk = Desk.new(samples.paid())
  for number in 1..=30 {
    desk.app.add_invoice("Vet {number}")
    desk.app.add_line(samples.item("2026-07-01", :illness, 10))
    desk.app.record(:pay(desk.app.invoice_at, samples.slip()))
  }

  desk.app.set_policy(Policy { ..desk.app.sheet.policy, percent: 0 })
  form = desk.press("${clear}soon{save_form}")
  for shown in [
    "Correction to Maple Vet 1187 -$494.40",
    "Overpayment carried $734.40",
    "Date must be",
    "Esc cancel",
  ] {
    expect form.contains(shown)
  }

  expect desk.press(page_down.repeat(3)).contains("Correction to Vet 30 -$8.00")
}

test "a deleted line and the one that's added after a restart are told apart" {
  var desk = Desk.new(samples.paid())
  expect desk.press("JJJr{clear}Renamed\r").contains("\nPaid\n")
  expect desk.press("kkd").contains("Deleted line 5.")

  desk.app = App.new(Worksheet.decode(desk.app.sheet.encode()))
  expect desk.press("aBandage\r65\r{clear}2026-06-12\r$").contains("Renamed is a DRAFT")
  expect desk.press("{left}$").contains("Renamed is a DRAFT")
  expect desk.press("{right}jjjj1").contains("Changed by +$10.00")
  expect words_of(letter.write(desk.app.sheet, 1)).contains(
    "from $494.40 to $504.40. The difference of +$10.00 isn't settled yet. "
      + "Line 5, Checkup, from $42.00 to $0.00. Line 6, Bandage, from $0.00 to $52.00. For Dana"
  )
}

test "A lists the invoices, the entries and the totals, and changes nothing" {
  var desk = Desk.new(samples.paid())
  before = desk.press("{left}1j")
  expect words_of(desk.press("A")).contains(
    "Invoice Pays now Recorded Difference Maple Vet 1042 $0.00 unpaid $0.00 "
      + "Maple Vet 1187 $548.80 $494.40 +$54.40 "
      + "Entries 1. Payment on 2026-06-20, reference CHK 1001 $494.40 "
      + "Payment for Maple Vet 1187 $494.40 Amount sent $494.40 "
      + "Net amount sent $494.40 Overpayment carried $0.00"
  )

  expect desk.press("d2u{escape}") == before
}

test "the account scrolls" {
  var desk = Desk.new(samples.paid(), (80, 10))
  expect not desk.press("A").contains("Net amount sent")
  expect desk.press(down.repeat(10)).contains("Net amount sent $494.40")
}

test "neither the account nor the payment form cuts an amount short" (width: Columns) {
  var desk = Desk.new(samples.each_at_every_limit(), (width, 40))
  [status] = paying.statuses(desk.app.sheet) else panic("there's one invoice")
  expect words_of(desk.press("$")).contains("Amount sent {dollars(status.difference())} ")

  _ = desk.press(escape)
  shown = words_of(desk.press("A"))
  expect shown.contains(" {dollars(status.now)} ")
    and shown.contains(" +{dollars(status.difference())} ")
  expect shown.contains("Net amount sent {dollars(status.recorded else 0)} ")
}

const account_actions = ["$\r\r", "x$\r\r", "Ar1\r\r\r", "Axy"]

test "no keys break the screen of a worksheet with payments" (choices: List<u8>, columns: u8) {
  var desk = Desk.new(samples.paid(), (columns + 1, 24))
  _ = desk.press("")
  for choice in choices.first_items(40) {
    if choice % 4 == 0 {
      _ = desk.press(account_actions[choice / 4 % account_actions.size])
    } else {
      events = desk.session.active_events()
      desk.session.send_event(events[choice % events.size])
      _ = desk.press("")
    }

    if desk.session.has_quit() { break }
    if desk.app.request.take() is some(request) { desk.app.record(request) }
  }

  expect desk.app.sheet.account.entries[0].transfer == samples.paid().account.entries[0].transfer
}

test "the payment form's amounts line up" {
  var desk = Desk.new(samples.biscuit())
  _ = desk.press("j1$")
  expect desk.render().count(" $504.40  │") == 2
}

test "no deletion or edit of a line brings the total below the discount" {
  var desk = Desk.new(samples.oak(discount: 250))
  expect desk.press("d").contains(
    "\nCan't delete: that would bring the total to $200.00, below the $250.00 discount.\n"
  )
  expect words_of(desk.press("e\r{clear}49.99\r\r"))
    .contains("Charge would bring the total to $249.99, below the $250.00")
  expect desk.session.focused_name() == "Charge"
  expect desk.app.sheet == samples.oak(discount: 250) and not desk.app.is_unsaved

  expect desk.press("{clear}50{save_form}").contains("Total 250.00 0.00 0.00 0.00 0.00\n")
}

test "a line can be deleted if that leaves just the discount" {
  var desk = Desk.new(samples.oak(discount: 200))
  expect desk.press("d").contains("Deleted line 1.") and desk.app.invoice().discount == 200
}

test "- offers the present discount, which can be changed, undone and removed" {
  expect screen_after("?").contains("- Take a discount off the whole invoice")

  var desk = Desk.new(samples.oak())
  expect desk.press("-50\r-").contains("Discount 50.00")
  expect desk.press("{clear}100\r").contains("Total 500.00 360.00 360.00 288.00 288.00\n")
  expect desk.press("u").contains("Total 500.00 405.00 405.00 324.00 324.00\n")

  var plain = Desk.new(samples.oak())
  expect desk.press("-{clear}{each("", " ", "0")}\r") == plain.press("")
  expect desk.app.statement().paid() == 360
  expect letter.write(desk.app.sheet, 2) == letter.write(samples.oak(), 2)
}

test "a discount has to be an amount, and no more than the invoice's total" {
  (typed, complaint) = each(
    ("500.01", "Discount can't be more than the $500.00 charged."),
    ("-5", "Discount must be an amount"),
    ("ten", "Discount must be an amount"),
  )

  var desk = Desk.new(samples.oak())
  expect desk.press("-{typed}\r").contains(complaint) and desk.app.sheet == samples.oak()
  expect screen_after("nEmpty\r-1\r").contains("can't be more than the $0.00 charged.")
}

test "a discount of the whole bill is each line's only reason" {
  var desk = Desk.new(samples.oak())
  expect desk.press("-500\r").contains("Total 500.00 0.00 0.00 0.00 0.00\n")
  for entry in desk.app.statement().entries() {
    expect reasons.of(desk.app.sheet.policy, 500, entry).map(reason => reason.step) == [:discount]
  }
}

fn Desk.discount_parts(self) -> List<Usd> {
  settled = @app.statement()
  @app.invoice().lines.map(line => settled.entry(line).portions.discount)
}

test "the discount is spread afresh when a line is split or added" {
  var desk = Desk.new(samples.oak(discount: 50))
  expect desk.press("s").contains("Split a charge of $300.00")
  _ = desk.press("100\rPadding\r\r")
  expect desk.discount_parts() == [20, 10, 15, 5] and desk.app.statement().paid() == 324

  _ = desk.press("uaSurgery\r500\r\r")
  expect desk.discount_parts() == [15, 7.5, 2.5, 25]
  expect desk.press("1").contains(" 722.00 722.00\n")
}

test "a discount leaves more of the deductible for a later invoice" {
  var desk = Desk.new(samples.reviewed())
  screen = desk.press("{left}-15.80\r")
  expect screen.contains("$6.80 Discount This is part of the $15.80 discount.")
  expect screen.contains("$61.20 Not covered This was day 9 of the 14-day waiting period")
  expect screen.contains("Maple Vet 1187 now pays $487.20, not $494.40.")
  expect desk.press(down).contains("$9.00 Discount")
    and desk.press("").contains("$81.00 Deductible")
}

test "an invoice's discount is shown, and costs the table no row at 80 by 24" {
  discount: money.Amount = each(0, 50)
  var desk = Desk.new(samples.oak(discount))
  desk.app.record(:pay(2, samples.slip()))
  screen = desk.press("aExtra\r5\r\r1".repeat(10))
  expect screen.count(" Extra Injury ") == 9
  expect screen.lines()[1]
    == if discount == 0 { "After Repaid Left for" } else { "Discount $50.00 After Repaid Left for" }
  expect not desk.press(left).contains("Discount")
}

test "every screen shows the whole discount, and moves no heading for it" (
  width: Columns,
  height: Rows,
) {
  var desk = Desk.new(samples.each_at_every_limit(), (width, height))
  discount = desk.app.invoice().discount
  rows = desk.render().lines()
  expect rows[1].starts_with("Discount {dollars(discount)}") == (discount > 0)
  expect rows[1].find_bytes("Left for") == rows[2].find_bytes("the year")
}

data Visit { lines: FewLines, history: History, has_discount: Bool }
type History = unpaid | paid | voided
type FewLines = List<model.Drawn> where 1 <= it.size <= 4
type Visits = List<Visit> where 1 <= it.size <= 5

// There are few dates and charges, so that lines often match.
fn alike_item(line: model.Drawn) -> Item {
  treated = ["2026-07-01", "2026-07-02"][line.day % 2]
  charges: [money.Amount; 3] = [0, 300, 300.01]
  Item {
    ..samples.item(treated, line.category else :other, charges[line.cents % 3]),
    description: "Care {line.flaw}",
    is_preexisting: line.is_preexisting(),
  }
}

test "the payment form warns of just the lines that another paid invoice has too" (visits: Visits) {
  var sheet = Worksheet {
    ..samples.biscuit(),
    invoices: visits.map(_ => invoice.Invoice.new("Vet")),
  }

  for at, visit in visits {
    edit bill = sheet.invoices[at]
    for line in visit.lines { bill.add(alike_item(line)) }
    if visit.has_discount { bill.set_discount(min(10, bill.charged())) }
  }

  for at, visit in reverse visits {
    if visit.history != :unpaid { paying.carry_out(edit sheet, :pay(at, samples.slip())) }
    if visit.history == :voided { paying.carry_out(edit sheet, :void) }
  }

  // With new terms, a paid invoice may have a form too, for the corrections.
  sheet.policy.percent = 50
  for shown, visit in visits {
    quoted = paying.quote(sheet, shown) catch :nothing_due { continue }
    var matches = List<Size>()  // For each line that has any, the first invoice that it matches.
    for line in visit.lines {
      for at, other in visits {
        is_alike =
          other.lines.any(was => was.day % 2 == line.day % 2 and was.cents % 3 == line.cents % 3)
        if is_alike and line.cents % 3 > 0 and at != shown and other.history == :paid {
          matches.push(at)
          break
        }
      }
    }

    var desk = Desk.new(sheet)
    desk.app.turn_to(shown)
    form = desk.press("$")
    expect form.contains("Amount sent {dollars(quoted.sent)} ")
    if matches.min() is some(earliest) {
      expect form.contains(" {matches.size} possible repeat")
      expect form.contains("The earliest match is invoice {earliest + 1}, Vet.")
    } else {
      expect not form.contains("repeat")
    }
  }
}

test "a possible repeat is in view at 80 by 24, however many corrections there are" {
  title = each(Text("Oak Vet 77"), "Oak " + "and Elm ".repeat(each(10, 200)))
  var desk = Desk.new(samples.oak())
  desk.app.rename_invoice(title)
  desk.app.record(:pay(2, samples.slip()))
  others = each(1, 8, 12, 30)
  for number in 1..=others {
    desk.app.add_invoice("Vet {number}")
    desk.app.add_line(samples.item("2026-07-01", :illness, 150))
    desk.app.record(:pay(desk.app.invoice_at, samples.slip()))
  }

  // An overpayment that's carried both in and out takes the most rows.
  desk.app.set_policy(Policy { ..desk.app.sheet.policy, percent: 50 })
  desk.app.record(:pay(2, samples.slip()))
  desk.app.set_policy(Policy { ..desk.app.sheet.policy, percent: 0 })
  for (keys, correction) in [
    (Text("$"), Text("Oak")),
    ("{clear}soon{save_form}", "Oak"),
    ("\t", "Oak"),
    (page_down.repeat(9), "Vet {others} "),
  ] {
    form = desk.press(keys)
    for shown in [
      "1 possible repeat:",
      "The earliest match is invoice 3, {title.first_bytes(15)}",
      "Correction to {correction}",
      "Of that, carried from before",
      "Reference",
      "Esc cancel",
    ] {
      expect form.contains(shown)
    }
  }
}

// Asks to void the latest entry, and returns the question.
fn Desk.void_question(edit self) -> Text {
  _ = @press("Ax")
  @dialog_words("Void the latest entry?")
}

// Leaves the question, and then the account.
fn Desk.cancel_void(edit self) {
  for _ in 0..2 { _ = @press(escape) }
}

const void_warning = "Amounts have changed since. Recording it again would use the new ones, so don't void it if the money was really sent."

test "the question before a void warns while the payment couldn't be recorded as it was" {
  var desk = Desk.new(samples.paid())
  plain = desk.void_question()
  expect plain
    == "The payment of $494.40 on 2026-06-20, reference CHK 1001 will stay listed, but count for "
      + "nothing. This can't be undone. y void it escape cancel"

  warned = plain.replace("undone.", "undone. {void_warning}")
  for (keys, expected) in [(Text("{left}jx"), warned), ("x", plain)] {
    desk.cancel_void()
    _ = desk.press(keys)
    expect desk.void_question() == expected and desk.app.request is none
  }

  desk.cancel_void()
  _ = desk.press("xAxy")
  desk.app.record(desk.app.request else panic("y didn't void it"))
  expect desk.app.sheet.account.entries[0].is_void and desk.app.sheet.account.net_sent() == 0
}

test "the question warns even if it's another invoice that has changed" {
  var desk = Desk.new(samples.oak())
  for at in 1..=2 { desk.app.record(:pay(at, samples.slip())) }
  expect desk.press("{left}{left}jx").contains("1 invoice has changed")
  question = desk.void_question()
  expect question.starts_with("The payment of $360.00") and question.contains(void_warning)
}

// Whether the account would end up with the same amounts if its latest entry, this payment, were
// voided and recorded again.
fn can_be_repeated(sheet: Worksheet, made: payment.Payment) -> Bool {
  var voided = copy sheet
  paying.carry_out(edit voided, :void) catch _ { panic("a void isn't refused") }
  shown = sheet.invoices.find_where(bill => bill.id == made.parts[0].invoice) else never
  again = paying.quote(voided, shown) catch _ { return false }
  (again.sent, again.carried) == (made.sent, made.carried)
}

test "no payment is voided without a warning, unless it could be recorded again as it was" (
  steps: samples.Steps,
) {
  var sheet = samples.overpaid()
  for number, step in steps {
    samples.take_step(edit sheet, number, step)
    latest = sheet.account.entries[sheet.account.latest() else continue]
    var desk = Desk.new(sheet)
    has_changed = desk.press("").contains(" changed\n")
    is_warned = desk.void_question().contains(void_warning)
    if latest.transfer is :payment(made) {
      expect is_warned or can_be_repeated(sheet, made)
      expect is_warned == has_changed
    } else {
      expect not is_warned
    }
  }
}

test "the policy form shows its limits whole, wherever the cursor is" {
  limit: money.Amount = each(3000, money.max_amount)
  var desk = Desk.new(samples.biscuit(), (each(40..=80), 24)), terms = copy desk.app.sheet.policy
  terms.covers[0].limit = limit
  desk.app.set_policy(terms)
  _ = desk.press("p")
  for _ in 0..20 {
    for key in [home, end, "\t"] {
      form = desk.press(key)
      for row in ["Injury 3 {money.figure(limit)} ", "Dental 180 500.00 ", "Routine 0 150.00 "] {
        expect form.contains(row)
      }
    }
  }

  expect desk.session.focused_name() == "Owner"
}

// Each field that takes an amount, the keys that open its form, and how many Tabs then reach it.
const amount_fields: [(Str, Str, Int); 10] = [
  ("Charge", "a", 1),
  ("Charge", "e", 1),
  ("Split off", "s", 0),
  ("Discount", "-", 0),
  ("Amount", "Ar", 0),
  ("Deductible", "p", 3),
  ("Overall limit", "p", 5),
  ("Injury limit", "p", 8),
  ("Illness limit", "p", 11),
  ("Routine limit", "p", 17),
]

test "no form cuts a typed amount short, with or without the cursor" (
  drawn: money.Amount,
  width: Columns,
  height: Rows,
) {
  set_time_limit(120s)
  (field, keys, tabs) = each(amount_fields)
  for (amount, columns) in [(drawn, width), (money.max_amount, 40)] {
    typed = dollars(amount)  // It's the longest way to write one.
    var desk = Desk.new(samples.overpaid(), (columns, height))
    _ = desk.press("{keys}{"\t".repeat(tabs)}{clear}")
    expect desk.session.focused_name() == field
    for key in [typed[..], home, end] { expect desk.press(key).contains(" {typed} ") }

    // A short screen may scroll the field away once the cursor has left it.
    if height >= 24 { expect desk.press("\t").contains(" {typed} ") }
  }
}

test "the refund form shows the most that can be refunded, however much that is" {
  lines = each(1, 2, 1001)
  var sheet = samples.biscuit()
  sheet.policy = Policy { ..sheet.policy, deductible: 0, percent: 100, overall_limit: none }
  sheet.invoices = [invoice.Invoice.new("Vet")]
  for _ in 0..lines {
    sheet.invoices[0].add(samples.item("2026-06-12", :illness, money.max_amount))
  }

  for percent in [100, 0] {
    sheet.policy.percent = percent
    paying.carry_out(edit sheet, :pay(0, samples.slip()))
  }

  for width in 40..=50 {
    var desk = Desk.new(sheet, (width, 24))
    for keys in ["Ar", "\t"] {
      expect desk.press(keys).contains("up to {dollars(money.max_amount * lines)} ")
    }
  }
}
