import ./keys { clear, end, escape, home, page_down, save_form }
import ./money { dollars }
import ./samples
import ./view { Columns, Desk, Rows, screen_after }

test "a form that's refused says why, and goes to the input to mend" {
  var desk = Desk.new(samples.biscuit())
  expect desk.press("a{save_form}").contains("Description can't be blank.")
  expect desk.press("Exam\r12,50\r\r").contains("Charge must be an amount")
  expect desk.session.focused_name() == "Charge"
  expect desk.press("{clear}12.50\r{clear}2026-02-30\r").contains("Treated on must be a date")
  expect desk.press(escape) == screen_after("")
  expect not desk.press("a").contains("must be")
}

test "a form stays with its line, though another is clicked behind it" {
  click_on_line_2 = "\x1b[<0;2;5M\x1b[<0;2;5m"
  wheel_down = "\x1b[<65;2;5M"
  expect screen_after(click_on_line_2).contains("Line 2 ·")

  var desk = Desk.new(samples.biscuit())
  _ = desk.press("e")
  _ = desk.press(each(click_on_line_2, wheel_down, page_down))
  _ = desk.press("{clear}Scan{save_form}")
  expect desk.app.invoice().lines[..2].map(line => line.item.description)
    == ["Scan", "Stitches and checkup"]
}

// Each field that takes an amount, the keys that open its form, and how many Tabs then reach it.
const amount_fields: [(Str, Str, Int); 10] = [
  ("Charge", "a", 1),
  ("Charge", "e", 1),
  ("Split off", "s", 0),
  ("Discount", "-", 0),
  ("Amount", "Ar", 0),
  ("Deductible", "p", 3),
  ("Overall limit", "p", 5),
  ("Injury limit", "p", 8),
  ("Illness limit", "p", 11),
  ("Routine limit", "p", 17),
]

test "no form cuts a typed amount short, with or without the cursor" (
  drawn: money.Amount,
  width: Columns,
  height: Rows,
) {
  set_time_limit(120s)
  (field, keys, tabs) = each(amount_fields)
  for (amount, columns) in [(drawn, width), (money.max_amount, 40)] {
    typed = dollars(amount)  // It's the longest way to write one.
    var desk = Desk.new(samples.overpaid(), (columns, height))
    _ = desk.press("{keys}{"\t".repeat(tabs)}{clear}")
    expect desk.session.focused_name() == field
    for key in [typed[..], home, end] { expect desk.press(key).contains(" {typed} ") }

    // A short screen may scroll the field away once the cursor has left it.
    if height >= 24 { expect desk.press("\t").contains(" {typed} ") }
  }
}
