// The invoice table, as it's drawn.
import ./invoice { Item }
import ./keys { clear, save_form }
import ./model { Row, Terms, World, figure }
import ./samples
import ./view { Desk, screen_after }
import ./widgets { scrollbar_width }

test "the columns show each amount shrinking, and what's left for the year" {
  screen = screen_after("")
  expect screen.contains("1 Leg X-rays Injury 240.00 240.00 80.00 64.00 64.00 2,936.00\n")
  expect screen.contains("4 Kibble, 12 lb Food 54.99 0.00 0.00 0.00 0.00 -\n")
  expect screen.contains("Total 845.49 375.00 215.00 172.00 172.00\n")
}

test "a wide screen has more columns, and a narrow one keeps the charge and the payment" {
  wide = screen_after("", (120, 24))
  expect wide.contains(
    "2026-06-12 Leg X-rays Injury 240.00 240.00 80.00 64.00 64.00 176.00 2,936.00"
  )
  expect screen_after("", (34, 24)).contains("1 Leg X-rays 240.00 64.00\n")
}

test "a narrow screen never cuts an amount short" {
  var desk = Desk.new(samples.biscuit(), (each(50..=150), 24))
  _ = desk.press("e\r{clear}999999999.99\r\r")
  rows = desk.press("").lines()
  expect rows[3].contains(" 999,999,999.99 ") and rows[3].contains(" 3,000.00")
  expect rows.any(row => row.starts_with("Total 1,000,000,605.48 ") and row.contains(" 3,108.00"))
  expect rows[3].words().all(word => not word.contains("…"))
}

test "what's left for the year is the lower of the two limits, if there's any" {
  var desk = Desk.new(samples.biscuit())
  overall_limit = "p\r\r\r\r\r{clear}"
  screen = desk.press("{overall_limit}300{save_form}")
  expect screen.contains("1 Leg X-rays Injury 240.00 240.00 80.00 64.00 64.00 128.00\n")
  expect screen.contains("3 Vaccinations Routine 135.00 135.00 135.00 108.00 108.00 42.00\n")

  // Illness has no limit of its own.
  expect desk.press("2").contains("Illness 240.00 240.00 80.00 64.00 64.00 128.00\n")
  expect desk.press("{overall_limit}{save_form}")
    .contains("Illness 240.00 240.00 80.00 64.00 64.00 no limit\n")
}

test "no description moves a line's class or amounts" (drawn: Text) {
  description = each("", "\t", "\n", "\x1b", "\u{200e}", "\u{301}", "診") + drawn
  var desk = Desk.new(samples.biscuit())
  desk.app.set_item(Item { ..desk.app.invoice().lines[0].item, description })
  row = desk.render().lines()[3]
  expect row.ends_with(" Injury  240.00  240.00   80.00  64.00  64.00 2,936.00")
  expect unicode.display_width(row) == 80 - scrollbar_width
}

fn expected_left(terms: Terms, history: [Row], line: model.Drawn) -> Text {
  category = line.category else return "-"
  if line.year() == 0 or not model.covered.has(category) { return "-" }
  match (
    terms.category_left(history, line.year(), category),
    terms.overall_left(history, line.year()),
  ) {
    (some(a), some(b)) => figure(min(a, b))
    (some(only), none) | (none, some(only)) => figure(only)
    (none, none) => "no limit"
  }
}

// The columns from Charge to Unpaid, for one row or the total of several.
fn expected_figures(rows: [Row]) -> Text {
  [
    rows.sum(row => row.line.cents),
    rows.sum(row => row.covered),
    rows.sum(row => row.covered - row.taken),
    rows.sum(row => row.repaid),
    rows.sum(row => row.paid),
    rows.sum(row => row.line.cents - row.paid),
  ]
    .map(amount => figure(amount))
    .join(" ")
}

test "every figure in the table agrees with a plain model" (world: World) {
  settled = world.settled()
  history = settled.flat_map(rows => rows)
  rows = settled[settled.size - 1]
  var desk = Desk.new(world.sheet(), (140, rows.size + 24))
  screen = desk.press("").lines()
  for at, row in rows {
    left_for_year = expected_left(world.terms, history, row.line)
    expect screen[3 + at].starts_with("{at + 1} ")
    expect screen[3 + at].ends_with(" {expected_figures([row])} {left_for_year}")
  }

  expect screen.has("Total {expected_figures(rows)}")
}
