import ./explanation
import ./keys { escape, left }
import ./reading { words_of }
import ./samples
import ./view { Columns, Desk, screen_after }

test "v shows the owner's explanation, and changes nothing" {
  expect screen_after("v").contains("the policy pays $172.00 and leaves $673.49")
  expect screen_after("vd1{escape}") == screen_after("")
}

test "v explains the invoice that's shown" {
  screen = screen_after(left + "v")
  expect screen.contains("Invoice: Maple Vet 1042") and screen.contains("Of the $158.00 charged")
}

test "the explanation keeps its amounts on a narrower screen" {
  expect screen_after("v", (72, 40)).contains("-$415.50")
}

// Rules and dotted leaders may be broken anywhere.
fn without_rules(text: Str) -> Text { words_of(text.replace("-", "").replace(".", "")) }

test "v shows every word of the explanation, at any width" (width: Columns) {
  var desk = Desk.new(samples.each_at_every_limit(), (width, 150))
  _ = desk.press("v")
  expect without_rules(desk.dialog_words("For the owner"))
    .contains(without_rules(explanation.write(desk.app.sheet, 0)))
}

test "q asks first while a change is unsaved" {
  var desk = Desk.new(samples.biscuit())
  expect desk.press("dq").contains("Your changes aren't saved") and not desk.session.has_quit()
  expect not desk.press(escape).contains("aren't saved") and not desk.session.has_quit()
  _ = desk.press("qy")
  expect desk.session.has_quit()
}
