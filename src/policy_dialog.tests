// The policy's form.
import ./keys { clear, end, home, save_form }
import ./money
import ./samples
import ./view { Desk, screen_after }

test "new terms settle every invoice again" {
  screen = screen_after("p\r\r\r{clear}0\r{clear}100%{save_form}")
  expect screen.contains("at 100%") and screen.contains("Total 845.49 375.00 375.00 375.00 375.00")
  expect screen.contains("Maple Vet 1042 now pays $90.00, not $0.00.\n1 more changed too.")
  expect screen_after("p{save_form}u").contains("nothing to undo")
}

test "the policy form shows its limits whole, wherever the cursor is" {
  limit: money.Amount = each(3000, money.max_amount)
  var desk = Desk.new(samples.biscuit(), (each(40..=80), 24)), terms = copy desk.app.sheet.policy
  terms.covers[0].limit = limit
  desk.app.set_policy(terms)
  _ = desk.press("p")
  for _ in 0..20 {
    for key in [home, end, "\t"] {
      form = desk.press(key)
      for row in ["Injury 3 {money.figure(limit)} ", "Dental 180 500.00 ", "Routine 0 150.00 "] {
        expect form.contains(row)
      }
    }
  }

  expect desk.session.focused_name() == "Owner"
}
