import ./explanation
import ./keys { clear, end, home, save_form }
import ./money
import ./reading { words_of }
import ./samples
import ./view { Desk, screen_after }

test "new terms settle every invoice again" {
  screen = screen_after("p\r\r\r{clear}0\r{clear}100%{save_form}")
  expect screen.contains("at 100%") and screen.contains("Total 845.49 375.00 375.00 375.00 375.00")
  expect screen.contains("Maple Vet 1042 now pays $90.00, not $0.00.\n1 more changed too.")
  expect screen_after("p{save_form}u").contains("nothing to undo")
}

test "with every limit cleared, only the deductible remains" {
  var desk = Desk.new(samples.reviewed())
  _ = desk.press("p")
  for field in ["Overall limit", "Injury limit", "Dental limit", "Routine limit"] {
    while desk.session.focused_name() != field { _ = desk.press("\t") }
    _ = desk.press(clear)
  }

  expect desk.press(save_form).contains("\nNo limits\n") and desk.app.statement().paid() == 504.4
  expect words_of(explanation.write(desk.app.sheet, 1)).ends_with(
    "What remains for the policy year from 2026-03-01 These amounts count this invoice and the "
      + "earlier ones only. Deductible still due, of $250.00 $0.00"
  )
}

test "the policy form shows its limits whole, wherever the cursor is" {
  limit: money.Amount = each(3000, money.max_amount)
  var desk = Desk.new(samples.biscuit(), (each(40..=80), 24)), terms = copy desk.app.sheet.policy
  terms.covers[0].limit = limit
  desk.app.set_policy(terms)
  _ = desk.press("p")
  for _ in 0..20 {
    for key in [home, end, "\t"] {
      form = desk.press(key)
      for row in ["Injury 3 {money.figure(limit)} ", "Dental 180 500.00 ", "Routine 0 150.00 "] {
        expect form.contains(row)
      }
    }
  }

  expect desk.session.focused_name() == "Owner"
}
