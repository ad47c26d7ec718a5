// An invoice's discount, across restarts and payments.
import io
import /src/keys { save_form }
import /src/main { clock_at, saved_explanation, saved_sheet, saved_totals, session }
import /src/samples

with main
with Clock = clock_at(9h)

test "a discount is saved, and is the same after a restart" {
  io.save("biscuit.json", samples.oak().encode())
  screen = session("-50\r")
  for row in [
    "1 Splint Injury 300.00 270.00 270.00 216.00 216.00",
    "2 Ear drops Illness 150.00 135.00 135.00 108.00 108.00",
    "3 Treats Food 50.00 0.00 0.00 0.00 0.00",
    "Total 500.00 405.00 405.00 324.00 324.00",
    "$30.00 Discount This is part of the $50.00 discount.",
    "All claims $4,181.60",
  ] {
    expect screen.contains(row)
  }

  expect session("") == screen and saved_sheet() == samples.oak(discount: 50)
  expect session("e").contains("Charge 300.00")
}

test "a discount on a paid invoice is corrected like any other change" {
  io.save("biscuit.json", samples.oak().encode())
  expect session("${save_form}-50\r").contains("Changed by -$36.00")
  expect saved_explanation(2).contains(
    "REVISED: this invoice's payment has changed from $360.00 to $324.00. "
      + "The difference of -$36.00 isn't settled yet. "
      + "Line 1, Splint, from $240.00 to $216.00. Line 2, Ear drops, from $120.00 to $108.00. For"
  )

  expect session("${save_form}").contains("Recorded a payment of $0.00.")
  expect saved_totals() == (360, 36)
}
