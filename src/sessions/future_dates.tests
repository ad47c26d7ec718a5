// Dates that are later than tomorrow.
import io
import tasks
import /src/invoice { Item }
import /src/keys { clear, save_form }
import /src/main { clock_at, main_while, run_main, saved_sheet, screen_now }
import /src/samples
import /src/statement

with main
with Clock = clock_at(9h)

test "a mistyped year is refused, and can be corrected" {
  run_as_written()
  Stdin.after(1s, "aBooster\r500\r{clear}2062-06-12\r")
  Stdin.after(3s, "{clear}2026-06-12\r4q")
  exit_code = main_while(() => {
    expect Fs.files["biscuit.json"] == samples.biscuit_json
    for shown in ["Description Booster", "Charge 500", "Treated on 2062-06-12", "in the future"] {
      expect screen_now().contains(shown)
    }
  })

  expect exit_code == 0 and statement.payments(saved_sheet()) == [0, 214]
}

test "the latest date moves on at midnight in UTC, even with the form open"
    with Clock = clock_at(23h + 59m) {
  run_as_written()
  for at, day in ["08", "09", "10"] { Stdin.after(1s + 2s * at, "e\r\r{clear}2027-01-{day}\r") }
  Stdin.after(2m + 5s, "\rq")
  exit_code = main_while(
    () => for day in ["08", "09", "09"] {
      expect saved_sheet().invoices[1].lines[0].item.treated == samples.day("2027-01-{day}")
      _ = tasks.sleep(2s)
    }
  )

  expect exit_code == 0 and Stdout.out.contains("Treated on is in the future.")
  expect saved_sheet().invoices[1].lines[0].item.treated == samples.day("2027-01-10")
}

test "a policy may start in the future" {
  run_as_written()
  Stdin.after(1s, "p\r\r{clear}2027-06-01{save_form}q")
  expect run_main() == 0 and saved_sheet().policy.start == samples.day("2027-06-01")
  expect statement.payments(saved_sheet()) == [0, 0]
}

test "a saved line in the future is pointed out, and pays until it's deleted" {
  run_as_written()
  var sheet = samples.biscuit()
  samples.add_item(edit sheet.invoices[1], Item {
    ..samples.item("2062-06-12", :routine, 500),
    description: "Booster",
  })

  io.save("biscuit.json", sheet.encode())
  Stdin.after(3s, "jjjje shot{save_form}")
  Stdin.after(5s, "\x1b")
  Stdin.after(6s, "dq")
  exit_code = main_while(() => {
    opening = screen_now()
    expect opening.contains("Total 1,345.49 875.00 465.00 372.00 322.00")
    expect opening.contains("1 line is dated in the future: line 5 of Maple Vet 1187.")
    _ = tasks.sleep(2s)
    expect screen_now().contains("Treated on is in the future.") and saved_sheet() == sheet
  })

  expect exit_code == 0 and statement.payments(saved_sheet()) == [0, 172]
}
