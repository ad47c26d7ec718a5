// The tests of longer sessions are in sessions/.
import file_details
import ./keys { escape, save_form }
import ./paying
import ./statement

with main

fn each_request() -> paying.Request {
  each(paying.Request.pay(0, samples.slip()), :refund(50, samples.slip()), :void)
}

// Whether the request, however it came to be made, changes the file that the path leads to.
fn is_recorded(request: paying.Request, path: Path) -> Bool {
  var app = App.new(samples.overpaid(), :own), file = storage.open(path).0
  app.request = request
  record_if_asked(edit app, edit file, path)
  expect storage.open(path).1 == app.sheet and not app.is_unsaved
  expect (app.notice == rescue.refusal) == (app.sheet == samples.overpaid())
  app.sheet != samples.overpaid()
}

// Starting and stopping

test "q quits, and the terminal is put back" {
  // If the q were lost, the program would rightly keep running.
  run_as_written()
  Stdin.after(2s, "q")
  expect main() == 0 and Terminal.mode is :normal
  expect Stdout.out.contains("X-rays")
}

test "Ctrl-C isn't a success" {
  run_as_written()
  Stdin.after(1s, ctrl_c)
  expect main() == 130
}

test "the terminal is put back after SIGTERM" {
  run_as_written()  // If the signal were lost, the program would rightly keep running.
  Signals.after(1s, :term)
  _ = main()
  expect Terminal.mode is :normal and Signals.exit_signal == :term
}

test "it says so if there's no terminal" {
  Terminal.attached = false
  expect main() == 1 and Log.lines.any(line => line.contains("can't use the terminal"))
}

test "a file that isn't a worksheet is left alone" {
  run_as_written()
  Fs.files["biscuit.json"] = copy "shopping list".bytes
  expect main() == 1 and Fs.files["biscuit.json"] == "shopping list"
  expect Log.lines.any(line => line.contains("can't read the worksheet"))
}

// A new worksheet

test "a new worksheet asks for its policy, and is saved once it has one" {
  run_as_written()
  io.remove("biscuit.json")
  Stdin.after(1s, "Lee\rMiso\r2026-01-01\r100\r90\r\r")
  Stdin.after(2s, "\r\r\r\r14\r\r\r \r\r200\r\r\r")
  Stdin.after(3s, "aShots\r500\r2026-02-01\r4q")
  expect main() == 0

  sheet = saved_sheet()
  expect sheet.policy.covers.map(cover => (cover.category, cover.waiting_days, cover.limit))
    == [(:injury, 0, none), (:illness, 14, none), (:routine, 0, 200)]
  expect statement.payments(sheet) == [200]
}

test "a new worksheet is kept, even with nothing but its policy" {
  run_as_written()
  io.remove("biscuit.json")
  Stdin.after(1s, "Lee\rMiso\r2026-01-01\r100\r90{save_form}")
  Stdin.after(2s, "q")
  expect main() == 0 and storage.open("biscuit.json").1?.policy.pet == "Miso"
}

test "leaving a new worksheet's policy unfinished makes no file" {
  run_as_written()
  io.remove("biscuit.json")
  Stdin.after(1s, "Lee{escape}")
  expect main() == 0 and not Fs.files.has("biscuit.json")
}

// The moment of recording

test "of windows that pay at once, only one is told that it paid, whatever fails" {
  io.save("biscuit.json", samples.reviewed().encode())
  opened = storage.open("biscuit.json").0
  apps = simulate(only: [:error], () => tasks.map([opened, opened, opened], own => {
    var app = App.new(samples.reviewed(), :own), file = copy own
    app.request = :pay(1, samples.slip())
    record_if_asked(edit app, edit file, "biscuit.json")
    app
  }))

  paid = apps.filter(app => app.sheet.is_paid(1))
  expect paid.count(app => not app.notice.contains("another window's doing")) <= 1
  expect saved_sheet() == samples.paid()
    or (saved_sheet() == samples.reviewed() and paid.is_empty())
  for app in apps.filter(other => not other.sheet.is_paid(1)) {
    expect app.notice.starts_with("NOT RECORDED") and not app.is_unsaved
  }
}

test "an entry or a void is recorded just when the file hasn't a rescue file's name" (drawn: Text) {
  run_as_written()
  start = each("rescue-", "rescue_", "Rescue-", "a-rescue-")
  end = each(".json", ".json.bak", "json")
  name = "{start}{plain_text.slug(drawn)}x{end}"
  folder = each("dogs", "rescue-dogs.json")
  Fs.files["{folder}/{name}"] = samples.overpaid().encode().into_bytes()
  expect is_recorded(each_request(), "./{folder}/{name}") != (start == "rescue-" and end == ".json")
}

test "a symbolic link doesn't get an entry or a void past a rescue file's name" {
  run_as_written()
  (link_is_rescue, target_is_rescue) = (each(false, true), each(false, true))
  link: Path = if link_is_rescue { "rescue-link.json" } else { "link.json" }
  target: Path = if target_is_rescue { "rescue-.json" } else { "pet.json" }
  io.save(target, samples.overpaid().encode())
  file_details.make_symlink(target, link)
  expect is_recorded(each_request(), link) != (link_is_rescue or target_is_rescue)
}
