// These tests run the real main on a fake terminal. Time is simulated, so waiting takes no time.
import clock { FakeClock }
import file_details
import sim
import sockets { FakeSignals }
import system { FakeDisk, FakeEnv, FakeLog, FakeStdin, FakeStdout }
import tasks
import unix { FakeTerminal }
import extra/tui
import ./category { Category }
import ./invoice { Item }
import ./keys { clear, ctrl_c, down, escape, left, right, save_form }
import ./money
import ./paying
import ./reading { squeeze, words_of }
import ./samples
import ./statement
import ./worksheet { Worksheet }

fn disk_with_sample() -> FakeDisk {
  var disk = FakeDisk.new()
  disk.files["biscuit.json"] = copy samples.biscuit_json
  disk
}

with Env = FakeEnv { vars: Map(), arguments: ["biscuit.json"] },
  Fs, Disk, FileInfo, FileControl = disk_with_sample(),
  Log = FakeLog.new(),
  Signals = FakeSignals.new(),
  Stdin = FakeStdin { input: [], stays_open: true },
  Stdout, Console = FakeStdout.new(),
  Terminal = FakeTerminal.new()

test "q quits, and the terminal is put back" {
  // If the q were lost, the program would rightly keep running.
  run_as_written()
  Stdin.after(2s, "q")
  expect main() == 0 and Terminal.mode is :normal
  expect Stdout.out.contains("X-rays")
}

test "Ctrl-C isn't a success" {
  run_as_written()
  Stdin.after(1s, ctrl_c)
  expect main() == 130
}

test "the terminal is put back after SIGTERM" {
  run_as_written()  // If the signal were lost, the program would rightly keep running.
  Signals.after(1s, :term)
  _ = main()
  expect Terminal.mode is :normal and Signals.exit_signal == :term
}

test "it says so if there's no terminal" {
  Terminal.attached = false
  expect main() == 1 and Log.lines.any(line => line.contains("can't use the terminal"))
}

fn saved_charges() -> List<money.Usd> {
  sheet = storage.open("biscuit.json").1 else panic("there's no file")
  sheet.invoices[1].lines.map(line => line.item.charge)
}

// Runs main, and does something else two seconds in.
fn main_while(meanwhile: concurrent fn()) -> u8 {
  tasks.all(
    () => main(),
    () => {
      _ = tasks.sleep(2s)
      meanwhile()
    },
  ).0
}

test "a change is saved at once, even with more keys right behind it" {
  run_as_written()
  Stdin.after(1s, "dd")
  Stdin.after(3s, "uq")
  expect main_while(() => { expect saved_charges() == [135, 54.99] }) == 0
  expect saved_charges() == [415.5, 135, 54.99]
}

test "looking at a worksheet doesn't rewrite it" {
  run_as_written()
  Stdin.after(1s, "{down}{left}q")
  expect main() == 0 and Fs.files["biscuit.json"] == samples.biscuit_json
}

test "a full disk is reported, and the save is tried again" {
  run_as_written()
  Fs.free_bytes = 0
  Stdin.after(1s, "d")
  Stdin.after(10s, "q")
  expect main_while(() => Fs.free_bytes = 1 << 20) == 0
  expect Stdout.out.contains("NOT SAVED") and saved_charges() == [415.5, 135, 54.99]
}

test "after a failed save, the next change is still saved at once" {
  run_as_written()
  Fs.free_bytes = 0
  Stdin.after(1s, "d")
  Stdin.after(3s, "d")
  Stdin.after(5s, "q")
  exit_code = main_while(() => {
    Fs.free_bytes = 1 << 20
    _ = tasks.sleep(2s)
    expect saved_charges() == [135, 54.99]
  })

  expect exit_code == 0
}

test "someone else's change isn't overwritten, and the unsaved work is rescued" {
  run_as_written()
  Stdin.after(3s, "x")
  Stdin.after(4s, "q")
  Stdin.after(5s, "y")
  expect main_while(() => Fs.files["biscuit.json"] = copy "theirs".bytes) == 1
  expect Fs.files["biscuit.json"] == "theirs"
  expect io.read_text("rescue-biscuit.json").contains(`"is_preexisting": true`)
}

// Classifies the sample's mixed line, as another copy of the program would.
fn classify_elsewhere(category: Category) {
  var sheet = samples.biscuit()
  sheet.invoices[1].set_item(1, Item { ..sheet.invoices[1].lines[1].item, category })
  Fs.files["biscuit.json"] = sheet.encode().into_bytes()
}

test "a change that was refused here, and then made in another window, is kept" {
  run_as_written()
  Stdin.after(3s, "j2u")
  Stdin.after(20s, "qy")
  exit_code = main_while(() => {
    classify_elsewhere(:injury)
    _ = tasks.sleep(2s)
    classify_elsewhere(:illness)
  })

  sheet = storage.open("biscuit.json").1 else panic("there's no file")
  expect sheet.invoices[1].lines[1].item.category == :illness
  expect exit_code == 1
}

test "a file that isn't a worksheet is left alone" {
  run_as_written()
  Fs.files["biscuit.json"] = copy "shopping list".bytes
  expect main() == 1 and Fs.files["biscuit.json"] == "shopping list"
  expect Log.lines.any(line => line.contains("can't read the worksheet"))
}

test "a new worksheet asks for its policy, and is saved once it has one" {
  run_as_written()
  io.remove("biscuit.json")
  Stdin.after(1s, "Lee\rMiso\r2026-01-01\r100\r90\r\r")
  Stdin.after(2s, "\r\r\r\r14\r\r\r \r\r200\r\r\r")
  Stdin.after(3s, "aShots\r500\r2026-02-01\r4q")
  expect main() == 0

  sheet = storage.open("biscuit.json").1 else panic("there's no file")
  expect sheet.policy.covers.map(cover => (cover.category, cover.waiting_days, cover.limit))
    == [(:injury, 0, none), (:illness, 14, none), (:routine, 0, 200)]
  expect statement.payments(sheet) == [200]
}

test "a new worksheet is kept, even with nothing but its policy" {
  run_as_written()
  io.remove("biscuit.json")
  Stdin.after(1s, "Lee\rMiso\r2026-01-01\r100\r90{save_form}")
  Stdin.after(2s, "q")
  expect main() == 0 and storage.open("biscuit.json").1?.policy.pet == "Miso"
}

test "leaving a new worksheet's policy unfinished makes no file" {
  run_as_written()
  io.remove("biscuit.json")
  Stdin.after(1s, "Lee{escape}")
  expect main() == 0 and not Fs.files.has("biscuit.json")
}

test "an explanation is written to a file, and never over an earlier one" {
  run_as_written()
  Stdin.after(1s, "wxvwq")
  expect main() == 0
  expect io.read_text("explanation-biscuit-maple-vet-1187.txt").contains("pays $172.00")
  expect io.read_text("explanation-biscuit-maple-vet-1187.2.txt").contains("pays $0.00")
}

test "the explanation that's written is of the invoice that's shown" {
  run_as_written()
  Stdin.after(1s, "{left}wq")
  expect main() == 0
  expect io.read_text("explanation-biscuit-maple-vet-1042.txt").contains("Of the $158.00 charged")
}

test "an explanation that can't be written is reported" {
  run_as_written()
  Fs.free_bytes = 0
  Stdin.after(1s, "w")
  Stdin.after(2s, "q")
  expect main() == 0 and Stdout.out.contains("Couldn't write the explanation")
}

test "an explanation doesn't charge a deductible that another window has since taken" {
  run_as_written()
  is_edited = each(false, true)
  Stdin.after(3s, if is_edited { "j1w" } else { "w" })
  Stdin.after(4s, "qy")
  _ = main_while(() => {
    var sheet = samples.biscuit()
    sheet.invoices[0].add(samples.item("2026-04-01", :injury, 160))
    Fs.files["biscuit.json"] = sheet.encode().into_bytes()
  })

  rescued: List<Text> = if is_edited { ["rescue-biscuit.json"] } else { [] }
  expect Fs.files.keys().sorted() == ["biscuit.json"] + rescued
  expect Stdout.out.contains("Couldn't write the explanation")
}

test "an explanation waits until its amounts are saved" {
  run_as_written()
  Fs.free_bytes = 0
  Stdin.after(1s, "x")
  Stdin.after(3s, "w")
  Stdin.after(10s, "wq")
  expect main_while(() => Fs.free_bytes = 1 << 20) == 0
  expect Fs.files.keys().sorted() == ["biscuit.json", "explanation-biscuit-maple-vet-1187.txt"]
}

// The file that d makes of the sample.
fn after_deletion() -> Text {
  var sheet = samples.biscuit()
  sheet.invoices[1].remove_line(0)
  sheet.encode()
}

table Ending    | signal: unix.SignalKind? {
  quit          | none
  ctrl_c        | none
  terminate     | :term
  hang_up       | :hup
  interrupt     | :int
  quit_signal   | :quit
  lost_terminal | none
}

fn end_after(delay: Duration, ending: Ending) {
  if ending.signal is some(signal) { return Signals.after(delay, signal) }
  Stdin.after(delay, if ending == :quit { "qy" } else { ctrl_c })
}

// Deletes a line while the disk is full, and ends the session before the save is tried again.
fn main_with_unsaved_work(ending: Ending, is_disk_freed: Bool) -> u8 {
  run_as_written()
  Fs.free_bytes = 0
  Stdin.after(1s, "d")
  end_after(3s, ending)
  main_while(() => {
    if is_disk_freed { Fs.free_bytes = 1 << 20 }
    if ending == :lost_terminal { Terminal.attached = false }
  })
}

test "however the session ends, unsaved work gets one more try" {
  ending = each(Ending.all)
  expect main_with_unsaved_work(ending, is_disk_freed: true)
    == if ending == :quit { 0 } else { 130 }
  expect saved_charges() == [415.5, 135, 54.99] and Fs.files.keys() == ["biscuit.json"]
  expect Signals.exit_signal == ending.signal
}

test "however the session ends, work that can't be saved or rescued is printed" {
  expect main_with_unsaved_work(each(Ending.all), is_disk_freed: false) == 1
  expect Stdout.out.contains(after_deletion()) and Fs.files["biscuit.json"] == samples.biscuit_json
  expect Fs.files.keys() == ["biscuit.json"]
}

test "a rescue that doesn't fit leaves no part of itself" {
  run_as_written()
  Fs.free_bytes = each(0, 1, 1000)
  Stdin.after(1s, "aSplint\r80\r\rqy")
  expect main() == 1 and Stdout.out.contains(`"description": "Splint"`)
  expect Fs.files == disk_with_sample().files
}

table Obstacle | message: Str {
  changed      | "it has changed"
  deleted      | "it has changed"
  denied       | "denied"
}

// Deletes a line once its file can't be saved, and ends the session. Returns the exit code, and the
// files from before the edit.
fn main_with_obstacle(obstacle: Obstacle, ending: Ending) -> (u8, Map<Text, List<u8>>) {
  run_as_written()
  var files = copy Fs.files
  if obstacle == :changed { files["biscuit.json"] = copy "theirs".bytes }
  if obstacle == :deleted { _ = files.swap_remove("biscuit.json") }
  Stdin.after(3s, "d")
  end_after(5s, ending)
  exit_code = main_while(() => {
    Fs.files = files
    if obstacle == :denied { Fs.denied = ["biscuit.json"] }
    _ = tasks.sleep(2s)
    if ending == :lost_terminal { Terminal.attached = false }
  })

  (exit_code, files)
}

const rescue_names = ["rescue-biscuit.json", "rescue-biscuit.2.json", "rescue-biscuit.3.json"]

test "whatever stops the save and ends the session, the work goes to one new rescue file" {
  taken = each(0..rescue_names.size)
  for name in rescue_names[..taken] { io.save("./{name}", "earlier work") }
  (obstacle, ending) = (each(Obstacle.all), each(Ending.all))
  (exit_code, before) = main_with_obstacle(obstacle, ending)

  var expected = copy before
  expected[rescue_names[taken]] = after_deletion().into_bytes()
  expect Fs.files.keys().sorted() == expected.keys().sorted() and Fs.files == expected
  expect Log.lines.any(
    line => line.contains(rescue_names[taken]) and line.contains(obstacle.message)
  )
  expect not Stdout.out.contains(`"invoices"`)
  expect exit_code == 1 and Signals.exit_signal == ending.signal
}

test "a pet of any name is rescued in the working folder" (drawn: Text) {
  run_as_written()
  var sheet = samples.biscuit()
  sheet.policy.pet = each("", "../", "診".repeat(200)) + drawn
  io.save("biscuit.json", sheet.encode())
  Stdin.after(3s, "dqy")
  expect main_while(() => io.remove("biscuit.json")) == 1

  [name] = Fs.files.keys() else panic("there should be just one file")
  expect name.starts_with("rescue-") and storage.open("./{name}").1?.policy == sheet.policy
}

test "whatever fails, a change that was shown is saved, rescued or printed" {
  Stdin.stays_open = false
  Stdin.after(1s, "d")
  Stdin.after(2s, "qy")

  // Disk errors get runs of their own, since they're few among all the faults that could be tried.
  is_disk_only = each(true, false)
  _ = if is_disk_only { simulate(only: [:error], () => main()) } else { simulate(() => main()) }

  Disk.restart(Sim.below(9))
  saved = Fs.files["biscuit.json"]
  expect saved == samples.biscuit_json or saved == after_deletion()
  if Stdout.out.contains("Deleted line 1.") {
    is_rescued = Fs.files.get("rescue-biscuit.json") is some(kept) and kept == after_deletion()
    expect saved == after_deletion() or is_rescued or Stdout.out.contains(after_deletion())
  }
}

fn clock_at(time_of_day: Duration) -> FakeClock {
  FakeClock { ms: (samples.day("2027-01-08").start_of_day() + time_of_day).ms() }
}

// What a terminal shows after this output, with each run of spaces as one.
fn screen_of(output: [u8]) -> Text {
  var pane = tui.Pane.new(80, 24, 0)
  _ = pane.push(output)
  squeeze(pane.frame(0).text())
}

fn saved_sheet() -> Worksheet { storage.open("biscuit.json").1 else panic("there's no file") }

test "a mistyped year is refused, and can be corrected" with Clock = clock_at(9h) {
  run_as_written()
  Stdin.after(1s, "aBooster\r500\r{clear}2062-06-12\r")
  Stdin.after(3s, "{clear}2026-06-12\r4q")
  exit_code = main_while(() => {
    expect Fs.files["biscuit.json"] == samples.biscuit_json
    for shown in ["Description Booster", "Charge 500", "Treated on 2062-06-12", "in the future"] {
      expect screen_of(Stdout.out).contains(shown)
    }
  })

  expect exit_code == 0 and statement.payments(saved_sheet()) == [0, 214]
}

test "the latest date moves on at midnight in UTC, even with the form open"
    with Clock = clock_at(23h + 59m) {
  run_as_written()
  for at, day in ["08", "09", "10"] { Stdin.after(1s + 2s * at, "e\r\r{clear}2027-01-{day}\r") }
  Stdin.after(2m + 5s, "\rq")
  exit_code = main_while(
    () => for day in ["08", "09", "09"] {
      expect saved_sheet().invoices[1].lines[0].item.treated == samples.day("2027-01-{day}")
      _ = tasks.sleep(2s)
    }
  )

  expect exit_code == 0 and Stdout.out.contains("Treated on is in the future.")
  expect saved_sheet().invoices[1].lines[0].item.treated == samples.day("2027-01-10")
}

test "a policy may start in the future" with Clock = clock_at(9h) {
  run_as_written()
  Stdin.after(1s, "p\r\r{clear}2027-06-01{save_form}q")
  expect main() == 0 and saved_sheet().policy.start == samples.day("2027-06-01")
  expect statement.payments(saved_sheet()) == [0, 0]
}

test "a saved line in the future is pointed out, and pays until it's deleted"
    with Clock = clock_at(9h) {
  run_as_written()
  var sheet = samples.biscuit()
  sheet.invoices[1].add(Item {
    ..samples.item("2062-06-12", :routine, 500),
    description: "Booster",
  })

  io.save("biscuit.json", sheet.encode())
  Stdin.after(3s, "jjjje shot{save_form}")
  Stdin.after(5s, "\x1b")
  Stdin.after(6s, "dq")
  exit_code = main_while(() => {
    opening = screen_of(Stdout.out)
    expect opening.contains("Total 1,345.49 875.00 465.00 372.00 322.00")
    expect opening.contains("1 line is dated in the future: line 5 of Maple Vet 1187.")
    _ = tasks.sleep(2s)
    expect screen_of(Stdout.out).contains("Treated on is in the future.") and saved_sheet() == sheet
  })

  expect exit_code == 0 and statement.payments(saved_sheet()) == [0, 172]
}

test "whichever step of a rescue fails, the work is in a whole file or printed" {
  Stdin.after(3s, "dqy")
  failing_step = each(0..20)
  run_as_written()
  exit_code = main_while(() => {
    Fs.files["biscuit.json"] = copy "theirs".bytes
    Fs.failing_changes = [failing_step]
  })

  Disk.restart(each(0..3))
  expect exit_code == 1 and Fs.files["biscuit.json"] == "theirs"
  if Fs.files.get("rescue-biscuit.json") is some(kept) {
    expect kept == after_deletion()
  } else {
    expect Stdout.out.contains(after_deletion())
    expect not Log.lines.any(line => line.contains("rescue-"))
  }
}

// From signal(7): what ends a process, apart from SIGKILL, faults and failed writes.
fn each_fatal_signal() -> unix.SignalKind {
  number = if each(true, false) {
    each(1, 2, 3, 10, 12, 14, 15, 24, 26, 27, 29, 30)
  } else {
    each(34..=64)
  }

  unix.SignalKind.of_number(number) else panic("{number} isn't a signal")
}

test "any signal that would end the program lets it rescue the work first" {
  run_as_written()
  signal = each_fatal_signal()
  Stdin.after(3s, "d")
  Signals.after(4s, signal)
  Stdin.after(1m, "qy")  // The fake doesn't end a program that misses a signal.
  _ = main_while(() => io.remove("biscuit.json"))
  expect Signals.exit_signal == signal and Fs.files["rescue-biscuit.json"] == after_deletion()
}

test "no signal cuts the last save short, and nor does a window that's stuck in its own" {
  run_as_written()
  ending = each(Ending.quit, :ctrl_c, :terminate)
  Stdin.after(3s, "d")
  end_after(6s, ending)
  Signals.after(7s, each_fatal_signal())
  _ = main_while(() => io.update("biscuit.json", _ => {
    _ = tasks.sleep(1m)
    copy "theirs".bytes
  }))

  // The fake keeps a signal that nothing was ready for, which would have killed the program.
  expect Signals.scheduled.is_empty() and Signals.timed.is_empty()
  expect Signals.exit_signal == ending.signal
    and Fs.files["rescue-biscuit.json"] == after_deletion()
}

// The keys that README.md gives for finishing the sample, and those that pay its second invoice.
const finish = "j1s65\rCheckup\r{clear}Stitches\r4"
const pay_by_check = "${clear}2026-06-20\rCHK 1001\r"

// Starts the program, presses the keys and ends it again. Returns the screen after the keys.
fn session(keys: Str) -> Text {
  run_as_written()
  Stdin.after(1s, keys)
  Stdin.after(3s, ctrl_c)
  tasks.all(
    () => main(),
    () => {
      _ = tasks.sleep(2s)
      screen_of(Stdout.out)
    },
  ).1
}

fn saved_entry_count() -> Size { saved_sheet().account.entries.size }

// The net amount sent and the overpayment carried.
fn saved_totals() -> (money.Usd, money.Usd) {
  books = saved_sheet().account
  (books.net_sent(), books.carried())
}

fn saved_explanation(at: Size) -> Text { words_of(letter.write(saved_sheet(), at)) }

const first_payment = "Payment on 2026-06-20 Reference: CHK 1001 Invoice paid $494.40 Maple Vet 1187 Amount sent $494.40"

test "a finished invoice is paid once, and stays paid" with Clock = clock_at(9h) {
  expect session("$").contains("Maple Vet 1187 is a DRAFT, since 1 line needs a class")
  form = session("{finish}$")
  expect form.contains("Amount sent $494.40") and form.contains("Date 2027-01-08")
  expect session("${clear}2027-01-10{save_form}").contains("Date is in the future.")
  expect saved_entry_count() == 0

  expect session("{pay_by_check}u").contains("nothing to undo")
  expect session("$").contains("nothing to pay or correct")
  expect session("D").contains("A paid invoice can't be deleted")
  expect session("").contains("Paid 1 injury") and session(left).contains("Unpaid 1 injury")
  expect saved_explanation(1).ends_with(first_payment) and saved_sheet() == samples.paid()
}

// Pays the finished sample, as another copy of the program would.
fn pay_elsewhere() { io.save("biscuit.json", samples.paid().encode()) }

test "a payment that another window has just made is refused, and isn't rescued"
    with Clock = clock_at(9h) {
  _ = session(finish)
  Stdin.after(1s, "$")
  Stdin.after(3s, "{clear}2026-06-20\r{each("CHK 1001", "CHK 1002")}\r")
  Stdin.after(5s, "q")
  exit_code = main_while(() => {
    pay_elsewhere()
    _ = tasks.sleep(2s)
    expect screen_of(Stdout.out).contains("Unpaid NOT RECORDED")
  })

  expect exit_code == 0
  expect Stdout.out.contains("NOT RECORDED") and not Stdout.out.contains("Recorded a")
  expect saved_entry_count() == 1 and saved_totals() == (494.4, 0)
  expect Fs.files.keys() == ["biscuit.json"]
}

test "a payment that can't be saved isn't retried, though the edits before it are"
    with Clock = clock_at(9h) {
  run_as_written()
  Fs.free_bytes = 0
  Stdin.after(1s, "{finish}x{pay_by_check}")
  Stdin.after(20s, "uq")
  expect main_while(() => Fs.free_bytes = 1 << 20) == 0 and saved_sheet() == samples.reviewed()
}

test "a rescue has the edits, but not the payment that was refused" with Clock = clock_at(9h) {
  run_as_written()
  Stdin.after(3s, "{finish}{pay_by_check}qy")
  expect main_while(() => io.remove("biscuit.json")) == 1
  expect storage.open("rescue-biscuit.json").1 == samples.reviewed()
}

test "a payment that failed here and was then made elsewhere isn't repeated or overwritten"
    with Clock = clock_at(9h) {
  _ = session(finish)
  Fs.free_bytes = 0
  Stdin.after(1s, pay_by_check)
  Stdin.after(3s, each(pay_by_check, "x"))
  Stdin.after(5s, ctrl_c)
  _ = main_while(() => {
    Fs.free_bytes = 1 << 20
    pay_elsewhere()
    _ = tasks.sleep(2s)
    expect screen_of(Stdout.out).contains("something else has changed the file")
  })

  expect saved_entry_count() == 1
}

test "whichever step of its save fails, a payment counts just if it's in the file"
    with Clock = clock_at(9h) {
  _ = session(finish)
  Fs.failing_changes = [each(0..8)]
  screen = session(pay_by_check)
  Disk.restart(each(0..3))
  expect screen.contains(["NOT RECORDED", "Recorded a payment of $494.40."][saved_entry_count()])
  expect not Fs.files.has("rescue-biscuit.json")
}

test "a correction is sent, and then both payments are voided" with Clock = clock_at(9h) {
  for keys in ["{finish}{pay_by_check}{left}1", "{left}"] {
    screen = session(keys)
    expect screen.contains("Total 158.00 158.00 0.00 0.00 0.00")
    expect screen.contains("Unpaid · 1 invoice has changed")
  }

  stitches = "Line 2, Stitches, from $152.40 to $206.80."
  expect saved_explanation(1).contains(
    "REVISED: this invoice's payment has changed from $494.40 to $548.80. "
      + "The difference of +$54.40 isn't settled yet. {stitches} For Dana"
  )

  expect session("${save_form}").contains("Recorded a payment of $54.40.")
  expect saved_totals() == (548.8, 0) and not saved_explanation(1).contains("REVISED")
  expect saved_explanation(1).ends_with(
    "{first_payment} Payment on 2027-01-08 Correction $54.40 "
      + "Maple Vet 1187, from $494.40 to $548.80. {stitches} Amount sent $54.40"
  )

  expect session("Ax").contains("The payment of $54.40") and not session("Axny").contains("VOID")
  expect session("Axy").contains("2. Payment on 2027-01-08 VOID $54.40")
  expect saved_totals() == (494.4, 0) and session("").contains("Changed by +$54.40")
  expect session("AxyA").contains("Unpaid") and saved_totals() == (0, 0)
  expect session("$").contains("Amount sent $548.80")

  listed = session("DAx")
  expect listed.contains("VOID $494.40") and listed.contains("VOID $54.40")
  expect listed.contains("There's nothing to void.") and saved_sheet().invoices.size == 1
}

test "an overpayment is withheld from the next payments" with Clock = clock_at(9h) {
  form = session("{finish}{pay_by_check}{left}jxnOak 7\raCut\r50\r2026-07-01\r1$")
  for shown in [
    "Payment for Oak 7 $40.00",
    "Correction to Maple Vet 1187 -$72.00",
    "Amount sent $0.00",
    "Overpayment carried $32.00",
  ] {
    expect form.contains(shown)
  }

  screen = session("${save_form}nOak 8\raCough\r200\r2026-08-01\r2${save_form}")
  expect screen.contains("All claims $4,377.60") and saved_totals() == (622.4, 0)
  expect saved_explanation(3)
    .ends_with("Invoice paid $160.00 Oak 8 Overpayment withheld -$32.00 Amount sent $128.00")
}

test "a refund reduces the overpayment, and can't be more than that" with Clock = clock_at(9h) {
  expect session("{finish}{pay_by_check}{left}jxAr").contains("no overpayment is carried")
  expect session("${save_form}").contains("payment of $0.00") and saved_totals() == (494.4, 72)
  for amount in ["72.01", "0"] {
    expect session("Ar{amount}{save_form}").contains("more than 0, and at most the $72.00")
  }

  expect session("Ar50\r{clear}2027-01-10{save_form}").contains("Date is in the future.")
  expect session("Ar50\r{clear}2027-01-09\rCash\r")
    .contains("3. Refund on 2027-01-09, reference Cash -$50.00")
  expect saved_totals() == (444.4, 22)
  expect session("Ar22{save_form}").contains("Overpayment carried $0.00")
  expect session("Axy").contains("Voided a refund of $22.00.") and saved_totals() == (444.4, 22)

  _ = session("{left}jx{right}${save_form}")
  expect saved_totals() == (494.4, 0) and saved_explanation(1).contains("Correction $72.00")
  expect saved_explanation(1).ends_with("Overpayment withheld -$22.00 Amount sent $50.00")
}

test "one payment corrects every invoice that has changed" with Clock = clock_at(9h) {
  expect session("{finish}{pay_by_check}{left}${save_form}p\r\r\r{clear}0{save_form}")
    .contains("Changed by +$72.00 · 2 invoices have changed")
  expect session("").contains("Changed by +$128.00 · 2 invoices have changed")

  _ = session("{each("", left)}${save_form}")
  expect saved_entry_count() == 3 and saved_totals() == (694.4, 0)
  for at in 0..2 {
    expect saved_explanation(at).ends_with("Amount sent $200.00")
  }
}

test "a refund or a void that can't be saved is refused" with Clock = clock_at(9h) {
  _ = session("{finish}{pay_by_check}{left}jx{right}${save_form}")
  before = copy Fs.files
  Fs.free_bytes = 0
  Stdin.after(1s, each("Ar50\r\r\r", "Axy"))
  Stdin.after(20s, "qq")
  exit_code = main_while(() => {
    screen = screen_of(Stdout.out)
    expect screen.contains("NOT RECORDED") and screen.count("Overpayment carried $72.00") == 2
    Fs.free_bytes = 1 << 20
  })

  expect exit_code == 0 and Fs.files == before
}

test "of windows that pay at once, only one is told that it paid, whatever fails" {
  io.save("biscuit.json", samples.reviewed().encode())
  opened = storage.open("biscuit.json").0
  apps = simulate(only: [:error], () => tasks.map([opened, opened, opened], own => {
    var app = App.new(samples.reviewed()), file = copy own
    app.request = :pay(1, samples.slip())
    record_if_asked(edit app, edit file, "biscuit.json")
    app
  }))

  paid = apps.filter(app => app.sheet.is_paid(1))
  expect paid.count(app => not app.notice.contains("another window's doing")) <= 1
  expect saved_sheet() == samples.paid()
    or (saved_sheet() == samples.reviewed() and paid.is_empty())
  for app in apps.filter(other => not other.sheet.is_paid(1)) {
    expect app.notice.starts_with("NOT RECORDED") and not app.is_unsaved
  }
}

test "a discount is saved, and is the same after a restart" with Clock = clock_at(9h) {
  io.save("biscuit.json", samples.oak().encode())
  screen = session("-50\r")
  for row in [
    "1 Splint Injury 300.00 270.00 270.00 216.00 216.00",
    "2 Ear drops Illness 150.00 135.00 135.00 108.00 108.00",
    "3 Treats Food 50.00 0.00 0.00 0.00 0.00",
    "Total 500.00 405.00 405.00 324.00 324.00",
    "$30.00 Discount This is part of the $50.00 discount.",
    "All claims $4,181.60",
  ] {
    expect screen.contains(row)
  }

  expect session("") == screen and saved_sheet() == samples.oak(discount: 50)
  expect session("e").contains("Charge 300.00")
}

test "a discount on a paid invoice is corrected like any other change" with Clock = clock_at(9h) {
  io.save("biscuit.json", samples.oak().encode())
  expect session("${save_form}-50\r").contains("Changed by -$36.00")
  expect saved_explanation(2).contains(
    "REVISED: this invoice's payment has changed from $360.00 to $324.00. "
      + "The difference of -$36.00 isn't settled yet. "
      + "Line 1, Splint, from $240.00 to $216.00. Line 2, Ear drops, from $120.00 to $108.00. For"
  )

  expect session("${save_form}").contains("Recorded a payment of $0.00.")
  expect saved_totals() == (360, 36)
}

test "a bill that's entered twice is only paid again after a warning" with Clock = clock_at(9h) {
  var sheet = samples.oak()
  sheet.invoices.push(samples.oak().invoices[2])
  io.save("biscuit.json", sheet.encode())
  for keys in ["$", "{left}$"] {
    form = session(keys)
    expect form.contains("Amount sent $360.00") and not form.contains("repeat")
  }

  warned = session("{left}${save_form}{right}$")
  expect warned.contains("3 possible repeats") and warned.contains("invoice 3, Oak Vet 77.")
  expect warned.contains("Amount sent $360.00") and saved_totals() == (360, 0)

  voided = session("AxyA$")
  expect voided.contains("Amount sent $360.00") and not voided.contains("repeat")
  expect session("{left}${save_form}{right}${save_form}").contains("Recorded a payment of $360.00.")
  expect saved_totals() == (720, 0)
}

test "a possible repeat has just the same date and charge, and isn't free"
    with Clock = clock_at(9h) {
  io.save("biscuit.json", samples.oak().encode())
  _ = session("aRecheck\r0\r\r4${save_form}nResent\r")
  _ = session("aLeg splint\r300\r2026-07-01\r2aEar drops\r150\r{clear}2026-07-02\r2")
  form = session("aRecheck\r0\r\r4$")
  expect form.contains("Amount sent $360.00")
  expect form.contains("1 possible repeat:") and form.contains("invoice 3, Oak Vet 77.")

  edited = session("e\r{clear}300.01{save_form}$")
  expect edited.contains("Amount sent $360.01") and not edited.contains("repeat")
}

// Ends a session on `ours` with J, q and y, once another window has saved `theirs`.
// Returns the closing message.
fn rescue_after(theirs: Worksheet, ours: Worksheet = samples.reviewed()) -> Text {
  run_as_written()
  io.save("biscuit.json", ours.encode())
  Stdin.after(3s, "Jqy")
  expect main_while(() => io.save("biscuit.json", theirs.encode())) == 1
  Log.lines.join("\n")
}

const rescue_notice = "This is a rescue file. Use the pet's own file"
const accounts_differ = "The accounts differ, so don't move the rescue file over the pet's file."

test "a rescue file doesn't pay what another window has paid" with Clock = clock_at(9h) {
  message = rescue_after(samples.paid())
  rescued = copy Fs.files["rescue-biscuit.json"]
  Env.arguments = ["rescue-biscuit.json"]
  refused = session("${save_form}")
  expect Fs.files["rescue-biscuit.json"] == rescued and not refused.contains("Amount sent")
  expect session("$").contains("this is a rescue file. Use the pet's own file.")
  expect session("").contains(rescue_notice)
  expect message.contains("your work is in rescue-biscuit.json")
    and message.ends_with(accounts_differ)

  _ = session("x")
  expect storage.open("rescue-biscuit.json").1?.invoices[1].lines[0].item.is_preexisting == true
  expect saved_sheet() == samples.paid()
}

test "a rescue file with the same account can take the place of the pet's"
    with Clock = clock_at(9h) {
  var marked = App.new(samples.reviewed())
  marked.toggle_preexisting()
  message = rescue_after(marked.sheet)
  expect message.contains("your work is in rescue-biscuit.json")
    and message.ends_with("it has changed since it was read")

  io.rename("rescue-biscuit.json", "biscuit.json")
  expect session("${save_form}").contains("Recorded a payment of $494.40.")
}

test "it's the file's own name that stops a refund or a void, and not its folder's"
    with Clock = clock_at(9h) {
  _ = session("{finish}{pay_by_check}{left}jx{right}${save_form}")
  carrying = copy Fs.files["biscuit.json"]
  Fs.files["rescue-biscuit.2.json"] = carrying
  Env.arguments = ["rescue-biscuit.2.json"]
  expect session("Ar").contains(rescue_refusal) and session("Ax").contains(rescue_refusal)
  expect Fs.files["rescue-biscuit.2.json"] == carrying

  Fs.files["rescue-dogs/biscuit.json"] = carrying
  Env.arguments = ["rescue-dogs/biscuit.json"]
  expect session("Ar50{save_form}").contains("Recorded a refund of $50.00.")
  expect session("Axy").contains("Voided a refund of $50.00.")
}

fn each_request() -> paying.Request {
  each(paying.Request.pay(0, samples.slip()), :refund(50, samples.slip()), :void)
}

// Whether the request, however it came to be made, changes the file that the path leads to.
fn is_recorded(request: paying.Request, path: Path) -> Bool {
  var app = App.new(samples.overpaid()), file = storage.open(path).0
  app.request = request
  record_if_asked(edit app, edit file, path)
  expect storage.open(path).1 == app.sheet and not app.is_unsaved
  expect (app.notice == rescue_refusal) == (app.sheet == samples.overpaid())
  app.sheet != samples.overpaid()
}

test "an entry or a void is recorded just when the file hasn't a rescue file's name" (drawn: Text) {
  run_as_written()
  start = each("rescue-", "rescue_", "Rescue-", "a-rescue-")
  end = each(".json", ".json.bak", "json")
  name = "{start}{letter.slug(drawn)}x{end}"
  folder = each("dogs", "rescue-dogs.json")
  Fs.files["{folder}/{name}"] = samples.overpaid().encode().into_bytes()
  expect is_recorded(each_request(), "./{folder}/{name}") != (start == "rescue-" and end == ".json")
}

test "a symbolic link doesn't get an entry or a void past a rescue file's name" {
  run_as_written()
  (link_is_rescue, target_is_rescue) = (each(false, true), each(false, true))
  link: Path = if link_is_rescue { "rescue-link.json" } else { "link.json" }
  target: Path = if target_is_rescue { "rescue-.json" } else { "pet.json" }
  io.save(target, samples.overpaid().encode())
  file_details.make_symlink(target, link)
  expect is_recorded(each_request(), link) != (link_is_rescue or target_is_rescue)
}

test "a new worksheet with a rescue file's name can't be paid either" with Clock = clock_at(9h) {
  Env.arguments = ["rescue-miso.json"]
  expect session("Lee\rMiso\r2026-01-01\r100\r90{save_form}").contains(rescue_notice)
  io.remove("rescue-miso.json")
  expect session("Lee\rMiso\r2026-01-01\r100\r90{save_form}aCut\r500\r2026-02-01\r1$")
    .contains(rescue_refusal)
}

test "the closing message warns just when the pet's file has another account" {
  var voided = samples.paid()
  paying.carry_out(edit voided, :void)
  versions = [samples.reviewed(), samples.paid(), voided, samples.overpaid()]
  (ours, theirs) = (each(0..versions.size), each(0..versions.size))
  var changed = copy versions[theirs]
  changed.policy.owner = "Dana Lee"
  expect rescue_after(changed, versions[ours]).ends_with(accounts_differ) == (ours != theirs)
}

test "a rescue file's notice leaves the other one in view" with Clock = clock_at(9h) {
  var sheet = samples.biscuit()
  sheet.invoices[1].add(samples.item("2062-06-12", :routine, 500))
  io.save("rescue-biscuit.json", sheet.encode())
  Env.arguments = ["rescue-biscuit.json"]
  opening = session("")
  expect opening.contains(rescue_notice) and opening.contains("1 line is dated in the future")
}

test "an explanation that leaves an overpayment ends with what's carried now"
    with Clock = clock_at(9h) {
  opening = "Amount sent $0.00 Overpayment carried $72.00 Your account now "
    + "This counts your whole account, later invoices included."
  refund = "Refund on 2026-08-01 $50.00 Reference: RF 1"

  _ = session("{finish}{pay_by_check}{left}jx{right}${save_form}")
  expect saved_explanation(1).ends_with("{opening} Overpayment now carried $72.00")
  _ = session("Ar50\r{clear}2026-08-01\rRF 1\r")
  expect saved_explanation(1).ends_with("{opening} {refund} Overpayment now carried $22.00")

  _ = session("nOak 8\raCough\r200\r2026-08-01\r2${save_form}")
  expect saved_explanation(1).ends_with("{opening} {refund} Overpayment now carried $0.00")
  expect saved_explanation(2).ends_with("Overpayment withheld -$22.00 Amount sent $138.00")

  _ = session("Axyxy")
  expect saved_explanation(1).ends_with("{opening} Overpayment now carried $72.00")
  _ = session("Ar72{save_form}")
  expect saved_explanation(1)
    .ends_with("{opening} Refund on 2027-01-08 $72.00 Overpayment now carried $0.00")
}
