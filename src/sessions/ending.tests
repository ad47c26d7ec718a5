// What becomes of unsaved work when the program ends.
import io
import sim
import tasks
import unix
import /src/keys { ctrl_c }
import /src/main { disk_with_sample, main_while, run_main, saved_charges }
import /src/samples
import /src/storage

with main

table Ending    | signal: unix.SignalKind? {
  quit          | none
  ctrl_c        | none
  terminate     | :term
  hang_up       | :hup
  interrupt     | :int
  quit_signal   | :quit
  lost_terminal | none
}

table Obstacle | message: Str {
  changed      | "it has changed"
  deleted      | "it has changed"
  denied       | "denied"
}

const rescue_names = ["rescue-biscuit.json", "rescue-biscuit.2.json", "rescue-biscuit.3.json"]

// The file that d makes of the sample.
fn after_deletion() -> Text {
  var sheet = samples.biscuit()
  sheet.invoices[1].remove_line(0)
  sheet.encode()
}

fn end_after(delay: Duration, ending: Ending) {
  if ending.signal is some(signal) { return Signals.after(delay, signal) }
  Stdin.after(delay, if ending == :quit { "qy" } else { ctrl_c })
}

// From signal(7): what ends a process, apart from SIGKILL, faults and failed writes.
fn each_fatal_signal() -> unix.SignalKind {
  number = if each(true, false) {
    each(1, 2, 3, 10, 12, 14, 15, 24, 26, 27, 29, 30)
  } else {
    each(34..=64)
  }

  unix.SignalKind.of_number(number) else panic("{number} isn't a signal")
}

// Deletes a line while the disk is full, and ends the session before the save is tried again.
fn main_with_unsaved_work(ending: Ending, is_disk_freed: Bool) -> u8 {
  run_as_written()
  Fs.free_bytes = 0
  Stdin.after(1s, "d")
  end_after(3s, ending)
  main_while(() => {
    if is_disk_freed { Fs.free_bytes = 1 << 20 }
    if ending == :lost_terminal { Terminal.attached = false }
  })
}

// Deletes a line once its file can't be saved, and ends the session. Returns the exit code, and the
// files from before the edit.
fn main_with_obstacle(obstacle: Obstacle, ending: Ending) -> (u8, Map<Text, List<u8>>) {
  run_as_written()
  var files = copy Fs.files
  if obstacle == :changed { files["biscuit.json"] = copy "theirs".bytes }
  if obstacle == :deleted { _ = files.swap_remove("biscuit.json") }
  Stdin.after(3s, "d")
  end_after(5s, ending)
  exit_code = main_while(() => {
    Fs.files = files
    if obstacle == :denied { Fs.denied = ["biscuit.json"] }
    _ = tasks.sleep(2s)
    if ending == :lost_terminal { Terminal.attached = false }
  })

  (exit_code, files)
}

test "however the session ends, unsaved work gets one more try" {
  ending = each(Ending.all)
  expect main_with_unsaved_work(ending, is_disk_freed: true)
    == if ending == :quit { 0 } else { 130 }
  expect saved_charges() == [415.5, 135, 54.99] and Fs.files.keys() == ["biscuit.json"]
  expect Signals.exit_signal == ending.signal
}

test "however the session ends, work that can't be saved or rescued is printed" {
  expect main_with_unsaved_work(each(Ending.all), is_disk_freed: false) == 1
  expect Stdout.out.contains(after_deletion()) and Fs.files["biscuit.json"] == samples.biscuit_json
  expect Fs.files.keys() == ["biscuit.json"]
}

test "whatever stops the save and ends the session, the work goes to one new rescue file" {
  taken = each(0..rescue_names.size)
  for name in rescue_names[..taken] { io.save("./{name}", "earlier work") }
  (obstacle, ending) = (each(Obstacle.all), each(Ending.all))
  (exit_code, before) = main_with_obstacle(obstacle, ending)

  var expected = copy before
  expected[rescue_names[taken]] = after_deletion().into_bytes()
  expect Fs.files.keys().sorted() == expected.keys().sorted() and Fs.files == expected
  expect Log.lines.any(
    line => line.contains(rescue_names[taken]) and line.contains(obstacle.message)
  )
  expect not Stdout.out.contains(`"invoices"`)
  expect exit_code == 1 and Signals.exit_signal == ending.signal
}

test "a pet of any name is rescued in the working folder" (drawn: Text) {
  run_as_written()
  var sheet = samples.biscuit()
  sheet.policy.pet = each("", "../", "診".repeat(200)) + drawn
  io.save("biscuit.json", sheet.encode())
  Stdin.after(3s, "dqy")
  expect main_while(() => io.remove("biscuit.json")) == 1

  [name] = Fs.files.keys() else panic("there should be just one file")
  expect name.starts_with("rescue-") and storage.open("./{name}").1?.policy == sheet.policy
}

test "a rescue that doesn't fit leaves no part of itself" {
  run_as_written()
  Fs.free_bytes = each(0, 1, 1000)
  Stdin.after(1s, "aSplint\r80\r\rqy")
  expect run_main() == 1 and Stdout.out.contains(`"description": "Splint"`)
  expect Fs.files == disk_with_sample().files
}

test "whichever step of a rescue fails, the work is in a whole file or printed" {
  Stdin.after(3s, "dqy")
  failing_step = each(0..20)
  run_as_written()
  exit_code = main_while(() => {
    Fs.files["biscuit.json"] = copy "theirs".bytes
    Fs.failing_changes = [failing_step]
  })

  Disk.restart(each(0..3))
  expect exit_code == 1 and Fs.files["biscuit.json"] == "theirs"
  if Fs.files.get("rescue-biscuit.json") is some(kept) {
    expect kept == after_deletion()
  } else {
    expect Stdout.out.contains(after_deletion())
    expect not Log.lines.any(line => line.contains("rescue-"))
  }
}

test "whatever fails, a change that was shown is saved, rescued or printed" {
  Stdin.stays_open = false
  Stdin.after(1s, "d")
  Stdin.after(2s, "qy")

  // Disk errors get runs of their own, since they're few among all the faults that could be tried.
  is_disk_only = each(true, false)
  _ = if is_disk_only {
    simulate(only: [:error], () => run_main())
  } else {
    simulate(() => run_main())
  }

  Disk.restart(Sim.below(9))
  saved = Fs.files["biscuit.json"]
  expect saved == samples.biscuit_json or saved == after_deletion()
  if Stdout.out.contains("Deleted line 1.") {
    is_rescued = Fs.files.get("rescue-biscuit.json") is some(kept) and kept == after_deletion()
    expect saved == after_deletion() or is_rescued or Stdout.out.contains(after_deletion())
  }
}

test "any signal that would end the program lets it rescue the work first" {
  run_as_written()
  signal = each_fatal_signal()
  Stdin.after(3s, "d")
  Signals.after(4s, signal)
  Stdin.after(1m, "qy")  // The fake doesn't end a program that misses a signal.
  _ = main_while(() => io.remove("biscuit.json"))
  expect Signals.exit_signal == signal and Fs.files["rescue-biscuit.json"] == after_deletion()
}

test "no signal cuts the last save short, and nor does a window that's stuck in its own" {
  run_as_written()
  ending = each(Ending.quit, :ctrl_c, :terminate)
  Stdin.after(3s, "d")
  end_after(6s, ending)
  Signals.after(7s, each_fatal_signal())
  _ = main_while(() => io.update("biscuit.json", _ => {
    _ = tasks.sleep(1m)
    copy "theirs".bytes
  }))

  // The fake keeps a signal that nothing was ready for, which would have killed the program.
  expect Signals.scheduled.is_empty() and Signals.timed.is_empty()
  expect Signals.exit_signal == ending.signal
    and Fs.files["rescue-biscuit.json"] == after_deletion()
}
