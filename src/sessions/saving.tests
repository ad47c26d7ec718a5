// Saving each change, and what happens while that fails.
import io
import tasks
import /src/app { App }
import /src/category { Category }
import /src/invoice { Item }
import /src/keys { ctrl_c, down, left }
import /src/main { main_while, run_main, saved_charges, saved_sheet, screen_now }
import /src/reading { words_of }
import /src/samples

with main

// Classifies the sample's mixed line, as another copy of the program would.
fn classify_elsewhere(category: Category) {
  var sheet = samples.biscuit()
  sheet.invoices[1].set_item(1, Item { ..sheet.invoices[1].lines[1].item, category })
  Fs.files["biscuit.json"] = sheet.encode().into_bytes()
}

test "a change is saved at once, even with more keys right behind it" {
  run_as_written()
  Stdin.after(1s, "dd")
  Stdin.after(3s, "uq")
  expect main_while(() => { expect saved_charges() == [135, 54.99] }) == 0
  expect saved_charges() == [415.5, 135, 54.99]
}

test "looking at a worksheet doesn't rewrite it" {
  run_as_written()
  Stdin.after(1s, "{down}{left}q")
  expect run_main() == 0 and Fs.files["biscuit.json"] == samples.biscuit_json
}

test "a full disk is reported, and the save is tried again" {
  run_as_written()
  Fs.free_bytes = 0
  Stdin.after(1s, "d")
  Stdin.after(10s, "q")
  expect main_while(() => Fs.free_bytes = 1 << 20) == 0
  expect Stdout.out.contains("NOT SAVED") and saved_charges() == [415.5, 135, 54.99]
}

test "after a failed save, the next change is still saved at once" {
  run_as_written()
  Fs.free_bytes = 0
  Stdin.after(1s, "d")
  Stdin.after(3s, "d")
  Stdin.after(5s, "q")
  exit_code = main_while(() => {
    Fs.free_bytes = 1 << 20
    _ = tasks.sleep(2s)
    expect saved_charges() == [135, 54.99]
  })

  expect exit_code == 0
}

test "someone else's change isn't overwritten, and the unsaved work is rescued" {
  run_as_written()
  Stdin.after(3s, "x")
  Stdin.after(4s, "q")
  Stdin.after(5s, "y")
  expect main_while(() => Fs.files["biscuit.json"] = copy "theirs".bytes) == 1
  expect Fs.files["biscuit.json"] == "theirs"
  expect io.read_text("rescue-biscuit.json").contains(`"is_preexisting": true`)
}

test "the account's own screen says that another window has changed the file" {
  run_as_written()
  io.save("biscuit.json", samples.reviewed().encode())
  Stdin.after(3s, "JA")
  Stdin.after(5s, ctrl_c)
  _ = main_while(() => {
    var other = App.new(samples.reviewed(), :own)
    other.toggle_preexisting()
    io.save("biscuit.json", other.sheet.encode())
    _ = tasks.sleep(2s)
    expect words_of(screen_now())
      .contains("NOT SAVED: something else has changed the file. r refund · x void")
  })
}

test "a change that was refused here, and then made in another window, is kept" {
  run_as_written()
  Stdin.after(3s, "j2u")
  Stdin.after(20s, "qy")
  exit_code = main_while(() => {
    classify_elsewhere(:injury)
    _ = tasks.sleep(2s)
    classify_elsewhere(:illness)
  })

  expect saved_sheet().invoices[1].lines[1].item.category == :illness
  expect exit_code == 1
}
