// Runs the built program, PROGRAM, on terminals of its own, for what a fake one can't show.
import exec
import file_details
import io
import net
import settings
import tasks
import extra/tui

// A line with the largest charge there can be.
fn line_json(number: Int) -> Text {
  item = `{"treated": "2026-06-12", "description": "Surgery", "charge": 999999999.99, "category": "injury"}`
  "\{\"number\": {number}, \"item\": {item}}"
}

fn invoice_json(lines: Size) -> Text {
  "\{\"title\": \"Vet\", \"lines\": [{List.filled_by(lines, at => line_json(at + 1)).join(",")}]}"
}

// 500 invoices of 10 lines, and then one of 5,000.
fn worksheet_json() -> Text {
  policy = `{"owner": "Dana", "pet": "Rex", "start": "2026-01-01", "deductible": 100, "percent": 100, "covers": [{"category": "injury"}]}`
  invoices = List.filled(500, invoice_json(10)) + [invoice_json(5000)]
  "\{\"policy\": {policy}, \"invoices\": [{invoices.join(",")}]}"
}

type Window { child: exec.Child, terminal: net.ConnId, screen: tui.Pane }

fn Window.open(file: Str) -> Window {
  program = settings.program("PROGRAM") else panic("PROGRAM isn't set")
  options = exec.Start {
    input: :terminal,
    output: :terminal,
    error: :terminal,
    rows: 24,
    columns: 80,
    input_permit: exec.any_input(),
  }

  :started(child) =
    exec.start("{program} {exec.any_argument(file)}", options) else panic("it didn't start")
  terminal = Exec.stream(child, :input) else panic("it has no terminal")
  Window { child, terminal, screen: tui.Pane.new(80, 24, 0) }
}

// Types the keys, and plays the program's output on the screen until that shows `text`.
fn Window.press(edit self, keys: Str, text: Str) {
  @terminal.add(keys.bytes)
  while not @screen.frame(0).text().contains(text) {
    output = tasks.limit_waits(20s, () => @terminal.next()) catch _ { none }
    _ = @screen.push(output else panic("it didn't show {text}, but {@screen.frame(0).text()}"))
  }
}

fn Window.quit(edit self) {
  @terminal.add("q".bytes)

  // Read to the end, since it can't end while the terminal's buffer is full.
  while tasks.limit_waits(20s, () => @terminal.next()) is not none {}
  if not exec.wait_for_end(@child) is :exited(0) { panic("it didn't end cleanly") }
}

fn review_very_large_worksheet() {
  io.save("rex.json", worksheet_json())
  var window = Window.open("rex.json")
  window.press("", "4,999,999,999,950.00")
  window.press("s0.99\rTreats\r\r5", "The policy doesn't cover food.")
  window.press("w", "Wrote explanation-rex-vet.txt")
  window.quit()
  if not io.read_text("rex.json").contains("Treats") { panic("the split wasn't saved") }
  if not io.read_text("explanation-rex-vet.txt").contains("$4,999,999,999,949.01") {
    panic("the explanation has the wrong payment")
  }
}

const sample: [u8] = embed "../examples/biscuit.json"

fn close_window_with_unsaved_work() {
  io.save("biscuit.json", sample)
  var first = Window.open("biscuit.json"), second = Window.open("biscuit.json")
  first.press("", "X-rays")
  second.press("", "X-rays")
  first.press("j1", "504.40")
  second.press("aSplint\r80\r\r", "NOT SAVED")

  _ = Net.close(second.terminal)
  _ = tasks.limit_waits(20s, () => exec.wait_for_end(second.child))
  if not io.exists("rescue-biscuit.json") { panic("the splint was lost") }
  if io.read_text("biscuit.json").contains("Splint") { panic("the other's file was overwritten") }

  var own = Window.open("biscuit.json"), rescued = Window.open("rescue-biscuit.json")
  own.press("", "Injury  415.50")
  for text in ["?       415.50", "Splint", "925.49"] { rescued.press("", text) }
}

const leave_full_screen = "\x1b[?1049l"

// Once the screen has closed, a terminal sends Ctrl-C as a signal. This file takes a while to save.
fn hold_ctrl_c_with_unsaved_work() {
  io.save("rex.json", worksheet_json())
  var window = Window.open("rex.json")
  window.press("", "Surgery")
  io.save("rex.json", "theirs")
  window.press("5", "NOT SAVED")
  window.terminal.add("\x03".bytes)
  while tasks.limit_waits(20s, () => window.terminal.next()) is some(output) {
    if output.contains(leave_full_screen) {
      for _ in 0..10 {
        _ = Exec.signal(window.child, :int, group: false)
        _ = tasks.sleep(1ms)
      }
    }
  }

  if not io.exists("rescue-rex.json") { panic("the work was lost") }
  var rescued = Window.open("rescue-rex.json")
  rescued.press("", "The policy doesn't cover food.")
}

fn correct_very_large_worksheet() {
  io.save("rex.json", worksheet_json())
  var window = Window.open("rex.json")
  window.press("", "Unpaid")
  window.press("$\r\r", "Recorded a payment of $4,999,999,999,950.00.")
  window.press("p\r\r\r\r\x150\x13", "Changed by -$4,999,999,999,950.00")
  window.press("$\r\r", "Recorded a payment of $0.00.")
  window.quit()

  window = Window.open("rex.json")
  window.press("", "Surgery")
  window.press("v\x1b[F", "Line 5000, Surgery, from $999,999,999.99 to $0.00.")
  window.press("vAr50\r\r\r\x1b[F", "$4,999,999,999,900.00")
  window.press("Av\x1b[F", "Overpayment now carried ........................ $4,999,999,999,900.00")
}

fn repeat_in_very_large_worksheet() {
  io.save("rex.json", worksheet_json())
  var window = Window.open("rex.json")
  window.press("", "Unpaid")
  window.press("\x1b[D$\r\r", "Recorded a payment of $9,999,999,999.90.")
  window.press("\x1b[C$", "5,000 possible repeats")
  window.press("", "The earliest match is invoice 500, Vet.")
  window.press("\r\r", "Recorded a payment of $4,999,999,999,950.00.")
  window.press("xAx", "Amounts have changed since.")
}

fn discount_very_large_worksheet() {
  io.save("rex.json", worksheet_json())
  var window = Window.open("rex.json")
  window.press("", "Surgery")
  window.press("-999999999.99\r", "Discount $999,999,999.99")
  window.quit()

  window = Window.open("rex.json")
  window.press("", "$200,000.00  Discount")
  window.press("$\r\r", "Recorded a payment of $4,998,999,999,950.01.")
}

fn pay_in_two_windows() {
  io.save("miso.json", sample.replace("Biscuit", "Miso"))
  var first = Window.open("miso.json")
  first.press("", "X-rays")
  first.press("j1s65\rCheckup\r\x15Stitches\r4$", "Amount sent")
  var second = Window.open("miso.json")
  second.press("", "X-rays")
  second.press("$", "Amount sent")

  first.press("\r\r", "Recorded a payment of $494.40.")
  second.press("\r\r", "NOT RECORDED")
  second.press("", "Unpaid")
  first.quit()
  second.quit()

  saved = io.read_text("miso.json")
  if saved.count(`"sent"`) != 1 or not saved.contains(`"sent": 494.40`) {
    panic("it wasn't paid just once")
  }

  if io.exists("rescue-miso.json") { panic("the refused payment was rescued") }
}

fn refuse_payment_in_rescue_file() {
  io.save("rescue-bo.json", sample)
  file_details.make_symlink("rescue-bo.json", "bo.json")
  for name in ["rescue-bo.json", "bo.json"] {
    var window = Window.open(name)
    window.press("", "This is a rescue file.")
    window.press("j1$", "NOT RECORDED: this is a rescue file.")
    window.quit()
  }
}

fn main() {
  review_very_large_worksheet()
  close_window_with_unsaved_work()
  hold_ctrl_c_with_unsaved_work()
  correct_very_large_worksheet()
  discount_very_large_worksheet()
  repeat_in_very_large_worksheet()
  pay_in_two_windows()
  refuse_payment_in_rescue_file()
}
