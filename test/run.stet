// Reviews a very large worksheet with the built program, PROGRAM, on a terminal of its own.
import exec
import io
import net
import settings
import tasks
import extra/tui

// A line with the largest charge there can be.
fn line_json(number: Int) -> Text {
  item = `{"treated": "2026-06-12", "description": "Surgery", "charge": 999999999.99, "category": "injury"}`
  "\{\"number\": {number}, \"item\": {item}}"
}

fn invoice_json(lines: Size) -> Text {
  "\{\"title\": \"Vet\", \"lines\": [{List.filled_by(lines, at => line_json(at + 1)).join(",")}]}"
}

// 500 invoices of 10 lines, and then one of 5,000.
fn worksheet_json() -> Text {
  policy = `{"owner": "Dana", "pet": "Rex", "start": "2026-01-01", "deductible": 100, "percent": 100, "covers": [{"category": "injury"}]}`
  invoices = List.filled(500, invoice_json(10)) + [invoice_json(5000)]
  "\{\"policy\": {policy}, \"invoices\": [{invoices.join(",")}]}"
}

// Types the keys, and plays the program's output on `screen` until that shows `text`.
fn press(terminal: net.Conn, edit screen: tui.Pane, keys: Str, text: Str) {
  terminal.add(keys.bytes)
  while not screen.frame(0).text().contains(text) {
    output = tasks.limit_waits(20s, () => terminal.next()) catch _ { none }
    _ = screen.push(output else panic("it didn't show {text}, but {screen.frame(0).text()}"))
  }
}

fn main() {
  io.save("rex.json", worksheet_json())
  program = settings.program("PROGRAM") else panic("PROGRAM isn't set")
  options = exec.Start {
    input: :terminal,
    output: :terminal,
    rows: 24,
    columns: 80,
    input_permit: exec.any_input(),
  }

  :started(child) = exec.start("{program} rex.json", options) else panic("it didn't start")
  terminal = Exec.stream(child, :input) else panic("it has no terminal")
  var screen = tui.Pane.new(80, 24, 0)
  press(terminal, edit screen, "", "4,999,999,999,950.00")
  press(terminal, edit screen, "s0.99\rTreats\r\r5", "The policy doesn't cover food.")
  press(terminal, edit screen, "w", "Wrote explanation-rex-vet.txt")
  terminal.add("q".bytes)

  // Read to the end, since it can't end while the terminal's buffer is full.
  while tasks.limit_waits(20s, () => terminal.next()) is not none {}
  if not exec.wait_for_end(child) is :exited(0) { panic("it didn't end cleanly") }
  if not io.read_text("rex.json").contains("Treats") { panic("the split wasn't saved") }
  if not io.read_text("explanation-rex-vet.txt").contains("$4,999,999,999,949.01") {
    panic("the explanation has the wrong payment")
  }
}
