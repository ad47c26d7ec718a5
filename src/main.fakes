// Runs the real main on a fake terminal and disk, for the tests that say `with main`. Time is
// simulated, so waiting takes no time.
import clock { FakeClock }
import sockets { FakeSignals }
import system { FakeDisk, FakeEnv, FakeLog, FakeStdin, FakeStdout }
import unix { FakeTerminal }
import extra/tui
import ./keys { clear, ctrl_c }
import ./money { Usd }
import ./reading { squeeze, words_of }
import ./samples

with Env = FakeEnv { vars: Map(), arguments: ["biscuit.json"] },
  Fs, Disk, FileInfo, FileControl = disk_with_sample(),
  Log = FakeLog.new(),
  Signals = FakeSignals.new(),
  Stdin = FakeStdin { input: [], stays_open: true },
  Stdout, Console = FakeStdout.new(),
  Terminal = FakeTerminal.new()

// For the tests that depend on the date.
pub fn clock_at(time_of_day: Duration) -> FakeClock {
  FakeClock { ms: (samples.day("2027-01-08").start_of_day() + time_of_day).ms() }
}

pub fn disk_with_sample() -> FakeDisk {
  var disk = FakeDisk.new()
  disk.files["biscuit.json"] = copy samples.biscuit_json
  disk
}

// The keys that README.md gives for finishing the sample, and those that pay its second invoice.
pub const finish = "j1s65\rCheckup\r{clear}Stitches\r4"
pub const pay_by_check = "${clear}2026-06-20\rCHK 1001\r"

// `main` itself is private to its module.
pub fn run_main() -> u8 { main() }

// Runs main, and does something else two seconds in.
pub fn main_while(meanwhile: concurrent fn()) -> u8 {
  tasks.all(
    () => main(),
    () => {
      _ = tasks.sleep(2s)
      meanwhile()
    },
  ).0
}

// Starts the program, presses the keys and ends it again. Returns the screen after the keys.
pub fn session(keys: Str) -> Text {
  run_as_written()
  Stdin.after(1s, keys)
  Stdin.after(3s, ctrl_c)
  tasks.all(
    () => main(),
    () => {
      _ = tasks.sleep(2s)
      screen_now()
    },
  ).1
}

// What the terminal shows, squeezed into one line.
pub fn screen_now() -> Text {
  var pane = tui.Pane.new(80, 24, 0)
  _ = pane.push(Stdout.out)
  squeeze(pane.frame(0).text())
}

pub fn saved_sheet() -> Worksheet { storage.open("biscuit.json").1 else panic("there's no file") }

// The charges on the sample's second invoice.
pub fn saved_charges() -> List<Usd> {
  saved_sheet().invoices[1].lines.map(line => line.item.charge)
}

// The net amount sent and the overpayment carried.
pub fn saved_totals() -> (Usd, Usd) {
  account = saved_sheet().account
  (account.net_sent(), account.carried())
}

pub fn saved_explanation(at: Size) -> Text { words_of(explanation.write(saved_sheet(), at)) }
