// petclaim FILE
//
// A worksheet for reviewing one pet's insurance claims. It's saved in FILE after every change.
import cli
import io
import screen_io { ScreenIo }
import sockets
import tasks
import terminal
import unix
import extra/term_ui as ui
import ./account { Account }
import ./app { App }
import ./dates
import ./explanation
import ./forms { PolicyForm }
import ./plain_text
import ./rescue
import ./storage { Storage }
import ./view { Screen }
import ./worksheet { Worksheet }

// Only `save` can say that a change is safe.
claim never uses App.mark_saved except [save]

// There's no way to write a file that skips storage's checks against overwriting.
claim never uses files except [
  storage.open,
  storage.kind_of,
  Storage.save,
  Storage.withdraw,
  storage.save_explanation,
  storage.save_rescue,
]

// There's no way to change the account that skips saving it first.
claim never uses Account.add_payment except [record_if_asked]
claim never uses Account.add_refund except [record_if_asked]
claim never uses Account.void_latest except [record_if_asked]

claim never uses storage.save_explanation except [write_explanation_if_asked]
claim never uses storage.save_rescue except [save_or_rescue]

// Reviews the pet insurance claims in FILE, or starts a worksheet there.
data Options { file: cli.File }

Options is cli.Cli { file as "FILE" }

// How long the program has to finish after a signal such as SIGTERM.
const time_to_stop = 5s
const retry_interval = 5s

// Every signal that would end the program, and that it can catch.
const fatal_signals = unix.SignalKind.all.filter(
  signal => signal.can_be_received and signal is not :winch | :chld | :cont | :tstp
)

type State { screen: Screen, file: Storage }

type Failure { message: LogLine }

fn save(edit app: App, edit file: Storage, path: Path) {
  claim if succeeds { not app.is_unsaved }

  // A change only counts as saved once just that worksheet has been written.
  claim if old app.is_unsaved and not app.is_unsaved {
    any Storage.save(_, _, written) returned _ { written == app.sheet }
  }

  if app.is_unsaved {
    file.save(path, app.sheet)
    app.mark_saved()
  }
}

fn why_not_saved(e: io.Error) -> Text {
  if e.reason is :changed { "something else has changed the file." } else { "{e}" }
}

// Saves each change at once. After a failure, it tries again now and then.
fn autosave(edit app: App, edit file: Storage, path: Path) {
  if app.save_problem is none or ui.every("retry", retry_interval) {
    save(edit app, edit file, path) catch e { app.mark_not_saved(why_not_saved(e)) }
  }
}

// A payment, a refund or a void is tried on a copy of the app, so that one that can't be saved
// leaves nothing behind to be retried or rescued.
fn record_if_asked(edit app: App, edit file: Storage, path: Path) {
  // It only takes effect once it's been saved, or found in the file after a late error.
  claim app.sheet == old app.sheet
    or any Storage.save(_, _, written) returned _ { written == app.sheet }
    or any Storage.withdraw(_, _, written) returned false { written == app.sheet }
  claim app.request is none

  // Nothing is recorded under a rescue file's name.
  claim if path.name() is some(name)
      and name.bytes.starts_with("rescue-")
      and name.bytes.ends_with(".json") {
    app.sheet == old app.sheet and Storage.save never called
  }

  claim before Storage.save(_, target, _) { storage.kind_of(target) returned :own }

  request = app.request.take() else return

  // `app.file_kind` only decides whether a form opens. The rule needs a fresh answer for the path
  // that's about to be saved, since a link may have been pointed elsewhere since it was opened.
  file_kind = storage.kind_of(path) catch e { return app.tell("NOT RECORDED: {e}") }
  if file_kind == :rescue { return app.tell(rescue.refusal) }

  var tried = copy app
  tried.record(request) catch refusal { return app.tell(refusal.message()) }
  save(edit tried, edit file, path) catch e {
    refusal = "NOT RECORDED: {why_not_saved(e)}"
    is_withdrawn = file.withdraw(path, tried.sheet) catch _ {
      return app.tell("{refusal}\nIt may still have reached the file, so reopen that to check.")
    }

    if is_withdrawn { return app.tell(refusal) }
    tried.tell("The file has it, despite an error. Check that it wasn't another window's doing.")
  }

  app = tried
}

fn write_explanation_if_asked(edit app: App, path: Path) {
  // The owner is only told what's on record. An explanation of any other worksheet could take a
  // deductible, or use a limit, that the saved one gives to another invoice.
  claim before storage.save_explanation(_, written) {
    written == explanation.write(old app.sheet, old app.invoice_at)
      and any storage.open(_) returned saved { saved.1 == old app.sheet }
  }

  if not replace(edit app.wants_explanation_file, false) { return }
  (_, on_record) = storage.open(path) catch e {
    return app.tell("Couldn't write the explanation, since the worksheet can't be read: {e}")
  }

  if on_record != app.sheet {
    return app.tell("Couldn't write the explanation: the saved worksheet differs from this one.")
  }

  text = explanation.write(app.sheet, app.invoice_at)
  file_name = storage.save_explanation(explanation.name(app.sheet, app.invoice_at), text) catch e {
    return app.tell("Couldn't write the explanation: {e}")
  }

  app.tell("Wrote {file_name}")
}

// The last try at saving. It fails unless the work ends up in its own file.
fn save_or_rescue(edit app: App, edit file: Storage, path: Path) {
  claim if old app.is_unsaved { was_kept(old app.sheet) }

  // Work that's saved gets no rescue file.
  claim before storage.save_rescue(_, _) { Storage.save failed _ }

  save(edit app, edit file, path) catch e {
    file_name = storage.save_rescue(plain_text.slug(app.sheet.policy.pet), app.sheet) catch _ {
      Console.print(app.sheet.encode())
      fail Failure { message: "can't save the worksheet, so it's printed above: {e}" }
    }

    var message: LogLine = "can't save the worksheet, so your work is in {file_name}: {e}"
    if has_other_account(path, app.sheet) {
      message.add(". The accounts differ, so don't move the rescue file over the pet's file.")
    }

    fail Failure { message }
  }
}

// It's false if the file is missing or can't be read.
fn has_other_account(path: Path, sheet: Worksheet) -> Bool {
  (_, on_record) = storage.open(path) catch _ { return false }
  on_record is some(theirs) and theirs.account != sheet.account
}

// Whether a worksheet has gone to its own file, or else to a new one. Printing it only counts as a
// last resort, since the terminal may have been closed.
spec fn was_kept(sheet: Worksheet) -> Bool {
  is_saved = any Storage.save(_, _, written) returned _ { written == sheet }
  is_rescued = any io.save_new(_, written, _) returned _ { written == sheet.encode().bytes }
  is_printed = any Console.print(text) returned _ { text == sheet.encode() }
  is_saved or is_rescued or (is_printed and io.save_new failed _)
}

// Runs until the reviewer quits, or a signal comes. `full_screen` only catches the usual ones
// itself.
fn run_screen(edit state: State, path: Path, signals: sockets.SignalQueue) -> ui.Ending {
  ((ending, queued), received) = terminal.full_screen(
    time_to_stop,
    screen => tasks.race(
      () => with ScreenIo = screen.io() {
        ui.run(edit state, (edit draft, edit provider) => with ui.View = edit provider {
          view.show_screen(edit draft.screen)
          if edit draft.screen is :worksheet(app) {
            record_if_asked(edit app, edit draft.file, path)
            autosave(edit app, edit draft.file, path)
            write_explanation_if_asked(edit app, path)
          }
        })
      },
      () => signals.next(),
    ),
  ) catch e {
    fail Failure { message: "can't use the terminal: {e}" }
  }

  // If a signal stopped the program, it exits by that signal once main has returned.
  if (received else queued) is some(signal) { Signals.exit_with_signal(signal) }
  ending
}

fn review(path: Path) -> ui.Ending {
  // However the screen ends, the work that it leaves unsaved is kept.
  claim after ui.run<State>(left, _, _) returned _ {
    if left.screen is :worksheet(app) and app.is_unsaved { was_kept(app.sheet) }
  }

  ((opened, found), file_kind) = (storage.open(path), storage.kind_of(path)) catch e {
    fail Failure { message: "can't read the worksheet: {e}" }
  }

  first: Screen = if found is some(sheet) {
    var app = App.new(sheet, file_kind)
    app.report_future_lines(dates.today())
    :worksheet(app)
  } else {
    :setup(PolicyForm.blank(), file_kind)
  }

  var state = State { screen: first, file: opened }

  // A signal that comes once the screen has closed, such as a second Ctrl-C, is left in the queue.
  sockets.receive_signals(fatal_signals, signals => {
    ending = run_screen(edit state, path, signals)
    if edit state.screen is :worksheet(app) { save_or_rescue(edit app, edit state.file, path) }
    ending
  })
}

fn main() -> u8 {
  options = cli.read<Options>("petclaim") catch e { return cli.report(e) }
  ending = review(options.file.path()) catch e { return io.report(1, "petclaim: {e.message}") }
  match ending {
    :quit => 0
    :interrupted => 130  // as a shell reports Ctrl-C
  }
}
