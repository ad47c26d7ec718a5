// petclaim FILE
//
// A worksheet for reviewing one pet's insurance claims. It's saved in FILE after every change.
import cli
import io
import screen_io { ScreenIo }
import terminal
import extra/term_ui as ui
import ./app { App }
import ./storage { Storage }
import ./view

// Reviews the pet insurance claims in FILE.
data Options { file: cli.File }

Options is cli.Cli { file as "FILE" }

// How long the program has to finish after a signal such as SIGTERM.
const time_to_stop = 5s
const retry_interval = 5s

type State { app: App, storage: Storage }

type Failure { message: LogLine }

fn State.save(edit self, path: Path) {
  if @app.is_unsaved {
    @storage.save(path, @app.sheet)
    @app.mark_saved()
  }
}

// Saves each change at once. After a failure, it tries again now and then.
fn State.autosave(edit self, path: Path) {
  if @app.save_problem is none or ui.every("retry", retry_interval) {
    @save(path) catch e {
      @app.mark_not_saved(
        if e.reason is :changed {
          "something else has changed the file since it was opened."
        } else {
          "{e}"
        }
      )
    }
  }
}

fn review(path: Path) -> ui.Ending {
  (opened, found) = storage.open(path) catch e {
    fail Failure { message: "can't read the worksheet: {e}" }
  }

  sheet = found else fail Failure { message: "there's no such file" }
  var state = State { app: App.new(sheet), storage: opened }
  (ending, received) = terminal.full_screen(time_to_stop, screen => with ScreenIo = screen.io() {
    ui.run(edit state, (edit draft, edit provider) => with ui.View = edit provider {
      view.show(edit draft.app)
      draft.autosave(path)
    })
  }) catch e {
    fail Failure { message: "can't use the terminal: {e}" }
  }

  // If a signal stopped the program, it exits by that signal once main has returned.
  if received is some(signal) { Signals.exit_with_signal(signal) }

  state.save(path) catch e {
    Console.print(state.app.sheet.encode())
    fail Failure { message: "can't save the worksheet, so it's printed above: {e}" }
  }

  ending
}

fn main() -> u8 {
  options = cli.read<Options>("petclaim") catch e { return cli.report(e) }
  ending = review(options.file.path()) catch e { return io.report(1, "petclaim: {e.message}") }
  match ending {
    :quit => 0
    :interrupted => 130  // as a shell reports Ctrl-C
  }
}
