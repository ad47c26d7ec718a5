// What the worksheet's screen and its dialogs both draw with.
import extra/term_ui as ui
import extra/tui { Style }
import ./app { App }

pub const scrollbar_width = 1
pub const warning = Style { color: :yellow, bold: true }

// Shows why the worksheet isn't saved, in `problem_style`, and then the notice. Either may be
// absent.
pub fn messages(app: App, problem_style: Style) {
  if app.save_problem is some(problem) { ui.text("NOT SAVED: {problem}", style: problem_style) }
  if not app.notice.is_empty() { ui.text(app.notice, style: warning) }
}
