// The boxes that open over the worksheet.
import extra/term_ui as ui
import ./app { App }

pub fn show(edit app: App) {
  open = app.dialog else return
  match open {
    :quit_unsaved => quit_unsaved(edit app)
  }
}

fn is_dismissed() -> Bool { ui.is_pressed(:escape, help: "cancel") }

fn quit_unsaved(edit app: App) {
  ui.dialog("quit", "Your changes aren't saved", () => {
    ui.text("If you quit and they still can't be saved, the worksheet is printed for you to keep.")
    if ui.is_pressed(:char('y'), help: "quit anyway") { ui.quit() }
    if is_dismissed() { app.dialog = none }
    ui.key_help()
  })
}
