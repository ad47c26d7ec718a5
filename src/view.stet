// What the screen shows, and what each key does.
import extra/term_ui as ui
import ./app { App }
import ./money

pub fn show(edit app: App) {
  if app.invoice() is some(current) {
    ui.label(current.title)
    app.line_at = ui.list("lines", current.lines.size, app.line_at, at => {
      item = current.lines[at].item
      ui.row(() => {
        ui.label(item.description, width: :fill)
        ui.label(money.figure(item.charge))
      })
    })
  }

  if ui.is_pressed(:char('q'), help: "quit") { ui.quit() }
  ui.key_help()
}
