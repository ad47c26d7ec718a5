// Shows whichever dialog is open over the worksheet. The larger ones have modules of their own.
import time
import extra/term_ui as ui
import ./account_dialogs {
  account_dialog, over_account, payment_dialog, refund_dialog, void_dialog,
}
import ./app { App }
import ./edit_dialogs { discount_dialog, line_dialog, split_dialog, title_dialog }
import ./help
import ./invoice { Invoice, Item }
import ./policy_dialog

// Whether the clock has been read, and by that reading the treatment is no later than tomorrow.
spec fn is_dated_by_tomorrow(item: Item) -> Bool {
  last Clock.now returned now and item.treated.day_number() <= time.date(now).day_number() + 1
}

pub fn show(edit app: App) {
  // No form gives a line a date later than tomorrow. An invoice has no other way to date a line.
  claim before Invoice.add(_, item, _) { is_dated_by_tomorrow(item) }
  claim before Invoice.set_item(_, _, item) { is_dated_by_tomorrow(item) }
  claim before Invoice.split_line(whole, at, _, _) {
    whole.lines.get(at) is some(line) and is_dated_by_tomorrow(line.item)
  }

  // The dialog is taken out while it's drawn, so that it can change the rest of the app.
  var open = app.dialog.take() else return
  is_finished = match edit open {
    :line(form) => line_dialog(edit app, edit form)
    :split(form) => split_dialog(edit app, edit form)
    :title(form) => title_dialog(edit app, edit form)
    :discount(form) => discount_dialog(edit app, edit form)
    :policy(form) => policy_dialog.show("Policy", edit form, terms => app.set_policy(terms))
    :payment(quoted, repeated, form) => payment_dialog(edit app, quoted, repeated, edit form)
    :account => account_dialog(edit app)
    :refund(form) => over_account(edit app, (edit under) => refund_dialog(edit under, edit form))
    :void(entry, is_risky) =>
      over_account(edit app, (edit under) => void_dialog(edit under, entry, is_risky))
    :explanation(rows) => explanation_dialog(edit app, rows)
    :help => help.show()
    :quit_unsaved => quit_dialog()
  }

  if not is_finished { app.dialog = open }
}

fn explanation_dialog(edit app: App, rows: [Text]) -> Bool {
  var is_finished = false
  ui.dialog("explanation", "For the owner", width: :fixed(80), height: :fill, () => {
    ui.scroll_list("rows", rows.size, at => ui.text(rows[at]))
    ui.label("↑ ↓ PgUp PgDn scroll · w write to a file · Esc close", style: ui.theme().muted)
    is_finished = ui.is_pressed(:escape) or ui.is_pressed(:char('v')) or ui.is_pressed(:char('q'))
    if ui.is_pressed(:char('w')) { (app.wants_explanation_file, is_finished) = (true, true) }
  })

  is_finished
}

fn quit_dialog() -> Bool {
  var is_finished = false
  ui.dialog("quit", "Your changes aren't saved", () => {
    ui.text(
      "If you quit and they still can't be saved, the worksheet goes to a rescue file in the "
        + "working folder. If that fails too, it's printed for you to keep."
    )
    if ui.is_pressed(:char('y'), help: "quit anyway") { ui.quit() }
    is_finished = ui.is_pressed(:escape, help: "cancel")
    ui.key_help()
  })

  is_finished
}
