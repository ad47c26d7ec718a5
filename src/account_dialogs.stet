// The account's screen, and the dialogs that ask for a payment, a refund or a void.
import extra/term_ui as ui
import ./account { Entry }
import ./account_rows
import ./app { App }
import ./dates
import ./form_frame { form_dialog, input, label_width }
import ./forms { RefundForm, SlipForm }
import ./money
import ./paying
import ./payment { Payment }
import ./repeats { Repeats }
import ./rescue
import ./widgets { scrollbar_width, warning }

// Any more rows would push the payment form off a screen of 24. Its parts scroll instead, and share
// the top of the form with the warning of repeats, if there is one.
const max_top_rows = 14
const max_part_rows = 12
const max_warning_rows = 4  // It names an invoice, whose title can be of any length.

pub type Offer = payment | refund | void

// Opens the dialog for a payment, a refund or a void, or says why there can't be one.
pub fn offer(edit app: App, wanted: Offer) {
  // This saves the reviewer from filling in a form for nothing. It's `record_if_asked` in main.stet
  // that keeps the rule.
  if app.file_kind == :rescue { return app.tell(rescue.refusal) }

  match wanted {
    :payment => offer_payment(edit app)
    :refund => offer_refund(edit app)
    :void => offer_void(edit app)
  }
}

// It's for the invoice that's shown.
fn offer_payment(edit app: App) {
  quoted = paying.quote(app.sheet, app.invoice_at) catch refusal {
    return app.tell(refusal.message())
  }

  repeated = repeats.find(app.sheet, app.invoice_at)
  app.dialog = :payment(Frozen.of(quoted), repeated, SlipForm.blank(dates.today()))
}

fn offer_refund(edit app: App) {
  if app.sheet.account.carried() == 0 {
    return app.tell("There's nothing to refund, since no overpayment is carried.")
  }

  app.dialog = :refund(RefundForm { slip: SlipForm.blank(dates.today()) })
}

fn offer_void(edit app: App) {
  at = app.sheet.account.latest() else return app.tell("There's nothing to void.")
  app.dialog = :void(app.sheet.account.entries[at], paying.is_risky_to_void(app.sheet, at))
}

fn slip_inputs(edit form: SlipForm) -> Bool {
  if input("Date", edit form.date, "YYYY-MM-DD") { ui.focus("Reference") }
  input("Reference", edit form.reference, "optional")
}

fn repeat_warning(repeated: Repeats) {
  count = repeated.count.with_noun("possible repeat", "possible repeats")
  ui.column(height: :at_most(max_warning_rows), style: warning, () => {
    ui.text("{count}: same date and charge as a paid line.")
    ui.text("The earliest match is invoice {repeated.earliest + 1}, {repeated.title}.")
  })
}

pub fn payment_dialog(
  edit app: App,
  quoted: Payment,
  repeated: Repeats?,
  edit form: SlipForm,
) -> Bool {
  form_dialog(
    "Record a payment",
    edit form,
    (edit typed) => {
      ui.column(height: :at_most(max_top_rows), () => {
        if repeated is some(found) { repeat_warning(found) }
        ui.scroll_list(
          "parts",
          quoted.parts.size,
          takes_focus: false,
          height: :at_most(max_part_rows),
          at => account_rows.of_part(quoted.parts[at]).show(),
        )
      })

      // These line up with the parts, which leave room for a scrollbar.
      ui.row(() => {
        ui.column(width: :fill, () => for row in account_rows.of_outcome(quoted) { row.show() })
        ui.label("", width: :fixed(scrollbar_width))
      })

      ui.separator()
      slip_inputs(edit typed)
    },
    typed => app.request = :pay(app.invoice_at, typed.read(dates.today())),
  )
}

pub fn account_dialog(edit app: App) -> Bool {
  var is_closed = false
  rows = account_rows.of_worksheet(app.sheet)
  ui.dialog("account", "Account", width: :fixed(80), height: :fill, () => {
    ui.with_size(
      (width, _) => ui.scroll_list(
        "rows",
        rows.size,
        at => rows[at].show_within(width - scrollbar_width),
      )
    )

    // These are also on the worksheet, but this covers them.
    widgets.messages(app, ui.theme().error)
    ui.label("r refund · x void · Esc close · ↑ ↓ PgUp PgDn scroll", style: ui.theme().muted)
    if ui.is_pressed(:char('r')) { offer(edit app, :refund) }
    if ui.is_pressed(:char('x')) { offer(edit app, :void) }
    is_closed = ui.is_pressed(:escape) or ui.is_pressed(:char('A')) or ui.is_pressed(:char('q'))
  })

  is_closed or app.dialog is not none  // A refund or a void takes its place.
}

// Draws a dialog over the account, and goes back to that once it's finished.
pub fn over_account(edit app: App, dialog: fn(edit App) -> Bool) -> Bool {
  _ = account_dialog(edit app)
  is_finished = dialog(edit app)
  if is_finished { app.dialog = :account }
  is_finished
}

pub fn refund_dialog(edit app: App, edit form: RefundForm) -> Bool {
  carried = app.sheet.account.carried()
  form_dialog(
    "Record a refund from the owner",
    edit form,
    (edit typed) => {
      // What's carried may be longer than any typed amount, so the label gives way to it.
      hint = "up to {money.dollars(carried)}"
      ui.with_size(height: :fixed(1), (width, _) => {
        label_columns = (width - hint.size).clamp(0, label_width)
        if input("Amount", edit typed.amount, hint, label_columns) { ui.focus("Date") }
      })

      slip_inputs(edit typed.slip)
    },
    typed => {
      (amount, slip) = typed.read(carried, dates.today())
      app.request = :refund(amount, slip)
    },
  )
}

pub fn void_dialog(edit app: App, entry: Entry, is_risky: Bool) -> Bool {
  var is_finished = false
  ui.dialog("void", "Void the latest entry?", () => {
    ui.text(
      "The {entry.transfer.phrase()} {entry.slip.phrase()} will stay listed, but count for nothing. "
        + "This can't be undone."
    )
    if is_risky {
      ui.text(
        "Amounts have changed since. Recording it again would use the new ones, so don't void it if "
          + "the money was really sent.",
        style: warning,
      )
    }

    if ui.is_pressed(:char('y'), help: "void it") { (app.request, is_finished) = (:void, true) }
    if ui.is_pressed(:escape, help: "cancel") or ui.is_pressed(:char('n')) { is_finished = true }
    ui.key_help()
  })

  is_finished
}
