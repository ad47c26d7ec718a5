// The boxes that open over the worksheet.
import time
import extra/term_ui as ui
import extra/tui { Style }
import ./account { Entry }
import ./account_rows
import ./app { App, rescue_refusal }
import ./category { Category }
import ./dates
import ./forms {
  CoverForm, DiscountForm, LineForm, PolicyForm, Problem, RefundForm, SlipForm, SplitForm,
  TitleForm,
}
import ./invoice { Invoice, Item }
import ./money
import ./paying
import ./payment { Payment }
import ./policy { Policy }
import ./repeats { Repeats }
import ./widgets { scrollbar_width, warning }

const label_width = 16
const amount_width = 16  // For $999,999,999.99 and the cursor.

// Any more would push the form off a screen of 24 rows, so they scroll.
const max_payment_rows = 12
const max_rows_with_warning = 14

const max_warning_rows = 4  // It names an invoice, whose title can be of any length.

// Whether the clock has been read, and by that reading the treatment is no later than tomorrow.
spec fn is_dated_by_tomorrow(item: Item) -> Bool {
  last Clock.now returned now and item.treated.day_number() <= time.date(now).day_number() + 1
}

pub fn show(edit app: App) {
  // No form gives a line a date later than tomorrow. An invoice has no other way to date a line.
  claim before Invoice.add(_, item, _) { is_dated_by_tomorrow(item) }
  claim before Invoice.set_item(_, _, item) { is_dated_by_tomorrow(item) }
  claim before Invoice.split_line(whole, at, _, _) {
    whole.lines.get(at) is some(line) and is_dated_by_tomorrow(line.item)
  }

  // The dialog is taken out while it's drawn, so that it can change the rest of the app.
  var open = app.dialog.take() else return
  is_finished = match edit open {
    :line(form) => line_dialog(edit app, edit form)
    :split(form) => split_dialog(edit app, edit form)
    :title(form) => title_dialog(edit app, edit form)
    :discount(form) => discount_dialog(edit app, edit form)
    :policy(form) => policy_dialog("Policy", edit form, terms => app.set_policy(terms))
    :payment(quoted, repeated, form) => payment_dialog(edit app, quoted, repeated, edit form)
    :account => account_dialog(edit app)
    :refund(form) => over_account(edit app, (edit under) => refund_dialog(edit under, edit form))
    :void(entry) => over_account(edit app, (edit under) => void_dialog(edit under, entry))
    :letter(rows) => letter_dialog(edit app, rows)
    :help => help_dialog()
    :quit_unsaved => quit_dialog()
  }

  if not is_finished { app.dialog = open }
}

const form_keys = "Enter next, then save · Ctrl-S save · Ctrl-U clear · Esc cancel"

fn decode_text(kept: [u8]) -> Text? { kept.utf8() }
fn encode_text(text: Text, edit kept: List<u8>) { kept.extend(text) }

// Draws a form, and returns true once it's been accepted or canceled. `fields` returns true if
// Enter was pressed in its last input.
fn form_dialog<F>(
  title: Str,
  edit form: F,
  fields: fn(edit F) -> Bool,
  accept: fn(F) fails Problem,
) -> Bool {
  var is_finished = false
  ui.dialog("form", title, width: :fixed(68), () => {
    ui.with_state("complaint", title, Text(" "), decode_text, encode_text, (edit complaint) => {
      if fields(edit form) or ui.is_pressed(:char('s'), mods: :ctrl) {
        accept(form) catch problem {
          complaint = "{problem.field} {problem.message}"
          return ui.focus(problem.field)
        }

        is_finished = true
      }

      if ui.is_pressed(:escape) { is_finished = true }
      ui.text(complaint, style: ui.theme().error)
      ui.label(form_keys, style: ui.theme().muted)
    })
  })

  is_finished
}

// Returns true at Enter.
fn input(label: Str, edit value: Text, hint: Str = "", label_columns: Size = label_width) -> Bool {
  var is_entered = false
  ui.row(() => {
    ui.label(label, style: Style { bold: ui.has_focus(label) }, width: :fixed(label_columns))
    is_entered = ui.text_input(label, edit value, placeholder: hint)
  })

  is_entered
}

fn line_dialog(edit app: App, edit form: LineForm) -> Bool {
  is_new = form.original is none
  form_dialog(
    if is_new { "Add a line" } else { "Edit the line" },
    edit form,
    (edit typed) => {
      if input("Description", edit typed.description) { ui.focus("Charge") }
      if input("Charge", edit typed.charge) { ui.focus("Treated on") }
      input("Treated on", edit typed.treated, "YYYY-MM-DD")
    },
    typed => {
      item = typed.read(dates.today())
      if is_new { return app.add_line(item) }
      if forms.why_too_low(app.invoice(), app.line_at, item.charge) is some(message) {
        fail Problem { field: "Charge", message }
      }

      app.set_item(item)
    },
  )
}

fn split_dialog(edit app: App, edit form: SplitForm) -> Bool {
  form_dialog(
    "Split a charge of {money.dollars(form.whole)}",
    edit form,
    (edit typed) => {
      if input("Split off", edit typed.amount, "an amount") { ui.focus("That part is") }
      if input("That part is", edit typed.new_description, "a description") {
        ui.focus("The rest is")
      }

      is_entered = input("The rest is", edit typed.rest_description)
      rest = money.parse(typed.amount).map(part => typed.whole - part) else typed.whole
      ui.label(
        if rest >= 0 {
          "That leaves {money.dollars(rest)}."
        } else {
          "That's more than the charge."
        }
      )
      is_entered
    },
    typed => {
      treated = app.invoice().lines[app.line_at].item.treated
      app.split_line(typed.read(treated, dates.today()))
    },
  )
}

fn title_dialog(edit app: App, edit form: TitleForm) -> Bool {
  form_dialog(
    if form.is_new { "Add an invoice" } else { "Rename the invoice" },
    edit form,
    (edit typed) => input("Title", edit typed.title, "the clinic and its invoice number"),
    typed => if typed.is_new {
      app.add_invoice(typed.read())
    } else {
      app.rename_invoice(typed.read())
    },
  )
}

fn discount_dialog(edit app: App, edit form: DiscountForm) -> Bool {
  form_dialog(
    "Take a discount off the whole invoice",
    edit form,
    (edit typed) => input("Discount", edit typed.amount, "in dollars, or blank for none"),
    typed => app.set_discount(typed.read(app.invoice().charged())),
  )
}

pub fn policy_dialog(title: Str, edit form: PolicyForm, accept: fn(Policy)) -> Bool {
  form_dialog(
    title,
    edit form,
    (edit typed) => policy_inputs(edit typed),
    typed => accept(typed.read()),
  )
}

// The columns of the policy's categories. The limits get the rest of the row.
table CoverLayout | title_width: Size | wait_width: Size | headings: [Str; 3] {
  wide            | label_width       | label_width      | ["Space to cover", "Days to wait", "Limit for each policy year"]
  narrow          | 12                | 7                | ["Covered", "Days", "Yearly limit"]
}

fn policy_inputs(edit form: PolicyForm) -> Bool {
  if input("Owner", edit form.owner) { ui.focus("Pet") }
  if input("Pet", edit form.pet) { ui.focus("Start date") }
  if input("Start date", edit form.start, "YYYY-MM-DD") { ui.focus("Deductible") }
  if input("Deductible", edit form.deductible, "for each policy year") {
    ui.focus("Percent repaid")
  }

  if input("Percent repaid", edit form.percent, "0 to 100") { ui.focus("Overall limit") }
  if input("Overall limit", edit form.overall_limit, "no limit") { ui.focus(Category.all[0].title) }

  ui.separator()
  var layout = CoverLayout.wide
  ui.with_size(height: :fixed(1), (width, _) => {
    if width < 2 * label_width + amount_width { layout = :narrow }
    ui.row(style: ui.theme().muted, () => {
      ui.label(layout.headings[0], width: :fixed(layout.title_width))
      ui.label(layout.headings[1], width: :fixed(layout.wait_width))
      ui.label(layout.headings[2])
    })
  })

  var is_entered = false
  for at, edit cover in form.covers {
    if cover_inputs(edit cover, layout) {
      if Category.all.get(at + 1) is some(next) { ui.focus(next.title) } else { is_entered = true }
    }
  }

  is_entered
}

// Returns true at Enter in the row's last control.
fn cover_inputs(edit cover: CoverForm, layout: CoverLayout) -> Bool {
  (title, wait, limit) = (cover.category.title, cover.wait_field(), cover.limit_field())
  var is_entered = false
  ui.row(() => {
    ui.row(
      width: :fixed(layout.title_width),
      () => ui.checkbox(title, title, edit cover.is_covered),
    )
    if ui.has_focus(title) and ui.is_pressed(:enter) {
      if cover.is_covered { ui.focus(wait) } else { is_entered = true }
    }

    if not cover.is_covered { return ui.label("excluded", style: ui.theme().muted) }
    if ui.text_input(wait, edit cover.wait, placeholder: "0", width: :fixed(layout.wait_width)) {
      ui.focus(limit)
    }

    if ui.text_input(limit, edit cover.limit, placeholder: "no limit") { is_entered = true }
  })

  is_entered
}

// Opens the payment form for the invoice that's shown, or says why it can't be paid.
pub fn offer_payment(edit app: App) {
  if app.is_rescue { return app.tell(rescue_refusal) }
  quoted = paying.quote(app.sheet, app.invoice_at) catch refusal {
    return app.tell(refusal.message())
  }

  repeated = repeats.find(app.sheet, app.invoice_at)
  app.dialog = :payment(Frozen.of(quoted), repeated, SlipForm.blank(dates.today()))
}

fn slip_inputs(edit form: SlipForm) -> Bool {
  if input("Date", edit form.date, "YYYY-MM-DD") { ui.focus("Reference") }
  input("Reference", edit form.reference, "optional")
}

fn repeat_warning(repeated: Repeats) {
  count = repeated.count.with_noun("possible repeat", "possible repeats")
  ui.column(height: :at_most(max_warning_rows), style: warning, () => {
    ui.text("{count}: same date and charge as a paid line.")
    ui.text("The earliest match is invoice {repeated.earliest + 1}, {repeated.title}.")
  })
}

fn payment_dialog(edit app: App, quoted: Payment, repeated: Repeats?, edit form: SlipForm) -> Bool {
  form_dialog(
    "Record a payment",
    edit form,
    (edit typed) => {
      ui.column(height: :at_most(max_rows_with_warning), () => {
        if repeated is some(found) { repeat_warning(found) }
        ui.scroll_list(
          "parts",
          quoted.parts.size,
          takes_focus: false,
          height: :at_most(max_payment_rows),
          at => account_rows.of_part(quoted.parts[at]).show(),
        )
      })

      // These line up with the parts, which leave room for a scrollbar.
      ui.row(() => {
        ui.column(width: :fill, () => for row in account_rows.of_outcome(quoted) { row.show() })
        ui.label("", width: :fixed(scrollbar_width))
      })

      ui.separator()
      slip_inputs(edit typed)
    },
    typed => app.request = :pay(app.invoice_at, typed.read(dates.today())),
  )
}

fn account_dialog(edit app: App) -> Bool {
  var is_closed = false
  rows = account_rows.of_worksheet(app.sheet)
  ui.dialog("account", "Account", width: :fixed(80), height: :fill, () => {
    ui.with_size(
      (width, _) => ui.scroll_list(
        "rows",
        rows.size,
        at => rows[at].show_within(width - scrollbar_width),
      )
    )

    // These are also on the worksheet, but this covers them.
    widgets.messages(app, ui.theme().error)
    ui.label("r refund · x void · Esc close · ↑ ↓ PgUp PgDn scroll", style: ui.theme().muted)
    if ui.is_pressed(:char('r')) { offer_refund(edit app) }
    if ui.is_pressed(:char('x')) { offer_void(edit app) }
    is_closed = ui.is_pressed(:escape) or ui.is_pressed(:char('A')) or ui.is_pressed(:char('q'))
  })

  is_closed or app.dialog is not none  // A refund or a void takes its place.
}

// Draws a dialog over the account, and goes back to that once it's finished.
fn over_account(edit app: App, dialog: fn(edit App) -> Bool) -> Bool {
  _ = account_dialog(edit app)
  is_finished = dialog(edit app)
  if is_finished { app.dialog = :account }
  is_finished
}

fn offer_refund(edit app: App) {
  if app.is_rescue { return app.tell(rescue_refusal) }
  if app.sheet.account.carried() == 0 {
    return app.tell("There's nothing to refund, since no overpayment is carried.")
  }

  app.dialog = :refund(RefundForm { slip: SlipForm.blank(dates.today()) })
}

fn refund_dialog(edit app: App, edit form: RefundForm) -> Bool {
  carried = app.sheet.account.carried()
  form_dialog(
    "Record a refund from the owner",
    edit form,
    (edit typed) => {
      // What's carried may be longer than any typed amount, so the label gives way to it.
      hint = "up to {money.dollars(carried)}"
      ui.with_size(height: :fixed(1), (width, _) => {
        label_columns = (width - hint.size).clamp(0, label_width)
        if input("Amount", edit typed.amount, hint, label_columns) { ui.focus("Date") }
      })

      slip_inputs(edit typed.slip)
    },
    typed => {
      (amount, slip) = typed.read(carried, dates.today())
      app.request = :refund(amount, slip)
    },
  )
}

fn offer_void(edit app: App) {
  if app.is_rescue { return app.tell(rescue_refusal) }
  at = app.sheet.account.latest() else return app.tell("There's nothing to void.")
  app.dialog = :void(app.sheet.account.entries[at])
}

fn void_dialog(edit app: App, entry: Entry) -> Bool {
  var is_finished = false
  ui.dialog("void", "Void the latest entry?", () => {
    ui.text(
      "The {entry.transfer.phrase()} {entry.slip.phrase()} will stay listed, but count for nothing. "
        + "This can't be undone."
    )
    if entry.transfer is :payment(_)
        and paying.statuses(app.sheet).any(status => status.has_changed()) {
      ui.text(
        "Amounts have changed since. Recording it again would use the new ones, so don't void it if "
          + "the money was really sent.",
        style: warning,
      )
    }

    if ui.is_pressed(:char('y'), help: "void it") { (app.request, is_finished) = (:void, true) }
    if ui.is_pressed(:escape, help: "cancel") or ui.is_pressed(:char('n')) { is_finished = true }
    ui.key_help()
  })

  is_finished
}

fn letter_dialog(edit app: App, rows: [Text]) -> Bool {
  var is_finished = false
  ui.dialog("letter", "For the owner", width: :fixed(80), height: :fill, () => {
    ui.scroll_list("rows", rows.size, at => ui.text(rows[at]))
    ui.label("↑ ↓ PgUp PgDn scroll · w write to a file · Esc close", style: ui.theme().muted)
    is_finished = ui.is_pressed(:escape) or ui.is_pressed(:char('v')) or ui.is_pressed(:char('q'))
    if ui.is_pressed(:char('w')) { (app.wants_explanation_file, is_finished) = (true, true) }
  })

  is_finished
}

const key_guide: [(Str, Str); 19] = [
  ("↑ ↓  k j", "Select a line"),
  ("1 to 6", "Classify it, or 0 to take its class away"),
  ("x", "Mark it as a pre-existing condition, or unmark it"),
  ("s", "Split it in two"),
  ("a", "Add a line"),
  ("e  Enter", "Edit the line"),
  ("d  Delete", "Delete the line"),
  ("K J", "Move the line up or down, which changes no amount"),
  ("← →", "Turn to an earlier or a later invoice"),
  ("n  r  D", "Add, rename or delete an invoice"),
  ("-", "Take a discount off the whole invoice"),
  ("$", "Pay the invoice, and correct any that have changed"),
  ("A", "View the account, where r refunds and x voids"),
  ("p", "Edit the policy"),
  ("v", "View the explanation for the owner"),
  ("w", "Write the explanation to a file"),
  ("u  U", "Undo or redo"),
  ("q", "Quit. Each change is saved as it's made"),
  ("Esc", "Close this"),
]

fn help_dialog() -> Bool {
  var is_finished = false
  ui.dialog("help", "Keys", width: :fixed(68), () => {
    for (keys, action) in key_guide {
      ui.row(() => {
        ui.label(keys, style: ui.theme().focus, width: :fixed(12))
        ui.label(action)
      })
    }

    is_finished = ui.is_pressed(:escape) or ui.is_pressed(:char('?')) or ui.is_pressed(:char('q'))
  })

  is_finished
}

fn quit_dialog() -> Bool {
  var is_finished = false
  ui.dialog("quit", "Your changes aren't saved", () => {
    ui.text(
      "If you quit and they still can't be saved, the worksheet goes to a rescue file in the "
        + "working folder. If that fails too, it's printed for you to keep."
    )
    if ui.is_pressed(:char('y'), help: "quit anyway") { ui.quit() }
    is_finished = ui.is_pressed(:escape, help: "cancel")
    ui.key_help()
  })

  is_finished
}
