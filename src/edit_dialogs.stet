// The forms that edit an invoice: a line, a split, the title and the discount.
import extra/term_ui as ui
import ./app { App }
import ./dates
import ./form_frame { form_dialog, input }
import ./forms { DiscountForm, LineForm, Problem, SplitForm, TitleForm }
import ./money

pub fn line_dialog(edit app: App, edit form: LineForm) -> Bool {
  is_new = form.original is none
  form_dialog(
    if is_new { "Add a line" } else { "Edit the line" },
    edit form,
    (edit typed) => {
      if input("Description", edit typed.description) { ui.focus("Charge") }
      if input("Charge", edit typed.charge) { ui.focus("Treated on") }
      input("Treated on", edit typed.treated, "YYYY-MM-DD")
    },
    typed => {
      item = typed.read(dates.today())
      if is_new { return app.add_line(item) }
      if forms.why_too_low(app.invoice(), app.line_at, item.charge) is some(message) {
        fail Problem { field: "Charge", message }
      }

      app.set_item(item)
    },
  )
}

pub fn split_dialog(edit app: App, edit form: SplitForm) -> Bool {
  form_dialog(
    "Split a charge of {money.dollars(form.whole)}",
    edit form,
    (edit typed) => {
      if input("Split off", edit typed.amount, "an amount") { ui.focus("That part is") }
      if input("That part is", edit typed.new_description, "a description") {
        ui.focus("The rest is")
      }

      is_entered = input("The rest is", edit typed.rest_description)
      rest = money.parse(typed.amount).map(piece => typed.whole - piece) else typed.whole
      ui.label(
        if rest >= 0 {
          "That leaves {money.dollars(rest)}."
        } else {
          "That's more than the charge."
        }
      )
      is_entered
    },
    typed => {
      treated = app.invoice().lines[app.line_at].item.treated
      app.split_line(typed.read(treated, dates.today()))
    },
  )
}

pub fn title_dialog(edit app: App, edit form: TitleForm) -> Bool {
  form_dialog(
    if form.is_new { "Add an invoice" } else { "Rename the invoice" },
    edit form,
    (edit typed) => input("Title", edit typed.title, "the clinic and its invoice number"),
    typed => if typed.is_new {
      app.add_invoice(typed.read())
    } else {
      app.rename_invoice(typed.read())
    },
  )
}

pub fn discount_dialog(edit app: App, edit form: DiscountForm) -> Bool {
  form_dialog(
    "Take a discount off the whole invoice",
    edit form,
    (edit typed) => input("Discount", edit typed.amount, "in dollars, or blank for none"),
    typed => app.set_discount(typed.read(app.invoice().charged())),
  )
}
