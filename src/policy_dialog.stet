// The policy's form, and how it's laid out.
import extra/term_ui as ui
import ./category { Category }
import ./form_frame { form_dialog, input, label_width }
import ./forms { CoverForm, PolicyForm }
import ./policy { Policy }

const amount_width = 16  // For $999,999,999.99 and the cursor.

// The columns of the policy's categories. The limits get the rest of the row.
table CoverLayout | title_width: Size | wait_width: Size | headings: [Str; 3] {
  wide            | label_width       | label_width      | ["Space to cover", "Days to wait", "Limit for each policy year"]
  narrow          | 12                | 7                | ["Covered", "Days", "Yearly limit"]
}

pub fn show(title: Str, edit form: PolicyForm, accept: fn(Policy)) -> Bool {
  form_dialog(
    title,
    edit form,
    (edit typed) => policy_inputs(edit typed),
    typed => accept(typed.read()),
  )
}

fn policy_inputs(edit form: PolicyForm) -> Bool {
  if input("Owner", edit form.owner) { ui.focus("Pet") }
  if input("Pet", edit form.pet) { ui.focus("Start date") }
  if input("Start date", edit form.start, "YYYY-MM-DD") { ui.focus("Deductible") }
  if input("Deductible", edit form.deductible, "for each policy year") {
    ui.focus("Percent repaid")
  }

  if input("Percent repaid", edit form.percent, "0 to 100") { ui.focus("Overall limit") }
  if input("Overall limit", edit form.overall_limit, "no limit") { ui.focus(Category.all[0].title) }

  ui.separator()
  var layout = CoverLayout.wide
  ui.with_size(height: :fixed(1), (width, _) => {
    if width < 2 * label_width + amount_width { layout = :narrow }
    ui.row(style: ui.theme().muted, () => {
      ui.label(layout.headings[0], width: :fixed(layout.title_width))
      ui.label(layout.headings[1], width: :fixed(layout.wait_width))
      ui.label(layout.headings[2])
    })
  })

  var is_entered = false
  for at, edit cover in form.covers {
    if cover_inputs(edit cover, layout) {
      if Category.all.get(at + 1) is some(next) { ui.focus(next.title) } else { is_entered = true }
    }
  }

  is_entered
}

// Returns true at Enter in the row's last control.
fn cover_inputs(edit cover: CoverForm, layout: CoverLayout) -> Bool {
  (title, wait, limit) = (cover.category.title, cover.wait_field(), cover.limit_field())
  var is_entered = false
  ui.row(() => {
    ui.row(
      width: :fixed(layout.title_width),
      () => ui.checkbox(title, title, edit cover.is_covered),
    )
    if ui.has_focus(title) and ui.is_pressed(:enter) {
      if cover.is_covered { ui.focus(wait) } else { is_entered = true }
    }

    if not cover.is_covered { return ui.label("excluded", style: ui.theme().muted) }
    if ui.text_input(wait, edit cover.wait, placeholder: "0", width: :fixed(layout.wait_width)) {
      ui.focus(limit)
    }

    if ui.text_input(limit, edit cover.limit, placeholder: "no limit") { is_entered = true }
  })

  is_entered
}
