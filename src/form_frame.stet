// What every form has: its box, its keys, its complaint and its labeled inputs.
import extra/term_ui as ui
import extra/tui { Style }
import ./forms { Problem }

pub const label_width = 16
const form_keys = "Enter next, then save · Ctrl-S save · Ctrl-U clear · Esc cancel"

fn decode_text(kept: [u8]) -> Text? { kept.utf8() }
fn encode_text(text: Text, edit kept: List<u8>) { kept.extend(text) }

// Draws a form, and returns true once it's been accepted or canceled. `fields` returns true if
// Enter was pressed in its last input.
pub fn form_dialog<F>(
  title: Str,
  edit form: F,
  fields: fn(edit F) -> Bool,
  accept: fn(F) fails Problem,
) -> Bool {
  var is_finished = false
  ui.dialog("form", title, width: :fixed(68), () => {
    ui.with_state("complaint", title, Text(" "), decode_text, encode_text, (edit complaint) => {
      if fields(edit form) or ui.is_pressed(:char('s'), mods: :ctrl) {
        accept(form) catch problem {
          complaint = "{problem.field} {problem.message}"
          return ui.focus(problem.field)
        }

        is_finished = true
      }

      if ui.is_pressed(:escape) { is_finished = true }
      ui.text(complaint, style: ui.theme().error)
      ui.label(form_keys, style: ui.theme().muted)
    })
  })

  is_finished
}

// Returns true at Enter.
pub fn input(
  label: Str,
  edit value: Text,
  hint: Str = "",
  label_columns: Size = label_width,
) -> Bool {
  var is_entered = false
  ui.row(() => {
    ui.label(label, style: Style { bold: ui.has_focus(label) }, width: :fixed(label_columns))
    is_entered = ui.text_input(label, edit value, placeholder: hint)
  })

  is_entered
}
