// The list of keys.
import extra/term_ui as ui

const key_guide: [(Str, Str); 19] = [
  ("↑ ↓  k j", "Select a line"),
  ("1 to 6", "Classify it, or 0 to take its class away"),
  ("x", "Mark it as a pre-existing condition, or unmark it"),
  ("s", "Split it in two"),
  ("a", "Add a line"),
  ("e  Enter", "Edit the line"),
  ("d  Delete", "Delete the line"),
  ("K J", "Move the line up or down, which changes no amount"),
  ("← →", "Turn to an earlier or a later invoice"),
  ("n  r  D", "Add, rename or delete an invoice"),
  ("-", "Take a discount off the whole invoice"),
  ("$", "Pay the invoice, and correct any that have changed"),
  ("A", "View the account, where r refunds and x voids"),
  ("p", "Edit the policy"),
  ("v", "View the explanation for the owner"),
  ("w", "Write the explanation to a file"),
  ("u  U", "Undo or redo"),
  ("q", "Quit. Each change is saved as it's made"),
  ("Esc", "Close this"),
]

pub fn show() -> Bool {
  var is_finished = false
  ui.dialog("help", "Keys", width: :fixed(68), () => {
    for (keys, action) in key_guide {
      ui.row(() => {
        ui.label(keys, style: ui.theme().focus, width: :fixed(12))
        ui.label(action)
      })
    }

    is_finished = ui.is_pressed(:escape) or ui.is_pressed(:char('?')) or ui.is_pressed(:char('q'))
  })

  is_finished
}
