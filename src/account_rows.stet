// The rows in which the screen shows payments and the account.
import extra/term_ui as ui
import extra/tui { Style }
import ./money { dollars }
import ./payment { Part, Payment }

const gap = 2

pub data Row { words: Text, figures: Text = "", is_bold: Bool = false }

// The words wrap, so that the figures on their right are never cut short.
pub fn Row.show(self) {
  ui.row(gap: gap, style: Style { bold: @is_bold }, () => {
    ui.text(@words, width: :fill)
    ui.label(@figures)
  })
}

pub fn of_part(part: Part) -> Row {
  kind = if part.before is none { "Payment for" } else { "Correction to" }
  Row { words: "{kind} {part.title}", figures: dollars(part.amount()) }
}

// What becomes of a payment's parts.
pub fn of_outcome(made: Payment) -> List<Row> {
  made.outcome().map(((label, amount)) => Row { words: label, figures: dollars(amount) })
}
