// The rows in which the screen shows payments and the account.
import extra/term_ui as ui
import extra/tui { Style }
import ./account { Entry }
import ./money { dollars }
import ./paying
import ./payment { Part, Payment }
import ./plain_text
import ./worksheet { Worksheet }

const gap = 2
const min_words_width = 12
const detail_indent = 3

pub data Row { words: Text, figures: Text = "", indent: Size = 0, is_bold: Bool = false }

// The words wrap, so that the figures on their right are never cut short.
pub fn Row.show(self) {
  ui.row(gap: gap, padding: (@indent, 0), style: Style { bold: @is_bold }, () => {
    ui.text(@words, width: :fill)
    ui.label(@figures)
  })
}

// Puts the figures below the words if there's no room beside them.
pub fn Row.show_within(self, width: Int) {
  if 2 * @indent + min_words_width + gap + @figures.size <= width { return @show() }
  style = Style { bold: @is_bold }
  ui.text(@words, style)
  ui.text(plain_text.wrap(@figures, width).join("\n"), style, align: :right)
}

pub fn of_part(part: Part) -> Row {
  kind = if part.before is none { "Payment for" } else { "Correction to" }
  Row { words: "{kind} {part.title}", figures: dollars(part.amount()) }
}

// What becomes of a payment's parts.
pub fn of_outcome(made: Payment) -> List<Row> {
  made.outcome().map(((label, amount)) => Row { words: label, figures: dollars(amount) })
}

fn of_invoices(sheet: Worksheet) -> List<Row> {
  var cells: List<[Text; 3]> = [["Pays now", "Recorded", "Difference"]]
  for status in paying.statuses(sheet) {
    recorded = status.recorded.map(amount => dollars(amount)) else "unpaid"
    cells.push([dollars(status.now), recorded, money.signed_dollars(status.difference())])
  }

  width = cells.flat_map(row => row.map(cell => cell.size)).max() else never
  List.filled_by(cells.size, at => Row {
    words: if at == 0 { "Invoice" } else { sheet.invoices[at - 1].title },
    figures: cells[at].map(cell => cell.pad_start(width)).join(" ".repeat(gap)),
    is_bold: at == 0,
  })
}

fn of_entry(number: Int, entry: Entry) -> List<Row> {
  (kind, amount, details) = match entry.transfer {
    :payment(made) =>
      ("Payment", made.sent, made.parts.map(part => of_part(part)) + of_outcome(made))
    :refund(refund) => ("Refund", -refund.amount, List<Row>())
  }

  mark = if entry.is_void { "VOID " } else { "" }
  summary = Row {
    words: "{number}. {kind} {entry.slip.phrase()}",
    figures: "{mark}{dollars(amount)}",
  }

  [summary] + details.map(row => Row { ..row, indent: detail_indent })
}

pub fn of_worksheet(sheet: Worksheet) -> List<Row> {
  account = sheet.account
  blank = Row { words: " " }
  var rows = of_invoices(sheet) + [blank, Row { words: "Entries", is_bold: true }]
  if account.entries.is_empty() { rows.push(Row { words: "Nothing has been recorded yet." }) }
  for at, entry in account.entries { rows.append(of_entry(at + 1, entry)) }

  rows + [
    blank,
    Row { words: "Net amount sent", figures: dollars(account.net_sent()), is_bold: true },
    Row { words: "Overpayment carried", figures: dollars(account.carried()), is_bold: true },
  ]
}
