// What the screen shows, and what each key does.
import extra/term_ui as ui
import extra/tui { Run, Style }
import ./app { App }
import ./columns { Column, Placed }
import ./ledger { Entry }
import ./statement { Statement }

const scrollbar_width = 1
const bold = Style { bold: true }
const dim = Style { dim: true }

pub fn show(edit app: App) {
  statement = app.statement()
  title_bar(app)
  ui.with_size((width, _) => {
    invoice_table(edit app, statement, columns.layout(statement, width - scrollbar_width))
  })

  ui.key_help()

  if ui.is_pressed(:left) { app.turn_to(app.invoice_at - 1) }
  if ui.is_pressed(:right) { app.turn_to(app.invoice_at + 1) }
  if ui.is_pressed(:char('q'), help: "quit") { ui.quit() }
}

fn title_bar(app: App) {
  policy = app.sheet.policy
  ui.row(
    gap: 2,
    padding: (1, 0),
    style: Style { background: :blue, color: :white, bold: true },
    () => {
      ui.label("{policy.pet} ({policy.owner}) · {app.invoice().title}", width: :fill)
      ui.label("← invoice {app.invoice_at + 1} of {app.sheet.invoices.size} →")
    },
  )
}

fn table_row(layout: [Placed], cell: fn(Column) -> Run) {
  var runs = List<Run>()
  for slot in layout {
    run = cell(slot.column)
    gap = if runs.is_empty() { "" } else { " " }
    runs.push(Run { text: "{gap}{slot.fit(run.text)}", style: run.style })
  }

  ui.styled_text(runs, wraps: false)
}

fn cell_style(column: Column, entry: Entry) -> Style {
  match column {
    :category if entry.standing == :excluded(:unclassified) => Style { color: :red, bold: true }
    :paid if not column.has_shrunk(entry.portions) => Style { color: :green, bold: true }
    _ if column.has_shrunk(entry.portions) => Style { color: :yellow, bold: column == :paid }
    :number | :covered | :after_deductible | :after_percent => dim
    else => Style {}
  }
}

fn invoice_table(edit app: App, statement: Statement, layout: [Placed]) {
  for row in 0..2 {
    table_row(layout, column => Run { text: column.heading(statement)[row], style: bold })
  }

  lines = app.invoice().lines
  app.line_at = ui.list("lines", lines.size, app.line_at, at => {
    entry = statement.entry(lines[at])
    table_row(layout, column => Run {
      text: column.cell(statement, entry),
      style: if at == app.line_at { Style {} } else { cell_style(column, entry) },
    })
  })

  table_row(layout, column => Run { text: column.total(statement), style: bold })
}
