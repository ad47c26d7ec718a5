// What the screen shows, and what each key does.
import extra/term_ui as ui
import extra/tui { Run, Style }
import ./account_dialogs
import ./app { App }
import ./category { Category }
import ./columns { Column, Placed }
import ./dialogs
import ./explanation
import ./forms { DiscountForm, LineForm, PolicyForm, SplitForm, TitleForm }
import ./ledger { Settlement }
import ./money { Usd, dollars }
import ./paying
import ./plain_text
import ./policy { Policy }
import ./policy_dialog
import ./reasons
import ./rescue { FileKind }
import ./statement { Statement }
import ./widgets { scrollbar_width, warning }

const bold = Style { bold: true }
const dim = Style { dim: true }

const min_table_height = 5  // The headings, two lines and the total.
const one_line_table_height = 4

// The panel's border takes two rows. With its padding, it takes four columns.
const border_height = 2
const border_width = 4
const step_title_width = 11
const panel_gap = 2
const min_why_width = 20  // It's wider than any amount.

// A new worksheet begins with its policy.
pub type Screen = setup(PolicyForm, FileKind) | worksheet(App)

pub fn show_screen(edit screen: Screen) {
  match edit screen {
    :worksheet(app) => show(edit app)
    :setup(form, file_kind) => {
      var accepted: Policy? = none
      if policy_dialog.show("A new worksheet's policy", edit form, terms => accepted = terms) {
        terms = accepted else return ui.quit()
        screen = :worksheet(App.start(terms, file_kind))
      }
    }
  }
}

fn show(edit app: App) {
  statement = app.statement()
  title_bar(app, statement.pending_count())
  ui.with_size((width, height) => {
    invoice_table(edit app, statement, columns.layout(statement, width - scrollbar_width))
    if app.line() is some(line) {
      settlement = statement.settlement(line)
      summary = plain_text.wrap(year_summary(statement, settlement), width)
      room = height - summary.size
      line_panel(statement, settlement, width, room - table_height_above_panel(settlement))
      if room >= min_table_height { ui.text(summary.join("\n")) }
    }
  })

  payment_status(app)
  footer(app)
  handle_keys(edit app)
  dialogs.show(edit app)
}

// The rows that the selected line's panel has to leave for the table. A discount can be a fifth
// reason, and at 80 by 24 all five only fit with their sentences if the table gives up a line.
fn table_height_above_panel(settlement: Settlement) -> Size {
  if settlement.portions.discount > 0 { one_line_table_height } else { min_table_height }
}

fn is_typed(key: Char) -> Bool { ui.is_pressed(:char(key)) }

fn handle_keys(edit app: App) {
  ui.intercept_keys(_ => {
    app.notice.clear()
    false
  })

  line_keys(edit app)
  invoice_keys(edit app)
  if is_typed('p') { app.dialog = :policy(PolicyForm.of(app.sheet.policy)) }
  if is_typed('A') { app.dialog = :account }
  if is_typed('u') { app.undo() }
  if is_typed('U') { app.redo() }
  if is_typed('?') { app.dialog = :help }
  if is_typed('q') {
    if app.is_unsaved { app.dialog = :quit_unsaved } else { ui.quit() }
  }
}

fn line_keys(edit app: App) {
  if is_typed('a') { app.dialog = :line(LineForm.blank(app.line()?.item)) }
  item = (copy app.line()?.item) else return
  if is_typed('e') or ui.is_pressed(:enter) { app.dialog = :line(LineForm.of(item)) }
  if is_typed('s') { app.dialog = :split(SplitForm.of(item)) }

  for at, category in Category.all {
    if is_typed(Char(u8('1' + at))) { app.classify(category) }
  }

  if is_typed('0') { app.classify(none) }
  if is_typed('x') { app.toggle_preexisting() }
  if is_typed('k') and app.line_at > 0 { app.line_at -= 1 }
  if is_typed('j') and app.line_at + 1 < app.invoice().lines.size { app.line_at += 1 }
  if is_typed('K') or ui.is_pressed(:up, mods: :shift) { app.move_line(-1) }
  if is_typed('J') or ui.is_pressed(:down, mods: :shift) { app.move_line(1) }
  if is_typed('d') or ui.is_pressed(:delete) { app.remove_line() }
}

fn invoice_keys(edit app: App) {
  if ui.is_pressed(:left) { app.turn_to(app.invoice_at - 1) }
  if ui.is_pressed(:right) { app.turn_to(app.invoice_at + 1) }
  if is_typed('n') { app.dialog = :title(TitleForm { is_new: true }) }
  if is_typed('r') {
    app.dialog = :title(TitleForm { is_new: false, title: app.invoice().title })
  }

  if is_typed('D') { app.remove_invoice() }
  if is_typed('-') {
    app.dialog = :discount(DiscountForm.of(app.invoice().discount))
  }

  if is_typed('$') { account_dialogs.offer(edit app, :payment) }
  if is_typed('w') { app.wants_explanation_file = true }
  if is_typed('v') {
    rows = explanation.write(app.sheet, app.invoice_at).lines().map(row => Text(row))
    app.dialog = :explanation(Frozen.of(rows))
  }
}

// Says whether the invoice is paid, and how many have changed since they were.
fn payment_status(app: App) {
  // With nothing paid, there's no need to settle all the invoices.
  if app.sheet.account.latest() is none { return ui.label("Unpaid", style: bold) }

  statuses = paying.statuses(app.sheet)
  own = statuses[app.invoice_at]
  state: Text = if own.has_changed() {
    "Changed by {money.signed_dollars(own.difference())}"
  } else if own.recorded is none {
    "Unpaid"
  } else {
    "Paid"
  }

  count = statuses.count(status => status.has_changed())
  if count == 0 { return ui.label(state, style: bold) }
  full = "{state} · {count.with_noun("invoice has", "invoices have")} changed"
  ui.with_size(height: :fit, (width, _) => {
    ui.text(
      if full.char_count() <= width { full } else { "{state} · {count} changed" },
      style: warning,
    )
  })
}

fn footer(app: App) {
  widgets.messages(app, Style { color: :red, bold: true })
  if app.notice.is_empty() {
    classes = Category.all.map(category => (Text("{Int(category) + 1}"), Text(category.name)))
    key_hints(classes + [("x", "pre-existing")])
  }

  key_hints([
    ("?", "keys"),
    ("a", "add"),
    ("e", "edit"),
    ("s", "split"),
    ("n", "new invoice"),
    ("p", "policy"),
    ("v", "explain"),
    ("q", "quit"),
  ])
}

fn key_hints(hints: [(Text, Text)]) {
  var runs = List<Run>()
  for (key, action) in hints {
    runs.push(Run { text: key, style: Style { color: :cyan, bold: true } })
    runs.push(Run { text: " {action}  " })
  }

  ui.styled_text(runs, wraps: false)
}

fn title_bar(app: App, pending: Size) {
  policy = app.sheet.policy
  ui.row(
    gap: 2,
    padding: (1, 0),
    style: Style { background: :blue, color: :white, bold: true },
    () => {
      ui.label("{policy.pet} ({policy.owner}) · {app.invoice().title}", width: :fill)
      if pending > 0 { ui.label("{pending} to classify") }
      ui.label("← invoice {app.invoice_at + 1} of {app.sheet.invoices.size} →")
    },
  )
}

fn table_row(layout: [Placed], cell: fn(Column) -> Run) {
  var runs = List<Run>()
  for slot in layout {
    run = cell(slot.column)
    gap = if runs.is_empty() { "" } else { " " }
    runs.push(Run { text: "{gap}{slot.fit(run.text)}", style: run.style })
  }

  ui.styled_text(runs, wraps: false)
}

fn cell_style(column: Column, settlement: Settlement) -> Style {
  match column {
    :category if settlement.standing == :excluded(:unclassified) => Style {
      color: :red,
      bold: true,
    }
    :paid if not column.has_shrunk(settlement.portions) => Style { color: :green, bold: true }
    _ if column.has_shrunk(settlement.portions) => Style { color: :yellow, bold: column == :paid }
    :number | :covered | :after_deductible | :after_percent => dim
    else => Style {}
  }
}

// The discount goes in the upper row, which is blank as far as the Charge column and so has room.
fn table_headings(statement: Statement, layout: [Placed]) {
  discount = statement.discount
  label: Text = if discount > 0 { "Discount {dollars(discount)}" } else { "" }
  upper = layout.map(slot => slot.fit(slot.column.heading(statement)[0])).join(" ")
  words = upper.trim_start()
  ui.styled_text(
    [Run { text: label.pad_end(upper.size - words.size) + words, style: bold }],
    wraps: false,
  )
  table_row(layout, column => Run { text: column.heading(statement)[1], style: bold })
}

fn invoice_table(edit app: App, statement: Statement, layout: [Placed]) {
  table_headings(statement, layout)
  lines = app.invoice().lines
  if lines.is_empty() {
    ui.label("This invoice has no lines yet. Press a to add one.", style: dim)
  }

  app.line_at = ui.list("lines", lines.size, app.line_at, at => {
    settlement = statement.settlement(lines[at])
    table_row(layout, column => Run {
      text: column.cell(statement, settlement),
      style: if at == app.line_at { Style {} } else { cell_style(column, settlement) },
    })
  })

  table_row(layout, column => Run { text: column.total(statement), style: bold })
}

// Accounts for the selected line's whole charge. Sooner than cut anything short, it leaves out the
// sentences that say why, and then the whole panel.
fn line_panel(statement: Statement, settlement: Settlement, width: Size, max_height: Int) {
  item = settlement.line.item
  heading = "Line {settlement.line.number} · {item.treated} · {dollars(item.charge)} · "
  explained = reasons.of(statement, settlement)
  (inner_width, rows_for_reasons) = (width - border_width, max_height - border_height - 1)
  if heading.char_count() > inner_width or explained.size > rows_for_reasons { return }

  amount_width = dollars(item.charge).size
  why_width = inner_width - amount_width - step_title_width - 2 * panel_gap
  whys = explained.map(reason => plain_text.wrap(reason.why, why_width))
  full_rows = whys.sum(rows => rows.size)
  says_why = why_width >= min_why_width and full_rows <= rows_for_reasons

  ui.panel(heading + item.description, padding: (1, 0), () => {
    for at, reason in explained {
      why = if says_why { whys[at].join("\n") } else { "" }
      amount_row(reason.amount, amount_width, Style { color: :yellow }, reason.step.title, why)
    }

    amount_row(
      settlement.portions.paid,
      amount_width,
      Style { color: :green, bold: true },
      "Paid",
      "",
    )

    // Few lines need more rows than this, so the table above keeps still as the selection moves.
    used_rows = if says_why { full_rows } else { explained.size }
    for _ in used_rows..min(3, rows_for_reasons) { ui.label(" ") }
  })
}

fn amount_row(amount: Usd, width: Size, style: Style, title: Str, why: Str) {
  ui.row(gap: panel_gap, () => {
    ui.label(dollars(amount).pad_start(width), style: style)
    ui.label(title, style: style, width: :fixed(step_title_width))
    ui.text(why, width: :fill)
  })
}

// What remains in the selected line's policy year.
fn year_summary(statement: Statement, settlement: Settlement) -> Text {
  terms = statement.ledger.terms
  (some(year), some(start)) = (settlement.year, terms.year_start(settlement.line.item.treated))
    else return "The policy started on {terms.start}."

  due = "{dollars(statement.ledger.deductible_due(year))} of the {dollars(terms.deductible)}"
  limits = statement.balances(year).map(balance => "{balance.title} {dollars(balance.left)}")
  left = if limits.is_empty() { "No limits" } else { "Left: {limits.join(" · ")}" }
  "Policy year from {start} · {due} deductible still due\n{left}"
}
