// The state of the interface, and what the reviewer can do to it. There are no ports here.
import ./invoice { Invoice, Line }
import ./statement { Statement }
import ./worksheet { Worksheet }

pub type App { pub readonly sheet: Worksheet, pub readonly invoice_at: Size, pub line_at: Size = 0 }

// Opens at the latest invoice.
pub fn App.new(take sheet: Worksheet) -> App { App { invoice_at: sheet.invoices.size - 1, sheet } }

pub fn App.invoice(self) -> read Invoice { @sheet.invoices[@invoice_at] }

pub fn App.line(self) -> read Line? { @invoice().lines.get(@line_at) }

// It's worked out afresh for each frame, so the screen can't show a stale amount.
pub fn App.statement(self) -> Statement { Statement.of(@sheet, @invoice_at) }

// Does nothing if there's no invoice there.
pub fn App.turn_to(edit self, at: Int) {
  if 0 <= at < @sheet.invoices.size { (@invoice_at, @line_at) = (at, 0) }
}
