// The state of the interface, and what the reviewer can do to it. There are no ports here.
import ./invoice { Invoice }
import ./worksheet { Worksheet }

pub data App { sheet: Worksheet, invoice_at: Size = 0, line_at: Size = 0 }

// Opens at the latest invoice.
pub fn App.new(take sheet: Worksheet) -> App {
  App { invoice_at: max(sheet.invoices.size - 1, 0), sheet }
}

pub fn App.invoice(self) -> read Invoice? { @sheet.invoices.get(@invoice_at) }
