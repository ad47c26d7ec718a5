// All that's saved about one pet.
import json { Json }
import ./invoice { Invoice }
import ./policy { Policy }

// The invoices are in the order that they were entered.
pub data Worksheet { policy: Policy, invoices: List<Invoice> }
  where invoices.size > 0, "has no invoices"

pub Worksheet is Json { is_saved = true }

pub fn Worksheet.decode(saved: [u8]) -> Worksheet { json.decode_saved<Worksheet>(saved) }
