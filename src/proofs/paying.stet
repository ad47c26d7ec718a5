// Lemmas that only the proofs in paying.stet use.
part of paying

// This is Worksheet's rule, in terms of the statuses.
proof fn account_adds_up(sheet: Worksheet) {
  claim if statuses(sheet) returns all {
    all.sum(status => status.recorded else 0) == sheet.account.net_sent() - sheet.account.carried()
  }

  claim if statuses(sheet) returns all {
    if is_settled(all) {
      owed_for_paid(all) == all.sum(status => status.recorded else 0)
    }
  }
}

// No invoice is taken for another, so a payment records each due one's own amount, and nothing for
// the rest.
proof fn invoice_finds_its_part(
  parts: [Part],
  sheet: Worksheet,
  all: [Status],
  shown: Size,
  at: Size,
) {
  require pays_what_is_due(parts, sheet, all, shown), at < all.size, shown < all.size
  require every other, status in all { status.recorded == sheet.recorded(other)?.after }

  spec id = if at == shown { some(id_for(sheet, at)) } else { sheet.invoices[at].id }
  claim every part in parts {
    if part.invoice == id { is_due(all[at], at == shown) and part.after == all[at].now }
  }

  claim if is_due(all[at], at == shown) {
    any part in parts { part.invoice == id }
  }

  // No two invoices share an id, and a new one is higher than them all.
  prove every other, status in all {
    if is_due(status, other == shown) and id_for(sheet, other) == id { other == at }
  }
}
