// All that's saved about one pet.
import json { Json }
import ./account { Account }
import ./invoice { Invoice }
import ./payment { Part }
import ./policy { Policy }

// The invoices are in the order that they were entered.
pub data Worksheet { policy: Policy, invoices: List<Invoice>, account: Account = Account.new() }
  where invoices.size > 0, "has no invoices",
    have_own_ids(invoices, account.entries.size), "has an invoice with the wrong id",
    have_all_paid(invoices, account), "has paid an invoice that's missing",
    account.net_sent() - account.carried()
      == invoices.sum(bill => account.recorded(bill.id)?.after else 0),
    "has an account that doesn't add up"

// Whether each id is the number of an entry, and no two are the same.
fn have_own_ids(invoices: [Invoice], entry_count: Size) -> Bool {
  every i, bill in invoices {
    if bill.id is some(id) {
      id <= entry_count and every j in 0..i { invoices[j].id != id }
    } else {
      true
    }
  }
}

fn have_all_paid(invoices: [Invoice], account: Account) -> Bool {
  ids = Set.of(invoices.filter_map(bill => bill.id))
  account.entries.all(entry => entry.parts().all(part => ids.has(part.invoice)))
}

pub Worksheet is Json { is_saved = true }

pub fn Worksheet.decode(saved: [u8]) -> Worksheet { json.decode_saved<Worksheet>(saved) }

pub fn Worksheet.encode(self) -> Text { json.pretty(json.encode(self)) + "\n" }

// What was last recorded for an invoice, or none if it's unpaid.
pub fn Worksheet.recorded(self, at: Size) -> read Part? { @account.recorded(@invoices[at].id) }

pub fn Worksheet.is_paid(self, at: Size) -> Bool { @recorded(at) is not none }

pub type Change =
  | set_policy(Policy)
  | set_invoice(Size, Invoice)
  | insert_invoice(Size, Invoice)
  | remove_invoice(Size)

// How many invoices, counted from the end, a change leaves as they are but may settle differently.
pub fn Worksheet.count_downstream(self, change: Change) -> Size {
  match change {
    :set_policy(_) => @invoices.size
    :set_invoice(at, _) | :remove_invoice(at) => @invoices.size - at - 1
    :insert_invoice(at, _) => @invoices.size - at
  }
}

// Whether a change turns one worksheet into just the other.
pub spec fn Change.leads(self, from: Worksheet, to: Worksheet) -> Bool {
  (before, after) = (from.invoices, to.invoices)
  to.account == from.account and match self {
    :set_policy(terms) => to.policy == terms and after == before
    :set_invoice(at, edited) => to.policy == from.policy
      and at < before.size
      and after == before[..at] + [edited] + before[at + 1..]
    :insert_invoice(at, added) => to.policy == from.policy
      and at <= before.size
      and after == before[..at] + [added] + before[at..]
    :remove_invoice(at) =>
      to.policy == from.policy and at < before.size and after == before[..at] + before[at + 1..]
  }
}

// Makes a change, and returns the one that undoes it.
// allow(slow-guard): checking it here means that a file is never saved that couldn't be opened.
pub fn Worksheet.apply(edit self, take change: Change) -> Change {
  claim (old change).leads(old self, self) and result.leads(self, old self)

  match take change {
    :set_policy(terms) => :set_policy(replace(edit @policy, terms))
    :set_invoice(at, edited) => :set_invoice(at, replace(edit @invoices[at], edited))
    :insert_invoice(at, added) => {
      @invoices.insert(at, added)
      :remove_invoice(at)
    }
    :remove_invoice(at) => :insert_invoice(at, @invoices.remove(at))
  }
}
