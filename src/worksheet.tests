import ./payment { Payment }
import ./samples { part, slip }

fn sample_with(before: Str, after: Str) -> Worksheet {
  Worksheet.decode(samples.biscuit_json.replace(before, after))
}

test "a file that breaks a rule is refused" {
  expect sample_with("240.00", "-1") fails json.Error { .. }
  expect sample_with("240.00", "240.005") fails json.Error { .. }
  expect sample_with("2026-06-12", "2026-06-31") fails json.Error { .. }
  expect sample_with(`"number": 2`, `"number": 1`) fails json.Error { .. }
  expect sample_with(`"dental"`, `"injury"`) fails json.Error { .. }
  expect sample_with(`"percent": 80`, `"percent": 101`) fails json.Error { .. }
  expect sample_with(`"category"`, `"catgory"`) fails json.Error { .. }
}

test "a file with no invoices is refused" {
  policy_only = json.object().put("policy", samples.biscuit().policy).put("invoices", List<Int>())
  expect Worksheet.decode(policy_only.finish()) fails json.Error { .. }
}

test "a file from before there were payments opens with nothing paid" {
  expect not samples.biscuit_json.contains("account")
  expect samples.biscuit().account.entries.is_empty()
}

test "a file from before there were discounts opens with none" {
  expect not samples.biscuit_json.contains("discount")
  expect samples.biscuit().invoices.all(bill => bill.discount == 0)
}

fn sample_with_discount(amount: Str) -> Worksheet {
  sample_with(`1042",`, `1042", "discount": ` + "{amount},")
}

test "a file's discount can be from nothing up to its invoice's total" {
  expect sample_with_discount("0") == samples.biscuit()
  expect sample_with_discount("158.00").invoices[0].discount == 158
  expect sample_with_discount(each("-0.01", "158.01", "1.005")) fails json.Error { .. }
}

// Both invoices are paid, and there's an overpayment, a void refund and another that counts.
fn with_account() -> Worksheet {
  Worksheet { policy, invoices, .. } = samples.biscuit()
  var account = Account.new(), paid = copy invoices
  account.add_payment(slip(), Payment.of([part(1, none, 494.4)], 0))
  account.add_payment(slip(), Payment.of([part(2, none, 40), part(1, 494.4, 422.4)], 0))
  account.add_refund(slip(), 5)
  account.void_latest()
  account.add_refund(slip(), 12)
  (paid[0].id, paid[1].id) = (2, 1)
  Worksheet { policy, invoices: paid, account }
}

test "an account reads back, but not if any one of its amounts is changed" {
  saved = with_account().encode()
  expect Worksheet.decode(saved) == with_account()

  start = saved.find_bytes(`"account"`) else panic("there's no account")
  for at in start..saved.size {
    if saved[at] != '.' { continue }
    var damaged = copy saved.bytes
    damaged[at + 2] = '1'
    expect Worksheet.decode(damaged) fails json.Error { .. }
  }
}

test "an account that doesn't follow on, or doesn't match the invoices, is refused" {
  (before, after) = each(
    (`"is_void": true`, `"is_void": false`),
    (`"invoice": 2`, `"invoice": 1`),
    (`"invoice": 2`, `"invoice": 3`),
    (`"id": 2,`, ""),
    (`"id": 2`, `"id": 1`),
    (`"id": 2`, `"id": 5`),
  )

  expect Worksheet.decode(with_account().encode().replace(before, after)) fails json.Error { .. }
}

test "a file that has lost or repeated an earlier payment is refused" {
  sheet = with_account()
  var entries = copy sheet.account.entries
  at = each(0, 1)
  if each(true, false) { _ = entries.remove(at) } else { entries.insert(at, entries[at]) }

  damaged = json.object()
    .put("policy", sheet.policy)
    .put("invoices", sheet.invoices)
    .put("account", Map.of_pairs([(Text("entries"), entries)]))
  expect Worksheet.decode(damaged.finish()) fails json.Error { path: "account", .. }
}
