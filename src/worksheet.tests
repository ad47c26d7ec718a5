import ./samples

fn sample_with(before: Str, after: Str) -> Worksheet {
  Worksheet.decode(samples.biscuit_json.replace(before, after))
}

test "a file that breaks a rule is refused" {
  expect sample_with("240.00", "-1") fails json.Error { .. }
  expect sample_with("240.00", "240.005") fails json.Error { .. }
  expect sample_with("2026-06-12", "2026-06-31") fails json.Error { .. }
  expect sample_with(`"number": 2`, `"number": 1`) fails json.Error { .. }
  expect sample_with(`"dental"`, `"injury"`) fails json.Error { .. }
  expect sample_with(`"percent": 80`, `"percent": 101`) fails json.Error { .. }
  expect sample_with(`"category"`, `"catgory"`) fails json.Error { .. }
}

test "a file with no invoices is refused" {
  policy_only = json.object().put("policy", samples.biscuit().policy).put("invoices", List<Int>())
  expect Worksheet.decode(policy_only.finish()) fails json.Error { .. }
}
