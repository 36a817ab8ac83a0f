// `-` stands for an unset value, and `;` separates the rules, which all have the pattern x.
fn verdict(
  staging: Str,
  production: Str,
  rules: Str,
  is_complete: Bool = true,
  follows: Bool = false,
) -> Verdict {
  texts = Both { staging, production }
  values = side.both(at => if texts.on(at) == "-" { none } else { some(Value(texts.on(at))) })
  parsed = expectations.parse("f", rules.replace(";", "\n"))
  judge(values, parsed.map(rule => rule.expectation), is_complete, follows)
}

test "with no rules, any difference is drift" {
  expect verdict("60s", "1m", "") == :same
  expect verdict("a", each("b", "-"), "") == :drift
  expect verdict("-", "", "") == :drift
}

test "a setting that must differ is flagged in any spelling, despite other rules" {
  expect verdict("a", "b", "must-differ x") == :expected
  expect verdict("60s", each("60s", "1m"), each("must-differ x", "must-differ x;ignore x"))
    == :broken
}

test "leave to differ is neither a demand nor leave to be missing" {
  expect verdict("a", "a", "may-differ x") == :same
  expect verdict("a", "b", "may-differ x") == :expected
  rule = each("may-differ x", "must-differ x", "scale x 3", "replace x a b")
  expect verdict("a", "-", rule) == :drift and verdict("-", "a", rule) == :drift
}

test "a scale is exact, and works across units" {
  expect verdict("512MiB", "1.5GiB", "scale x 3") == :expected
  expect verdict("0.1", "0.3", "scale x 3") == :expected
  expect verdict("1m", "20s", "scale x 1/3") == :expected
  expect verdict("many", each("many", "3"), "scale x 3") == :broken
  expect verdict("4", each("4", "11", "13", "-12", "12s", "12B", "many"), "scale x 3") == :broken
}

test "a replacement has to be the only change, where it applies" {
  rule = "replace x stg prod"
  expect verdict("stg.db.stg", "prod.db.prod", rule) == :expected
  expect verdict("db.stg", each("db.stg", "cache.prod"), rule) == :broken
  expect verdict("local", "local", rule) == :same
  expect verdict("local", "other", rule) == :drift
}

test "a setting for one environment mustn't be in the other" {
  expect verdict("a", "-", "only-in-staging x;scale x 3") == :expected
  expect verdict(each("a", "-"), "a", "only-in-staging x") == :broken
  expect verdict("-", "a", "only-in-production x") == :expected
  expect verdict("a", each("a", "-"), "only-in-production x") == :broken
}

test "same makes an exception to a wider rule" {
  expect verdict("a", each("b", "-"), "ignore x;same x", follows: each(true, false)) == :broken
}

test "a difference may follow from an expected one" {
  expect verdict("a", "b", "", follows: true) == :expected
}

test "an unresolved reference is a surprise unless it's ignored" {
  expect verdict("a", each("a", "b"), "may-differ x", is_complete: false) == :unresolved
  expect verdict("a", "a", "ignore x", is_complete: false) == :same
}

test "not-secret allows no difference, and forbids none" {
  expect verdict("a", "a", "not-secret x") == :same
  expect verdict("a", each("b", "-"), "not-secret x") == :drift
  expect verdict("a", "b", "not-secret x;may-differ x") == :expected
}
