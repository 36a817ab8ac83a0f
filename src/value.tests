fn quoted(text: Str) -> Value { Value(text, is_quoted: true) }
fn joined(parts: [Str]) -> Value { join(parts.map(part => Value(part))) }

test "equal durations and sizes are the same, with or without quotes" {
  expect Value("30s").is_same(quoted("30000ms"))
  expect quoted("1GiB").is_same(quoted("1024Mi"))
  expect not Value("30s").is_same(Value("30"))
}

test "numbers and flags are compared by meaning unless they're quoted" {
  expect Value("0.50").is_same(Value("0.5"))
  expect Value("TRUE").is_same(Value("on"))
  expect not Value("yes").is_same(Value("off"))
  expect Value("8080").is_same(quoted("8080"))
  expect not quoted("1.10").is_same(Value("1.1"))
  expect not quoted("no").is_same(quoted("false"))
}

test "inside a text, durations keep their meaning and numbers keep their spelling" {
  expect joined(["?wait=", "30s"]).is_same(joined(["?", "wait=", "0.5m"]))
  expect joined(["?wait=", "30s"]).is_same(Value("?wait=30s"))
  expect not joined(["?wait=", "30s"]).is_same(joined(["?wait=", "31s"]))
  expect not joined(["app:", "1.10"]).is_same(joined(["app:", "1.1"]))
}

test "a text with a duration in it is told apart by the rest" {
  wait = joined(["?a=", "30s", "&b"])
  expect not wait.is_same(
    joined(each(["?c=", "30s", "&b"], ["?a=", "30s", "&c"], ["?a=", "&b", "30s"]))
  )
  expect not wait.is_same(joined(["?a=", "30s"])) and not wait.is_same(Value("30s"))
}

test "parts can make up a duration" { expect joined(["120", "s"]).is_same(Value("2m")) }

test "the order of a comparison doesn't matter" (a: Text, b: Text, is_quoted: Bool) {
  expect Value(a, is_quoted).is_same(Value(b)) == Value(b).is_same(Value(a, is_quoted))
}
