import ./path
import ./stacks

fn blamed(key: Str, base: Str, staging: Str, production: Str) -> Text {
  pairing = stacks.of_yaml(base, staging, production).pairing
  for pair in 0..pairing.pairs.size {
    if path.format(pairing.steps(pair)) == key and direct_cause(pairing, pair) is some(cause) {
      return cause.lines.map(line => line.label()).join("+")
    }
  }

  "nothing"
}

test "an override is blamed, and not the line that it overrides" {
  expect blamed("x", "x: 1", "", "y: 1;x: 2") == "production:2"
  expect blamed("x", "x: 1", "x: 2", "") == "staging:1"
  expect blamed("x", "x: 1", "x: 2", "x: 3") == "staging:1+production:1"
  expect blamed("x", "x: 1", "", "") == "base:1"
}

test "files that both stacks have, but in another order, are both blamed" {
  (a, b) = (stacks.file("a", "x=a"), stacks.file("b", "x=b"))
  pairing = stacks.of_files(side.Both { staging: [a, b], production: [b, a] }).pairing
  expect direct_cause(pairing, 1)?.lines.map(line => line.label()) == ["b:1", "a:1"]
}

test "a missing value is blamed on the line that removed it, or else the one that added it" {
  expect blamed("a.x", `a: {x: 1}`, "a.x: 2", "y: 1;a: null") == "production:2"
  expect blamed("s[1]", "s: [a, b]", "", "s:;- a") == "production:1"
  expect blamed("a.x", "", "a:;  x: 1", "") == "staging:2"
  expect blamed("a.x", "a.x: 1;a: null", "a.x: 2", "") == "staging:1"
}

test "an entry that one side lacks is blamed as a whole" {
  expect blamed("s[b].port", "", "", "s:;- name: b;  port: 1") == "production:2"
  expect blamed("s[b].port", "s:;- name: b", "", "s:;- name: b;  port: 1") == "production:3"
}

test "a removed entry is blamed on its removal, even if it was written by position" {
  expect blamed("s[a].name", "s[0].name: a", "", "s: null") == "production:1"
  expect blamed("s[0]", "s:;- name: a;- x", "", "s: null") == "production:1"
}

test "an alias that only passes a value on isn't blamed for it" {
  expect blamed("x", "", "t: &t 30s;x: *t", "t: &t 5s;x: *t") == "staging:1+production:1"
}
