import ./stacks

// Returns the line of the rule that stops the run.
fn refused_at(staging: Str, production: Str, rules: Str) -> Text? {
  _ = stacks.of_yaml("", staging, production, rules) catch problem { return problem.line.label() }
  none
}

// Returns the lines of the rules that match no setting.
fn unused(base: Str, rules: Str) -> List<Int> {
  stacks.of_yaml(base, "", "", rules).compared().unused_rules.map(rule => rule.line.number)
}

test "rules that disagree about a list stop the run at the later one" {
  list = each(`s: [{a: 1}]`, "s: []", "s[0].a: 1", "s[x]: 1")
  (staging, production) = each((list, ""), ("s: off", list))
  expect refused_at(staging, production, "pair-by s a;pair-by * a") is none
  expect refused_at(staging, production, "pair-by s a;pair-by * a;pair-by s* b") == "rules:3"
}

test "rules disagree about a list even if a later file removes it" {
  base = each(`s: [{a: 1}]`, "s[0].a: 1")
  expect stacks.of_yaml(
    base,
    "s: null",
    "s: null",
    "pair-by s a;pair-by s b",
  ) fails source.Problem { .. }
}

test "rules disagree about a list that each environment writes in its own way" {
  rules = `pair-by s[a].t x;pair-by s[${e}].t y`
  expect refused_at(`s: [{name: a, t: [1]}]`, `e: a;s: [{name: "${e}", t: [1]}]`, rules)
    == "rules:2"
}

test "rules don't disagree about what isn't a list" {
  expect refused_at(each("s: 1", `s: {a: 1}`, "s.0.a: 1"), "", "pair-by s a;pair-by s b") is none
}

test "a rule with no wildcard stops the run if it names no setting" {
  expect refused_at(`s: [{a: 1}]`, "", "pair-by s a;pair-by {each("S", "t", "s.t", `\*`)} a")
    == "rules:2"
  expect refused_at("", each(`s: [{a: 1}]`, "s: 1", "s: []", "s: null"), "pair-by s a") is none
}

test "a rule that matches no value is listed, in its place among the others" {
  expect unused(`s: [{a: 1}];t: []`, "pair-by **.u a;ignore u;pair-by s a;pair-by t a") == [1, 2, 4]
}

test "a rule is in use by the path that the files write, and not by the report's" {
  base = `e: a;s: [{name: "${e}", t: [{id: 1}]}]`
  expect unused(base, `pair-by s[${e}].t id;pair-by s[a].t* id`) == [2]
}

// Lists each of staging's surprises under its line, and then swaps the environments.
fn blamed(base: Str, staging: Str, production: Str) -> Text {
  outcomes = [
    (staging, production, "staging", "production"),
    (production, staging, "production", "staging"),
  ].map(((first, second, ours, theirs)) => {
    run = stacks.of_yaml(base, first, second, "unordered s")
    surprises = run.compared().findings.filter(found => found.verdict.is_surprise)
    items = surprises.map(found => {
      line = found.causes[0].lines[0].label().replace(ours, "first").replace(theirs, "second")
      "{path.format(run.pairing.steps(found.pair))}@{line}"
    })

    items.sorted().join(" ")
  })

  expect outcomes[0] == outcomes[1]
  outcomes[0]
}

test "a value that one side dropped is blamed on the line that dropped it" {
  removal = each("s: [b]", "s[0]: null", "s[0]: b;s[1]: null")
  expect blamed("s: [a, b]", "", "#;{removal}") == "s[a]@second:2"
  expect blamed("s: [a, b]", "", "s[0]: c;s[1]: d")
    == "s[a]@second:1 s[b]@second:2 s[c]@second:1 s[d]@second:2"
  expect blamed("s: [a]", "", each("s: null", "s: []")) == "s[a]@second:1"
}

test "a dropped value is found as it's written or resolved, and in any spelling" {
  expect blamed(`x: a;s: ["${x}"]`, "", "s: []") == "s[a]@second:1"
  expect blamed("s: [a]", `s: ["${x:-a}"]`, "s: []") == "s[a]@second:1"
  expect blamed("s: [60s]", "s: [1m]", "s: []") == "s[1m]@second:1"
}

test "a value that the other side never had is blamed on its own line" {
  expect blamed("s: [a, b]", "s:;- b;- c;- a", "s: [b, a]") == "s[c]@first:3"
  expect blamed("s: [a]", "s:;- a;- a", "s: [a]") == "s[a#2]@first:3"
  expect blamed("s: [a, b]", "s:;- a;- 1", "s: [a]") == "s[1]@first:3"
}

test "rules of different kinds disagree" {
  rules = ["pair-by s name", "unordered s", "assignments s"]
  (first, second) = (each(rules), each(rules))
  expect (refused_at("s: [A=1]", "", "{first};{second}") == "rules:2") == (first != second)
}
