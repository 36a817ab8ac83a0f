import ./comparison
import ./stacks

// Returns the line of the rule that stops the run.
fn refused_at(staging: Str, production: Str, rules: Str) -> Text? {
  _ = stacks.paired("", staging, production, rules) catch problem { return problem.line.label() }
  none
}

// Returns the lines of the rules that match no setting.
fn unused(base: Str, rules: Str) -> List<Int> {
  parsed = expectations.parse("rules", stacks.lines(rules))
  compared = comparison.compare(stacks.paired(base, "", "", rules), parsed)
  compared.unused_rules.map(rule => rule.line.number)
}

test "rules that disagree about a list stop the run at the later one" {
  list = each(`s: [{a: 1}]`, "s: []", "s[0].a: 1", "s[x]: 1")
  (staging, production) = each((list, ""), ("s: off", list))
  expect refused_at(staging, production, "pair-by s a;pair-by * a") is none
  expect refused_at(staging, production, "pair-by s a;pair-by * a;pair-by s* b") == "rules:3"
}

test "rules disagree about a list even if a later file removes it" {
  base = each(`s: [{a: 1}]`, "s[0].a: 1")
  expect stacks.paired(base, "s: null", "s: null", "pair-by s a;pair-by s b") fails source.Problem {
    ..,
  }
}

test "rules disagree about a list that each environment writes in its own way" {
  rules = `pair-by s[a].t x;pair-by s[${e}].t y`
  expect refused_at(`s: [{name: a, t: [1]}]`, `e: a;s: [{name: "${e}", t: [1]}]`, rules)
    == "rules:2"
}

test "rules don't disagree about what isn't a list" {
  expect refused_at(each("s: 1", `s: {a: 1}`, "s.0.a: 1"), "", "pair-by s a;pair-by s b") is none
}

test "a rule with no wildcard stops the run if it names no setting" {
  expect refused_at(`s: [{a: 1}]`, "", "pair-by s a;pair-by {each("S", "t", "s.t", `\*`)} a")
    == "rules:2"
  expect refused_at("", each(`s: [{a: 1}]`, "s: 1", "s: []", "s: null"), "pair-by s a") is none
}

test "a rule that matches no value is listed, in its place among the others" {
  expect unused(`s: [{a: 1}];t: []`, "pair-by **.u a;ignore u;pair-by s a;pair-by t a") == [1, 2, 4]
}

test "a rule is in use by the path that the files write, and not by the report's" {
  base = `e: a;s: [{name: "${e}", t: [{id: 1}]}]`
  expect unused(base, `pair-by s[${e}].t id;pair-by s[a].t* id`) == [2]
}
