// What a YAML file means when two of its keys, spelled in different ways, reach one setting.
import random { Rng }
import ./layering { Stack }
import ./path
import ./source
import ./stacks
import ./yaml

// Each gives `a.b.c` the value that's put in place of the `?`. No two begin with the same key.
const spellings: List<Text> = [
  `a.b.c: ?`,
  `"a[b].c": ?`,
  `"a.b[c]": ?`,
  `a.b: {c: ?}`,
  `"a[b]": {c: ?}`,
  `a: {b.c: ?}`,
]

const bodies: List<Text> = ["?", "null", "[?, ?]", "[]", `[{name: ?}]`, `{?: ?}`]

fn is_section(body: Str) -> Bool { body.starts_with(`{`) }

// Returns every two spellings, in both orders.
fn two_spellings() -> List<(Text, Text)> {
  all = spellings.flat_map(first => spellings.map(second => (copy first, copy second)))
  all.filter(((first, second)) => first != second)
}

fn given(spelling: Str, body: Str, word: Str) -> Text {
  spelling.replace("?", body.replace("?", word))
}

// Lists each setting as path=value, with dots between all its steps.
fn settings(base: Str, own: Str) -> List<Text> {
  listed = stacks.of_yaml(base, own, "").settings()
  listed.map(each => "{path.names(each.steps).join(".")}={each.value}").sorted()
}

// Returns files in which `<<` makes `loser` a default for `winner`.
fn merges(winner: Str, loser: Str) -> List<Text> {
  [
    "<<: \{{loser}};{winner}",
    "{winner};<<: \{{loser}}",
    "<<: [\{{winner}}, \{{loser}}]",
    "<<: \{<<: \{{loser}}, {winner}}",
    "<<: [\{<<: \{{winner}}}, \{{loser}}]",
  ]
}

test "a default that loses changes nothing, however either is spelled" {
  set_time_limit(120s)
  (own_body, default_body) = (each(bodies), each(bodies))
  if is_section(own_body) and is_section(default_body) { return }
  for base in ["", `a.b.c: {old: 1}`, `a.b.c: [{name: old}]`] {
    for (first, second) in two_spellings() {
      winner = given(first, own_body, "own")
      alone = settings(base, winner)
      for file in merges(winner, given(second, default_body, "default")) {
        expect (settings(base, file), base, file) == (alone, base, file)
      }
    }
  }
}

test "a default loses at whatever level it's merged in" {
  file = each(
    `a: {<<: {b.c: default}};a.b.c: own`,
    `a: {b: {c: own}};a.b: {<<: {c: default}}`,
    `a: {b: {<<: {c: default}}};a.b: {c: own}`,
    `<<: {a.b.c: default};a: {<<: [{}, {b: {c: own}}]}`,
    `<<: {a: {b.c: default}};a.b: {<<: {c: own}}`,
  )
  expect settings("", file) == ["a.b.c=own"]
}

test "a default loses in just the section that overrides it" {
  expect settings("", `a: &a {<<: {x: 1}};b: *a;b.x: 2`) == ["a.x=1", "b.x=2"]
}

test "a default loses to an entry's own value, by its name or its position" {
  own = each(`s: [{name: n, v: own}]`, "s[n].v: own", "s.0.v: own", `s[0]: {v: own}`)
  for default in [`"s[0].v": default`, `s.n.v: default`, `s.n: {v: default}`] {
    expect settings(`s: [{name: n}]`, "<<: \{{default}};{own}") == ["s.n.name=n", "s.n.v=own"]
  }
}

test "an entry isn't keyed by a default's name" {
  expect settings(`s[0]: {name: own};<<: {"s[0].name": default}`, "s[own].v: 1")
    == ["s.own.name=own", "s.own.v=1"]
}

test "a default stays out of what its section removes, or lists without names" {
  default = each("a.b: 1", `"a[1]": 1`, `a.b: {c: 1}`)
  expect settings("", "<<: \{{default}};a: null;x: $\{a:-unset}") == ["x=unset"]
  expect settings("", "<<: \{{default}};a: [own]") == ["a.0=own"]
}

test "a default that sets something else is kept" {
  for (first, second) in two_spellings() {
    for file in merges(given(first, `{x: 1}`, ""), given(second, `{y: 2}`, "")) {
      expect (settings("", file), file) == (["a.b.c.x=1", "a.b.c.y=2"], file)
    }
  }

  expect settings("", `<<: {s: [x, y]};s[0]: z`) == ["s.0=z", "s.1=y"]
  expect settings("", `<<: {s.n.v: 1};s: [{name: n}]`) == ["s.n.name=n", "s.n.v=1"]
  expect settings("", `<<: {s.0.v: 1, s.1.v: 2, s.1.w: 3};s: [{w: 4}]`) == ["s.0.v=1", "s.0.w=4"]
  expect settings("", `<<: {log.shop: 1};log: 2`) == ["log.shop=1", "log=2"]
}

test "a default that loses is overridden, so it's secret if the setting is" {
  (own_tag, default_tag) = each(("!secret ", ""), ("", "!secret "))
  for (first, second) in two_spellings() {
    winner = given(first, "{own_tag}?", "hunter2")
    for file in merges(winner, given(second, "{default_tag}?", "swordfish")) {
      redactor = stacks.of_yaml("", file, "").secrets().redactor
      expect (redactor.show("hunter2 swordfish"), file) == ("<hidden> <hidden>", file)
    }
  }
}

// Returns the line at which a file is refused.
fn refused_at(base: Str, own: Str) -> Int? {
  _ = settings(base, own) catch problem { return problem.line.number }
  none
}

test "a setting that's given twice is refused at the later line, however it's spelled" {
  (first_body, second_body) = (each(bodies), each(bodies))
  for (first, second) in two_spellings() {
    keys = [given(first, first_body, "x"), "z: 1", given(second, second_body, "x")]
    for file in [keys.join(";"), "s:;- {keys.join(";  ")}", "<<: \{{keys.join(",;")}}"] {
      expect (refused_at("", file), file) == (file.count(";") + 1, file)
    }
  }
}

test "an entry's setting is given twice by its name and its position, in any file's list" {
  keys = ["s[0].v: 1", "s[n].v: 1", "s.n.v: 1", `s.0: {v: 1}`, `s: [{name: n, v: 1}]`]
  for first in keys {
    for second in keys.filter(key => key != first) {
      expect (refused_at(`s: [{name: n}]`, "{first};{second}"), first, second) == (2, first, second)
    }
  }
}

test "a repeat is refused even beside a default" {
  expect refused_at("", `<<: {"a[b]": 1};a.b: 2;a: {b: 3}`) == 3
}

test "JSON refuses a setting that's given twice, and a later file may override one" {
  twice = yaml.read_json("f", `{"a": {"b": 1},` + "\n" + `"a.b": 2}`)
  var stack = Stack()
  expect stack.apply("f", twice) fails source.Problem { line: source.Line { number: 2, .. }, .. }
  expect settings(`a: {b: 1}`, "a.b: 2") == ["a.b=2"]
}

// Returns up to three members of a section. Each value is a word of its own, and counts as drawn.
fn drawn_members(edit rng: Rng, depth: Int, edit drawn: Int) -> Text {
  var keys = ["a", "b", "a.b", "b.a", "a[b]", "a.b.a", "a[0]", "a.0.b"]
  rng.shuffle(edit keys)
  members = keys.first_items(1 + rng.below(3)).map(key => {
    value = match rng.below(if depth > 0 { 8 } else { 4 }) {
      0 => "null".text()
      1..=3 => {
        drawn += 1
        "v{drawn}"
      }
      4 => "[\{{drawn_members(edit rng, depth - 1, edit drawn)}}]"
      else => "\{{drawn_members(edit rng, depth - 1, edit drawn)}}"
    }

    "'{key}': {value}"
  })

  members.join(", ")
}

test "a file with no merges keeps each of its values, or is refused" (seed: u64) {
  var rng = random.new(seed)
  for _ in 0..20 {
    var drawn = 0
    file = "\{{drawn_members(edit rng, 2, edit drawn)}}"
    kept = settings("", file) catch _ { continue }
    expect (kept.size, file) == (drawn, file)
  }
}

test "keys that set different things are all kept" {
  (first_body, second_body) =
    each((`{x: 1}`, `{y: 2}`), (`{x: 1}`, `{x.y: 2}`), (`{x.y: 1}`, `{x: 2}`))
  for (first, second) in two_spellings() {
    file = "{given(first, first_body, "")};{given(second, second_body, "")}"
    expect (settings("", file).size, file) == (2, file)
  }
}
