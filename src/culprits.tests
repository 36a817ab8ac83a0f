// A second opinion on what drifts and which line is to blame, from a small model that calls none of
// the program's code. It adds three things to model.tests and worlds.tests:
// - That model works out a whole report in the program's own steps, so the two could share a
//   mistake. This one only asks whose own lines make a value differ, in `Chain.culprits`.
// - There are just four keys, so values often refer to the same ones, and to each other in chains.
// - Stet generates a Chain, and shrinks one that fails to a small case. It can't do so from a seed.
import ./stacks
import ./worlds { Layer }

// The number of a key, from k0 to k3. A value may only refer to keys before its own, so there are
// no cycles.
type KeyNumber = Int where 0 <= it <= 3

// Spellings with the same meaning are the same value.
table Word  | spelling: Str | meaning: Str {
  minute    | "1m"          | "minute"
  seconds   | "60s"         | "minute"
  gibibyte  | "1GiB"        | "gibibyte"
  mebibytes | "1024MiB"     | "gibibyte"
  hunter    | "hunter2"     | "hunter"
  fish      | "swordfish"   | "fish"
}

type Source = word(Word) | alias(KeyNumber) | joined(KeyNumber, KeyNumber) | null
data Write { layer: Layer, key: KeyNumber, source: Source }

table Demand  | keyword: Str {
  may_differ  | "may-differ"
  must_differ | "must-differ"
  secret      | "secret"
}

data Chain { writes: List<Write>, rules: List<(Demand, KeyNumber)> }

fn earlier(key: KeyNumber, target: KeyNumber) -> KeyNumber { target % key }

// Returns what a file says of a key. The base sets each key, and only k3 can be removed.
fn Chain.written(self, layer: Layer, key: KeyNumber) -> Source? {
  last = @writes.last_where(each => each.layer == layer and each.key == key)
  source: Source = last?.source else if layer is :base { :word(:minute) } else { return none }
  match source {
    :alias(a) if key > 0 => :alias(earlier(key, a))
    :joined(a, b) if key > 0 => :joined(earlier(key, a), earlier(key, b))
    :null if key == 3 and layer is not :base => :null
    :word(_) => source
    else => :word(:fish)
  }
}

// Each key is on the same line of every file.
fn Chain.file(self, layer: Layer) -> Text {
  [0, 1, 2, 3]
    .map(key => match @written(layer, key) {
      none => ""
      some(:word(word)) => "k{key}: {word.spelling}"
      some(:alias(a)) => "k{key}: $\{k{a}}"
      some(:joined(a, b)) => "k{key}: $\{k{a}}/$\{k{b}}"
      some(:null) => "k{key}: null"
    })
    .join(";")
}

fn Chain.source(self, layer: Layer, key: KeyNumber) -> Source {
  @written(layer, key) else @written(:base, key) else panic("the base sets each key")
}

fn Chain.targets(self, layer: Layer, key: KeyNumber) -> List<KeyNumber> {
  match @source(layer, key) {
    :alias(a) => [a]
    :joined(a, b) => [a, b]
    :word(_) | :null => []
  }
}

fn Chain.words(self, layer: Layer, key: KeyNumber) -> List<Word> {
  if @source(layer, key) is :word(word) { return [word] }
  @targets(layer, key).flat_map(target => @words(layer, target))
}

fn Chain.is_same(self, key: KeyNumber) -> Bool {
  @words(:staging, key).map(word => word.meaning)
    == @words(:production, key).map(word => word.meaning)
}

fn Chain.has_rule(self, demand: Demand, key: KeyNumber) -> Bool { @rules.has((demand, key)) }

// Returns the keys whose own lines make this one differ unexpectedly.
fn Chain.culprits(self, key: KeyNumber) -> List<KeyNumber> {
  is_in_both = @source(:staging, key) is not :null and @source(:production, key) is not :null
  is_allowed = is_in_both and (@has_rule(:may_differ, key) or @has_rule(:must_differ, key))
  if @is_same(key) or is_allowed { return [] }
  shared = @targets(:staging, key).filter(target => @targets(:production, key).has(target))
  inherited = shared.flat_map(target => @culprits(target))
  if @source(:staging, key) == @source(:production, key) { inherited } else { inherited + [key] }
}

fn Chain.heading(self, key: KeyNumber) -> Text {
  layers: List<Layer> = [:staging, :production]
  removers = layers.filter(layer => @written(layer, key) == :null)
  blamed = if removers.is_empty() {
    layers.filter(layer => @written(layer, key) is not none)
  } else {
    removers
  }

  blamed.map(layer => "{layer.name}:{key + 1}").join(" and ")
}

fn Chain.report(self) -> Text {
  rules = @rules.map(((demand, key)) => "{demand.keyword} k{key}").join(";")
  stacks.of_yaml(@file(:base), @file(:staging), @file(:production), rules).report()
}

// Returns each key in a section of the report, with the heading that it's under.
fn listed(report: Str, title: Str) -> Set<(Text, Text)> {
  var found = Set<(Text, Text)>(), heading = ""
  (_, some(rest)) = report.cut_text("{title}\n") else return found
  for line in rest.cut_text("\n\n").0.lines() {
    if line.starts_with("    k") { found.add((line.trim().cut(',').0.text(), heading)) }
    if not line.starts_with("   ") { heading = line.trim() }
  }

  found
}

test "the drift, and the lines that it's under, agree with the model" (chain: Chain) {
  var expected = Set<(Text, Text)>()
  for key in 0..=3 {
    for culprit in chain.culprits(key) { expected.add(("k{key}", chain.heading(culprit))) }
  }

  expect listed(chain.report(), "Drift") == expected
}

test "a rule is broken exactly when a value that must differ doesn't" (chain: Chain) {
  broken = listed(chain.report(), "Broken expectations")
  for key in 0..=3 {
    is_identical = chain.is_same(key) and not chain.words(:staging, key).is_empty()
    expect broken.any(((name, _)) => name == "k{key}")
      == (is_identical and chain.has_rule(:must_differ, key))
  }
}

test "no part of a secret is printed" (chain: Chain, secret: KeyNumber) {
  report = Chain { ..chain, rules: chain.rules + [(:secret, secret)] }.report()
  for word in chain.words(:staging, secret) + chain.words(:production, secret) {
    expect not report.contains(word.spelling)
  }
}
