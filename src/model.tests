// What the command should report for a world, worked out the slow way from README.md and NOTES.md.
// It calls none of the program's code.
import random
import ./worlds { Formula, Key, Layer, Reference, Rule, Section, World }

data Place { layer: Layer, number: Int }

fn Place.label(self) -> Text { "{@layer.name}.yaml:{@number}" }

// One environment after layering. `entries` has the line where each job was first named.
data Stack {
  settings: Map<Key, (Formula, Place)> = Map(),
  removals: Map<Key, Place> = Map(),
  entries: Map<Key, Place> = Map(),
}

fn Stack.remove(edit self, key: Key, place: Place) {
  if @settings.swap_remove(key) is not none { @removals[key] = place }
  _ = @entries.swap_remove(key)
}

fn Stack.drop(edit self, section: Section, place: Place) {
  for key in Key.all {
    if key.section == section { @remove(key, place) }
  }
}

fn stacked(world: World, own: Layer) -> Stack {
  var stack = Stack {}
  for layer in [Layer.base, own] {
    for index, statement in world.file(layer) {
      place = Place { layer, number: index + 1 }
      match statement {
        :set(key, formula) => {
          stack.settings[key] = (formula, place)
          if key is :mail | :scan and not stack.entries.has(key) { stack.entries[key] = place }
        }
        :unset(key) => stack.remove(key, place)
        :drop(section) => stack.drop(section, place)
        :open(section) => if section is :ports or (section is :jobs and world.replaces_lists) {
          stack.drop(section, place)
        }
      }
    }
  }

  stack
}

// A value's text is its words with slashes between them.
data Value { words: List<Text> = [], looked_up: List<Key> = [], is_complete: Bool = true }

fn Stack.follow(self, reference: Reference, edit value: Value) {
  value.looked_up.push_unique(reference.target)
  if @value(reference.target) is some(found)
      and not (found.words == [""] and reference.replaces_empty) {
    value.words += found.words
    return
  }

  match reference.fallback {
    some(:word(word)) => value.words.push(word)
    some(:key(target)) =>
      @follow(Reference { target, fallback: none, replaces_empty: false }, edit value)
    none => {
      value.words.push(reference.text())
      value.is_complete = false
    }
  }
}

fn Stack.value(self, key: Key) -> Value? {
  var value = Value {}
  match (try @settings.get(key)).0 {
    :word(word) => value.words.push(word)
    :references(all) => for reference in all { @follow(reference, edit value) }
  }

  value
}

fn in_text(word: Str) -> Str {
  match word {
    "60s" => "1m"
    "1024MiB" => "1GiB"
    else => word
  }
}

fn alone(word: Str) -> Str {
  match word {
    "2.0" => "2"
    "yes" => "true"
    else => in_text(word)
  }
}

fn Value.text(self) -> Text { @words.join("/") }

fn Value.reading(self) -> Text { @words.map(word => in_text(word)).join("/") }

fn Value.meaning(self) -> Text {
  if @words is [word] { alone(word) } else { @reading() }
}

type Model { rules: List<Rule>, staging: Stack, production: Stack }

fn Model.is_same(self, key: Key) -> Bool {
  @staging.value(key)?.meaning() == @production.value(key)?.meaning()
}

fn Model.is_same_in_text(self, key: Key) -> Bool {
  @staging.value(key)?.reading() == @production.value(key)?.reading()
}

fn Model.is_set(self, key: Key) -> Bool {
  @staging.settings.has(key) or @production.settings.has(key)
}

// Returns whether the rule holds of the setting, or none if it has nothing to say.
fn Model.holds(self, rule: Rule, key: Key) -> Bool? {
  if not rule.covers.has(key) { return none }
  (staging, production) = (@staging.value(key), @production.value(key))
  match rule.kind {
    :ignore => return true
    :same => return @is_same(key)
    :only_in_staging => return production is none
    :only_in_production => return staging is none
    :may_differ | :must_differ | :triple | :replace => {}
  }

  (from, to) = (try staging, try production)
  match rule.kind {
    :must_differ => not @is_same(key)
    :triple =>
      (from.meaning()[..], to.meaning()[..]) is ("1m", "3m") | ("1GiB", "3GiB") | ("2", "6")
    :replace if not from.text().contains("stg") => none
    :replace => from.reading().replace("stg", "prod") == to.reading()
    else => true
  }
}

fn Model.has_rule(self, key: Key, kind: worlds.Kind) -> Bool {
  @rules.any(rule => rule.kind == kind and rule.covers.has(key))
}

fn Model.sources(self, key: Key) -> List<Key> {
  theirs = @production.value(key)?.looked_up else return []
  (@staging.value(key)?.looked_up else return []).filter(target => theirs.has(target))
}

fn Model.differing_sources(self, key: Key) -> List<Key> {
  @sources(key).filter(source => not @is_same_in_text(source))
}

fn Model.is_one_formula(self, key: Key) -> Bool {
  @staging.settings.get(key)?.0 == @production.settings.get(key)?.0
}

fn Model.is_inherited(self, key: Key) -> Bool {
  @is_one_formula(key) and not @differing_sources(key).is_empty()
}

fn Model.follows(self, key: Key) -> Bool {
  @is_inherited(key) and @differing_sources(key).all(source => @excuses(source))
}

fn Model.excuses(self, key: Key) -> Bool {
  match @verdict(key) {
    :expected => true
    :same => @follows(key) or @has_rule(key, :may_differ) or @has_rule(key, :ignore)
    :drifted | :broken | :unresolved => false
  }
}

fn Model.inputs(self, key: Key) -> List<Key> {
  @differing_sources(key).filter(source => @follows(key) or not @excuses(source))
}

fn Model.incomplete(self, key: Key) -> List<Place> {
  var places = List<Place>()
  for stack in [@staging, @production] {
    if stack.value(key)?.is_complete == false { places.push_unique(stack.settings[key].1) }
  }

  places
}

table Verdict | title: Str {
  same        | ""
  expected    | "Expected differences"
  drifted     | "Drift"
  broken      | "Broken expectations"
  unresolved  | "Unresolved references"
}

fn Model.verdict(self, key: Key) -> Verdict {
  if @rules.any(rule => @holds(rule, key) == false) { return :broken }
  if not @incomplete(key).is_empty() and not @has_rule(key, :ignore) { return :unresolved }
  if @is_same(key) { return :same }
  if @rules.any(rule => @holds(rule, key) == true) or @follows(key) { :expected } else { :drifted }
}

// Returns the line to blame for a setting that only `has` has.
fn blame_for_lack(key: Key, has: Stack, lacks: Stack) -> Place {
  if lacks.removals.get(key) is some(removal) and removal.layer is not :base { return removal }
  own = has.settings[key].1
  job: Key = if key is :mail | :mail_size { :mail } else { :scan }
  is_whole_job = key.section is :jobs and not lacks.entries.has(job)
  if is_whole_job and has.entries[job].layer == own.layer { has.entries[job] } else { own }
}

fn Model.own_lines(self, key: Key) -> List<Place> {
  (_, staging) = @staging.settings.get(key) else return [blame_for_lack(key, @production, @staging)]
  (_, production) =
    @production.settings.get(key) else return [blame_for_lack(key, @staging, @production)]
  if staging == production {
    [staging]
  } else {
    [staging, production].filter(place => place.layer is not :base)
  }
}

// Each cause is the line or two that make one heading.
fn Model.causes(self, key: Key) -> List<List<Place>> {
  if @verdict(key) is :unresolved and @follows(key) { return [@incomplete(key)] }
  if not @is_same_in_text(key) {
    inherited = @inputs(key).flat_map(input => @causes(input))
    return if @is_inherited(key) { inherited } else { inherited + [@own_lines(key)] }
  }

  sources = @sources(key).filter(source => @is_set(source))
  if not @is_one_formula(key) or sources.is_empty() { return [@own_lines(key)] }
  inherited = sources.flat_map(source => @causes(source))
  copied = inherited.filter(cause => cause.any(place => place.layer is not :base))
  if copied.is_empty() { inherited } else { copied }
}

fn Stack.shown(self, key: Key) -> Text { "\"{(@value(key) else return "not set").text()}\"" }

fn Stack.origin(self, key: Key) -> Text {
  if @settings.get(key) is some((_, place)) { return " ({place.label()})" }
  " (removed by {(@removals.get(key) else return "").label()})"
}

fn Model.built_from(self, key: Key) -> Text {
  "built from {@inputs(key).map(input => input.path).join(", ")}"
}

fn Model.surprise(self, key: Key) -> Text {
  var text = key.path.text()
  if @is_same(key) {
    text.add(", the same in both")
  } else if not @inputs(key).is_empty() {
    text.add(", {@built_from(key)}")
  }

  text.add(" | staging     {@staging.shown(key)}{@staging.origin(key)}")
  text.add(" | production  {@production.shown(key)}{@production.origin(key)}")
  for index, rule in @rules {
    if @holds(rule, key) == false { text.add(" | breaks      {rule.text()} (rules:{index + 1})") }
  }

  text
}

fn Model.items(self, key: Key) -> List<Text> {
  verdict = @verdict(key)
  if verdict is :same { return [] }
  if verdict is :expected {
    rule = @rules.find_where(rule => @holds(rule, key) == true)
    reason = rule.map(index => "rules:{index + 1}") else @built_from(key)
    return [
      "{verdict.title} | {key.path}: {@staging.shown(key)} -> {@production.shown(key)} ({reason})",
    ]
  }

  causes = if verdict is :unresolved { [@incomplete(key)] } else { Set.of(@causes(key)).keys() }
  causes.map(cause => {
    "{verdict.title} | {cause.map(place => place.label()).join(" and ")} | {@surprise(key)}"
  })
}

// An item is one entry of the report, with the headings above it. They're sorted.
pub data Outcome { items: List<Text>, summary: Text, exit_code: Int }

pub fn predict(world: World) -> Outcome {
  model = Model {
    rules: world.rules,
    staging: stacked(world, :staging),
    production: stacked(world, :production),
  }

  keys = Key.all.filter(key => model.is_set(key))
  var items = keys.flat_map(key => model.items(key)), counts = List<Text>(), unmet = 0
  for index, rule in world.rules {
    if rule.covers.any(key => keys.has(key)) { continue }
    items.push("Rules that match no setting | {rule.text()} (rules:{index + 1})")
    if rule.kind is :must_differ | :same | :triple | :replace { unmet += 1 }
  }

  verdicts = keys.map(key => model.verdict(key))
  for verdict in Verdict.all {
    count = verdicts.count(each => each == verdict)
    if count > 0 or verdict is :drifted { counts.push("{count} {verdict.name}") }
  }

  if unmet > 0 {
    counts.push("{unmet.with_noun("rule")} with nothing to check")
  }

  is_clean = unmet == 0 and verdicts.all(verdict => verdict is :same | :expected)
  Outcome {
    items: items.sorted(),
    summary: counts.join(", "),
    exit_code: if is_clean { 0 } else { 1 },
  }
}

fn has_fallback(world: World, key: Key) -> Bool {
  world.files.flat_map(file => file).any(line => {
    line is :set(_, :references(all))
      and all.any(reference => reference.target == key and reference.fallback is not none)
  })
}

// Returns whether a `secret` rule for the key would find anything to hide.
pub fn has_text(world: World, key: Key) -> Bool {
  has_fallback(world, key)
    or world.files.any(file => file.any(line => line is :set(own, _) and own == key))
}

// Returns the keys that stay marked, given those that the `secret` rules with a wildcard cover,
// those that the other `secret` rules cover, and those that each `not-secret` rule names.
pub fn marked(world: World, wide: [Key], exact: [Key], freed: [List<Key>]) -> List<Key> {
  stacks = [stacked(world, :staging), stacked(world, :production)]
  in_use = freed.filter(keys => {
    keys.any(key => has_fallback(world, key) or stacks.any(stack => stack.settings.has(key)))
  })

  Key.all.filter(key => exact.has(key) or (wide.has(key) and not in_use.any(keys => keys.has(key))))
}

// Reads a real report into the same form.
pub fn observed(report: Str, exit_code: Int) -> Outcome {
  var items = List<Text>(), title = "", heading = ""
  for line in report.lines() {
    content = line.trim_start()
    match line.size - content.size {
      0 => title = content
      2 if title is "Expected differences" | "Rules that match no setting" =>
        items.push("{title} | {content}")
      2 => heading = content
      4 => items.push("{title} | {heading} | {content}")
      else => items[items.size - 1].add(" | {content}")
    }
  }

  Outcome { items: items.sorted(), summary: title, exit_code }
}

// A generator that had drifted away from some case would leave it untested, with nothing to show
// it.
test "the worlds reach each kind of finding" {
  var rng = random.new(1)
  outcomes = List.filled_by(1000, _ => predict(worlds.draw(edit rng)))
  items = outcomes.flat_map(outcome => outcome.items)
  expect outcomes.count(outcome => outcome.exit_code == 0) >= 10
  for phrase in [
    "(built from",
    ", built from",
    "removed by",
    "the same in both",
    " and production.yaml",
    "Unresolved",
    "match no setting",
    "breaks      must-differ",
    "breaks      same",
    "breaks      scale",
    "breaks      replace",
    "breaks      only-in-staging",
    "breaks      only-in-production",
  ] {
    expect (phrase, items.count(item => item.contains(phrase)) >= 5) == (phrase, true)
  }
}
