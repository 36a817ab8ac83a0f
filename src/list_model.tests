// Checks how `unordered` and `pair-by` pair entries against a plain model, which is written from
// README.md and NOTES.md, compares every two entries and calls none of the program's code.
import random { Rng }
import ./comparison
import ./side { Both, Side, both }
import ./stacks

// `env` is stg in staging and prod in production.
const words: List<Text> = [
  "1m",
  "60s",
  "2",
  "2.0",
  "0",
  "1",
  "yes",
  "on",
  "a",
  "stg-a",
  "prod-a",
  "stg-b",
  "prod-b",
  `${env}-a`,
  `${env}-c`,
]

fn resolved(word: Str, side: Side) -> Text {
  word.replace(`${env}`, if side is :staging { "stg" } else { "prod" })
}

fn meaning(text: Str) -> Str {
  match text {
    "60s" => "1m"
    "2.0" => "2"
    "on" => "yes"
    else => text
  }
}

type Format = yaml | ini | properties

// Under pair-by, each word is the `id` of an entry.
data World { lists: Both<List<Text>>, formats: Both<Format>, has_ids: Bool, has_replace: Bool }

fn draw(edit rng: Rng) -> World {
  has_ids = rng.below(2) == 0
  World {
    lists: both(_ => List.filled_by(1 + rng.below(7), _ => copy words[rng.below(words.size)])),
    formats: both(_ => Format.all[rng.below(Format.all.size)]),
    has_ids,
    has_replace: rng.below(2) == 0,
  }
}

fn World.file(self, side: Side) -> Text {
  format = @formats.on(side)
  env = resolved(`${env}`, side)
  var text = if format is :yaml { "env: {env}\ns:" } else { "env={env}" }
  for at, word in @lists.on(side) {
    text.add(match format {
      :yaml => if @has_ids { "\n- id: {word}" } else { "\n- {word}" }
      _ if @has_ids => "\ns[{at}].id={word}"
      :ini => "\ns={word}"
      :properties => "\ns[{at}]={word}"
    })
  }

  text
}

// Returns each entry as its name, its two values and its verdict, sorted.
fn World.observed(self) -> List<Text> {
  list_rule = if @has_ids { "pair-by s id" } else { "unordered s" }
  replace_rule = if @has_replace { "replace s stg prod" } else { "" }
  files: Both<List<stacks.File>> =
    both(side => [stacks.file("{side.name}.{@formats.on(side).name}", @file(side))])
  run = stacks.of_files(files, "must-differ env;{list_rule};{replace_rule}")
  items = run.compared().findings.filter_map(found => {
    name = copy (try run.pairing.steps(found.pair).get(1)).name
    values = comparison.values_of(run.pairing, found.pair)
    "{name} {values.staging?.text else "-"} {values.production?.text else "-"} {found.verdict.name}"
  })

  items.sorted()
}

// Returns the text with the number of its repeat.
fn numbered(text: Str, earlier: [Text]) -> Text {
  repeats = earlier.count(each => each == text)
  if repeats == 0 { text } else { "{text}#{repeats + 1}" }
}

// The ways to pair, in the order that they're tried.
type Way = identical | same | references | replaced

fn World.predicted(self) -> List<Text> {
  texts = both(side => @lists.on(side).map(word => resolved(word, side)))
  name = both(side => {
    List.filled_by(texts.on(side).size, at => numbered(texts.on(side)[at], texts.on(side)[..at]))
  })

  var items = List<Text>(), ours = Set<Int>(), theirs = Set<Int>(), by_references = List<Text>()
  for way in Way.all {
    for a, from in texts.staging {
      for b, to in texts.production {
        word = @lists.staging[a]
        is_replaced = from.contains("stg") and from.replace("stg", "prod") == to
        is_match = match way {
          :identical => from == to
          :same => not @has_ids and meaning(from) == meaning(to)
          :references => word.contains(`${`) and word == @lists.production[b]
          :replaced => @has_replace and is_replaced
        }

        if not is_match or ours.has(a) or theirs.has(b) { continue }
        ours.add(a)
        theirs.add(b)
        label = if way is :references { numbered(word, by_references) } else { name.staging[a] }
        if way is :references { by_references.push(word) }
        verdict = if way is :references | :replaced {
          "expected"
        } else if @has_replace and from.contains("stg") {
          "broken"
        } else {
          "same"
        }

        items.push("{label} {from} {to} {verdict}")
      }
    }
  }

  for a, text in texts.staging {
    if not ours.has(a) { items.push("{name.staging[a]} {text} - drift") }
  }

  for b, text in texts.production {
    if not theirs.has(b) { items.push("{name.production[b]} - {text} drift") }
  }

  items.sorted()
}

test "entries pair as the model's do" (seed: u64) {
  var rng = random.new(seed)
  for _ in 0..20 {
    world = draw(edit rng)
    expect (world.observed(), world) == (world.predicted(), world)
  }
}

// This and the next test don't depend on the model's idea of the rules.
test "each entry is compared exactly once" (seed: u64) {
  var rng = random.new(seed)
  for _ in 0..20 {
    world = draw(edit rng)
    items = world.observed()
    for at, side in Side.all {
      seen = items.map(item => item.words().list()[at + 1].text()).filter(text => text != "-")
      written = world.lists.on(side).map(word => resolved(word, side))
      expect (seen.sorted(), world) == (written.sorted(), world)
    }
  }
}

fn without_repeats(list: [Text], side: Side) -> List<Text> {
  groups = list.group_by(word => meaning(resolved(word, side)).text())
  groups.map((_, group) => copy group[0])
}

test "neither the order of the entries nor their format changes a verdict" (seed: u64) {
  var rng = random.new(seed)
  for _ in 0..10 {
    drawn = draw(edit rng)
    world = World { ..drawn, lists: both(side => without_repeats(drawn.lists.on(side), side)) }
    var shuffled = World { ..world, formats: draw(edit rng).formats }
    rng.shuffle(edit shuffled.lists.staging)
    rng.shuffle(edit shuffled.lists.production)
    expect (shuffled.observed(), shuffled, world) == (world.observed(), shuffled, world)
  }
}
