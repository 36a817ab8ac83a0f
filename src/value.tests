import random { Rng }

fn quoted(text: Str) -> Value { Value(text, is_quoted: true) }
fn joined(parts: [Str]) -> Value { join(parts.map(part => Value(part))) }

test "equal durations and sizes are the same, with or without quotes" {
  expect Value("30s").is_same(quoted("30000ms"))
  expect quoted("1GiB").is_same(quoted("1024Mi"))
  expect not Value("30s").is_same(Value("30"))
}

test "numbers and flags are compared by meaning unless they're quoted" {
  expect Value("0.50").is_same(Value("0.5"))
  expect Value("TRUE").is_same(Value("on"))
  expect not Value("yes").is_same(Value("off"))
  expect Value("8080").is_same(quoted("8080"))
  expect not quoted("1.10").is_same(Value("1.1"))
  expect not quoted("no").is_same(quoted("false"))
}

test "inside a text, durations keep their meaning and numbers keep their spelling" {
  expect joined(["?wait=", "30s"]).is_same(joined(["?", "wait=", "0.5m"]))
  expect joined(["?wait=", "30s"]).is_same(Value("?wait=30s"))
  expect not joined(["?wait=", "30s"]).is_same(joined(["?wait=", "31s"]))
  expect not joined(["app:", "1.10"]).is_same(joined(["app:", "1.1"]))
  expect not joined(["1", ".", "10"]).is_same(each(joined(["1", ".", "1"]), Value("1.1")))
}

test "a text with a duration in it is told apart by the rest" {
  wait = joined(["?a=", "30s", "&b"])
  expect not wait.is_same(
    joined(each(["?c=", "30s", "&b"], ["?a=", "30s", "&c"], ["?a=", "&b", "30s"]))
  )
  expect not wait.is_same(joined(["?a=", "30s"])) and not wait.is_same(Value("30s"))
}

test "a duration that one side spells out doesn't keep another from being the same" {
  expect joined(["?a=60s&b=", "1m"]).is_same(joined(["?a=", "60s", "&b=", "60s"]))
  expect not joined(["?a=61s&b=", "1m"]).is_same(joined(["?a=", "60s", "&b=", "60s"]))
}

// A word in a text, which either a reference put there or the text spells out.
table Word | spelling: Str | seconds: Int? {
  minute   | "1m"          | 60
  sixty    | "60s"         | 60
  longer   | "61s"         | 61
  name     | "é"           | none
}

data Use { word: Word, is_referred_to: Bool }

fn built_from(uses: [Use]) -> Value {
  join(uses.map(each => {
    if each.is_referred_to {
      joined(["/", each.word.spelling])
    } else {
      Value("/{each.word.spelling}")
    }
  }))
}

fn is_alike(a: Use, b: Use) -> Bool {
  a.word == b.word or (a.is_referred_to and b.is_referred_to and a.word.seconds == b.word.seconds)
}

test "texts are the same exactly when each of their words is" {
  uses =
    Word.all.flat_map(word => [true, false].map(is_referred_to => Use { word, is_referred_to }))
  texts = uses.flat_map(first => uses.map(second => [first, second]))
  for a in texts {
    for b in texts {
      expect (a, b, built_from(a).is_same(built_from(b)))
        == (a, b, is_alike(a[0], b[0]) and is_alike(a[1], b[1]))
    }
  }
}

test "parts can make up a duration" { expect joined(["120", "s"]).is_same(Value("2m")) }

test "the order of a comparison doesn't matter" (a: Text, b: Text, is_quoted: Bool) {
  expect Value(a, is_quoted).is_same(Value(b)) == Value(b).is_same(Value(a, is_quoted))
}

// Some are built from parts, so that they hold durations or only spell them out.
fn drawn_values(edit rng: Rng) -> List<Value> {
  words = ["1m", "60s", "2m", "1", "1.0", "yes", "ON", "a"]
  pieces = ["/1m", "/60s", "1m", "60s", "2m"]
  List.filled_by(rng.below(12), _ => {
    if rng.below(2) == 0 {
      return Value(words[rng.below(words.size)], rng.below(4) == 0)
    }

    parts = List.filled_by(1 + rng.below(3), _ => pieces[rng.below(pieces.size)])
    join(parts.flat_map(part => if part.starts_with("/") {
      [Value(part)]
    } else {
      [Value("/"), Value(part)]
    }))
  })
}

fn are_alike(a: Value, b: Value, likeness: Likeness) -> Bool {
  if likeness is :same { a.is_same(b) } else { a.is_same_in_text(b) }
}

test "partners are the same, none is taken twice, and no two that are left over are the same" (
  seed: u64,
  likeness: Likeness,
) {
  var rng = random.new(seed)
  for _ in 0..20 {
    staging = drawn_values(edit rng)
    production = drawn_values(edit rng)
    found = partners(staging, production, likeness)
    taken = found.filter_map(partner => partner)
    expect Set.of(taken).size == taken.size
    for at, ours in staging {
      if found[at] is some(partner) { expect are_alike(ours, production[partner], likeness) }
      for other, theirs in production {
        if found[at] is none and not taken.has(other) {
          expect not are_alike(ours, theirs, likeness)
        }
      }

      // As many pair with an identical text as could.
      copies = min(
        staging.count(each => each.text == ours.text),
        production.count(each => each.text == ours.text),
      )
      rank = staging[..at].count(each => each.text == ours.text)
      expect (found[at].map(partner => production[partner].text == ours.text) == true)
        == (rank < copies)
    }
  }
}

fn without_repeats(values: [Value]) -> List<Value> {
  var kept = List<Value>()
  for each in values {
    if not kept.any(earlier => earlier.is_same(each)) { kept.push(each) }
  }

  kept
}

test "the order of the lists doesn't change which values pair" (seed: u64) {
  var rng = random.new(seed)
  for _ in 0..20 {
    var staging = without_repeats(drawn_values(edit rng))
    var production = without_repeats(drawn_values(edit rng))
    var outcomes = Set<List<Text>>()
    for _ in 0..4 {
      rng.shuffle(edit staging)
      rng.shuffle(edit production)
      found = partners(staging, production, :same)
      pairs = List.filled_by(staging.size, at => {
        "{staging[at].text} {found[at].map(partner => copy production[partner].text) else "-"}"
      })

      outcomes.add(pairs.sorted())
    }

    expect outcomes.size == 1
  }
}
