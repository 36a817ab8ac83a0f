// A list is the same list whether it's written with dashes, or a key at a time in any order.
import random { Rng }
import ./comparison
import ./path
import ./stacks

// An entry is a value, a section or a section with a name. Each holds v0, v1 and so on.
type Entry = value | unnamed | named

fn drawn(edit rng: Rng) -> List<Entry> {
  List.filled_by(1 + rng.below(12), _ => Entry.all[rng.below(Entry.all.size)])
}

fn with_dashes(entries: [Entry]) -> Text {
  var text = "s:"
  for at, entry in entries {
    text.add(match entry {
      :value => ";- v{at}"
      :unnamed => ";- v: v{at}"
      :named => ";- name: n{at};  v: v{at}"
    })
  }

  text
}

fn key_of(entry: Entry, at: Int) -> Text {
  if entry is :value { "s[{at}]" } else { "s[{at}].v" }
}

fn with_keys(entries: [Entry], edit rng: Rng) -> Text {
  var lines = List<Text>()
  for at, entry in entries {
    lines.push("{key_of(entry, at)}: v{at}")
    if entry is :named { lines.push("s[{at}].name: n{at}") }
  }

  rng.shuffle(edit lines)
  lines.join(";")
}

// Lists each setting that differs, as staging's value and production's.
fn differences(base: Str, staging: Str, production: Str) -> List<Text> {
  run = stacks.of_yaml(base, staging, production)
  surprises = run.compared().findings.filter(found => found.verdict.is_surprise)
  surprises.map(found => {
    values = comparison.values_of(run.pairing, found.pair)
    "{values.staging?.text else "-"}/{values.production?.text else "-"}"
  })
}

test "a list has the same entries however it's written" (seed: u64) {
  var rng = random.new(seed)
  entries = drawn(edit rng)
  keys = with_keys(entries, edit rng)
  expect (differences("", with_dashes(entries), keys), keys) == ([], keys)
}

test "a position names the entry that's there, in a reference or an override" (seed: u64) {
  var rng = random.new(seed)
  entries = drawn(edit rng)
  at = rng.below(entries.size)
  key = key_of(entries[at], at)
  for list in [with_dashes(entries), with_keys(entries, edit rng)] {
    expect (differences(list, "x: $\{{key}}", "x: other"), list) == (["v{at}/other"], list)
    expect (differences(list, "", "{key}: other"), list) == (["v{at}/other"], list)
  }
}

test "repeats of a name are in the order of their positions, and not of their keys" {
  keys = "s[1].name: a;s[1].v: 2;s[0].name: a;s[0].v: 1"
  expect differences("", `s: [{name: a, v: 1}, {name: a, v: 2}]`, keys) == []
}

test "an entry whose name is a number isn't paired with the one at that position" {
  expect differences("", `s: [{name: 0, v: 1}, {v: 2}]`, `s: [{v: 2}, {name: 0, v: 1}]`) == []
}

test "all that goes with a list is blamed on the line that removed it" (seed: u64) {
  var rng = random.new(seed)
  entries = drawn(edit rng)
  for list in [with_dashes(entries), with_keys(entries, edit rng)] {
    for removal in ["s: null", "s: []", "s: off", "s: \{other: 1}"] {
      findings = stacks.of_yaml(list, "", removal).compared().findings
      blamed = findings.flat_map(found => found.causes).flat_map(cause => cause.lines)
      expect (Set.of(blamed.map(line => line.label())).keys(), list) == (["production:1"], list)
    }
  }
}

test "a name finds its entry, in a reference, an override or a later list" (seed: u64) {
  var rng = random.new(seed)
  entries = List.filled(1 + rng.below(12), Entry.named)
  at = rng.below(entries.size)
  sections = List.filled_by(entries.size, n => "s[{n}]: \{v: v{n}, name: n{n}}").join(";")
  for list in [with_dashes(entries), with_keys(entries, edit rng), sections] {
    for (staging, production) in [
      ("x: $\{s[n{at}].v}", "x: other".text()),
      ("", "s[n{at}].v: other"),
      ("", "s:;- name: n{at};  v: other"),
    ] {
      expect (differences(list, staging, production), list) == (["v{at}/other"], list)
    }
  }
}

test "a later list replaces one that has an entry with no name" (seed: u64) {
  var rng = random.new(seed)
  entries = drawn(edit rng) + [Entry.unnamed]
  later = "s:;- name: other"
  for list in [with_dashes(entries), with_keys(entries, edit rng)] {
    expect (differences(list, "s: []", later), list) == (["-/other"], list)
  }
}

test "names that are numbers don't get in the way of positions" {
  keys = "s[0].name: 1;s[0].v: a;s[1].name: 2;s[1].v: b"
  expect differences("", `s: [{name: 1, v: a}, {name: 2, v: b}]`, keys) == []
}

test "different keys in brackets are different settings, in any order or file" (seed: u64) {
  var rng = random.new(seed)
  var keys = ["0", "1", "2", "404", "405", "01", "+1", "-0", "-1", "a", "b.c"].map(n => "m[{n}]")
  rng.shuffle(edit keys)
  keys.truncate(1 + rng.below(keys.size))
  lines = keys.map(key => "{key}: {key}")
  split = rng.below(keys.size)
  run = stacks.of_yaml(lines[..split].join(";"), lines[split..].join(";"), "")
  pairing = run.pairing
  found = run.compared().findings.map(finding => {
    "{path.format(pairing.steps(finding.pair))}: {pairing.resolved(finding.pair, :staging)?.written else "-"}"
  })

  expect (found.sorted(), lines) == (lines.sorted(), lines)
}

test "an entry that a key added by name pairs by its resolved name, and a dash gives it a position" {
  expect differences("", "s[a].name: b", "s:;- name: b") == []
  expect differences("s[b].v: 1", `s: [{name: a}, {name: b}];x: ${s[1].v}`, "x: 1")
    == ["a/-", "b/-"]
}
