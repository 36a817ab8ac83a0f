// Works out which values are secret. Tags and `secret` rules mark settings, the marked ones that
// `not-secret` doesn't free are chosen, and all that's chosen or that it's built from is secret.
import graph { Graph }
import ./candidate { Candidate }
import ./comments
import ./document { Scalar }
import ./exemptions { Exemptions }
import ./expectations { Rule }
import ./pairing { PairId, Pairing }
import ./redact { Redactor }
import ./secret_rules { Mark, SecretRules, Usage }
import ./side { Both, Side, both }

// A reference copies its target's text, so hiding the text hides it in all that's built from it.
pub type Secrets {
  is_secret: List<Bool>,
  pub readonly redactor: Redactor,
  // The `secret` rules that find anything to hide, and the `not-secret` rules that count. Either
  // may name something that's never compared, such as a fallback.
  pub readonly rules_in_use: Set<Rule>,
}

pub fn Secrets.has(self, pair: PairId) -> Bool { @is_secret[pair] }

spec fn is_tagged(pairing: Pairing, pair: PairId) -> Bool {
  pairing.setting(pair, :staging)?.is_tagged_secret == true
    or pairing.setting(pair, :production)?.is_tagged_secret == true
}

// Returns whether each pair has a value, an earlier one or a fallback.
fn have_text(pairing: Pairing) -> List<Bool> {
  var has_text = List.filled_by(pairing.pairs.size, pair => pairing.has_value(pair))
  for side in Side.all {
    for each in pairing.sides.on(side).alternatives {
      has_text[pairing.pair_of(side, each.setting)] = true
    }
  }

  has_text
}

// Returns each pair's mark. A tag or a rule marks a setting in both environments, and all that's
// inside it.
fn mark_settings(pairing: Pairing, rules: SecretRules, edit usage: Usage) -> List<Mark> {
  claim result.size == pairing.pairs.size and every pair in 0..pairing.pairs.size {
    if is_tagged(pairing, pair) { result[pair] is :firm }
  }

  has_text = have_text(pairing)
  var marks = List<Mark>()
  for pair in 0..pairing.pairs.size {
    cover = rules.on_setting(pair)
    usage.note(cover, has_text[pair])
    var mark = cover.mark
    if pairing.pairs[pair].parent is some(parent) { mark = mark.join(marks[parent]) }
    if Side.all.any(side => pairing.setting(pair, side)?.is_tagged_secret == true) { mark = :firm }
    marks.push(mark)
  }

  marks
}

// An earlier value or a fallback has its setting's mark. But a former entry only has the mark of
// the entry in its position if that one is chosen, and otherwise has its list's.
fn inherited_mark(candidate: Candidate, marks: [Mark], is_pair_chosen: Bool) -> Mark {
  if candidate.as_former_entry() is some(entry) and not is_pair_chosen {
    marks[entry.list]
  } else {
    marks[candidate.pair]
  }
}

fn is_chosen(candidate: Candidate, mark: Mark, exemptions: Exemptions) -> Bool {
  match mark {
    :unmarked => false
    :wide => not exemptions.frees(candidate)
    :firm => true
  }
}

// Whether each pair is chosen, and each of an environment's earlier values and fallbacks.
data Chosen { settings: List<Bool>, alternatives: Both<List<Bool>>, rules_in_use: Set<Rule> }

// Fails if a `secret` rule seems to be misspelled.
fn choose(pairing: Pairing, rules: [Rule]) -> Chosen {
  claim if succeeds {
    result.settings.size == pairing.pairs.size and every pair in 0..pairing.pairs.size {
      if is_tagged(pairing, pair) { result.settings[pair] }
    }
  }

  secret = SecretRules(pairing, rules)
  exemptions = Exemptions(pairing, rules)
  var usage = Usage(secret)
  marks = mark_settings(pairing, secret, edit usage)
  settings =
    List.filled_by(marks.size, pair => is_chosen(Candidate { pair }, marks[pair], exemptions))
  alternatives = both(side => pairing.sides.on(side).alternatives.map(alternative => {
    each = candidate.of_alternative(pairing, side, alternative)
    cover = secret.on_alternative(each)
    usage.note(cover, has_text: true)
    is_chosen(each, cover.mark.join(inherited_mark(each, marks, settings[each.pair])), exemptions)
  }))

  usage.check_spelling()
  Chosen { settings, alternatives, rules_in_use: Set.of(usage.rules_in_use() + exemptions.rules) }
}

// Links each pair to those that it refers to, or could have, in either environment. A repeated
// key's values are the entries of a list, so a list is linked to its entries that have no names,
// and to its assignments.
fn references(pairing: Pairing) -> Graph {
  var edges = List<(Int, Int)>()
  for side in Side.all {
    for pair in 0..pairing.pairs.size {
      is_unnamed = pairing.setting(pair, side)?.is_keyed_by_position() == true
      if pairing.pairs[pair].parent is some(list)
          and (is_unnamed or pairing.setting(list, side)?.shape is some(:assigned)) {
        edges.push((list, pair))
      }

      resolved = pairing.resolved(pair, side) else continue
      for _, id in resolved.uses { edges.push((pair, pairing.pair_of(side, id))) }
    }

    for alternative in pairing.sides.on(side).alternatives {
      pair = pairing.pair_of(side, alternative.setting)
      for id in alternative.uses { edges.push((pair, pairing.pair_of(side, id))) }
    }
  }

  Graph.from_edges(pairing.pairs.size, edges) else panic("each setting is in a pair")
}

// Returns whether each pair is a source: one that something chosen is built from, at any remove. No
// `not-secret` rule reaches a source.
fn sources(pairing: Pairing, chosen: Chosen) -> List<Bool> {
  var is_referred_to = List.filled(pairing.pairs.size, false)
  for side in Side.all {
    for pair in 0..pairing.pairs.size {
      if chosen.settings[pair] and pairing.resolved(pair, side) is some(resolved) {
        for _, id in resolved.uses { is_referred_to[pairing.pair_of(side, id)] = true }
      }
    }

    for at, alternative in pairing.sides.on(side).alternatives {
      if chosen.alternatives.on(side)[at] {
        for id in alternative.uses { is_referred_to[pairing.pair_of(side, id)] = true }
      }
    }
  }

  references(pairing).descendants(is_referred_to)
}

// Returns a setting's value as it's written, and its text once it's resolved.
fn current_value(pairing: Pairing, pair: PairId, side: Side) -> (read Scalar, Str)? {
  written = try (try pairing.setting(pair, side)).written
  (written.scalar, (try pairing.resolved(pair, side)).value.text)
}

// A text counts as it's written too, since an unresolved reference or a name may be printed that
// way.
fn readings(written: Scalar, resolved: Str) -> List<Text> {
  comments.readings(written, resolved) + comments.readings(written, written.text)
}

// Returns the texts of all that's chosen, and of each source, with its earlier values and
// fallbacks.
fn secret_texts(pairing: Pairing, chosen: Chosen, is_source: [Bool], side: Side) -> List<Text> {
  var texts = List<Text>()
  for pair in 0..pairing.pairs.size {
    if not (chosen.settings[pair] or is_source[pair]) { continue }
    if current_value(pairing, pair, side) is some((written, text)) {
      texts += readings(written, text)
    }
  }

  for at, alternative in pairing.sides.on(side).alternatives {
    if chosen.alternatives.on(side)[at] or is_source[pairing.pair_of(side, alternative.setting)] {
      texts += readings(alternative.written, alternative.text)
    }
  }

  texts
}

// Returns the value of each assignment whose whole `NAME=value` is one of these. The report would
// print the two halves apart, where the redactor couldn't find them.
fn split_secrets(pairing: Pairing, texts: [Text], side: Side) -> List<Text> {
  secret = Set.of(texts.map(text => text.trim().text()))
  var values = List<Text>()
  for pair in 0..pairing.pairs.size {
    for scalar in (pairing.setting(pair, side) else continue).split_values() {
      name = (scalar.origin else continue).name
      written = comments.readings(scalar, scalar.text)
      if not written.any(text => secret.has("{name}={text}".trim())) { continue }
      values += written
      if current_value(pairing, pair, side) is some((own, text)) and own.text == scalar.text {
        values += comments.readings(own, text)
      }
    }
  }

  values
}

// What a secret is built from is secret too, or its parts would give it away.
pub fn find(pairing: Pairing, rules: [Rule]) -> Secrets {
  // No rule can free a setting that has the tag `!secret`.
  claim if succeeds {
    every pair in 0..pairing.pairs.size {
      if is_tagged(pairing, pair) { result.is_secret[pair] }
    }
  }

  chosen = choose(pairing, rules)
  is_source = sources(pairing, chosen)
  is_secret = List.filled_by(pairing.pairs.size, pair => chosen.settings[pair] or is_source[pair])
  texts = Side.all.flat_map(side => secret_texts(pairing, chosen, is_source, side))
  halves = Side.all.flat_map(side => split_secrets(pairing, texts, side))
  Secrets { is_secret, redactor: Redactor(texts + halves), rules_in_use: chosen.rules_in_use }
}
