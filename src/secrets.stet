// Works out which values are secret.
import graph { Graph }
import ./expectations { Rule }
import ./pairing { PairId, Pairing }
import ./redact { Redactor }
import ./side { Side }
import ./source

// A reference copies its target's text, so hiding the text hides it in all that's built from it.
pub type Secrets { is_secret: List<Bool>, pub readonly redactor: Redactor }

pub fn Secrets.has(self, pair: PairId) -> Bool { @is_secret[pair] }

// A tag in one environment marks the setting in both, and all that's inside it.
// Fails if a rule names a setting that doesn't exist, since a misspelling would print the secret.
fn marked(pairing: Pairing, rules: [Rule]) -> List<Bool> {
  marks = rules.filter(rule => rule.expectation is :secret)
  names = List.filled_by(pairing.pairs.size, pair => pairing.names(pair))
  var is_marked = List<Bool>(), is_used = List.filled(marks.size, false)
  for pair in 0..pairing.pairs.size {
    steps: List<read List<Text>> = pairing.lineage(pair).map(each => names[each])
    var is_covered = Side.all.any(side => pairing.setting(pair, side)?.is_tagged_secret == true)
      or (pairing.pairs[pair].parent is some(parent) and is_marked[parent])
    for index, rule in marks {
      if rule.pattern.covers_any(steps) {
        is_used[index] = true
        is_covered = true
      }
    }

    is_marked.push(is_covered)
  }

  for index, rule in marks {
    if not is_used[index] and not rule.pattern.has_wildcard() {
      message = "this secret names no setting, so nothing is printed in case it's misspelled"
      fail source.Problem { line: rule.line, message }
    }
  }

  is_marked
}

// Links each pair to those that it refers to, or could have, in either environment. A repeated
// key's values are the entries of a list, so a list is linked to its entries that have no names.
fn references(pairing: Pairing) -> Graph {
  var edges = List<(Int, Int)>()
  for side in Side.all {
    for pair in 0..pairing.pairs.size {
      is_unnamed = pairing.setting(pair, side)?.is_keyed_by_position() == true
      if is_unnamed and pairing.pairs[pair].parent is some(list) { edges.push((list, pair)) }
      resolved = pairing.resolved(pair, side) else continue
      for _, id in resolved.uses { edges.push((pair, pairing.pair_of(side, id))) }
    }

    for alternative in pairing.sides.on(side).alternatives {
      pair = pairing.pair_of(side, alternative.setting)
      for id in alternative.uses { edges.push((pair, pairing.pair_of(side, id))) }
    }
  }

  Graph.from_edges(pairing.pairs.size, edges) else panic("each setting is in a pair")
}

// Returns each text that a secret setting has, used to have, or is given by a fallback. Each counts
// as it's written too, since that's how an unresolved reference or an entry's name may be printed.
fn secret_texts(pairing: Pairing, is_secret: [Bool], side: Side) -> List<Text> {
  var texts = List<Text>()
  for pair in 0..pairing.pairs.size {
    if is_secret[pair] and pairing.resolved(pair, side) is some(resolved) {
      texts += [resolved.value.text, resolved.written]
    }
  }

  for alternative in pairing.sides.on(side).alternatives {
    if is_secret[pairing.pair_of(side, alternative.setting)] {
      texts += [alternative.text, alternative.written]
    }
  }

  texts
}

// What a secret is built from is secret too, or its parts would give it away.
pub fn find(pairing: Pairing, rules: [Rule]) -> Secrets {
  is_secret = references(pairing).descendants(marked(pairing, rules))
  texts = Side.all.flat_map(side => secret_texts(pairing, is_secret, side))
  Secrets { is_secret, redactor: Redactor(texts) }
}
