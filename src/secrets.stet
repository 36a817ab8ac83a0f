// Works out which values are secret.
import graph { Graph }
import ./candidate { Candidate }
import ./comments
import ./exemptions { Exemptions }
import ./expectations { Rule }
import ./pairing { PairId, Pairing }
import ./path
import ./redact { Redactor }
import ./resolve { Alternative }
import ./side { Side }
import ./source

// A reference copies its target's text, so hiding the text hides it in all that's built from it.
pub type Secrets { is_secret: List<Bool>, at_work: Set<Rule>, pub readonly redactor: Redactor }

pub fn Secrets.has(self, pair: PairId) -> Bool { @is_secret[pair] }

// Returns whether it's a `secret` rule that finds anything to hide, or a `not-secret` rule that
// counts. Either may name something that's never compared, such as a fallback.
pub fn Secrets.depends_on(self, rule: Rule) -> Bool { @at_work.has(rule) }

// A mark is `wide` if only rules with a wildcard make it, and then `not-secret` can undo it.
type Mark = unmarked | wide | firm

fn Mark.join(self, other: Mark) -> Mark {
  if self is :firm or other is :unmarked { self } else { other }
}

fn Mark.hides(self, candidate: Candidate, exemptions: Exemptions) -> Bool {
  match self {
    :unmarked => false
    :wide => not exemptions.frees(candidate)
    :firm => true
  }
}

// The `secret` rules, and the mark that each makes. `names` has all that each pair's last step
// goes by, and `has_text` says whether it has a value, an earlier one or a fallback.
type Marker {
  pairing: read Pairing,
  rules: List<Rule>,
  marks: List<Mark>,
  is_used: List<Bool>,     // whether it names a setting, which may be unset
  is_at_work: List<Bool>,  // whether it finds some text
  names: List<List<Text>>,
  has_text: List<Bool>,
}

fn Marker.new(pairing: Pairing, rules: [Rule]) -> Marker {
  secret = rules.filter(rule => rule.expectation is :secret)
  var has_text = List.filled_by(pairing.pairs.size, pair => pairing.has_value(pair))
  for side in Side.all {
    for each in pairing.sides.on(side).alternatives {
      has_text[pairing.pair_of(side, each.setting)] = true
    }
  }

  Marker {
    pairing,
    marks: secret.map(rule => if rule.pattern.has_wildcard() { Mark.wide } else { :firm }),
    is_used: List.filled(secret.size, false),
    is_at_work: List.filled(secret.size, false),
    rules: secret,
    names: List.filled_by(pairing.pairs.size, pair => pairing.names(pair)),
    has_text,
  }
}

// Returns the mark of the rules that cover the pair, or a child of it with the names in `child`,
// which has some text.
fn Marker.by_path(edit self, pair: PairId, child: List<Text>? = none) -> Mark {
  var steps: List<read List<Text>> = @pairing.lineage(pair).map(each => @names[each])
  if child is some(names) { steps.push(names) }
  var mark = Mark.unmarked
  for index, rule in @rules {
    if rule.pattern.covers_any(steps) {
      @is_used[index] = true
      if child is not none or @has_text[pair] { @is_at_work[index] = true }
      mark = mark.join(@marks[index])
    }
  }

  mark
}

// An assignment is still found by the position that it had in any file's list.
fn Marker.by_position(edit self, pair: PairId) -> Mark {
  var mark = Mark.unmarked
  for side in Side.all {
    for scalar in (@pairing.setting(pair, side) else continue).split_values() {
      entry = scalar.origin else continue
      list = @pairing.lineage(pair).reversed().get(path.of_key(entry.name).size) else continue
      mark = mark.join(@by_path(list, ["{entry.position}"]))
    }
  }

  mark
}

// A text counts as it's written too, since an unresolved reference or a name may be printed that
// way.
fn readings(text: Str, written: Str, comment: Str?) -> List<Text> {
  comments.readings(text, comment) + comments.readings(written, comment)
}

// A source is a setting that something marked refers to, and no `not-secret` rule reaches it.
data Marks {
  of_pairs: List<Mark> = [],   // before `not-secret` has undone any
  is_marked: List<Bool> = [],  // and after
  is_source: List<Bool>,
  texts: List<Text> = [],  // the earlier values and fallbacks that are marked
  at_work: Set<Rule>,      // see `Secrets.depends_on`
}

// An earlier value or a fallback has its setting's mark. But a former entry only has the mark of
// the one in its position while that's hidden, and otherwise has its list's.
fn Marks.inherited_by(self, candidate: Candidate) -> Mark {
  if candidate.as_former_entry() is some(entry) and not @is_marked[candidate.pair] {
    @of_pairs[entry.list]
  } else {
    @of_pairs[candidate.pair]
  }
}

fn Marker.by_own_text(edit self, candidate: Candidate) -> Mark {
  entry = candidate.unordered else return :unmarked
  var names = copy entry.texts
  if entry.position is some(position) { names.push("{position}") }
  @by_path(entry.list, names)
}

fn Marker.mark_alternatives(edit self, side: Side, exempt: Exemptions, edit marks: Marks) {
  for earlier in @pairing.sides.on(side).alternatives {
    each = candidate.of_alternative(@pairing, side, earlier)
    if marks.inherited_by(each).join(@by_own_text(each)).hides(each, exempt) {
      marks.texts += readings(earlier.text, earlier.written, earlier.comment)
      for id in earlier.uses { marks.is_source[@pairing.pair_of(side, id)] = true }
    }
  }
}

fn Marks.add_sources(edit self, pairing: Pairing, pair: PairId) {
  for side in Side.all {
    resolved = pairing.resolved(pair, side) else continue
    for _, id in resolved.uses { @is_source[pairing.pair_of(side, id)] = true }
  }
}

spec fn is_tagged(pairing: Pairing, pair: PairId) -> Bool {
  pairing.setting(pair, :staging)?.is_tagged_secret == true
    or pairing.setting(pair, :production)?.is_tagged_secret == true
}

// A tag in one environment marks the setting in both, and all that's inside it.
// Fails if a rule names a setting that doesn't exist, since a misspelling would print the secret.
fn marked(pairing: Pairing, rules: [Rule]) -> Marks {
  claim if succeeds {
    result.is_marked.size == pairing.pairs.size and every pair in 0..pairing.pairs.size {
      if is_tagged(pairing, pair) { result.is_marked[pair] }
    }
  }

  exempt = Exemptions(pairing, rules)
  var marker = Marker(pairing, rules)
  var marks = Marks {
    is_source: List.filled(pairing.pairs.size, false),
    at_work: Set.of(exempt.rules),
  }

  for pair in 0..pairing.pairs.size {
    invariant marks.is_marked.size == pair
    invariant every seen in 0..pair {
      if is_tagged(pairing, seen) { marks.is_marked[seen] }
    }

    var mark = marker.by_path(pair).join(marker.by_position(pair))
    if pairing.pairs[pair].parent is some(parent) { mark = mark.join(marks.of_pairs[parent]) }
    if Side.all.any(side => pairing.setting(pair, side)?.is_tagged_secret == true) { mark = :firm }
    marks.of_pairs.push(mark)
    marks.is_marked.push(mark.hides(Candidate { pair }, exempt))
    if marks.is_marked[pair] { marks.add_sources(pairing, pair) }
  }

  for side in Side.all { marker.mark_alternatives(side, exempt, edit marks) }
  for index, rule in marker.rules {
    if marker.is_at_work[index] { marks.at_work.add(rule) }
    if not marker.is_used[index] and not rule.pattern.has_wildcard() {
      message = "this secret names no setting, so nothing is printed in case it's misspelled"
      fail source.Problem { line: rule.line, message }
    }
  }

  marks
}

// Links each pair to those that it refers to, or could have, in either environment. A repeated
// key's values are the entries of a list, so a list is linked to its entries that have no names,
// and to its assignments.
fn references(pairing: Pairing) -> Graph {
  var edges = List<(Int, Int)>()
  for side in Side.all {
    for pair in 0..pairing.pairs.size {
      is_unnamed = pairing.setting(pair, side)?.is_keyed_by_position() == true
      if pairing.pairs[pair].parent is some(list)
          and (is_unnamed or pairing.setting(list, side)?.shape is some(:assigned)) {
        edges.push((list, pair))
      }

      resolved = pairing.resolved(pair, side) else continue
      for _, id in resolved.uses { edges.push((pair, pairing.pair_of(side, id))) }
    }

    for alternative in pairing.sides.on(side).alternatives {
      pair = pairing.pair_of(side, alternative.setting)
      for id in alternative.uses { edges.push((pair, pairing.pair_of(side, id))) }
    }
  }

  Graph.from_edges(pairing.pairs.size, edges) else panic("each setting is in a pair")
}

// Returns each text that a secret has, and that a source used to have or is given by a fallback.
fn secret_texts(pairing: Pairing, is_secret: [Bool], is_source: [Bool], side: Side) -> List<Text> {
  var texts = List<Text>()
  for pair in 0..pairing.pairs.size {
    if is_secret[pair] and pairing.resolved(pair, side) is some(resolved) {
      texts += readings(resolved.value.text, resolved.written, resolved.comment)
    }
  }

  for alternative in pairing.sides.on(side).alternatives {
    if is_source[pairing.pair_of(side, alternative.setting)] {
      texts += readings(alternative.text, alternative.written, alternative.comment)
    }
  }

  texts
}

// Returns the value of each assignment whose whole `NAME=value` is one of these. The report would
// print the two halves apart, where the redactor couldn't find them.
fn split_secrets(pairing: Pairing, texts: [Text], side: Side) -> List<Text> {
  secret = Set.of(texts.map(text => text.trim().text()))
  var values = List<Text>()
  for pair in 0..pairing.pairs.size {
    for scalar in (pairing.setting(pair, side) else continue).split_values() {
      name = (scalar.origin else continue).name
      written = comments.readings(scalar.text, scalar.comment)
      if not written.any(text => secret.has("{name}={text}".trim())) { continue }
      values += written
      if pairing.resolved(pair, side) is some(own) and own.written == scalar.text {
        values += comments.readings(own.value.text, own.comment)
      }
    }
  }

  values
}

// What a secret is built from is secret too, or its parts would give it away.
pub fn find(pairing: Pairing, rules: [Rule]) -> Secrets {
  // No rule can free a setting that has the tag `!secret`.
  claim if succeeds {
    every pair in 0..pairing.pairs.size {
      if is_tagged(pairing, pair) { result.is_secret[pair] }
    }
  }

  marks = marked(pairing, rules)
  is_source = references(pairing).descendants(marks.is_source)
  is_secret = List.filled_by(pairing.pairs.size, pair => marks.is_marked[pair] or is_source[pair])
  texts = marks.texts + Side.all.flat_map(side => secret_texts(pairing, is_secret, is_source, side))
  halves = Side.all.flat_map(side => split_secrets(pairing, texts, side))
  Secrets { is_secret, at_work: marks.at_work, redactor: Redactor(texts + halves) }
}
