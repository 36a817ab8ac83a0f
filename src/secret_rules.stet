// Works out what the `secret` rules cover, and which of them find anything to hide.
import ./candidate { Candidate }
import ./expectations { Rule }
import ./pairing { PairId, Pairing }
import ./path
import ./side { Side }
import ./source

// A mark is `wide` if only rules with a wildcard make it, and then `not-secret` can undo it.
pub type Mark = unmarked | wide | firm

pub fn Mark.join(self, other: Mark) -> Mark {
  if self is :firm or other is :unmarked { self } else { other }
}

data SecretRule { rule: Rule, mark: Mark }

// `names` has all that each pair's last step goes by.
pub type SecretRules { pairing: read Pairing, rules: List<SecretRule>, names: List<List<Text>> }

// Keeps those of the team's rules that are `secret` ones.
pub fn SecretRules.new(pairing: Pairing, rules: [Rule]) -> SecretRules {
  from pairing

  kept = rules
    .filter(rule => rule.expectation is :secret)
    .map(rule => SecretRule { rule, mark: if rule.pattern.has_wildcard() { :wide } else { :firm } })

  names = List.filled_by(pairing.pairs.size, pair => pairing.names(pair))
  SecretRules { pairing, rules: kept, names }
}

// The rules that cover something, by their positions, and the mark that they make together.
pub type Cover { pub readonly mark: Mark = :unmarked, rules: List<Size> = [] }

fn Cover.join(take self, other: Cover) -> Cover {
  Cover { mark: @mark.join(other.mark), rules: @rules + other.rules }
}

// Returns the rules that cover the pair, or else a child of it that has the names in `child`.
fn SecretRules.by_path(self, pair: PairId, child: List<Text>? = none) -> Cover {
  var steps: List<read List<Text>> = @pairing.lineage(pair).map(each => @names[each])
  if child is some(names) { steps.push(names) }
  var cover = Cover {}
  for at, each in @rules {
    if each.rule.pattern.covers_any(steps) {
      cover.mark = cover.mark.join(each.mark)
      cover.rules.push(at)
    }
  }

  cover
}

// An assignment is also found by the position that it had in any file's list.
pub fn SecretRules.on_setting(self, pair: PairId) -> Cover {
  if @rules.is_empty() { return Cover {} }
  var cover = @by_path(pair)
  for side in Side.all {
    for scalar in (@pairing.setting(pair, side) else continue).split_values() {
      entry = scalar.origin else continue
      list = @pairing.lineage(pair).reversed().get(path.of_key(entry.name).size) else continue
      cover = cover.join(@by_path(list, ["{entry.position}"]))
    }
  }

  cover
}

// Returns the rules that cover an earlier value or a fallback by its own text or its position,
// which is only possible in an `unordered` list.
pub fn SecretRules.on_alternative(self, candidate: Candidate) -> Cover {
  entry = candidate.unordered else return Cover {}
  var names = copy entry.texts
  if entry.position is some(position) { names.push("{position}") }
  @by_path(entry.list, names)
}

// The most that a rule has covered. A setting is empty if it has no value, no earlier one and no
// fallback.
type Find = nothing | empty_setting | text

// What each rule has found so far. This decides which are listed or refused, and hides nothing.
pub type Usage { rules: [SecretRule], finds: List<Find> }

pub fn Usage.new(secret: SecretRules) -> Usage {
  Usage { rules: secret.rules, finds: List.filled(secret.rules.size, Find.nothing) }
}

pub fn Usage.note(edit self, cover: Cover, has_text: Bool) {
  for at in cover.rules {
    if @finds[at] is not :text {
      @finds[at] = if has_text { :text } else { :empty_setting }
    }
  }
}

// Fails if a rule with no wildcard names no setting, since a misspelling would print the secret.
pub fn Usage.check_spelling(self) {
  for at, each in @rules {
    if @finds[at] is :nothing and not each.rule.pattern.has_wildcard() {
      message = "this secret names no setting, so nothing is printed in case it's misspelled"
      fail source.Problem { line: each.rule.line, message }
    }
  }
}

// Returns the rules that found something to hide.
pub fn Usage.rules_in_use(self) -> List<Rule> {
  var used = List<Rule>()
  for at, each in @rules {
    if @finds[at] is :text { used.push(each.rule) }
  }

  used
}
