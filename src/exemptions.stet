// Works out what the `not-secret` rules name.
import ./expectations { Rule }
import ./pairing { PairId, Pairing }
import ./path { Step }
import ./side { Side }

pub type Exemptions { pairing: read Pairing, pub readonly rules: List<Rule> }

// Leaves out the rules that name no single value or fallback. The report says they match nothing.
pub fn Exemptions.new(pairing: Pairing, rules: [Rule]) -> Exemptions {
  all = rules.filter(rule => rule.expectation is :not_secret)
  var unused = copy all, with_fallbacks = Set<PairId>()
  for side in Side.all {
    for each in pairing.sides.on(side).alternatives {
      if each.is_fallback { with_fallbacks.add(pairing.pair_of(side, each.setting)) }
    }
  }

  for pair in 0..pairing.pairs.size {
    if unused.is_empty() { break }
    if not (pairing.has_value(pair) or with_fallbacks.has(pair)) { continue }
    steps = pairing.steps(pair)
    unused.retain(rule => not rule.pattern.names(steps))
  }

  Exemptions { pairing, rules: all.filter(rule => not unused.has(rule)) }
}

fn Exemptions.names(self, steps: [Step]) -> Bool { @rules.any(rule => rule.pattern.names(steps)) }

// A section or a list is never exempt. An unset setting may be, for its fallbacks and earlier
// values.
pub fn Exemptions.has(self, pair: PairId) -> Bool {
  if @rules.is_empty() { return false }
  is_unset = Side.all.all(side => @pairing.setting(pair, side)?.added_at is none)
  (is_unset or @pairing.has_value(pair)) and @names(@pairing.steps(pair))
}

// Where a name has no value, its fallbacks stand in for one, even if it's a section or a list.
pub fn Exemptions.has_fallbacks(self, pair: PairId) -> Bool {
  not @rules.is_empty() and not @pairing.has_value(pair) and @names(@pairing.steps(pair))
}

// Returns whether it names a value that an unordered list used to have, by one of `names`.
pub fn Exemptions.has_entry(self, list: PairId, names: [Text]) -> Bool {
  not @rules.is_empty() and names.any(name => @names(@pairing.steps(list) + [Step { name }]))
}
