// Works out what the `not-secret` rules name.
import ./expectations { Rule }
import ./pairing { PairId, Pairing }
import ./path { Step }
import ./pattern { Pattern }
import ./side { Side }

pub type Exemptions { pairing: read Pairing, patterns: List<Pattern> }

// Leaves out the rules that name no single value, since the report says that they match nothing.
pub fn Exemptions.new(pairing: Pairing, rules: [Rule]) -> Exemptions {
  all = rules.filter(rule => rule.expectation is :not_secret).map(rule => copy rule.pattern)
  var unused = copy all
  for pair in 0..pairing.pairs.size {
    if unused.is_empty() { break }
    if not pairing.has_value(pair) { continue }
    steps = pairing.steps(pair)
    unused.retain(pattern => not pattern.names(steps))
  }

  Exemptions { pairing, patterns: all.filter(pattern => not unused.has(pattern)) }
}

fn Exemptions.names(self, steps: [Step]) -> Bool { @patterns.any(pattern => pattern.names(steps)) }

// A section or a list is never exempt. An unset setting may be, for its fallbacks and earlier
// values.
pub fn Exemptions.has(self, pair: PairId) -> Bool {
  if @patterns.is_empty() { return false }
  is_unset = Side.all.all(side => @pairing.setting(pair, side)?.added_at is none)
  (is_unset or @pairing.has_value(pair)) and @names(@pairing.steps(pair))
}

// The same, for a value that an unordered list used to have, which would go by one of `names`.
pub fn Exemptions.has_entry(self, list: PairId, names: [Text]) -> Bool {
  not @patterns.is_empty() and names.any(name => @names(@pairing.steps(list) + [Step { name }]))
}
