// Works out what the `not-secret` rules name.
import ./expectations { Rule }
import ./pairing { PairId, Pairing }
import ./pattern { Pattern }
import ./side { Side }

pub type Exemptions { pairing: read Pairing, patterns: List<Pattern> }

fn has_value(pairing: Pairing, pair: PairId) -> Bool {
  Side.all.any(side => pairing.resolved(pair, side) is not none)
}

pub fn Exemptions.new(pairing: Pairing, rules: [Rule]) -> Exemptions {
  patterns = rules.filter(rule => rule.expectation is :not_secret).map(rule => copy rule.pattern)
  Exemptions { pairing, patterns }
}

pub fn Exemptions.has(self, pair: PairId) -> Bool {
  if @patterns.is_empty() or not has_value(@pairing, pair) { return false }
  steps = @pairing.steps(pair)
  @patterns.any(pattern => pattern.names(steps))
}
