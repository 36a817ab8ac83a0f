// Works out what the `not-secret` rules name.
import ./candidate { Candidate }
import ./expectations { Rule }
import ./pairing { PairId, Pairing }
import ./path { Step }
import ./side { Side }

pub type Exemptions { pairing: read Pairing, pub readonly rules: List<Rule> }

// Leaves out the rules that name no single value or fallback. The report says they match nothing.
pub fn Exemptions.new(pairing: Pairing, rules: [Rule]) -> Exemptions {
  all = rules.filter(rule => rule.expectation is :not_secret)
  var unused = copy all, with_fallbacks = Set<PairId>()
  for side in Side.all {
    for each in pairing.sides.on(side).alternatives {
      if each.is_fallback { with_fallbacks.add(pairing.pair_of(side, each.setting)) }
    }
  }

  for pair in 0..pairing.pairs.size {
    if unused.is_empty() { break }
    if not (pairing.has_value(pair) or with_fallbacks.has(pair)) { continue }
    steps = pairing.steps(pair)
    unused.retain(rule => not rule.pattern.names(steps))
  }

  Exemptions { pairing, rules: all.filter(rule => not unused.has(rule)) }
}

// Returns whether a rule that names the candidate's pair means the candidate.
fn goes_by_its_pair(candidate: Candidate, pairing: Pairing) -> Bool {
  has_value = pairing.has_value(candidate.pair)

  // Where a name has no value, its fallbacks stand in for one, even if it's a section or a list.
  if candidate.is_fallback and not has_value { return true }
  if candidate.as_former_entry() is not none { return false }

  // A section or a list is never freed. An unset setting may be, for its earlier values.
  has_value or Side.all.all(side => pairing.setting(candidate.pair, side)?.added_at is none)
}

// Returns each path that a rule could name the candidate by.
fn paths_of(candidate: Candidate, pairing: Pairing) -> List<List<Step>> {
  var paths = List<List<Step>>()
  if goes_by_its_pair(candidate, pairing) { paths.push(pairing.steps(candidate.pair)) }
  if candidate.as_former_entry() is some(entry) {
    for name in entry.texts { paths.push(pairing.steps(entry.list) + [Step { name }]) }
  }

  paths
}

// Returns whether a rule takes it out of the reach of the `secret` rules that have a wildcard.
pub fn Exemptions.frees(self, candidate: Candidate) -> Bool {
  not @rules.is_empty()
    and paths_of(candidate, @pairing).any(steps => @rules.any(rule => rule.pattern.names(steps)))
}
