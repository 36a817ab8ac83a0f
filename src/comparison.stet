// Judges every pair of settings, and follows references back to the cause of each surprise.
import graph { Graph }
import ./blame { Cause }
import ./expectations { Rule }
import ./pairing { PairId, Pairing }
import ./side { Side, both }
import ./source
import ./verdict { Values, Verdict }

// The report lists a surprise under its causes, so one with none would go unreported.
type Causes = List<Cause> where not it.is_empty()

pub data Finding {
  pair: PairId,
  verdict: Verdict,
  rules: List<Rule>,              // those that it breaks, or if it's expected, those that allow it
  inputs: List<PairId>,           // the settings that it refers to which explain its difference
  causes: Causes,                 // of its value, which are passed on to what's built from it
  incomplete: List<source.Line>,  // where it has a reference that names no value
  is_accounted_for: Bool,         // whether a value may differ by being built from this one
}

// Returns what the report lists it under.
pub fn Finding.headings(self) -> Causes {
  if @verdict is :unresolved { [Cause { lines: @incomplete }] } else { @causes }
}

// There's a finding for each setting that has a value in either environment.
pub data Comparison { findings: List<Finding>, unused_rules: List<Rule> }

// What a setting refers to in both environments. `is_one_formula` says that it's written the same
// way in both, and so can only differ through these.
data References { shared: List<PairId>, is_one_formula: Bool }

pub fn values_of(pairing: Pairing, pair: PairId) -> Values {
  both(side => pairing.resolved(pair, side).map(resolved => copy resolved.value))
}

fn references_of(pairing: Pairing, pair: PairId) -> References {
  (some(staging), some(production)) = (
    pairing.resolved(pair, :staging),
    pairing.resolved(pair, :production),
  ) else return References { shared: [], is_one_formula: false }
  var shared = Set<PairId>(), is_one_formula = staging.written == production.written
  for key, id in staging.uses {
    target = pairing.pair_of(:staging, id)
    counterpart = pairing.pair_of(:production, production.uses.get(key) else continue)

    // `servers[0]` names different entries if the lists are in different orders.
    if target == counterpart { shared.add(target) } else { is_one_formula = false }
  }

  References { shared: shared.keys(), is_one_formula }
}

fn differs_in_text(values: Values) -> Bool {
  match (values.staging, values.production) {
    (some(staging), some(production)) => not staging.is_same_in_text(production)
    (none, none) => false
    else => true
  }
}

fn distinct_causes(findings: [read Finding]) -> List<Cause> {
  Set.of(findings.flat_map(finding => finding.causes)).keys()
}

fn causes_of_difference(own: Cause?, inputs: [read Finding]) -> List<Cause> {
  var causes = distinct_causes(inputs)
  if own is some(cause) { causes.push_unique(cause) }
  causes
}

// When values that should differ don't, the likeliest cause is an environment's own line that was
// copied from the other's.
fn causes_of_sameness(pairing: Pairing, own: Cause, sources: [read Finding]) -> List<Cause> {
  causes = distinct_causes(sources)
  copied = causes.filter(cause => cause.lines.any(line => not blame.is_shared(pairing, line)))
  if not copied.is_empty() { copied } else if not causes.is_empty() { causes } else { [own] }
}

fn incomplete_lines(pairing: Pairing, pair: PairId) -> List<source.Line> {
  var lines = List<source.Line>()
  for side in Side.all {
    if pairing.resolved(pair, side) is some(resolved) and not resolved.is_complete {
      lines.push_unique(resolved.line)
    }
  }

  lines
}

// `done` has the findings for all that the pair refers to.
fn examine(
  pairing: Pairing,
  pair: PairId,
  references: References,
  rules: [Rule],
  done: [Finding?],
) -> Finding? {
  own = try blame.direct_cause(pairing, pair)
  values = values_of(pairing, pair)
  var sources = List<read Finding>()
  for target in references.shared {
    if done[target] is some(finding) { sources.push(finding) }
  }

  differing = sources.filter(input => differs_in_text(values_of(pairing, input.pair)))
  is_inherited = references.is_one_formula and not differing.is_empty()
  follows = is_inherited and differing.all(input => input.is_accounted_for)

  // An input that's accounted for is only named if nothing else explains the difference.
  inputs = differing.filter(input => follows or not input.is_accounted_for)
  incomplete = incomplete_lines(pairing, pair)
  expected = rules.map(rule => rule.expectation)
  outcome = verdict.judge(values, expected, is_complete: incomplete.is_empty(), follows)

  // If its inputs are all expected, only its unresolved reference makes it a surprise.
  causes = if outcome is :unresolved and follows {
    [Cause { lines: incomplete }]
  } else if differs_in_text(values) {
    causes_of_difference(if is_inherited { none } else { own }, inputs)
  } else if references.is_one_formula {
    causes_of_sameness(pairing, own, sources)
  } else {
    [own]
  }

  deciding: verdict.Stance = if outcome is :broken { :forbids } else { :allows }

  // 1.10 and 1.1 are the same, but texts that are built from them aren't.
  may_be_respelled = follows or expected.has(:may_differ) or expected.has(:ignore)
  Finding {
    pair,
    verdict: outcome,
    rules: rules.filter(rule => verdict.stance(rule.expectation, values) == deciding),
    inputs: inputs.map(input => input.pair),
    causes,
    incomplete,
    is_accounted_for: outcome is :expected or (outcome is :same and may_be_respelled),
  }
}

pub fn compare(pairing: Pairing, rules: [Rule]) -> Comparison {
  references = List.filled_by(pairing.pairs.size, pair => references_of(pairing, pair))
  links =
    Graph.of(references, (edit links, each) => for target in each.shared { links.add(target) })
  order = links.reverse_toposort() catch _ { panic("resolving refuses a cycle") }
  var done = List<Finding?>.filled(pairing.pairs.size, none), used = Set<source.Line>()
  for pair in order {
    steps = pairing.steps(pair)
    covering = rules.filter(rule => rule.pattern.covers(steps))
    finding = examine(pairing, pair, references[pair], covering, done) else continue
    for rule in covering { used.add(rule.line) }
    done[pair] = finding
  }

  Comparison {
    findings: done.filter_map(finding => finding),
    unused_rules: rules.filter(rule => not used.has(rule.line)),
  }
}

pub fn Comparison.has_surprises(self) -> Bool {
  @findings.any(finding => finding.verdict.is_surprise)
    or @unused_rules.any(rule => rule.expectation.is_demand())
}
