// Judges every pair of settings, and follows references back to the cause of each surprise.
part comparison_claims

import graph { Graph }
import ./blame { Cause }
import ./expectations { Rule }
import ./meaning
import ./pairing { PairId, Pairing }
import ./side { Side, both }
import ./source
import ./verdict { Values, Verdict }

// The report lists a surprise under its causes, so one with none would go unreported.
type Causes = List<Cause> where not it.is_empty()

pub data Finding {
  pair: PairId,
  verdict: Verdict,
  rules: List<Rule>,              // those that it breaks, or if it's expected, those that allow it
  inputs: List<PairId>,           // the settings that it refers to which explain its difference
  causes: Causes,                 // of its value, which are passed on to what's built from it
  incomplete: List<source.Line>,  // where it has a reference that names no value
  follows: Bool,                  // whether it differs only through inputs that are accounted for
  is_accounted_for: Bool,         // whether a value may differ by being built from this one
}

// Returns what the report lists it under.
pub fn Finding.headings(self) -> Causes {
  if @verdict is :unresolved { [Cause { lines: @incomplete }] } else { @causes }
}

// There's a finding for each setting that has a value in either environment. `unused_rules` are
// those that match no setting.
pub data Comparison { findings: List<Finding>, unused_rules: List<Rule> }

// What a setting refers to in both environments. `is_one_formula` says that it's written the same
// way in both, and so can only differ through these.
data References { shared: List<PairId>, is_one_formula: Bool }

pub fn values_of(pairing: Pairing, pair: PairId) -> Values {
  claim result == resolved_values(pairing, pair)

  both(side => pairing.resolved(pair, side).map(resolved => copy resolved.value))
}

fn references_of(pairing: Pairing, pair: PairId) -> References {
  claim describes(result, pairing, pair)

  (some(staging), some(production)) = (
    pairing.resolved(pair, :staging),
    pairing.resolved(pair, :production),
  ) else return References { shared: [], is_one_formula: false }
  var shared = Set<PairId>(), is_one_formula = staging.written == production.written
  for key, id in staging.uses {
    invariant if is_one_formula {
      staging.written == production.written and every seen, used in staging.uses {
        if not _rest.has(seen) and production.uses.get(seen) is some(other) {
          pairing.find_pair(:staging, used) is some(found)
            and pairing.find_pair(:production, other) == found
            and shared.has(found)
        }
      }
    }

    target = pairing.pair_of(:staging, id)
    counterpart = pairing.pair_of(:production, production.uses.get(key) else continue)

    // `servers[0]` names different entries if the lists are in different orders.
    if target == counterpart { shared.add(target) } else { is_one_formula = false }
  }

  References { shared: shared.keys(), is_one_formula }
}

fn differs_in_text(values: Values) -> Bool {
  claim result == reads_differently(values)

  match (values.staging, values.production) {
    (some(staging), some(production)) => not staging.is_same_in_text(production)
    (none, none) => false
    else => true
  }
}

fn distinct_causes(findings: [read Finding]) -> List<Cause> {
  Set.of(findings.flat_map(finding => finding.causes)).keys()
}

fn causes_of_difference(own: Cause?, inputs: [read Finding]) -> List<Cause> {
  var causes = distinct_causes(inputs)
  if own is some(cause) { causes.push_unique(cause) }
  causes
}

// When values that should differ don't, the likeliest cause is an environment's own line that was
// copied from the other's.
fn causes_of_sameness(pairing: Pairing, own: Cause, sources: [read Finding]) -> List<Cause> {
  causes = distinct_causes(sources)
  copied = causes.filter(cause => cause.lines.any(line => not blame.is_shared(pairing, line)))
  if not copied.is_empty() { copied } else if not causes.is_empty() { causes } else { [own] }
}

fn incomplete_lines(pairing: Pairing, pair: PairId) -> List<source.Line> {
  claim result.is_empty() == is_complete(pairing, pair)

  var lines = List<source.Line>()
  for side in Side.all {
    if pairing.resolved(pair, side) is some(resolved) and not resolved.is_complete {
      lines.push_unique(resolved.line)
    }
  }

  lines
}

fn finding_of(done: [Finding?], pair: PairId) -> read Finding {
  done[pair] else panic("a setting is examined before those that refer to it")
}

// `is_inherited` says that the inputs are the only reason for any difference.
data Inheritance { inputs: List<PairId>, is_inherited: Bool, follows: Bool }

fn inheritance(
  pairing: Pairing,
  pair: PairId,
  references: References,
  done: [Finding?],
) -> Inheritance {
  proved require describes(references, pairing, pair)

  claim if result.follows {
    follows_from(result.inputs, pairing, pair) and are_excused(result.inputs, done)
  }

  differing = references.shared.filter(target => differs_in_text(values_of(pairing, target)))
  is_inherited = references.is_one_formula and not differing.is_empty()
  follows = is_inherited and differing.all(input => finding_of(done, input).is_accounted_for)
  if follows {
    return Inheritance { inputs: differing, is_inherited, follows }
  }

  // An input that's accounted for is only named if nothing else explains the difference.
  inputs = differing.filter(input => not finding_of(done, input).is_accounted_for)
  Inheritance { inputs, is_inherited, follows }
}

// `done` has the findings for all that the pair refers to.
fn examine(
  pairing: Pairing,
  pair: PairId,
  references: References,
  rules: [Rule],
  done: [Finding?],
) -> Finding? {
  proved require describes(references, pairing, pair)

  claim (result is not none) == has_value(pairing, pair)
  claim if result is some(found) { found.pair == pair and is_fair(found, pairing, rules) }
  claim if result is some(found) and found.follows { are_excused(found.inputs, done) }

  own = try blame.direct_cause(pairing, pair)
  values = values_of(pairing, pair)
  Inheritance { inputs, is_inherited, follows } = inheritance(pairing, pair, references, done)
  incomplete = incomplete_lines(pairing, pair)
  expected = rules.map(rule => rule.expectation)
  outcome = verdict.judge(values, expected, is_complete: incomplete.is_empty(), follows)

  // If its inputs are all expected, only its unresolved reference makes it a surprise.
  causes = if outcome is :unresolved and follows {
    [Cause { lines: incomplete }]
  } else if differs_in_text(values) {
    causes_of_difference(
      if is_inherited { none } else { own },
      inputs.map(input => finding_of(done, input)),
    )
  } else if references.is_one_formula {
    causes_of_sameness(pairing, own, references.shared.filter_map(target => done[target]))
  } else {
    [own]
  }

  deciding: verdict.Stance = if outcome is :broken { :forbids } else { :allows }

  // 1.10 and 1.1 are the same, but texts that are built from them aren't.
  may_be_respelled = follows or expected.has(:may_differ) or expected.has(:ignore)
  Finding {
    pair,
    verdict: outcome,
    rules: rules.filter(rule => verdict.stance(rule.expectation, values) == deciding),
    inputs,
    causes,
    incomplete,
    follows,
    is_accounted_for: outcome is :expected or (outcome is :same and may_be_respelled),
  }
}

// A rule about a list goes by the path that the files write, and not by the report's.
fn covers_as_written(rule: Rule, pairing: Pairing, pair: PairId) -> Bool {
  pairing.written_paths(pair).any(steps => rule.pattern.covers(steps))
}

fn rules_on(pairing: Pairing, pair: PairId, rules: [Rule]) -> List<Rule> {
  claim every rule in rules {
    result.has(rule)
      == if rule.expectation is :list(_) {
        covers_as_written(rule, pairing, pair)
      } else if rule.expectation is :not_secret {
        rule.pattern.names(pairing.steps(pair))
      } else {
        rule.pattern.covers(pairing.steps(pair))
      }
  }

  claim every rule in result { rules.has(rule) }

  steps = pairing.steps(pair)
  rules.filter(rule => {
    if rule.expectation is :list(_) {
      covers_as_written(rule, pairing, pair)
    } else if rule.expectation is :not_secret {
      rule.pattern.names(steps)
    } else {
      rule.pattern.covers(steps)
    }
  })
}

// A rule is in use if it covers a value. A rule about secrets may also be in use for something
// that's never compared, such as a fallback, and then it's in `used_for_secrets`.
pub fn compare(pairing: Pairing, rules: [Rule], used_for_secrets: Set<Rule>) -> Comparison {
  // No setting is left out, and each is judged by the rules that cover it.
  claim every pair in 0..pairing.pairs.size {
    if has_value(pairing, pair) {
      any found in result.findings { found.pair == pair }
    }
  }

  claim every found in result.findings {
    rules_on(pairing, found.pair, rules) returns _
      and is_fair(found, pairing, rules_on(pairing, found.pair, rules))
  }

  // A difference never follows from one that's a surprise.
  claim every found in result.findings {
    if found.follows {
      every input in found.inputs {
        any source in result.findings { source.pair == input and source.is_accounted_for }
      }
    }
  }

  // A misspelled rule doesn't go unnoticed.
  claim every rule in rules {
    result.unused_rules.has(rule)
      or is_in_use(rule, pairing, rules)
      or (rule.expectation is :secret | :not_secret and used_for_secrets.has(rule))
  }

  // If the team expects no differences, any one of them is a surprise, and nothing else is.
  spec expects_nothing = every rule in rules {
    rule.expectation is :secret | :not_secret | :list(_)
  }

  claim if expects_nothing {
    result.has_surprises() == any pair in 0..pairing.pairs.size {
      meaning.differs(resolved_values(pairing, pair)) or not is_complete(pairing, pair)
    }
  }

  references = List.filled_by(pairing.pairs.size, pair => references_of(pairing, pair))
  links =
    Graph.of(references, (edit links, each) => for target in each.shared { links.add(target) })
  order = links.reverse_toposort() catch _ { panic("resolving refuses a cycle") }
  var done = List<Finding?>.filled(pairing.pairs.size, none), used = Set<Rule>()
  for at, pair in order {
    invariant done.size == pairing.pairs.size
    invariant every seen in order[..at] {
      if has_value(pairing, seen) { done[seen] is not none }
    }

    invariant every index, each in done {
      if each is some(found) {
        found.pair == index
          and rules_on(pairing, index, rules) returns _
          and is_fair(found, pairing, rules_on(pairing, index, rules))
      }
    }

    invariant every each in done {
      if each is some(found) and found.follows { are_excused(found.inputs, done) }
    }

    invariant every rule in used { is_in_use(rule, pairing, rules) }

    invariant if expects_nothing {
      every each in done {
        if each is some(found) {
          not found.is_accounted_for
            and found.verdict.is_surprise
              == (meaning.differs(resolved_values(pairing, found.pair))
                or not is_complete(pairing, found.pair))
        }
      }
    }

    if done[pair] is not none { panic("the order has each setting once") }
    covering = rules_on(pairing, pair, rules)
    finding = examine(pairing, pair, references[pair], covering, done) else continue

    // These two steps keep the proof quick.
    prove if expects_nothing {
      every rule in covering { rule.expectation is :secret | :not_secret | :list(_) }
    }

    prove if expects_nothing { not finding.follows and not finding.is_accounted_for }
    for rule in covering { used.add(rule) }
    done[pair] = finding
  }

  prove every pair in 0..pairing.pairs.size {
    if has_value(pairing, pair) { done[pair] is not none }
  }

  findings = done.filter_map(finding => finding)
  prove every each in done {
    if each is some(found) {
      any kept in findings { identical(kept, found) }
    }
  }

  prove every found in findings {
    found.pair < done.size and identical(done[found.pair], some(found))
  }

  unused_rules = rules.filter(rule => {
    is_about_secrets = rule.expectation is :secret | :not_secret
    not (used.has(rule) or (is_about_secrets and used_for_secrets.has(rule)))
  })

  Comparison { findings, unused_rules }
}

pub fn Comparison.has_surprises(self) -> Bool {
  spec has_bad_verdict = any found in @findings { found.verdict is not :same | :expected }
  spec has_idle_demand = any rule in @unused_rules {
    rule.expectation is :must_differ | :same | :scale(_) | :replace(_, _)
  }

  claim result == (has_bad_verdict or has_idle_demand)

  @findings.any(finding => finding.verdict.is_surprise)
    or @unused_rules.any(rule => rule.expectation.is_demand())
}
