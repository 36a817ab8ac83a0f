// The terms that the claims about a comparison use. They read the resolved settings for themselves,
// and call none of the code that they check.
part of comparison

spec fn resolved_values(pairing: Pairing, pair: PairId) -> Values {
  Values {
    staging: pairing.find_resolved(pair, :staging)?.value,
    production: pairing.find_resolved(pair, :production)?.value,
  }
}

spec fn has_value(pairing: Pairing, pair: PairId) -> Bool {
  pairing.find_resolved(pair, :staging) is not none
    or pairing.find_resolved(pair, :production) is not none
}

spec fn is_complete(pairing: Pairing, pair: PairId) -> Bool {
  pairing.find_resolved(pair, :staging)?.is_complete != false
    and pairing.find_resolved(pair, :production)?.is_complete != false
}

// Whether the values would make a difference to a text that's built from them.
spec fn reads_differently(values: Values) -> Bool {
  meaning.is_one_sided(values)
    or (values.staging is some(a) and values.production is some(b) and not a.is_same_in_text(b))
}

// The setting is written the same way in both environments, each reference that both follow names
// the same setting, and `named` has all of those that differ.
spec fn differs_only_through(named: [PairId], pairing: Pairing, pair: PairId) -> Bool {
  a = pairing.find_resolved(pair, :staging) else return false
  b = pairing.find_resolved(pair, :production) else return false
  a.written == b.written and every key, id in a.uses {
    if b.uses.get(key) is some(other) {
      pairing.find_pair(:staging, id) is some(target)
        and pairing.find_pair(:production, other) == target
        and (named.has(target) or not reads_differently(resolved_values(pairing, target)))
    }
  }
}

spec fn describes(references: References, pairing: Pairing, pair: PairId) -> Bool {
  not references.is_one_formula or differs_only_through(references.shared, pairing, pair)
}

spec fn follows_from(inputs: [PairId], pairing: Pairing, pair: PairId) -> Bool {
  not inputs.is_empty() and differs_only_through(inputs, pairing, pair)
}

// `rules` are those that cover the setting.
spec fn is_fair(found: Finding, pairing: Pairing, rules: [Rule]) -> Bool {
  values = resolved_values(pairing, found.pair)
  is_surprise = found.verdict.is_surprise
  is_permitted = any rule in rules { meaning.permits(rule.expectation, values) }
  is_broken = any rule in rules { meaning.is_broken(rule.expectation, values) }
  is_ignored = any rule in rules { rule.expectation is :ignore }
  may_differ = any rule in rules { rule.expectation is :may_differ }

  // A rule that's broken is always flagged, and no alarm is false.
  (found.verdict is :broken) == is_broken
    and (found.verdict is not :drift or (meaning.differs(values) and not is_permitted))
    and (found.verdict is not :unresolved or not is_complete(pairing, found.pair))
    // A difference or an unresolved reference is only passed over for a reason.
    and (is_surprise or not meaning.differs(values) or is_permitted or found.follows)
    and (is_surprise or is_complete(pairing, found.pair) or is_ignored)
    and (not found.follows or follows_from(found.inputs, pairing, found.pair))
    // A surprise never excuses what's built from it, and nor does a setting with no reason to.
    and (not found.is_accounted_for
      or (not is_surprise and (is_permitted or may_differ or found.follows)))
}

spec fn are_excused(inputs: [PairId], done: [Finding?]) -> Bool {
  every input in inputs {
    input < done.size and done[input] is some(found) and found.is_accounted_for
  }
}

spec fn is_in_use(rule: Rule, pairing: Pairing, rules: [Rule]) -> Bool {
  any pair in 0..pairing.pairs.size {
    has_value(pairing, pair)
      and rules_on(pairing, pair, rules) returns _
      and rules_on(pairing, pair, rules).has(rule)
  }
}
