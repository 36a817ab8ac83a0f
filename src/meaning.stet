// What README.md says that each rule means, for claims to check the code against. It's kept apart
// from verdict.stet on purpose, so that one slip can't change both.
import ./expectations { Expectation }
import ./quantity { Amount }
import ./side { Side }
import ./value { Value }
import ./verdict { Values, Verdict }

pub spec fn is_only_in(side: Side, values: Values) -> Bool {
  match side {
    :staging => values.staging is not none and values.production is none
    :production => values.production is not none and values.staging is none
  }
}

pub spec fn is_one_sided(values: Values) -> Bool {
  is_only_in(:staging, values) or is_only_in(:production, values)
}

pub spec fn is_in_both(values: Values) -> Bool {
  values.staging is not none and values.production is not none
}

pub spec fn is_identical(values: Values) -> Bool {
  values.staging is some(a) and values.production is some(b) and a.is_same(b)
}

pub spec fn differs(values: Values) -> Bool {
  is_one_sided(values) or (is_in_both(values) and not is_identical(values))
}

spec fn is_scaled(values: Values, factor: Amount) -> Bool {
  values.staging is some(a)
    and values.production is some(b)
    and quantity.parse(a.text) is some(base)
    and quantity.parse(b.text) is some(scaled)
    and scaled.is_multiple_of(base, factor)
}

spec fn has_text_to_replace(values: Values, from: Text) -> Bool {
  is_in_both(values) and values.staging is some(a) and a.text.contains(from)
}

spec fn is_replaced(values: Values, from: Text, to: Text) -> Bool {
  values.staging is some(a)
    and values.production is some(b)
    and a.replaced(from, to).is_same_in_text(b)
}

// Whether a rule gives leave for the difference between these values.
pub spec fn permits(rule: Expectation, values: Values) -> Bool {
  match rule {
    :may_differ | :must_differ => is_in_both(values)
    :scale(factor) => is_scaled(values, factor)
    :replace(from, to) => has_text_to_replace(values, from) and is_replaced(values, from, to)
    :only_in(side) => is_only_in(side, values)
    :ignore => true
    :same | :secret | :not_secret | :list(_) => false
  }
}

pub spec fn is_broken(rule: Expectation, values: Values) -> Bool {
  match rule {
    :must_differ => is_identical(values)
    :same => differs(values)
    :scale(factor) => is_in_both(values) and not is_scaled(values, factor)
    :replace(from, to) => has_text_to_replace(values, from) and not is_replaced(values, from, to)
    :only_in(side) => is_in_both(values) or (is_one_sided(values) and not is_only_in(side, values))
    :may_differ | :ignore | :secret | :not_secret | :list(_) => false
  }
}
