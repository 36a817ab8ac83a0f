// Decides whether one setting is a surprise.
import ./expectations { Expectation }
import ./meaning
import ./quantity { Amount }
import ./side { Both }
import ./value { Value }

// A setting's value in each environment, or none where it's unset.
pub type Values = Both<Value?>

pub table Verdict | is_surprise: Bool {
  same            | false
  expected        | false  // It differs, and the expectations account for that.
  drift           | true   // It differs, and they don't.
  broken          | true   // It goes against an expectation.
  unresolved      | true   // It has a reference that names no value.
}

// What one expectation makes of a setting's values.
pub type Stance = silent | allows | forbids

pub fn are_same(values: Values) -> Bool {
  match (values.staging, values.production) {
    (some(staging), some(production)) => staging.is_same(production)
    (none, none) => true
    else => false
  }
}

fn allows_if(holds: Bool) -> Stance {
  if holds { :allows } else { :forbids }
}

fn is_scaled(staging: Value, production: Value, factor: Amount) -> Bool {
  base = quantity.parse(staging.text) else return false
  scaled = quantity.parse(production.text) else return false
  scaled.is_multiple_of(base, factor)
}

// A rule about how two values compare doesn't excuse a missing one, which is the classic way for
// production to fail.
fn stance_on_one_side(expectation: Expectation, values: Values) -> Stance {
  match expectation {
    :only_in(side) => allows_if(values.on(side) is not none)
    :ignore => :allows
    :same => :forbids
    :may_differ | :must_differ | :scale(_) | :replace(_, _) | :secret | :not_secret | :list(_) =>
      :silent
  }
}

pub fn stance(expectation: Expectation, values: Values) -> Stance {
  claim (result == :forbids) == meaning.is_broken(expectation, values)
  claim if meaning.differs(values) { (result == :allows) == meaning.permits(expectation, values) }

  if values.staging is none and values.production is none { return :silent }
  staging = values.staging else return stance_on_one_side(expectation, values)
  production = values.production else return stance_on_one_side(expectation, values)
  match expectation {
    :may_differ | :ignore => :allows
    :must_differ => allows_if(not staging.is_same(production))
    :same => allows_if(staging.is_same(production))
    :scale(factor) => allows_if(is_scaled(staging, production, factor))
    :replace(from, _) if not staging.text.contains(from) => :silent
    :replace(from, to) => allows_if(staging.replaced(from, to).is_same_in_text(production))
    :only_in(_) => :forbids
    :secret | :not_secret | :list(_) => :silent
  }
}

// `expectations` are all that cover the setting. Each has to hold, so their order doesn't matter.
// `follows` says that any difference comes only from references to expected differences.
pub fn judge(
  values: Values,
  expectations: [Expectation],
  is_complete: Bool,
  follows: Bool,
) -> Verdict {
  spec expects_nothing = every each in expectations { each is :secret | :not_secret | :list(_) }

  // Values that are the same are never drift, and with no expectations they're no surprise.
  claim if values.staging is some(a) and values.production is some(b) and a.is_same(b) {
    result != :drift and if expects_nothing and is_complete { result == :same }
  }

  // A setting that must differ is flagged when it doesn't, whatever else the expectations allow.
  claim if values.staging is some(a) and values.production is some(b) and a.is_same(b) {
    if expectations.has(:must_differ) { result == :broken }
  }

  // A difference that nothing accounts for is a surprise.
  claim if values.staging is some(a) and values.production is some(b) and not a.is_same(b) {
    result != :same and if expects_nothing and not follows { result.is_surprise }
  }

  // Losing a setting in production takes more than leave to differ.
  claim if values.staging is not none and values.production is none and not follows {
    result.is_surprise or expectations.has(:ignore) or expectations.has(:only_in(:staging))
  }

  // And so does gaining one.
  claim if values.staging is none and values.production is not none and not follows {
    result.is_surprise or expectations.has(:ignore) or expectations.has(:only_in(:production))
  }

  // A reference that names no value is a surprise, unless the setting is ignored.
  claim is_complete or expectations.has(:ignore) or result.is_surprise

  // Each verdict is given exactly when it should be.
  spec is_broken = any each in expectations { meaning.is_broken(each, values) }
  spec is_permitted = follows or any each in expectations { meaning.permits(each, values) }
  claim match result {
    :broken => is_broken
    :unresolved => not is_broken and not is_complete and not expectations.has(:ignore)
    :same => not is_broken and not meaning.differs(values)
    :expected => not is_broken and meaning.differs(values) and is_permitted
    :drift => not is_broken and meaning.differs(values) and not is_permitted
  }

  claim if result == :drift { is_complete or expectations.has(:ignore) }

  if expectations.any(each => stance(each, values) == :forbids) { return :broken }
  if not is_complete and not expectations.has(:ignore) { return :unresolved }
  if are_same(values) { return :same }
  if follows or expectations.any(each => stance(each, values) == :allows) {
    :expected
  } else {
    :drift
  }
}

// Adding or removing `not-secret` rules changes no verdict.
pub proof fn not_secret_changes_no_verdict(
  values: Values,
  before: [Expectation],
  after: [Expectation],
  is_complete: Bool,
  follows: Bool,
) {
  require every each in before { each is :not_secret or after.has(each) }
  require every each in after { each is :not_secret or before.has(each) }

  claim if judge(values, before, is_complete, follows) returns verdict {
    if judge(values, after, is_complete, follows) returns other { other == verdict }
  }
}
