// Pairs up the values of two lists that are the same, without comparing each with all the others.
// Being the same isn't transitive, so no one key can stand for a value.
part of value

// The value at `index` in one environment's list, from the byte `from` on.
data Tail { side: Side, index: Size, from: Size }

// `found` has the position of each value's partner in the other list.
type Matcher { values: Both<[Value]>, found: Both<List<Size?>> }

fn Matcher.value(self, tail: Tail) -> read Value { @values.on(tail.side)[tail.index] }

fn Matcher.is_free(self, tail: Tail) -> Bool { @found.on(tail.side)[tail.index] is none }

// Any two of these are the same, so they pair in order.
fn Matcher.pair_in_order(edit self, tails: [Tail]) {
  free = both(side => tails.filter(tail => tail.side == side and @is_free(tail)))
  for at, ours in free.staging {
    theirs = free.production.get(at) else return
    @found.staging[ours.index] = theirs.index
    @found.production[theirs.index] = ours.index
  }
}

// Pairs values that are the same up to where their tails begin: those with identical tails, and
// then those that go on alike as far as a duration or a size that they spell in different ways.
fn Matcher.pair_in_text(edit self, tails: [Tail]) {
  for _, alike in tails.group_by(tail => @value(tail).text[tail.from..].text()) {
    @pair_in_order(alike)
  }

  var groups = Map<(Text, Quantity), List<(Text, Tail)>>()
  for tail in tails {
    if not @is_free(tail) { continue }
    Value { text, measures, .. } = @value(tail)
    for measure in measures {
      if measure.start < tail.from { continue }
      key = (text[tail.from..measure.start].text(), copy measure.quantity)
      spelling = text[measure.start..measure.end].text()
      groups.get_or_insert(key, []).push((spelling, Tail { ..tail, from: measure.end }))
    }
  }

  // A value may be in several groups, so they're taken in an order that the lists' doesn't affect.
  for key in groups.keys().sorted_by(key => key.0) {
    group = groups[key]
    is_respelled = group.any(each => each.0 != group[0].0)
    has_both_sides = group.any(each => each.1.side != group[0].1.side)
    if is_respelled and has_both_sides { @pair_in_text(group.map(each => each.1)) }
  }
}

fn Matcher.pair_flags_and_numbers(edit self, tails: [Tail]) {
  bare = tails.filter(tail => @is_free(tail) and not @value(tail).is_quoted)
  by_meaning = bare.group_by(tail => {
    text = @value(tail).text
    (flag_of(text.lower_ascii()), quantity.parse(text))
  })

  for meaning, alike in by_meaning {
    if meaning != (none, none) { @pair_in_order(alike) }
  }
}

// Whether two values have to pass `is_same`, or `is_same_in_text`.
pub type Likeness = same | same_in_text

// Returns the position in production's list of the partner of each of staging's values, if it has
// one. Identical texts pair first, and repeats pair in order.
pub fn partners(staging: [Value], production: [Value], likeness: Likeness) -> List<Size?> {
  values = Both { staging, production }
  found = both(side => List<Size?>.filled(values.on(side).size, none))
  var matcher = Matcher { values, found }
  tails = Side.all.flat_map(side => {
    List.filled_by(values.on(side).size, index => Tail { side, index, from: 0 })
  })

  matcher.pair_in_text(tails)
  if likeness is :same { matcher.pair_flags_and_numbers(tails) }
  matcher.found.staging
}
