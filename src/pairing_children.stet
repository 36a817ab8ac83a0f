// Names the children of one section or list, and matches them with the other environment's.
part of pairing

fn is_list(side: Resolution, id: Id?) -> Bool {
  id is some(found) and side.setting(found).shape.is_list
}

fn resolved_name(side: Resolution, entry: Id, field: Field) -> read Resolved? {
  var id = entry
  for key in field { id = try side.setting(id).children.get(key) }
  side.resolved[id]
}

// Returns an entry's value if that's what it goes by, as a single value in an unordered list does.
// One that a key added by name keeps its name, or swapping two such values would go unnoticed.
fn value_as_name(side: Resolution, id: Id, kind: Kind?) -> read Resolved? {
  if kind is not some(:unordered) { return none }
  entry = side.setting(id)
  list = side.setting(try entry.parent)
  has_position = if list.shape is :implied {
    Step { name: entry.key }.position() is not none  // The other environment has the list.
  } else {
    entry.position is some(position) and list.entries.get(position) == id
  }

  is_single = entry.children.all((_, child) => side.setting(child).added_at is none)
  if has_position and is_single { side.resolved[id] } else { none }
}

// An entry goes by its resolved name. Those with no name come last, and go by their positions, not
// counting the others, which may be in any order.
fn child_names(side: Resolution, parent: Setting, kind: Kind?) -> Map<Id, Text> {
  field = list_rules.field_of(kind)
  var names = Map<Id, Text>(), unnamed = Map<Id, Text>()
  for position in parent.entries.keys().sorted() {
    id = parent.entries[position]
    name = (value_as_name(side, id, kind) else resolved_name(side, id, field))?.value.text
    if name is none and side.setting(id).is_keyed_by_position() {
      unnamed[id] = "{position - names.size}"
    } else {
      names[id] = name else side.setting(id).key
    }
  }

  for key, id in parent.children {
    if names.has(id) or unnamed.has(id) { continue }
    names[id] = if parent.shape.is_list {
      resolved_name(side, id, field)?.value.text else key
    } else {
      value_as_name(side, id, kind)?.value.text else key
    }
  }

  for id, number in unnamed { names[id] = number }
  names
}

// Returns the setting that names an entry under `pair-by`.
fn field_as_name(side: Resolution, id: Id, kind: Kind?) -> read Resolved? {
  some(:pair_by(field)) = kind else return none
  if is_list(side, side.setting(id).parent) { resolved_name(side, id, field) } else { none }
}

// A child of a setting, with the key that its file gave it. Under a rule, `written` has the
// references in its value or its field. One that goes by its value never pairs with one that
// doesn't.
data Child { id: Id, name: Text, key: Text, written: Text? = none, is_value: Bool = false }

fn Child.as_written(self) -> Text { @written else @key }

// Those that exist go by their names. Those that were removed, or only referred to, go by their
// keys.
data Children { present: List<Child> = [], absent: Map<Text, Id> = Map() }

fn Children.is_empty(self) -> Bool { @present.is_empty() and @absent.is_empty() }

fn children_of(side: Resolution, parent: Id?, kind: Kind?) -> Children {
  var children = Children {}, names = Map<Text, Int>(), values = Map<Text, Int>()
  for id, name in child_names(side, side.setting(parent else return children), kind) {
    child = side.setting(id)
    if child.added_at is none {
      children.absent[child.key] = id
    } else if value_as_name(side, id, kind) is some(own) {
      unique = environment.unused_name(edit values, name)
      children.present.push(Child {
        id,
        name: unique,
        key: child.key,
        written: own.written,
        is_value: true,
      })
    } else {
      unique = environment.unused_name(edit names, name)
      field = field_as_name(side, id, kind)?.written
      written: Text? = if field?.contains(`${`) == true { field } else { none }
      children.present.push(Child { id, name: unique, key: child.key, written })
    }
  }

  children
}

// The children that have been paired so far. `labels` has those that don't go by staging's name.
type Matches {
  sides: read Both<Resolution>,
  present: Both<[Child]>,
  partners: Both<Map<Id, Id>> = Both { staging: Map(), production: Map() },
  labels: Map<Id, Text> = Map(),
}

fn Matches.add(edit self, staging: Id, production: Id) {
  @partners.staging[staging] = production
  @partners.production[production] = staging
}

fn Matches.left_over(self, side: Side, wanted: fn(Child) -> Bool) -> List<Child> {
  @present.on(side).filter(child => wanted(child) and not @partners.on(side).has(child.id))
}

fn Matches.pair_by_name(edit self) {
  var named = Map<Str, Id>()
  for child in @present.production {
    if not child.is_value { named[child.name] = child.id }
  }

  for at in 0..@present.staging.size {
    child = @present.staging[at]
    if not child.is_value and named.get(child.name) is some(id) { @add(child.id, id) }
  }
}

fn Matches.value_of(self, side: Side, child: Child) -> Value {
  (@sides.on(side).resolved[child.id] else panic("it goes by its value")).value
}

fn Matches.pair_by_value(edit self) {
  left = both(side => @left_over(side, child => child.is_value))
  values = both(side => left.on(side).map(child => @value_of(side, child)))
  for at, partner in value.partners(values.staging, values.production, :same) {
    if partner is some(other) { @add(left.staging[at].id, left.production[other].id) }
  }
}

// `${env}-orders` is one queue, whatever `env` is.
fn Matches.pair_by_references(edit self) {
  left = both(side => @left_over(side, child => child.as_written().contains(`${`)))
  spare = left.production.group_by(child => (child.is_value, child.as_written()))
  for (is_value, key), repeats in left.staging.group_by(
    child => (child.is_value, child.as_written())
  ) {
    others = spare.get((is_value, key)) else continue
    var used = Map<Text, Int>()
    for at, child in repeats {
      @add(child.id, (others.get(at) else break).id)
      @labels[child.id] = environment.unused_name(edit used, key)
    }
  }
}

// An entry, and the value or field that names it.
data Named { child: Child, name: Value }

// They're sorted, so that the list's order doesn't decide between two that want the same partner.
fn Matches.named_left_overs(self, side: Side, kind: Kind) -> List<Named> {
  named = @left_over(side, _ => true).filter_map(child => {
    if child.is_value { return Named { child, name: @value_of(side, child) } }
    Named { child, name: (try field_as_name(@sides.on(side), child.id, kind)).value }
  })

  named.sorted_by(each => each.name.text)
}

// `list` is the list's path in the report.
fn Matches.pair_by_replacing(edit self, rule: Rule, list: [Step], kind: Kind) {
  :replace(from, to) = rule.expectation else return
  var steps = list + [Step { name: "" }]
  if kind is :pair_by(field) { steps += field.map(name => Step { name }) }
  staging = @named_left_overs(:staging, kind).filter(each => {
    steps[list.size].name = each.child.name
    each.name.text.contains(from) and rule.pattern.covers(steps)
  })

  if staging.is_empty() { return }
  production = @named_left_overs(:production, kind)
  wanted = staging.map(each => each.name.replaced(from, to))
  for at, partner in value.partners(wanted, production.map(each => each.name), :same_in_text) {
    if partner is some(other) { @add(staging[at].child.id, production[other].child.id) }
  }
}

// A child with no partner pairs with what's left of it, which knows the line that removed it.
fn take_remains(edit absent: Map<Text, Id>, child: Child) -> Id? {
  if child.is_value { return none }
  absent.swap_remove(child.key) else absent.swap_remove(child.name)
}

// Returns the line at which the other environment dropped each of `side`'s values that's left over.
// As with a name, it looks for the value as it's written, and then as it's resolved.
fn Matches.drops(self, side: Side, take losses: Losses) -> Map<Id, Line> {
  var found = Map<Id, Line>()
  for child in @left_over(side, child => child.is_value) {
    if edit losses.get(child.as_written()) is some(lines) and lines.pop() is some(line) {
      found[child.id] = line
    }
  }

  left = @left_over(side, child => child.is_value and not found.has(child.id))
  var texts = List<Value>(), lines_of_texts = List<Line>()
  for text, lines in losses {
    texts += lines.map(_ => Value(text))
    lines_of_texts += lines.reversed()
  }

  for at, partner in value.partners(left.map(child => @value_of(side, child)), texts, :same) {
    if partner is some(other) { found[left[at].id] = lines_of_texts[other] }
  }

  found
}

// Entries pair by their resolved names or their values. Those left over pair if they were written
// with the same references, and then, in a list that a rule names, by the `replace` rules.
fn Pairing.match_children(edit self, parent: PairId, rules: [Rule]) -> List<(Text, Both<Id?>)> {
  ids = @pairs[parent].ids
  kind = copy @kinds.get(parent)
  var children = both(side => children_of(@sides.on(side), ids.on(side), kind))
  if children.staging.is_empty() and children.production.is_empty() { return [] }
  var staging = take children.staging.absent, production = take children.production.absent
  var matches = Matches {
    sides: @sides,
    present: Both<[Child]> {
      staging: children.staging.present,
      production: children.production.present,
    },
  }

  matches.pair_by_name()
  if kind is some(:unordered) { matches.pair_by_value() }
  matches.pair_by_references()
  if kind is some(found) {
    for rule in rules { matches.pair_by_replacing(rule, @steps(parent), found) }
    for side in Side.all {
      other = ids.on(side.other()) else continue
      losses = @sides.on(side.other()).environment.dropped.losses(other) else continue
      for id, line in matches.drops(side, copy losses) { @drops[(side, id)] = line }
    }
  }

  var matched = List<(Text, Both<Id?>)>()
  for child in matches.present.staging {
    label = matches.labels.get(child.id) else child.name
    other = matches.partners.staging.get(child.id) else take_remains(edit production, child)
    matched.push((label, Both<Id?> { staging: child.id, production: other }))
  }

  for child in matches.left_over(:production, _ => true) {
    other = take_remains(edit staging, child)
    matched.push((child.name, Both<Id?> { staging: other, production: child.id }))
  }

  for key in Set.of(staging.keys() + production.keys()) {
    matched.push((key, Both<Id?> { staging: staging.get(key), production: production.get(key) }))
  }

  matched
}
