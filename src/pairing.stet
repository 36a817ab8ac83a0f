// Matches each of staging's settings with its counterpart in production.
import ./environment { Id, Setting }
import ./expectations { Rule }
import ./list_rules { Field, Kind, ListRules }
import ./path { Step }
import ./resolve { Resolution, Resolved }
import ./side { Both, Side, both }

// A position in `Pairing.pairs`. A pair comes after its parent.
pub type PairId = Size

pub data Pair { parent: PairId?, step: Step, ids: Both<Id?> }

// Every setting of either environment is in exactly one pair, even if it has no value.
pub type Pairing {
  pub readonly sides: Both<Resolution>,
  pub readonly pairs: List<Pair>,
  pair_ids: Both<List<PairId>>,
  kinds: Map<PairId, Kind> = Map(),  // of the lists that a rule names
}

// A child of a setting, with the key that its file gave it.
data Child { id: Id, key: Text }

fn is_list(side: Resolution, id: Id?) -> Bool {
  id is some(found) and side.setting(found).shape.is_list
}

fn resolved_name(side: Resolution, entry: Id, field: Field) -> Text? {
  var id = entry
  for key in field { id = try side.setting(id).children.get(key) }
  side.resolved[id]?.value.text
}

// An entry goes by its resolved name. Those with no name come last, and go by their positions, not
// counting the others, which may be in any order.
fn child_names(side: Resolution, parent: Setting, field: Field) -> Map<Id, Text> {
  var names = Map<Id, Text>(), unnamed = Map<Id, Text>()
  for position in parent.entries.keys().sorted() {
    id = parent.entries[position]
    name = resolved_name(side, id, field)
    if name is none and side.setting(id).is_keyed_by_position() {
      unnamed[id] = "{position - names.size}"
    } else {
      names[id] = name else side.setting(id).key
    }
  }

  for key, id in parent.children {
    if names.has(id) or unnamed.has(id) { continue }
    names[id] = if parent.shape.is_list { resolved_name(side, id, field) else key } else { key }
  }

  for id, number in unnamed { names[id] = number }
  names
}

// Those that exist go by their names. Those that were removed, or only referred to, go by their
// keys.
data Children { present: Map<Text, Child> = Map(), absent: Map<Text, Id> = Map() }

fn children_of(side: Resolution, parent: Id?, kind: Kind?) -> Children {
  var children = Children {}, used = Map<Text, Int>()
  setting = side.setting(parent else return children)
  for id, name in child_names(side, setting, list_rules.field_of(kind)) {
    child = side.setting(id)
    if child.added_at is none {
      children.absent[child.key] = id
    } else {
      children.present[environment.unused_name(edit used, name)] = Child { id, key: child.key }
    }
  }

  children
}

// A child with no partner pairs with what's left of it, which knows the line that removed it.
fn take_remains(edit absent: Map<Text, Id>, name: Str, child: Child) -> Id? {
  absent.swap_remove(child.key) else absent.swap_remove(name)
}

// Entries pair by their resolved names. Those left over pair if they were written with the same
// references, since `${env}-orders` is one queue, whatever `env` is.
fn match_children(take staging: Children, take production: Children) -> List<(Text, Both<Id?>)> {
  var spare = Map<Text, Id>(), matched = List<(Text, Both<Id?>)>(), taken = Set<Id>()
  for name, child in production.present {
    if not staging.present.has(name) and child.key.contains(`${`) { spare[child.key] = child.id }
  }

  for name, child in staging.present {
    namesake = production.present.get(name)?.id
    partner = namesake else spare.get(child.key)
    if partner is some(id) { taken.add(id) }
    label = if partner == namesake { name } else { child.key }
    other = partner else take_remains(edit production.absent, name, child)
    matched.push((label, Both<Id?> { staging: child.id, production: other }))
  }

  for name, child in production.present {
    if taken.has(child.id) { continue }
    other = take_remains(edit staging.absent, name, child)
    matched.push((name, Both<Id?> { staging: other, production: child.id }))
  }

  for key in Set.of(staging.absent.keys() + production.absent.keys()) {
    matched.push(
      (key, Both<Id?> { staging: staging.absent.get(key), production: production.absent.get(key) })
    )
  }

  matched
}

// Returns the pair's path as the files write it, in each environment that has it.
pub fn Pairing.written_paths(self, pair: PairId) -> List<List<Step>> {
  Side.all.filter_map(side => @sides.on(side).environment.path_of(try @pairs[pair].ids.on(side)))
}

fn Pairing.add(edit self, pair: Pair, lists: ListRules) {
  parent = @pairs.size
  @pairs.push(pair)
  if pair.ids.staging is some(id) { @pair_ids.staging[id] = parent }
  if pair.ids.production is some(id) { @pair_ids.production[id] = parent }
  is_entry = Side.all.any(side => is_list(@sides.on(side), pair.ids.on(side)))
  kind = if is_entry and not lists.is_empty() {
    lists.of_list(@written_paths(parent))
  } else {
    none
  }

  if kind is some(found) { @kinds[parent] = found }
  children = both(side => children_of(@sides.on(side), pair.ids.on(side), kind))
  for (name, ids) in match_children(children.staging, children.production) {
    @add(Pair { parent, step: Step { name, is_entry }, ids }, lists)
  }
}

// Fails if the rules about lists disagree, or one seems to be misspelled.
pub fn Pairing.new(take sides: Both<Resolution>, rules: [Rule] = []) -> Pairing {
  pair_ids = both(side => List<PairId>.filled(sides.on(side).resolved.size, 0))
  var pairing = Pairing { sides, pairs: [], pair_ids }
  roots = Both<Id?> { staging: environment.root, production: environment.root }
  lists = ListRules(rules)
  pairing.add(Pair { parent: none, step: Step { name: "" }, ids: roots }, lists)
  lists.check_spelling(pairing)
  pairing
}

pub fn Pairing.pair_of(self, side: Side, id: Id) -> PairId { @pair_ids.on(side)[id] }

pub fn Pairing.setting(self, pair: PairId, side: Side) -> read Setting? {
  @sides.on(side).setting(try @pairs[pair].ids.on(side))
}

// Returns none if the setting has no value on that side.
pub fn Pairing.resolved(self, pair: PairId, side: Side) -> read Resolved? {
  @sides.on(side).resolved[try @pairs[pair].ids.on(side)]
}

// Returns the pair and the sections and lists that it's inside, outermost first, without the root.
pub fn Pairing.lineage(self, pair: PairId) -> List<PairId> {
  var lineage = List<PairId>(), at = pair
  while @pairs[at].parent is some(parent) {
    lineage.push(at)
    at = parent
  }

  lineage.reverse()
  lineage
}

// Returns the pair's path in the report.
pub fn Pairing.steps(self, pair: PairId) -> List<Step> {
  @lineage(pair).map(each => copy @pairs[each].step)
}

// Returns all that the last step of its path goes by. An entry has its name in the report, and in
// each environment a resolved name, a name as it was written and a position.
pub fn Pairing.names(self, pair: PairId) -> List<Text> {
  step = @pairs[pair].step
  var names: List<Text> = [step.name]
  if not step.is_entry { return names }
  field = list_rules.field_of(@kinds.get(@pairs[pair].parent else panic("it's in a list")))
  for side in Side.all {
    id = @pairs[pair].ids.on(side) else continue
    entry = @sides.on(side).setting(id)
    names.push_unique(entry.key)
    if resolved_name(@sides.on(side), id, field) is some(name) { names.push_unique(name) }
    if entry.position is some(position) { names.push_unique("{position}") }
  }

  names
}

// These are `pair_of` and `resolved` for claims, which need an answer for any id.
pub spec fn Pairing.find_pair(self, side: Side, id: Id) -> PairId? {
  if side is :staging { @pair_ids.staging.get(id) } else { @pair_ids.production.get(id) }
}

pub spec fn Pairing.find_resolved(self, pair: PairId, side: Side) -> Resolved? {
  ids = (try @pairs.get(pair)).ids
  match side {
    :staging => try @sides.staging.resolved.get(try ids.staging)
    :production => try @sides.production.resolved.get(try ids.production)
  }
}
