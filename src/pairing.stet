// Matches each of staging's settings with its counterpart in production.
part pairing_children

import ./dropped { Losses }
import ./environment { Id, Setting }
import ./expectations { Rule }
import ./list_rules { Field, Kind, ListRules }
import ./path { Step }
import ./resolve { Resolution, Resolved }
import ./side { Both, Side, both }
import ./source { Line }
import ./value { Value }

// A position in `Pairing.pairs`. A pair comes after its parent.
pub type PairId = Size

pub data Pair { parent: PairId?, step: Step, ids: Both<Id?> }

// Every setting of either environment is in exactly one pair, even if it has no value.
pub type Pairing {
  pub readonly sides: Both<Resolution>,
  pub readonly pairs: List<Pair>,
  pair_ids: Both<List<PairId>>,
  kinds: Map<PairId, Kind> = Map(),      // of the lists that a rule names
  drops: Map<(Side, Id), Line> = Map(),  // where the other environment dropped each of these values
}

// Returns the pair's path as the files write it, in each environment that has it.
pub fn Pairing.written_paths(self, pair: PairId) -> List<List<Step>> {
  Side.all.filter_map(side => @sides.on(side).environment.path_of(try @pairs[pair].ids.on(side)))
}

fn Pairing.add(edit self, pair: Pair, rules: [Rule], lists: ListRules) {
  parent = @pairs.size
  @pairs.push(pair)
  if pair.ids.staging is some(id) { @pair_ids.staging[id] = parent }
  if pair.ids.production is some(id) { @pair_ids.production[id] = parent }
  is_entry = Side.all.any(side => is_list(@sides.on(side), pair.ids.on(side)))
  kind = if is_entry and not lists.is_empty() {
    lists.of_list(@written_paths(parent))
  } else {
    none
  }

  if kind is some(found) { @kinds[parent] = found }
  for (name, ids) in @match_children(parent, rules) {
    @add(Pair { parent, step: Step { name, is_entry }, ids }, rules, lists)
  }
}

// Fails if the rules about lists disagree, or one seems to be misspelled.
pub fn Pairing.new(take sides: Both<Resolution>, rules: [Rule] = []) -> Pairing {
  pair_ids = both(side => List<PairId>.filled(sides.on(side).resolved.size, 0))
  var pairing = Pairing { sides, pairs: [], pair_ids }
  roots = Both<Id?> { staging: environment.root, production: environment.root }
  lists = ListRules(rules)
  pairing.add(Pair { parent: none, step: Step { name: "" }, ids: roots }, rules, lists)
  lists.check_spelling(pairing)
  pairing
}

pub fn Pairing.pair_of(self, side: Side, id: Id) -> PairId { @pair_ids.on(side)[id] }

pub fn Pairing.setting(self, pair: PairId, side: Side) -> read Setting? {
  @sides.on(side).setting(try @pairs[pair].ids.on(side))
}

// Returns none if the setting has no value on that side.
pub fn Pairing.resolved(self, pair: PairId, side: Side) -> read Resolved? {
  @sides.on(side).resolved[try @pairs[pair].ids.on(side)]
}

pub fn Pairing.has_value(self, pair: PairId) -> Bool {
  Side.all.any(side => @resolved(pair, side) is not none)
}

// Returns the line that took away the value that the pair had on that side.
pub fn Pairing.removal(self, pair: PairId, side: Side) -> Line? {
  if @setting(pair, side) is some(own) { return own.removed_at }
  @drops.get((side.other(), try @pairs[pair].ids.on(side.other())))
}

pub fn Pairing.is_unordered(self, list: PairId) -> Bool { @kinds.get(list) is some(:unordered) }

// Returns the pair and the sections and lists that it's inside, outermost first, without the root.
pub fn Pairing.lineage(self, pair: PairId) -> List<PairId> {
  var lineage = List<PairId>(), at = pair
  while @pairs[at].parent is some(parent) {
    lineage.push(at)
    at = parent
  }

  lineage.reverse()
  lineage
}

// Returns the pair's path in the report.
pub fn Pairing.steps(self, pair: PairId) -> List<Step> {
  @lineage(pair).map(each => copy @pairs[each].step)
}

// Returns all that the last step of its path goes by. An entry has its name in the report, and in
// each environment a resolved name, a name as it was written and a position.
pub fn Pairing.names(self, pair: PairId) -> List<Text> {
  step = @pairs[pair].step
  var names: List<Text> = [step.name]
  if not step.is_entry { return names }
  kind = @kinds.get(@pairs[pair].parent else panic("it's in a list"))
  for side in Side.all {
    id = @pairs[pair].ids.on(side) else continue
    entry = @sides.on(side).setting(id)
    names.push_unique(entry.key)
    if resolved_name(@sides.on(side), id, list_rules.field_of(kind)) is some(name) {
      names.push_unique(name.value.text)
    }

    if value_as_name(@sides.on(side), id, kind) is some(own) {
      for text in [own.value.text, own.written] { names.push_unique(text) }
    }

    if entry.position is some(position) { names.push_unique("{position}") }
  }

  names
}

// These are `pair_of` and `resolved` for claims, which need an answer for any id.
pub spec fn Pairing.find_pair(self, side: Side, id: Id) -> PairId? {
  if side is :staging { @pair_ids.staging.get(id) } else { @pair_ids.production.get(id) }
}

pub spec fn Pairing.find_resolved(self, pair: PairId, side: Side) -> Resolved? {
  ids = (try @pairs.get(pair)).ids
  match side {
    :staging => try @sides.staging.resolved.get(try ids.staging)
    :production => try @sides.production.resolved.get(try ids.production)
  }
}
