// One environment's settings: a tree that each file in its stack is laid over in turn.
part environment_assignments

import ./document { Member, Node, Scalar }
import ./dropped { Dropped }
import ./key_order { KeyPath }
import ./list_rules { Field, ListRules }
import ./path { Step }
import ./precedence { Ledger, Route }
import ./source { Line }

// A position in `Environment.settings`.
pub type Id = Size

pub const root: Id = 0

// An `implied` setting is only a step of a dotted key. It may have a value as well as children, as
// `log.level.com` and `log.level.com.shop` do, and neither replaces the other. An `assigned` one is
// a list that's read as a section.
pub table Shape | is_list: Bool {
  implied       | false
  section       | false
  assigned      | false
  named_list    | true
  plain_list    | true
}

// What a later file does to an earlier list, when the entries of both have names.
pub type ListOverride = merge | replace

// The depths of the settings that YAML or JSON keys only pass through, with a dot, on their way to
// another. `a: {b.c: 1}` passes through `a.b`, so its value isn't part of what `a.b` holds.
pub type Dots = List<Size>

fn in_common(dots: Dots, others: Dots?) -> Dots {
  dots.filter(depth => others?.has(depth) != false)
}

pub data Written { scalar: Scalar, line: Line }

// A setting that's removed stays in the tree without a value, so that its removal can be traced.
pub data Setting {
  key: Text = "",  // its name among its parent's children
  parent: Id? = none,
  depth: Size,
  shape: Shape = :implied,
  children: Map<Text, Id> = Map(),
  entries: Map<Int, Id> = Map(),  // a list's children by position, which may have gaps
  next_position: Int = 0,         // past all of its entries
  position: Int? = none,          // the last that a dash or a numbered key gave it
  written: Written? = none,
  overridden: List<Written> = [],  // its earlier values
  dots: Dots? = none,              // those that it's had each time that it was written
  is_tagged_secret: Bool = false,  // by any file, even if a later one overrides it
  added_at: Line? = none,          // none while it doesn't exist
  removed_at: Line? = none,        // the line that last dropped its value
}

// Returns its value and its earlier ones, if they were split from entries such as `NAME=value`.
pub fn Setting.split_values(self) -> List<Scalar> {
  var found = List<Scalar>()
  for each in @overridden {
    if each.scalar.origin is not none { found.push(each.scalar) }
  }

  if @written is some(own) and own.scalar.origin is not none { found.push(own.scalar) }
  found
}

// A list's entry that was given no name has its position for a key.
pub fn Setting.is_keyed_by_position(self) -> Bool {
  @position is some(position) and @key.cut('#').0 == "{position}"
}

pub type Environment {
  pub readonly settings: List<Setting> = [Setting { depth: 0, shape: :section }],
  pub readonly files: List<Text> = [],
  pub readonly dropped: Dropped,
  lists: ListOverride,
  rules: ListRules,
  root_path: List<Step> = [],  // not empty if it only holds what one setting overrode
  ledger: Ledger = Ledger(),   // of the file that's being laid down
}

pub fn Environment.new(
  lists: ListOverride = :merge,
  rules: ListRules = ListRules(),
) -> Environment {
  Environment { dropped: Dropped(is_needed: not rules.is_empty()), lists, rules }
}

// Returns a setting's path as the files write it, with no references resolved.
pub fn Environment.path_of(self, id: Id) -> List<Step> {
  var steps = List<Step>(), at = id
  while @settings[at].parent is some(parent) {
    steps.push(Step { name: @settings[at].key })
    at = parent
  }

  @root_path + steps.reversed()
}

// Follows a key from `start` for as long as its settings exist. Returns the last, and the steps
// left.
fn Environment.follow(self, start: Id, steps: [Step]) -> (Id, [Step]) {
  var id = start
  for index, step in steps { id = @find_step(id, step) else return (id, steps[index..]) }
  (id, [])
}

// Returns the path that a key from `start` will have once it's laid down.
fn Environment.path_along(self, start: Id, steps: [Step]) -> List<Step> {
  (id, rest) = @follow(start, steps)
  @path_of(id) + rest
}

// Returns what the rules ask of a list that's at these steps from `start`.
fn Environment.rule_at(self, start: Id, steps: [Step]) -> list_rules.Kind? {
  if @rules.is_empty() { none } else { @rules.at(@path_along(start, steps)) }
}

// The same, for a setting that a file makes a list of. Fails if two rules disagree about it.
fn Environment.rule_for_list(self, id: Id) -> list_rules.Kind? {
  if @rules.is_empty() { none } else { @rules.of_list([@path_of(id)]) }
}

fn Environment.child(edit self, parent: Id, name: Str, line: Line) -> Id {
  if @settings[parent].children.get(name) is some(found) { return found }
  depth = @settings[parent].depth + 1
  if depth > path.max_steps {
    fail source.Problem { line, message: "settings are nested more than {path.max_steps} deep" }
  }

  id = @settings.size
  @settings.push(Setting { key: name, parent, depth })
  @settings[parent].children[name] = id
  id
}

fn Environment.existing_child(self, parent: Id, name: Str) -> Id? {
  id = try @settings[parent].children.get(name)
  if @settings[id].added_at is none { none } else { id }
}

// A number that isn't the name of an entry is a position in the list.
fn Environment.find_step(self, parent: Id, step: Step) -> Id? {
  @existing_child(parent, step.name) else @settings[parent].entries.get(try step.position())
}

// Returns the setting at a path, which has no value if nothing has set it.
pub fn Environment.locate(edit self, steps: [Step], line: Line, start: Id = root) -> Id {
  var id = start
  for step in steps { id = @find_step(id, step) else @child(id, step.name, line) }
  id
}

// An entry keeps a position that it already has, even one from before it was removed.
fn Environment.place(edit self, parent: Id, id: Id, position: Int) {
  if not @settings[parent].shape.is_list { return }
  if @settings[id].position is some(held) and @settings[parent].entries.get(held) == id { return }
  @settings[id].position = position
  edit list = @settings[parent]
  list.entries[position] = id
  list.next_position = max(list.next_position, position + 1)
}

// Returns the list that the setting is an entry of.
fn Environment.list_around(self, id: Id) -> Id? {
  parent = try @settings[id].parent
  if @settings[parent].shape.is_list { parent } else { none }
}

// Returns whether it had one.
fn Environment.drop_value(edit self, id: Id, line: Line) -> Bool {
  written = @settings[id].written.take() else return false
  if @list_around(id) is some(list) { @dropped.note_loss(list, written.scalar.text, line) }
  @settings[id].overridden.push(written)
  true
}

fn Environment.set_value(edit self, id: Id, scalar: Scalar, line: Line) {
  _ = @drop_value(id, line)
  @settings[id].written = Written { scalar, line }
  if @list_around(id) is some(list) { @dropped.note_gain(list, scalar.text) }
}

// Drops each value in a setting, but for those whose keys only pass through the one at `depth`.
// Returns the dots that those have in common, or none if nothing is left.
fn Environment.clear(edit self, id: Id, depth: Size, line: Line) -> Dots? {
  var left: Dots? = none
  for child in @settings[id].children.values() {
    if @clear(child, depth, line) is some(dots) {
      left = in_common(dots, left)
    } else {
      @settings[child].added_at = none
    }
  }

  // It's still a section or a list if it holds something that's left.
  edit setting = @settings[id]
  if left?.has(setting.depth) != false {
    setting.shape = :implied
    setting.entries.clear()
    setting.next_position = 0
  }

  if setting.written is not none and setting.dots is some(dots) and dots.has(depth) {
    return in_common(dots, left)
  }

  if @drop_value(id, line) { @settings[id].removed_at = line }
  left
}

// The keys that a section has tried for each list's new entries, so that none is tried twice.
type TriedKeys = Map<Id, Map<Text, Int>>

// An entry that's added by position is keyed by its name if it has one, as it is after a dash.
fn Environment.new_child(
  edit self,
  parent: Id,
  step: Step,
  name: Str?,
  line: Line,
  edit tried: TriedKeys,
) -> Id {
  if not @settings[parent].shape.is_list or step.position() is none {
    return @child(parent, step.name, line)
  }

  given = name else {
    @settings[parent].shape = :plain_list
    return @child(parent, step.name, line)
  }

  edit used = tried.get_or_insert(parent, Map())
  loop {
    key = unused_name(edit used, given)
    if @existing_child(parent, key) is none { return @child(parent, key, line) }
  }
}

// Follows a key down from `start`, and adds each step that doesn't exist yet.
fn Environment.add_path(
  edit self,
  start: Id,
  key: KeyPath,
  route: Route,
  line: Line,
  edit tried: TriedKeys,
) -> Id {
  var parent = start
  for index, step in key.steps {
    if step.is_entry and @settings[parent].shape is :implied {
      is_assigned = @rule_for_list(parent) is some(:assignments)
      @settings[parent].shape = if is_assigned { :assigned } else { :named_list }
    }

    name = if key.naming?.index == index { key.naming?.name } else { none }
    id = @find_step(parent, step) else @new_child(parent, step, name, line, edit tried)
    if @settings[id].added_at is none {
      @settings[id].added_at = line
      if step.position() is some(position) { @place(parent, id, position) }
    }

    @ledger.step(parent, id, route)
    parent = id
  }

  parent
}

// Returns `outer` and the dots of a key that has just been followed to `id`. What follows a dot is
// still part of a list if it's a position there, or the NAME of an assignment.
fn Environment.dots_of(self, key: KeyPath, id: Id, outer: Dots) -> Dots {
  name_at = if key.member.node.body is :scalar(scalar) and scalar.origin is some(entry) {
    key.steps.size - path.of_key(entry.name).size
  } else {
    0
  }

  var dots = copy outer, child = id
  for index in reverse 1..key.steps.size {
    step = key.steps[index]
    parent = @settings[child].parent else panic("a step led to it")
    is_position = step.position() is some(at) and @settings[parent].entries.get(at) == child
    if not (step.is_entry or step.name.starts_with("[") or is_position or index == name_at) {
      dots.push(@settings[parent].depth)
    }

    child = parent
  }

  dots
}

// Tells repeats of a name apart, as "run", "run#2" and "run#3".
pub fn unused_name(edit used: Map<Text, Int>, name: Str) -> Text {
  var candidate = name.text()
  while used.has(candidate) {
    used.increment(name)
    candidate = "{name}#{used[name]}"
  }

  used[candidate] = 1
  candidate
}

fn Environment.set_entries(
  edit self,
  id: Id,
  entries: [Node],
  field: Field,
  file: Str,
  route: Route,
  dots: Dots,
) {
  var used = Map<Text, Int>()
  for position, entry in entries {
    line = Line { file, number: entry.line }
    child = @child(id, unused_name(edit used, entry.name(field) else "{position}"), line)
    if @settings[child].added_at is none { @settings[child].added_at = line }
    @place(id, child, @settings[id].next_position)
    @set(child, entry, file, route.to_entry(position), dots)
  }
}

// A key only names an entry if it sets the field that its list goes by.
fn Environment.fits(self, start: Id, key: KeyPath) -> Bool {
  naming = key.naming else return true
  if @rules.is_empty() { return true }
  naming.field == list_rules.field_of(@rule_at(start, key.steps[..naming.index]))
}

// A key that could have been repeated is a list even if it isn't, if a rule expects values there.
fn Environment.list_of_one(self, id: Id, member: Member) -> Node? {
  if member.position is none or @rules.is_empty() { return none }
  steps = @path_of(id)

  // But `hosts[0]` stays one of the values that's expected in `hosts`, even if `**` names both.
  is_value = @settings[id].position is not none and @rules.expects_values(steps[..steps.size - 1])
  if @rules.expects_values(steps) and not is_value { member.as_list() } else { none }
}

// `routes` has each member's. Until `are_split`, some may be the numbered entries of assignments.
fn Environment.set_members(
  edit self,
  id: Id,
  members: [Member],
  routes: [Route],
  file: Str,
  dots: Dots,
  are_split: Bool = false,
) {
  has_lost = routes.map(route => @ledger.has_lost(route))
  fields = @rules.fields
  var tried: TriedKeys = Map(), is_laid = List.filled(members.size, false)
  for each in key_order.in_laying_order(members, has_lost, fields) {
    if is_laid[each.at] or not @fits(id, each) { continue }
    if not are_split and @numbered_entry(id, each.member, each.steps, Set()) is not none {
      return @set_with_numbered_entries(id, members, routes, is_laid, file, dots)
    }

    is_laid[each.at] = true
    route = routes[each.at]
    line = Line { file, number: each.member.node.line }
    child = if has_lost[each.at] {
      @locate(each.steps, line, start: id)
    } else {
      @add_path(id, each, route, line, edit tried)
    }

    own_dots: Dots = if route.is_yaml_or_json() { @dots_of(each, child, dots) } else { [] }
    if @list_of_one(child, each.member) is some(list) {
      @set(child, list, file, route, own_dots)
    } else {
      @set(child, each.member.node, file, route, own_dots)
    }

    for loser in each.member.losers { @set_overridden(child, loser, file) }
  }
}

// Returns whether the node takes the place of all that the setting holds.
fn Environment.is_cleared_by(self, id: Id, node: Node, field: Field) -> Bool {
  shape = @settings[id].shape
  match node.body {
    :null => true
    :scalar(_) => shape is not :implied
    :section(_) => shape.is_list
    :list(_) => not (node.is_named_list(field) and @lists is :merge and shape is :named_list)
  }
}

// Returns the settings inside this one that have values.
fn Environment.values_inside(self, id: Id) -> List<Id> {
  var found = List<Id>()
  for _, child in @settings[id].children {
    if @settings[child].written is not none { found.push(child) }
    found += @values_inside(child)
  }

  found
}

// `dots` are those of all the keys that lead to the node.
fn Environment.set(edit self, id: Id, node: Node, file: Str, route: Route, dots: Dots = []) {
  var field: Field = []
  if node.body is :list(entries) {
    kind = @rule_for_list(id)
    if kind is some(:assignments) {
      return @set_assignments(id, node, entries, file, route, dots)
    }

    field = list_rules.field_of(kind)
  }

  // Two keys of one file contest all that's inside a setting, whatever their dots.
  is_cleared = @is_cleared_by(id, node, field)
  erased: List<Id> = if is_cleared { @values_inside(id) } else { [] }
  line = Line { file, number: node.line }
  if not @ledger.admit(id, precedence.kind_of(node, field), line, route, erased) {
    return @set_overridden(id, node, file)
  }

  if node.is_secret { @settings[id].is_tagged_secret = true }
  is_emptied = is_cleared and @clear(id, @settings[id].depth, line) is none
  usual_dots = in_common(dots, @settings[id].dots)
  if node.body is not :null { @settings[id].dots = usual_dots }
  match node.body {
    :null => if is_emptied { @settings[id].added_at = none }
    :scalar(scalar) => @set_value(id, scalar, line)
    :section(members) => {
      if @drop_value(id, line) { @settings[id].removed_at = line }
      @settings[id].shape = :section
      routes = List.filled_by(members.size, at => route.to_member(at, members[at].rank))
      @set_members(id, members, routes, file, dots)
    }
    :list(entries) => {
      is_named = node.is_named_list(field)
      @settings[id].shape = if is_named { :named_list } else { :plain_list }

      // A list without names stays or goes as a whole.
      @set_entries(id, entries, field, file, route, if is_named { dots } else { usual_dots })
    }
  }
}

// Copies the tags of a setting in `lost`, and its values as earlier ones, and those of its
// children.
fn Environment.inherit(edit self, id: Id, lost: Environment, from: Id, line: Line) {
  loser = lost.settings[from]
  edit setting = @settings[id]
  if loser.is_tagged_secret { setting.is_tagged_secret = true }
  setting.overridden += loser.overridden
  if loser.written is some(written) { setting.overridden.push(written) }
  for key, child in loser.children {
    heir = @find_step(id, Step { name: key }) else @child(id, key, line)
    @inherit(heir, lost, child, line)
  }
}

// What lost in a YAML merge leaves the same traces as what a later file overrode.
fn Environment.set_overridden(edit self, id: Id, node: Node, file: Str) {
  var lost = Environment {
    settings: [Setting { depth: @settings[id].depth }],
    dropped: Dropped(is_needed: false),
    lists: @lists,
    rules: @rules,
    root_path: if @rules.is_empty() { [] } else { @path_of(id) },
  }

  lost.set(root, node, file, Route())
  @inherit(id, lost, root, Line { file, number: node.line })
}

// A default may replace what earlier files set before it turns out to have lost. So if any loses,
// the file is laid down again without them.
fn Environment.set_file(edit self, file: Str, top: Node) {
  before = if top.has_defaults() { some(copy self) } else { none }
  @set(root, top, file, Route())
  if before is some(earlier) and @ledger.for_rerun() is some(ledger) {
    self = Environment { ..earlier, ledger }
    @set(root, top, file, Route())
  }

  @ledger = Ledger()
}

// Lays a file over those before it.
pub fn Environment.apply(edit self, file: Str, top: Node) {
  @files.push(file)
  match top.body {
    :null => {}  // The file is empty.
    :section(_) => @set_file(file, top)
    :scalar(_) | :list(_) => fail source.problem(file, top.line, "expected keys and their values")
  }
}
