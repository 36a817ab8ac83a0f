// One environment's settings: a tree that each file in its stack is laid over in turn.
import ./document { Member, Node, Scalar }
import ./path { Step }
import ./source { Line }

// A position in `Environment.settings`.
pub type Id = Size

pub const root: Id = 0

// Later passes recurse over the tree, so this keeps a hostile file from overflowing the stack.
pub const max_path_steps = 200

// An `implied` setting is only a step of a dotted key. It may have a value as well as children, as
// `log.level.com` and `log.level.com.shop` do, and neither replaces the other.
pub table Shape | is_list: Bool {
  implied       | false
  section       | false
  named_list    | true
  plain_list    | true
}

// What a later file does to an earlier list, when the entries of both have names.
pub type ListOverride = merge | replace

pub data Written { scalar: Scalar, line: Line }

// A setting that's removed stays in the tree without a value, so that its removal can be traced.
pub data Setting {
  key: Text = "",  // its name among its parent's children
  depth: Size,
  shape: Shape = :implied,
  children: Map<Text, Id> = Map(),
  entries: Map<Int, Id> = Map(),  // a list's children by position, which may have gaps
  next_position: Int = 0,         // past all of its entries
  position: Int? = none,          // among its parent's entries, when it was last added
  written: Written? = none,
  overridden: List<Written> = [],  // its earlier values
  is_tagged_secret: Bool = false,  // by any file, even if a later one overrides it
  added_at: Line? = none,          // none while it doesn't exist
  removed_at: Line? = none,        // the line that last dropped its value
}

// Returns whether it had one.
fn Setting.drop_value(edit self) -> Bool {
  written = @written.take() else return false
  @overridden.push(written)
  true
}

// A list's entry that was given no name has its position for a key.
pub fn Setting.is_keyed_by_position(self) -> Bool {
  @position is some(position) and @key.cut('#').0 == "{position}"
}

pub type Environment {
  pub readonly settings: List<Setting> = [Setting { depth: 0, shape: :section }],
  pub readonly files: List<Text> = [],
  lists: ListOverride,
}

pub fn Environment.new(lists: ListOverride = :merge) -> Environment { Environment { lists } }

fn Environment.child(edit self, parent: Id, name: Str, line: Line) -> Id {
  if @settings[parent].children.get(name) is some(found) { return found }
  depth = @settings[parent].depth + 1
  if depth > max_path_steps {
    fail source.Problem { line, message: "settings are nested more than {max_path_steps} deep" }
  }

  id = @settings.size
  @settings.push(Setting { key: name, depth })
  @settings[parent].children[name] = id
  id
}

fn position_in(step: Step) -> Size? { Size.of(try step.name.to_int()) }

// A number that isn't the name of an entry is a position in the list.
fn Environment.child_at_step(edit self, parent: Id, step: Step, line: Line) -> Id {
  if @settings[parent].children.get(step.name) is some(found)
      and @settings[found].added_at is not none {
    return found
  }

  if position_in(step) is some(position)
      and @settings[parent].entries.get(position) is some(found) {
    return found
  }

  @child(parent, step.name, line)
}

// Returns the setting at a path, which has no value if nothing has set it.
pub fn Environment.locate(edit self, steps: [Step], line: Line) -> Id {
  var id = root
  for step in steps { id = @child_at_step(id, step, line) }
  id
}

// An entry that's given no position goes last, unless it has one from before it was removed.
fn Environment.mark_added(edit self, parent: Id, id: Id, line: Line, given: Size? = none) {
  if @settings[id].added_at is not none { return }
  @settings[id].added_at = line
  if not @settings[parent].shape.is_list { return }
  if @settings[id].position is some(held) and @settings[parent].entries.get(held) == id { return }
  position: Int = given else @settings[parent].next_position
  @settings[id].position = position
  edit list = @settings[parent]
  list.entries[position] = id
  list.next_position = max(list.next_position, position + 1)
}

fn Environment.clear(edit self, id: Id, line: Line) {
  for child in @settings[id].children.values() { @remove(child, line) }
  edit setting = @settings[id]
  setting.shape = :implied
  setting.entries.clear()
  setting.next_position = 0
  if setting.drop_value() { setting.removed_at = line }
}

fn Environment.remove(edit self, id: Id, line: Line) {
  @clear(id, line)
  @settings[id].added_at = none
}

// Follows a key down from `start`, and adds each step that doesn't exist yet.
fn Environment.add_path(edit self, start: Id, steps: [Step], line: Line) -> Id {
  var parent = start
  for step in steps {
    if step.is_entry and @settings[parent].shape is :implied {
      @settings[parent].shape = if step.name.to_int() is none { :named_list } else { :plain_list }
    }

    id = @child_at_step(parent, step, line)
    @mark_added(parent, id, line, position_in(step))
    parent = id
  }

  parent
}

fn name_of(entry: Node) -> Text? {
  :section(members) = entry.body else return none
  :scalar(name) =
    (try members.first_where(member => member.key == "name")).node.body else return none
  name.text
}

// Tells repeats of a name apart, as "run", "run#2" and "run#3".
pub fn unused_name(edit used: Map<Text, Int>, name: Str) -> Text {
  var candidate = name.text()
  while used.has(candidate) {
    used.increment(name)
    candidate = "{name}#{used[name]}"
  }

  used[candidate] = 1
  candidate
}

fn Environment.set_list(edit self, id: Id, entries: [Node], line: Line) {
  is_named = not entries.is_empty() and entries.all(entry => name_of(entry) is not none)
  if not (is_named and @lists is :merge and @settings[id].shape is :named_list) { @clear(id, line) }
  @settings[id].shape = if is_named { :named_list } else { :plain_list }
  var used = Map<Text, Int>()
  for position, entry in entries {
    entry_line = Line { ..line, number: entry.line }
    child = @child(id, unused_name(edit used, name_of(entry) else "{position}"), entry_line)
    @mark_added(id, child, entry_line)
    @set(child, entry, line.file)
  }
}

data Assignment { steps: List<Step>, node: read Node }

fn names_in(steps: [Step]) -> List<Text> { steps.map(step => step.name) }

// A key that others go through comes before them, or it would replace what they had set.
fn in_laying_order(members: [Member]) -> List<Assignment> {
  var all = members.map(member => Assignment { steps: path.of_key(member.key), node: member.node })
  var prefixes = Set<List<Text>>()
  for each in all {
    for size in 1..min(each.steps.size, max_path_steps) {
      prefixes.add(names_in(each.steps[..size]))
    }
  }

  all.sort_by_int(each => {
    if prefixes.has(names_in(each.steps)) { each.steps.size } else { Int.max_value() }
  })

  all
}

fn Environment.set(edit self, id: Id, node: Node, file: Str) {
  line = Line { file, number: node.line }
  if node.is_secret { @settings[id].is_tagged_secret = true }
  match node.body {
    :null => @remove(id, line)
    :scalar(scalar) => {
      if @settings[id].shape is not :implied { @clear(id, line) }
      _ = @settings[id].drop_value()
      @settings[id].written = Written { scalar, line }
    }
    :section(members) => {
      if @settings[id].shape.is_list or @settings[id].written is not none { @clear(id, line) }
      @settings[id].shape = :section
      for each in in_laying_order(members) {
        child = @add_path(id, each.steps, Line { file, number: each.node.line })
        @set(child, each.node, file)
      }
    }
    :list(entries) => @set_list(id, entries, line)
  }
}

// Lays a file over those before it.
pub fn Environment.apply(edit self, file: Str, top: Node) {
  @files.push(file)
  match top.body {
    :null => {}  // The file is empty.
    :section(_) => @set(root, top, file)
    :scalar(_) | :list(_) => fail source.problem(file, top.line, "expected keys and their values")
  }
}
