// One environment's settings, as a tree. layering.stet decides what each file does to it.
import ./document { Scalar }
import ./dropped { Dropped }
import ./path { Step }
import ./source { Line }

// A position in `Environment.settings`.
pub type Id = Size

pub const root: Id = 0

// An `implied` setting is only a step of a dotted key. It may have a value as well as children, as
// `log.level.com` and `log.level.com.shop` do, and neither replaces the other. An `assigned` one is
// a list that's read as a section.
pub table Shape | is_list: Bool {
  implied       | false
  section       | false
  assigned      | false
  named_list    | true
  plain_list    | true
}

pub data Written { scalar: Scalar, line: Line }

// A setting that's removed stays in the tree without a value, so that its removal can be traced.
pub data Setting {
  key: Text = "",  // its name among its parent's children
  parent: Id? = none,
  depth: Size,
  shape: Shape = :implied,
  children: Map<Text, Id> = Map(),
  entries: Map<Int, Id> = Map(),  // a list's children by position, which may have gaps
  next_position: Int = 0,         // past all of its entries
  position: Int? = none,          // the last that a dash or a numbered key gave it
  written: Written? = none,
  overridden: List<Written> = [],  // its earlier values
  is_tagged_secret: Bool = false,  // by any file, even if a later one overrides it
  added_at: Line? = none,          // none while it doesn't exist
  removed_at: Line? = none,        // the line that last dropped its value
}

// Returns its value and its earlier ones, if they were split from entries such as `NAME=value`.
pub fn Setting.split_values(self) -> List<Scalar> {
  var found = List<Scalar>()
  for each in @overridden {
    if each.scalar.origin is not none { found.push(each.scalar) }
  }

  if @written is some(own) and own.scalar.origin is not none { found.push(own.scalar) }
  found
}

// A list's entry that was given no name has its position for a key.
pub fn Setting.is_keyed_by_position(self) -> Bool {
  @position is some(position) and @key.cut('#').0 == "{position}"
}

pub type Environment {
  pub readonly settings: List<Setting> = [Setting { depth: 0, shape: :section }],
  pub readonly files: List<Text> = [],
  pub readonly dropped: Dropped,
  root_path: List<Step> = [],  // not empty if it's a branch of another
}

pub fn Environment.new(records_drops: Bool) -> Environment {
  Environment { dropped: Dropped(is_needed: records_drops) }
}

// Returns an empty tree whose root stands where this setting does, but has the path `root_path`.
pub fn Environment.empty_branch(self, id: Id, take root_path: List<Step>) -> Environment {
  settings = [Setting { depth: @settings[id].depth }]
  Environment { settings, dropped: Dropped(is_needed: false), root_path }
}

pub fn Environment.add_file(edit self, file: Str) { @files.push(file) }

// Returns a setting's path as the files write it, with no references resolved.
pub fn Environment.path_of(self, id: Id) -> List<Step> {
  var steps = List<Step>(), at = id
  while @settings[at].parent is some(parent) {
    steps.push(Step { name: @settings[at].key })
    at = parent
  }

  @root_path + steps.reversed()
}

// Follows a key from `start` for as long as its settings exist. Returns the last, and the steps
// left.
pub fn Environment.follow(self, start: Id, steps: [Step]) -> (Id, [Step]) {
  var id = start
  for index, step in steps { id = @find_step(id, step) else return (id, steps[index..]) }
  (id, [])
}

// Returns the path that a key from `start` will have once it's laid down.
pub fn Environment.path_along(self, start: Id, steps: [Step]) -> List<Step> {
  (id, rest) = @follow(start, steps)
  @path_of(id) + rest
}

// Returns the parent's child of that name, which doesn't exist until it's been added.
pub fn Environment.child(edit self, parent: Id, name: Str, line: Line) -> Id {
  if @settings[parent].children.get(name) is some(found) { return found }
  depth = @settings[parent].depth + 1
  if depth > path.max_steps {
    fail source.Problem { line, message: "settings are nested more than {path.max_steps} deep" }
  }

  id = @settings.size
  @settings.push(Setting { key: name, parent, depth })
  @settings[parent].children[name] = id
  id
}

pub fn Environment.existing_child(self, parent: Id, name: Str) -> Id? {
  id = try @settings[parent].children.get(name)
  if @settings[id].added_at is none { none } else { id }
}

// A number that isn't the name of an entry is a position in the list.
pub fn Environment.find_step(self, parent: Id, step: Step) -> Id? {
  @existing_child(parent, step.name) else @settings[parent].entries.get(try step.position())
}

// Returns the setting at a path, which has no value if nothing has set it.
pub fn Environment.locate(edit self, steps: [Step], line: Line, start: Id = root) -> Id {
  var id = start
  for step in steps { id = @find_step(id, step) else @child(id, step.name, line) }
  id
}

// Makes the setting exist. Returns false if it did already.
pub fn Environment.add(edit self, id: Id, line: Line) -> Bool {
  if @settings[id].added_at is not none { return false }
  @settings[id].added_at = line
  true
}

// The setting stays in the tree, but no longer exists.
pub fn Environment.remove(edit self, id: Id) { @settings[id].added_at = none }

pub fn Environment.tag_as_secret(edit self, id: Id) { @settings[id].is_tagged_secret = true }

pub fn Environment.set_shape(edit self, id: Id, shape: Shape) { @settings[id].shape = shape }

// It's no longer a section or a list, and its children have no positions in it.
pub fn Environment.forget_shape(edit self, id: Id) {
  edit setting = @settings[id]
  setting.shape = :implied
  setting.entries.clear()
  setting.next_position = 0
}

// An entry keeps a position that it already has, even one from before it was removed.
pub fn Environment.place(edit self, parent: Id, id: Id, position: Int) {
  if not @settings[parent].shape.is_list { return }
  if @settings[id].position is some(held) and @settings[parent].entries.get(held) == id { return }
  @settings[id].position = position
  edit list = @settings[parent]
  list.entries[position] = id
  list.next_position = max(list.next_position, position + 1)
}

// Returns the list that the setting is an entry of.
fn Environment.list_around(self, id: Id) -> Id? {
  parent = try @settings[id].parent
  if @settings[parent].shape.is_list { parent } else { none }
}

// Returns whether it had one.
fn Environment.drop_value(edit self, id: Id, line: Line) -> Bool {
  written = @settings[id].written.take() else return false
  if @list_around(id) is some(list) { @dropped.note_loss(list, written.scalar.text, line) }
  @settings[id].overridden.push(written)
  true
}

pub fn Environment.set_value(edit self, id: Id, scalar: Scalar, line: Line) {
  _ = @drop_value(id, line)
  @settings[id].written = Written { scalar, line }
  if @list_around(id) is some(list) { @dropped.note_gain(list, scalar.text) }
}

pub fn Environment.remove_value(edit self, id: Id, line: Line) {
  if @drop_value(id, line) { @settings[id].removed_at = line }
}

// Tells repeats of a name apart, as "run", "run#2" and "run#3".
pub fn unused_name(edit used: Map<Text, Int>, name: Str) -> Text {
  var candidate = name.text()
  while used.has(candidate) {
    used.increment(name)
    candidate = "{name}#{used[name]}"
  }

  used[candidate] = 1
  candidate
}

// Returns the settings inside this one that have values.
pub fn Environment.values_inside(self, id: Id) -> List<Id> {
  var found = List<Id>()
  for _, child in @settings[id].children {
    if @settings[child].written is not none { found.push(child) }
    found += @values_inside(child)
  }

  found
}

// Copies the tags of a setting in `lost`, and its values as earlier ones, and those of its
// children.
pub fn Environment.inherit(edit self, id: Id, lost: Environment, line: Line, from: Id = root) {
  loser = lost.settings[from]
  edit setting = @settings[id]
  if loser.is_tagged_secret { setting.is_tagged_secret = true }
  setting.overridden += loser.overridden
  if loser.written is some(written) { setting.overridden.push(written) }
  for key, child in loser.children {
    heir = @find_step(id, Step { name: key }) else @child(id, key, line)
    @inherit(heir, lost, line, from: child)
  }
}
