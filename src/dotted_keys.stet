// The rule for keys with dots: a setting that has only been written under a YAML or JSON key with
// dots is left alone by a later value, list or `null` for a shorter key.
import ./environment { Environment, Id }
import ./key_order { KeyPath }
import ./path
import ./source { Line }

// The depths of the settings that YAML or JSON keys only pass through, with a dot, on their way to
// another. `a: {b.c: 1}` passes through `a.b`, so its value isn't part of what `a.b` holds.
pub type Dots = List<Size>

fn in_common(dots: [Size], others: Dots?) -> Dots {
  dots.filter(depth => others?.has(depth) != false)
}

// Returns `outer` and the dots of a key that has just been followed to `id`. What follows a dot is
// still part of a list if it's a position there, or the NAME of an assignment.
pub fn dots_of(key: KeyPath, tree: Environment, id: Id, outer: [Size]) -> Dots {
  name_at = if key.member.node.body is :scalar(scalar) and scalar.origin is some(entry) {
    key.steps.size - path.of_key(entry.name).size
  } else {
    0
  }

  var dots = copy outer, child = id
  for index in reverse 1..key.steps.size {
    step = key.steps[index]
    parent = tree.settings[child].parent else panic("a step led to it")
    is_position = step.position() is some(at) and tree.settings[parent].entries.get(at) == child
    if not (step.is_entry or step.name.starts_with("[") or is_position or index == name_at) {
      dots.push(tree.settings[parent].depth)
    }

    child = parent
  }

  dots
}

// The dots that each setting has had every time that it was written, by its id.
pub type DottedKeys { lasting: List<Dots?> = [] }

pub fn DottedKeys.new() -> DottedKeys { DottedKeys {} }

// Returns none if the setting has never been written.
fn DottedKeys.of_setting(self, id: Id) -> read Dots? { try @lasting.get(id) }

// Returns those of these dots that the setting has had every time.
pub fn DottedKeys.lasting_among(self, dots: [Size], id: Id) -> Dots {
  in_common(dots, @of_setting(id))
}

pub fn DottedKeys.note_write(edit self, id: Id, dots: [Size]) {
  @lasting.grow_to(id + 1, none)
  @lasting[id] = @lasting_among(dots, id)
}

// Removes all that a setting holds, but for the values whose keys only pass through it. Returns
// whether nothing is left.
pub fn DottedKeys.clear(self, edit tree: Environment, id: Id, line: Line) -> Bool {
  @clear_below(edit tree, id, tree.settings[id].depth, line) is none
}

// `depth` is that of the setting that's being cleared. Returns the dots that the values that are
// left have in common, or none if there are none.
fn DottedKeys.clear_below(self, edit tree: Environment, id: Id, depth: Size, line: Line) -> Dots? {
  var left: Dots? = none
  for child in tree.settings[id].children.values() {
    if @clear_below(edit tree, child, depth, line) is some(dots) {
      left = in_common(dots, left)
    } else {
      tree.remove(child)
    }
  }

  // It's still a section or a list if it holds something that's left.
  if left?.has(tree.settings[id].depth) != false { tree.forget_shape(id) }
  if tree.settings[id].written is not none and @of_setting(id) is some(dots) and dots.has(depth) {
    return in_common(dots, left)
  }

  tree.remove_value(id, line)
  left
}
