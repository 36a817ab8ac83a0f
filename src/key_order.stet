// A section's keys as paths, in the order that they have to be laid down.
import ./document { Member, Node }
import ./list_rules { Field }
import ./path { Step }

// What `s[2].name = web` says: that the step at `index` is a position, whose entry has this name.
// That's only so if the list's entries are named by `field`.
pub data Naming { index: Size, position: Size, name: Text?, field: Field }

// `at` is the member's position in its section.
pub data KeyPath { steps: List<Step>, member: read Member, at: Size, naming: Naming? }

// A name that's a number doesn't count, since the keys around it use numbers for positions.
fn naming_of(steps: [Step], node: Node, field: Field) -> Naming? {
  // The key may end with any number of the field's steps, and the node has the rest.
  for in_key in reverse 0..=min(field.size, steps.size - 1) {
    index = steps.size - 1 - in_key
    position = steps[index].position() else continue
    if path.names(steps[index + 1..]) != field[..in_key] { continue }
    name = node.name(field[in_key..])
    if name is none and in_key < field.size { continue }
    return Naming { index, position, name: if name?.to_int() is none { name } else { none }, field }
  }

  none
}

// Where several keys name one entry, the first adds it, but it's the last one's name that it keeps.
fn keep_last_names(edit all: [KeyPath]) {
  var last = Map<(List<Text>, Field), Text?>()
  for at in reverse 0..all.size {
    edit each = all[at]
    if edit each.naming is some(naming) {
      entry = path.names(each.steps[..naming.index + 1])
      naming.name = last.get_or_insert((entry, copy naming.field), naming.name)
    }
  }
}

// A key that others go through comes before them, or it would replace what they had set. So does
// one that names their entry. The rest stay in the file's order. A default that has lost names
// nothing, and comes last.
// Which of the `fields` a list has can depend on the names of the entries that it's inside, which
// aren't known until they're laid down. So a key is listed for each, and the first that fits
// counts.
pub fn in_laying_order(members: [Member], has_lost: [Bool], fields: [Field]) -> List<KeyPath> {
  var all = List<KeyPath>(), prefixes = Set<List<Text>>()
  for at, member in members {
    steps = path.of_key(member.key)
    for size in 1..min(steps.size, path.max_steps) { prefixes.add(path.names(steps[..size])) }
    var namings = 0
    for field in fields {
      if has_lost[at] { break }
      naming = naming_of(steps, member.node, field) else continue
      all.push(KeyPath { steps, member, at, naming })
      namings += 1
    }

    if namings < fields.size { all.push(KeyPath { steps, member, at, naming: none }) }
  }

  all.sort_by(each => {
    if has_lost[each.at] { return (Int.max_value(), 1, 0) }
    if each.naming is some(naming) { return (naming.index + 1, naming.position, each.steps.size) }
    (if prefixes.has(path.names(each.steps)) { each.steps.size } else { Int.max_value() }, 0, 0)
  })

  keep_last_names(edit all)
  all
}
