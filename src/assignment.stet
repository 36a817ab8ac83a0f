// A section's keys as paths, in the order that they have to be laid down.
import ./document { Member, Node }
import ./path { Step }

// What `s[2].name = web` says: that the step at `index` is a position, whose entry has this name.
pub data Naming { index: Size, position: Size, name: Text? }

// `at` is the member's position in its section.
pub data Assignment { steps: List<Step>, member: read Member, at: Size, naming: Naming? }

// A name that's a number doesn't count, since the keys around it use numbers for positions.
fn naming_of(steps: [Step], node: Node) -> Naming? {
  var index = steps.size - 1, name = node.name()
  if steps[index].name == "name" {
    index -= 1
    name = if node.body is :scalar(scalar) { scalar.text } else { none }
  } else if name is none {
    return none
  }

  position = try (try steps.get(index)).position()
  Naming { index, position, name: if name?.to_int() is none { name } else { none } }
}

// Where several keys name one entry, the first adds it, but it's the last one's name that it keeps.
fn keep_last_names(edit all: [Assignment]) {
  var last = Map<List<Text>, Text?>()
  for at in reverse 0..all.size {
    edit each = all[at]
    if edit each.naming is some(naming) {
      naming.name = last.get_or_insert(path.names(each.steps[..naming.index + 1]), naming.name)
    }
  }
}

// A key that others go through comes before them, or it would replace what they had set. So does
// one that names their entry. The rest stay in the file's order. A default that has lost names
// nothing, and comes last.
pub fn in_laying_order(members: [Member], has_lost: [Bool]) -> List<Assignment> {
  var all = List<Assignment>(), prefixes = Set<List<Text>>()
  for at, member in members {
    steps = path.of_key(member.key)
    for size in 1..min(steps.size, path.max_steps) { prefixes.add(path.names(steps[..size])) }
    naming = if has_lost[at] { none } else { naming_of(steps, member.node) }
    all.push(Assignment { steps, member, at, naming })
  }

  all.sort_by(each => {
    if has_lost[each.at] { return (Int.max_value(), 1, 0) }
    if each.naming is some(naming) { return (naming.index + 1, naming.position, each.steps.size) }
    (if prefixes.has(path.names(each.steps)) { each.steps.size } else { Int.max_value() }, 0, 0)
  })

  keep_last_names(edit all)
  all
}
