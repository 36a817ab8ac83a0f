// Reads a list of `NAME=value` entries as a section, for the rule `assignments`.
import ./document { Member, Node, Scalar }
import ./environment { Environment, Id, Shape }
import ./key_order { KeyPath }
import ./list_rules { ListRules }
import ./path { Step }
import ./precedence { Ledger, Route }
import ./source

const variable_bytes = ascii_set_where(byte => byte.is_letter() or byte.is_digit() or byte == '_')

fn not_single(file: Str, line: Int) -> source.Problem {
  source.problem(file, line, "expected a single value, as NAME=value")
}

// Returns the key and the value that the entry at this position stands for.
fn split_entry(entry: Node, position: Size, file: Str) -> Member {
  :scalar(scalar) = entry.body else fail not_single(file, entry.line)
  (name, given) = scalar.text.cut('=')
  if name.is_empty() or (given is none and not name.bytes.all(byte => variable_bytes.has(byte))) {
    fail source.problem(file, entry.line, "expected NAME=value")
  }

  text = if given is some(value) { value.text() } else { "$\{{name}}" }
  origin = Frozen.of(document.Entry { name, position })
  Member { key: name, node: Node { ..entry, body: :scalar(Scalar { ..scalar, text, origin }) } }
}

// Fails if the file has given the list at this path that NAME already.
fn note_name(edit ledger: Ledger, list: [Step], entry: Member, file: Str, route: Route) {
  if not ledger.is_new_name(list + path.of_key(entry.key), route) {
    fail source.problem(file, entry.node.line, "this list already has an entry with this NAME")
  }
}

// Returns the members that the entries of the list at this path stand for.
pub fn as_members(
  entries: [Node],
  list: [Step],
  file: Str,
  route: Route,
  edit ledger: Ledger,
) -> List<Member> {
  var members = List<Member>()
  for position, entry in entries {
    if entry.is_gap { continue }
    member = split_entry(entry, position, file)
    note_name(edit ledger, list, member, file, route)
    members.push(Member { ..member, rank: if route.is_yaml_or_json() { 0 } else { none } })
  }

  members
}

// A key such as `env[0]`, whose step at `index` is a position in the assignments at the path
// `list`.
data NumberedEntry { list: List<Step>, index: Size, position: Size }

// Returns the member that `env[0]: A=1` stands for, which is `env.A: 1`.
fn NumberedEntry.split(self, steps: [Step], node: Node, file: Str) -> Member {
  if @index < steps.size - 1 { fail not_single(file, node.line) }
  member = split_entry(node, @position, file)
  if @index == 0 { return member }
  Member { ..member, key: "{path.format(steps[..@index])}.{member.key}" }
}

// Finds the numbered entries among the keys of one section, going by the tree as it is now.
pub data Finder { tree: read Environment, rules: read ListRules, section: Id }

// As in any list, a number is first of all a name, and after a dot it makes no list by itself.
// `is_begun` says that an earlier key has made the list, but hasn't been laid down yet.
fn Finder.is_position(self, list: [Step], step: Step, is_begun: Bool) -> Bool {
  (id, rest) = @tree.follow(@section, list)
  shape: Shape = if rest.is_empty() { @tree.settings[id].shape } else { :implied }
  is_name = rest.is_empty() and @tree.existing_child(id, step.name) is not none
  if step.is_entry {
    not (is_name and shape is :section)
  } else {
    not is_name and (is_begun or shape is :assigned)
  }
}

fn Finder.numbered_entry(
  self,
  member: Member,
  steps: [Step],
  begun: Set<List<Text>>,
) -> NumberedEntry? {
  if @rules.is_empty() or (member.node.body is :scalar(scalar) and scalar.origin is not none) {
    return none
  }

  for index, step in steps {
    position = step.position() else continue
    list = @tree.path_along(@section, steps[..index])
    if @rules.at(list) is some(:assignments)
        and @is_position(steps[..index], step, begun.has(path.names(list))) {
      return NumberedEntry { list, index, position }
    }
  }

  none
}

pub fn Finder.is_numbered_entry(self, key: KeyPath) -> Bool {
  @numbered_entry(key.member, key.steps, Set()) is not none
}

// A section's members, with each numbered entry as the key that it stands for.
pub data Split {
  members: List<Member> = [],
  routes: List<Route> = [],        // each member's
  overridden: List<Member> = [],   // the entries that lost their positions to others
  lists: Set<List<Step>> = Set(),  // the way from the section to each list that the entries are in
}

// Leaves out the members that have been laid down already.
pub fn Finder.split(
  self,
  members: [Member],
  routes: [Route],
  is_laid: [Bool],
  file: Str,
  edit ledger: Ledger,
) -> Split {
  var begun = Set<List<Text>>(), last = Map<(List<Text>, Size), Size>()
  entries = List.filled_by(members.size, at => {
    if is_laid[at] { return none }
    entry = try @numbered_entry(members[at], path.of_key(members[at].key), begun)
    if begun.add(path.names(entry.list)) { _ = @rules.of_list([entry.list]) }
    last[(path.names(entry.list), entry.position)] = at
    some(entry)
  })

  var split = Split {}
  for at, member in members {
    if is_laid[at] { continue }
    route = routes[at]
    if entries[at] is some(entry) {
      steps = path.of_key(member.key)
      assignment = entry.split(steps, member.node, file)
      split.overridden += member.losers.map(loser => entry.split(steps, loser, file))
      split.lists.add(steps[..entry.index])

      // Except in YAML and JSON, the last value for a position wins.
      if not route.is_yaml_or_json() and last[(path.names(entry.list), entry.position)] != at {
        split.overridden.push(assignment)
        continue
      }

      note_name(
        edit ledger,
        entry.list,
        split_entry(member.node, entry.position, file),
        file,
        route,
      )
      split.members.push(assignment)
    } else {
      split.members.push(member)
    }

    split.routes.push(route)
  }

  split
}
