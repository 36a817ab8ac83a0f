// Reads a list of `NAME=value` entries as a section, for the rule `assignments`.
part of layering

const variable_bytes = ascii_set_where(byte => byte.is_letter() or byte.is_digit() or byte == '_')

fn not_single(file: Str, line: Int) -> source.Problem {
  source.problem(file, line, "expected a single value, as NAME=value")
}

// Returns the key and the value that the entry at this position stands for.
fn split_entry(entry: Node, position: Size, file: Str) -> Member {
  :scalar(scalar) = entry.body else fail not_single(file, entry.line)
  (name, given) = scalar.text.cut('=')
  if name.is_empty() or (given is none and not name.bytes.all(byte => variable_bytes.has(byte))) {
    fail source.problem(file, entry.line, "expected NAME=value")
  }

  text = if given is some(value) { value.text() } else { "$\{{name}}" }
  origin = Frozen.of(document.Entry { name, position })
  Member { key: name, node: Node { ..entry, body: :scalar(Scalar { ..scalar, text, origin }) } }
}

// Fails if the file has given the list at this path that NAME already.
fn Stack.note_name(edit self, list: [Step], entry: Member, route: Route) {
  if not @ledger.is_new_name(list + path.of_key(entry.key), route) {
    fail source.problem(@file, entry.node.line, "this list already has an entry with this NAME")
  }
}

fn Stack.set_assignments(edit self, id: Id, list: Node, entries: [Node], trail: Trail) {
  steps = @tree.path_of(id)
  var members = List<Member>()
  for position, entry in entries {
    if entry.is_gap { continue }
    member = split_entry(entry, position, @file)
    @note_name(steps, member, trail.route)
    members.push(Member { ..member, rank: if trail.route.is_yaml_or_json() { 0 } else { none } })
  }

  @set(id, Node { line: list.line, body: :section(members), is_secret: list.is_secret }, trail)
  if @tree.settings[id].shape is :section { @tree.set_shape(id, :assigned) }
}

// A key such as `env[0]`, whose step at `index` is a position in the assignments at the path
// `list`.
data NumberedEntry { list: List<Step>, index: Size, position: Size }

// As in any list, a number is first of all a name, and after a dot it makes no list by itself.
// `is_begun` says that an earlier key has made the list, but hasn't been laid down yet.
fn Stack.is_position(self, start: Id, list: [Step], step: Step, is_begun: Bool) -> Bool {
  (id, rest) = @tree.follow(start, list)
  shape: Shape = if rest.is_empty() { @tree.settings[id].shape } else { :implied }
  is_name = rest.is_empty() and @tree.existing_child(id, step.name) is not none
  if step.is_entry {
    not (is_name and shape is :section)
  } else {
    not is_name and (is_begun or shape is :assigned)
  }
}

fn Stack.numbered_entry(
  self,
  start: Id,
  member: Member,
  steps: [Step],
  begun: Set<List<Text>>,
) -> NumberedEntry? {
  if @rules.is_empty() or (member.node.body is :scalar(scalar) and scalar.origin is not none) {
    return none
  }

  for index, step in steps {
    position = step.position() else continue
    list = @tree.path_along(start, steps[..index])
    if @rules.at(list) is some(:assignments)
        and @is_position(start, steps[..index], step, begun.has(path.names(list))) {
      return NumberedEntry { list, index, position }
    }
  }

  none
}

// Returns the member that `env[0]: A=1` stands for, which is `env.A: 1`.
fn NumberedEntry.split(self, steps: [Step], node: Node, file: Str) -> Member {
  if @index < steps.size - 1 { fail not_single(file, node.line) }
  member = split_entry(node, @position, file)
  if @index == 0 { return member }
  Member { ..member, key: "{path.format(steps[..@index])}.{member.key}" }
}

// Lays down the members that are left, with each numbered entry as the key that it stands for. By
// now the entries around them have their names, which the rules' patterns go by.
fn Stack.set_with_numbered_entries(
  edit self,
  id: Id,
  members: [Member],
  routes: [Route],
  is_laid: [Bool],
  dots: [Size],
) {
  var begun = Set<List<Text>>(), last = Map<(List<Text>, Size), Size>()
  entries = List.filled_by(members.size, at => {
    if is_laid[at] { return none }
    entry = try @numbered_entry(id, members[at], path.of_key(members[at].key), begun)
    if begun.add(path.names(entry.list)) { _ = @rules.of_list([entry.list]) }
    last[(path.names(entry.list), entry.position)] = at
    some(entry)
  })

  var left = List<Member>(), left_routes = List<Route>(), overridden = List<Member>()
  for at, member in members {
    if is_laid[at] { continue }
    if entries[at] is some(entry) {
      steps = path.of_key(member.key)
      split = entry.split(steps, member.node, @file)
      overridden += member.losers.map(loser => entry.split(steps, loser, @file))

      // Except in YAML and JSON, the last value for a position wins.
      if not routes[at].is_yaml_or_json() and last[(path.names(entry.list), entry.position)] != at {
        overridden.push(split)
        continue
      }

      @note_name(entry.list, split_entry(member.node, entry.position, @file), routes[at])
      left.push(split)
    } else {
      left.push(member)
    }

    left_routes.push(routes[at])
  }

  @set_members(id, left, left_routes, dots, are_split: true)
  for member in overridden {
    loser = @tree.locate(path.of_key(member.key), @line_of(member.node), start: id)
    @set_overridden(loser, member.node)
  }

  for at, each in entries {
    entry = each else continue
    (list, rest) = @tree.follow(id, path.of_key(members[at].key)[..entry.index])
    if rest.is_empty() and @tree.settings[list].added_at is not none {
      @tree.set_shape(list, :assigned)
    }
  }
}
