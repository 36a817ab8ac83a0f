// Reads a list of `NAME=value` entries as a section, for the rule `assignments`.
part of environment

const variable_bytes = ascii_set_where(byte => byte.is_letter() or byte.is_digit() or byte == '_')

// Returns the key and the value that the entry at this position stands for.
fn split_entry(entry: Node, position: Size, file: Str) -> Member {
  :scalar(scalar) =
    entry.body else fail source.problem(file, entry.line, "expected a single value, as NAME=value")
  (name, given) = scalar.text.cut('=')
  if name.is_empty() or (given is none and not name.bytes.all(byte => variable_bytes.has(byte))) {
    fail source.problem(file, entry.line, "expected NAME=value")
  }

  text = if given is some(value) { value.text() } else { "$\{{name}}" }
  origin = document.Entry { name, position }
  Member { key: name, node: Node { ..entry, body: :scalar(Scalar { ..scalar, text, origin }) } }
}

// Fails if the file has given the list at this path that NAME already.
fn Environment.note_name(edit self, list: [Step], member: Member, file: Str, route: Route) {
  if not @ledger.is_new_name(list + path.of_key(member.key), route) {
    fail source.problem(file, member.node.line, "this list already has an entry with this NAME")
  }
}

fn Environment.set_assignments(
  edit self,
  id: Id,
  list: Node,
  entries: [Node],
  file: Str,
  route: Route,
) {
  steps = @path_of(id)
  var members = List<Member>()
  for position, entry in entries {
    if entry.is_gap { continue }
    member = split_entry(entry, position, file)
    @note_name(steps, member, file, route)
    members.push(Member { ..member, rank: if route.has_ranks() { 0 } else { none } })
  }

  @set(
    id,
    Node { line: list.line, body: :section(members), is_secret: list.is_secret },
    file,
    route,
  )
  if @settings[id].shape is :section { @settings[id].shape = :assigned }
}
