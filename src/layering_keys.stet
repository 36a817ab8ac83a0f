// Lays down a section's members, each of whose keys may be a whole path.
part of layering

// The keys that a section has tried for each list's new entries, so that none is tried twice.
type TriedKeys = Map<Id, Map<Text, Int>>

// A section that's being laid down. `routes`, `has_lost` and `is_laid` have an item for each
// member.
type Section {
  id: Id,
  members: [Member],
  routes: [Route],
  dots: [Size],  // of the keys that lead to the section
  has_lost: List<Bool>,
  is_laid: List<Bool>,
  tried: TriedKeys = Map(),
}

fn Section.new(
  id: Id,
  members: [Member],
  routes: [Route],
  dots: [Size],
  ledger: Ledger,
) -> Section {
  from members, routes, dots

  has_lost = routes.map(route => ledger.has_lost(route))
  Section { id, members, routes, dots, has_lost, is_laid: List.filled(members.size, false) }
}

fn Stack.set_members(edit self, id: Id, members: [Member], trail: Trail) {
  routes = List.filled_by(members.size, at => trail.route.to_member(at, members[at].rank))
  var section = Section(id, members, routes, trail.dots, @ledger)
  for key in key_order.in_laying_order(members, section.has_lost, @rules.fields) {
    if not @is_due(section, key) { continue }
    finder = assignments.Finder { tree: @tree, rules: @rules, section: id }
    if finder.is_numbered_entry(key) { return @finish_with_numbered_entries(section) }
    @set_key(edit section, key)
  }
}

// Lays down the members that are left, once one has turned out to be a numbered entry of a list of
// assignments. By now the entries around it have their names, which the rules' patterns go by.
fn Stack.finish_with_numbered_entries(edit self, section: Section) {
  finder = assignments.Finder { tree: @tree, rules: @rules, section: section.id }
  split = finder.split(section.members, section.routes, section.is_laid, @file, edit @ledger)
  var rest = Section(section.id, split.members, split.routes, section.dots, @ledger)
  for key in key_order.in_laying_order(split.members, rest.has_lost, @rules.fields) {
    if @is_due(rest, key) { @set_key(edit rest, key) }
  }

  for member in split.overridden {
    id = @tree.locate(path.of_key(member.key), @line_of(member.node), start: section.id)
    @set_overridden(id, member.node)
  }

  for steps in split.lists {
    (list, missing) = @tree.follow(section.id, steps)
    if missing.is_empty() and @tree.settings[list].added_at is not none {
      @tree.set_shape(list, :assigned)
    }
  }
}

// A key is listed once for each field that it could name an entry by. It's laid down at the first
// of those turns whose field is the one that its list goes by.
fn Stack.is_due(self, section: Section, key: KeyPath) -> Bool {
  if section.is_laid[key.at] { return false }
  naming = key.naming else return true
  if @rules.is_empty() { return true }
  list = @tree.path_along(section.id, key.steps[..naming.index])
  naming.field == list_rules.field_of(@rules.at(list))
}

fn Stack.set_key(edit self, edit section: Section, key: KeyPath) {
  section.is_laid[key.at] = true
  route = section.routes[key.at]
  line = @line_of(key.member.node)
  id = if section.has_lost[key.at] {
    @tree.locate(key.steps, line, start: section.id)
  } else {
    @add_path(section.id, key, route, line, edit section.tried)
  }

  dots: Dots = if route.is_yaml_or_json() {
    dotted_keys.dots_of(key, @tree, id, section.dots)
  } else {
    []
  }

  if @list_of_one(id, key.member) is some(list) {
    @set(id, list, Trail { route, dots })
  } else {
    @set(id, key.member.node, Trail { route, dots })
  }

  for loser in key.member.losers { @set_overridden(id, loser) }
}

// A key that could have been repeated is a list even if it isn't, if a rule expects values there.
fn Stack.list_of_one(self, id: Id, member: Member) -> Node? {
  if member.position is none or @rules.is_empty() { return none }
  steps = @tree.path_of(id)

  // But `hosts[0]` stays one of the values that's expected in `hosts`, even if `**` names both.
  is_value =
    @tree.settings[id].position is not none and @rules.expects_values(steps[..steps.size - 1])
  if @rules.expects_values(steps) and not is_value { member.as_list() } else { none }
}

// Follows a key down from `start`, and adds each step that doesn't exist yet.
fn Stack.add_path(
  edit self,
  start: Id,
  key: KeyPath,
  route: Route,
  line: Line,
  edit tried: TriedKeys,
) -> Id {
  var parent = start
  for index, step in key.steps {
    if step.is_entry and @tree.settings[parent].shape is :implied {
      is_assigned = @rule_for_list(parent) is some(:assignments)
      @tree.set_shape(parent, if is_assigned { :assigned } else { :named_list })
    }

    name = if key.naming?.index == index { key.naming?.name } else { none }
    id = @tree.find_step(parent, step) else @new_child(parent, step, name, line, edit tried)
    if @tree.add(id, line) and step.position() is some(position) {
      @tree.place(parent, id, position)
    }

    @ledger.step(parent, id, route)
    parent = id
  }

  parent
}

// An entry that's added by position is keyed by its name if it has one, as it is after a dash.
fn Stack.new_child(
  edit self,
  parent: Id,
  step: Step,
  name: Str?,
  line: Line,
  edit tried: TriedKeys,
) -> Id {
  if not @tree.settings[parent].shape.is_list or step.position() is none {
    return @tree.child(parent, step.name, line)
  }

  given = name else {
    @tree.set_shape(parent, :plain_list)
    return @tree.child(parent, step.name, line)
  }

  edit used = tried.get_or_insert(parent, Map())
  loop {
    key = environment.unused_name(edit used, given)
    if @tree.existing_child(parent, key) is none { return @tree.child(parent, key, line) }
  }
}
