// Lays down a section's members, each of whose keys may be a whole path.
part of layering

// `routes` has each member's. Until `are_split`, some may be the numbered entries of assignments.
fn Stack.set_members(
  edit self,
  id: Id,
  members: [Member],
  routes: [Route],
  dots: [Size],
  are_split: Bool = false,
) {
  has_lost = routes.map(route => @ledger.has_lost(route))
  fields = @rules.fields
  var tried: TriedKeys = Map(), is_laid = List.filled(members.size, false)
  for each in key_order.in_laying_order(members, has_lost, fields) {
    if is_laid[each.at] or not @fits(id, each) { continue }
    if not are_split and @numbered_entry(id, each.member, each.steps, Set()) is not none {
      return @set_with_numbered_entries(id, members, routes, is_laid, dots)
    }

    is_laid[each.at] = true
    route = routes[each.at]
    line = @line_of(each.member.node)
    child = if has_lost[each.at] {
      @tree.locate(each.steps, line, start: id)
    } else {
      @add_path(id, each, route, line, edit tried)
    }

    own_dots: Dots = if route.is_yaml_or_json() {
      dotted_keys.dots_of(each, @tree, child, dots)
    } else {
      []
    }

    if @list_of_one(child, each.member) is some(list) {
      @set(child, list, Trail { route, dots: own_dots })
    } else {
      @set(child, each.member.node, Trail { route, dots: own_dots })
    }

    for loser in each.member.losers { @set_overridden(child, loser) }
  }
}

// A key only names an entry if it sets the field that its list goes by.
fn Stack.fits(self, start: Id, key: KeyPath) -> Bool {
  naming = key.naming else return true
  if @rules.is_empty() { return true }
  list = @tree.path_along(start, key.steps[..naming.index])
  naming.field == list_rules.field_of(@rules.at(list))
}

// A key that could have been repeated is a list even if it isn't, if a rule expects values there.
fn Stack.list_of_one(self, id: Id, member: Member) -> Node? {
  if member.position is none or @rules.is_empty() { return none }
  steps = @tree.path_of(id)

  // But `hosts[0]` stays one of the values that's expected in `hosts`, even if `**` names both.
  is_value =
    @tree.settings[id].position is not none and @rules.expects_values(steps[..steps.size - 1])
  if @rules.expects_values(steps) and not is_value { member.as_list() } else { none }
}

// The keys that a section has tried for each list's new entries, so that none is tried twice.
type TriedKeys = Map<Id, Map<Text, Int>>

// Follows a key down from `start`, and adds each step that doesn't exist yet.
fn Stack.add_path(
  edit self,
  start: Id,
  key: KeyPath,
  route: Route,
  line: Line,
  edit tried: TriedKeys,
) -> Id {
  var parent = start
  for index, step in key.steps {
    if step.is_entry and @tree.settings[parent].shape is :implied {
      is_assigned = @rule_for_list(parent) is some(:assignments)
      @tree.set_shape(parent, if is_assigned { :assigned } else { :named_list })
    }

    name = if key.naming?.index == index { key.naming?.name } else { none }
    id = @tree.find_step(parent, step) else @new_child(parent, step, name, line, edit tried)
    if @tree.add(id, line) and step.position() is some(position) {
      @tree.place(parent, id, position)
    }

    @ledger.step(parent, id, route)
    parent = id
  }

  parent
}

// An entry that's added by position is keyed by its name if it has one, as it is after a dash.
fn Stack.new_child(
  edit self,
  parent: Id,
  step: Step,
  name: Str?,
  line: Line,
  edit tried: TriedKeys,
) -> Id {
  if not @tree.settings[parent].shape.is_list or step.position() is none {
    return @tree.child(parent, step.name, line)
  }

  given = name else {
    @tree.set_shape(parent, :plain_list)
    return @tree.child(parent, step.name, line)
  }

  edit used = tried.get_or_insert(parent, Map())
  loop {
    key = environment.unused_name(edit used, given)
    if @tree.existing_child(parent, key) is none { return @tree.child(parent, key, line) }
  }
}
