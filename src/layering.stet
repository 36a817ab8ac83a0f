// Lays each file of a stack over those before it.
part layering_keys, layering_defaults

import ./assignments
import ./document { Member, Node }
import ./dotted_keys { Dots, DottedKeys }
import ./environment { Environment, Id }
import ./key_order { KeyPath }
import ./list_rules { Field, ListRules }
import ./path { Step }
import ./precedence { Ledger, Route }
import ./source { Line }

// What a later file does to an earlier list, when the entries of both have names.
pub type ListOverride = merge | replace

pub type Stack {
  tree: Environment,
  dotted: DottedKeys = DottedKeys(),
  lists: ListOverride,
  rules: ListRules,
  file: Text = "",            // the one that's being laid down
  ledger: Ledger = Ledger(),  // of that file
}

// How the file got to a node: the way there from its top, and the dots of all the keys on that way.
data Trail { route: read Route, dots: [Size] }

pub fn Stack.new(lists: ListOverride = :merge, rules: ListRules = ListRules()) -> Stack {
  Stack { tree: Environment(records_drops: not rules.is_empty()), lists, rules }
}

// Lays a file over those before it.
pub fn Stack.apply(edit self, file: Str, top: Node) {
  @tree.add_file(file)
  @file = file
  match top.body {
    :null => {}  // The file is empty.
    :section(_) => @set_without_losers(top)
    :scalar(_) | :list(_) => fail source.problem(file, top.line, "expected keys and their values")
  }
}

pub fn Stack.into_environment(take self) -> Environment { take @tree }

fn Stack.line_of(self, node: Node) -> Line { Line { file: @file, number: node.line } }

// Returns what the rules ask of a setting that a file makes a list of. Fails if they disagree.
fn Stack.rule_for_list(self, id: Id) -> list_rules.Kind? {
  if @rules.is_empty() { none } else { @rules.of_list([@tree.path_of(id)]) }
}

// Returns whether the node takes the place of all that the setting holds.
fn Stack.is_cleared_by(self, id: Id, node: Node, field: Field) -> Bool {
  shape = @tree.settings[id].shape
  match node.body {
    :null => true
    :scalar(_) => shape is not :implied
    :section(_) => shape.is_list
    :list(_) => not (node.is_named_list(field) and @lists is :merge and shape is :named_list)
  }
}

fn Stack.set_root(edit self, node: Node) {
  @set(environment.root, node, Trail { route: Route(), dots: [] })
}

// Lays a node over a setting.
fn Stack.set(edit self, id: Id, node: Node, trail: Trail) {
  var field: Field = []
  if node.body is :list(entries) {
    kind = @rule_for_list(id)
    if kind is some(:assignments) { return @set_assignments(id, node, entries, trail) }
    field = list_rules.field_of(kind)
  }

  is_cleared = @is_cleared_by(id, node, field)
  line = @line_of(node)
  if not @admit(id, precedence.kind_of(node, field), line, trail.route, is_cleared) {
    return @set_overridden(id, node)
  }

  if node.is_secret { @tree.tag_as_secret(id) }
  is_emptied = is_cleared and @dotted.clear(edit @tree, id, line)
  if node.body is not :null { @dotted.note_write(id, trail.dots) }
  match node.body {
    :null => if is_emptied { @tree.remove(id) }
    :scalar(scalar) => @tree.set_value(id, scalar, line)
    :section(members) => {
      @tree.remove_value(id, line)
      @tree.set_shape(id, :section)
      @set_members(id, members, trail)
    }
    :list(entries) if node.is_named_list(field) => {
      @tree.set_shape(id, :named_list)
      @set_entries(id, entries, field, trail)
    }
    :list(entries) => {
      @tree.set_shape(id, :plain_list)

      // A list without names stays or goes as a whole.
      dots = @dotted.lasting_among(trail.dots, id)
      @set_entries(id, entries, field, Trail { ..trail, dots })
    }
  }
}

fn Stack.set_entries(edit self, list: Id, entries: [Node], field: Field, trail: Trail) {
  var used = Map<Text, Int>()
  for position, entry in entries {
    line = @line_of(entry)
    key = environment.unused_name(edit used, entry.name(field) else "{position}")
    id = @tree.child(list, key, line)
    _ = @tree.add(id, line)
    @tree.place(list, id, @tree.settings[list].next_position)
    @set(id, entry, Trail { ..trail, route: trail.route.to_entry(position) })
  }
}

// A list of assignments is laid down as a section.
fn Stack.set_assignments(edit self, id: Id, list: Node, entries: [Node], trail: Trail) {
  members = assignments.as_members(entries, @tree.path_of(id), @file, trail.route, edit @ledger)
  @set(id, Node { line: list.line, body: :section(members), is_secret: list.is_secret }, trail)
  if @tree.settings[id].shape is :section { @tree.set_shape(id, :assigned) }
}
