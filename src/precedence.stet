// Decides between two keys of one YAML or JSON file that reach the same setting. It goes by the
// settings that they reach, since only the stack can tell whether `s[0]` is `s[web]`.
import ./document { Node }
import ./environment { Id }
import ./path { Step }
import ./source

// A member of a section or an entry of a list, by its position. See `document.Member` for its rank.
data Turn { at: Size, rank: Int }

// The way from the top of a file to one of its nodes. It's empty in a format that has no ranks.
pub type Route { turns: List<Turn> }

pub fn Route.new() -> Route { Route { turns: [] } }

pub fn Route.to_member(self, at: Size, rank: Int?) -> Route {
  Route { turns: @turns + [Turn { at, rank: rank else return self }] }
}

// Returns whether a key of a YAML or JSON file leads here. Only those have ranks, clash when they
// reach one setting, and fall under the rule for keys with dots.
pub fn Route.is_yaml_or_json(self) -> Bool { not @turns.is_empty() }

pub fn Route.to_entry(self, at: Size) -> Route {
  if @is_yaml_or_json() { @to_member(at, 0) } else { self }
}

// Returns the merges that brought the node in, outermost first.
fn Route.ranks(self) -> List<Int> { @turns.map(turn => turn.rank).filter(rank => rank != 0) }

fn Route.outranks(self, other: Route) -> Bool { @ranks() < other.ranks() }

// Two sections merge. A `whole` is null or a list without names, to which no default can add.
pub type Kind = section | whole | other

pub fn kind_of(node: Node, field: [Text]) -> Kind {
  match node.body {
    :section(_) => :section
    :null => :whole
    :list(_) if not node.is_named_list(field) => :whole
    :list(_) | :scalar(_) => :other
  }
}

data Given { route: Route, kind: Kind, line: Int }

// What one file has given each setting so far, and which of its defaults have lost. `names` has
// the path of each `NAME=value` entry, and the merges that brought it in.
pub type Ledger {
  given: Map<Id, Given> = Map(),
  losers: Set<Route> = Set(),
  names: Set<(List<Text>, List<Int>)> = Set(),
}

pub fn Ledger.new() -> Ledger { Ledger {} }

// Returns the ledger for laying the file down again, or none if there's no need.
pub fn Ledger.for_rerun(self) -> Ledger? {
  if @losers.is_empty() { none } else { Ledger { losers: @losers } }
}

pub fn Ledger.has_lost(self, route: Route) -> Bool { @losers.has(route) }

// Notes the path that a `NAME=value` entry sets. One that's only a default for another is no
// repeat.
pub fn Ledger.is_new_name(edit self, steps: [Step], route: Route) -> Bool {
  @names.add((path.names(steps), route.ranks()))
}

// Notes that a key steps from one setting to another. Inside a whole, a default can only go where a
// stronger key has been.
pub fn Ledger.step(edit self, parent: Id, child: Id, route: Route) {
  outer = @given.get(parent) else return
  if outer.kind is not :whole or not outer.route.outranks(route) { return }
  if not (@given.get(child) is some(inner) and inner.route.outranks(route)) { @losers.add(route) }
}

// Returns whether the setting gets a node of this kind, which would erase the values of `erased`.
// Fails if it clashes with another key of the file, and neither is a default for the other.
pub fn Ledger.admit(
  edit self,
  id: Id,
  kind: Kind,
  line: source.Line,
  route: Route,
  erased: [Id],
) -> Bool {
  if not route.is_yaml_or_json() { return true }
  if @has_lost(route) { return false }
  is_merge = kind is :section and @given.get(id)?.kind is some(:section)
  contested = if is_merge { copy erased } else { [id] + erased }
  rivals = contested.filter_map(each => copy @given.get(each))
  if rivals.first_where(rival => rival.route.ranks() == route.ranks()) is some(repeat) {
    message = "this setting is also given on line {min(repeat.line, line.number)}"
    fail source.problem(line.file, max(repeat.line, line.number), message)
  }

  if rivals.any(rival => rival.route.outranks(route)) {
    @losers.add(route)
    return false
  }

  for rival in rivals { @losers.add(rival.route) }
  if not is_merge or route.outranks(@given[id].route) {
    @given[id] = Given { route, kind, line: line.number }
  }

  true
}
