// What becomes of a default from YAML's `<<` that loses. precedence.stet decides which ones do.
part of layering

// A default may replace what earlier files set before it turns out to have lost. So if any loses,
// the file is laid down again without them.
fn Stack.set_without_losers(edit self, top: Node) {
  before = if top.has_defaults() { some(copy self) } else { none }
  @set_root(top)
  if before is some(earlier) and @ledger.for_rerun() is some(ledger) {
    self = Stack { ..earlier, ledger }
    @set_root(top)
  }

  @ledger = Ledger()
}

// Returns whether a node wins the setting from the other keys of its file. One that clears the
// setting contests all that's inside it, whatever their dots.
fn Stack.admit(
  edit self,
  id: Id,
  kind: precedence.Kind,
  line: Line,
  route: Route,
  is_cleared: Bool,
) -> Bool {
  erased: List<Id> = if is_cleared { @tree.values_inside(id) } else { [] }
  @ledger.admit(id, kind, line, route, erased)
}

// A node that has lost leaves the same traces as one that a later file overrode. It's laid down on
// a branch of its own, which only needs its path if there are rules to match against it.
fn Stack.set_overridden(edit self, id: Id, node: Node) {
  tree = @tree.empty_branch(id, if @rules.is_empty() { [] } else { @tree.path_of(id) })
  var lost = Stack { tree, lists: @lists, rules: copy @rules, file: @file }
  lost.set_root(node)
  @tree.inherit(id, lost.tree, @line_of(node))
}
