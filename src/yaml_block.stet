// YAML's block style, in which indentation shows what belongs to what.
part of yaml

// What a node follows: a dash or the start of the file, or a key and its colon.
type Place = entry | member

fn Reader.is_at_line_end(self) -> Bool {
  @input.rest.trim_start_chars(blanks).get(0) is none | some('\n' | '#')
}

// Returns all that comes before the current position on its line.
fn Reader.margin(self) -> Str {
  (before, after) = @input.text_since(0).cut_last('\n')
  after else before
}

// Moves to the next token and returns its column, or none if the document has ended.
fn Reader.next_column(edit self) -> Int? {
  _ = try @input.skip_to_token()
  margin = @margin()
  if margin.is_blank() and margin.has('\t') { fail @problem("YAML can't be indented with tabs") }
  if margin.is_empty() and is_marker(@input.rest) { none } else { margin.size }
}

fn Reader.eat_marker(edit self, marker: Str) -> Bool {
  @next_column() is none and @input.eat(marker)
}

fn Reader.is_at_dash(self) -> Bool { starts_with_mark(@input.rest, "-") }

// Reads a key and its colon. If they aren't next, it reads nothing.
fn Reader.key(edit self) -> Text? {
  before = copy @input
  if @is_at_dash() or reserved_starts.has(try @input.peek_byte()) { return none }
  var key = plain_prefix(@input.rest, in_flow: false).text()
  if starts_with_mark(key, "?") { return none }
  if @is_at_quote() { key = @quoted() } else { _ = @input.eat(key) }
  @input.skip_while(blanks)
  if starts_with_mark(@input.rest, ":") and @input.eat(":") { return key }
  @input = before
  none
}

fn Reader.is_at_key(edit self) -> Bool {
  before = copy @input
  is_key = @key() is not none
  @input = before
  is_key
}

fn Reader.block_list(edit self, column: Int) -> Node {
  first_line = @line()
  var entries = List<Node>()
  while @next_column() == column and @is_at_dash() {
    line = @line()
    _ = @input.eat("-")
    entries.push(Node { ..@block_node(column, :entry), line })
  }

  Node { line: first_line, body: :list(entries) }
}

fn Reader.block_section(edit self, column: Int) -> Node {
  first_line = @line()
  var members = List<Member>(), merge_at: Size? = none
  while @next_column() == column {
    line = @line()
    is_plain = not @is_at_quote()
    key = @key() else fail @problem("expected a key and a colon")
    if is_plain and key == "<<" { merge_at = members.size }
    members.push(Member { key, node: Node { ..@block_node(column, :member), line } })
  }

  @section(first_line, members, merge_at)
}

// Reads a value that isn't a block of keys or dashes, which has to end its line.
fn Reader.inline_node(edit self, indent: Int) -> Node {
  line = @line()
  if @input.peek() is some('|' | '>') { return Node { line, body: :scalar(@block_scalar(indent)) } }
  node = if @input.peek() is some('[' | '{' | '*') {
    @flow_node()
  } else {
    Node { line, body: @scalar(indent, in_flow: false) }
  }

  if not @is_at_line_end() {
    fail @problem("expected the line to end; a value may need quotes")
  }

  node
}

// `indent` is the column of the key or the dash that this node belongs to.
fn Reader.block_node(edit self, indent: Int, place: Place) -> Node {
  max_depth 200

  properties = @properties()

  // In `- &name key: value` the anchor would belong to the key, so a section can't begin here.
  may_begin_block = place is :entry and properties == Properties {}
  node = @block_content(indent, place, may_begin_block)
  @with_properties(properties, node)
}

fn Reader.block_content(edit self, indent: Int, place: Place, may_begin_block: Bool) -> Node {
  line = @line()
  is_on_later_line = @is_at_line_end()
  column = @next_column() else return Node { line, body: :null }

  // A list may line up with its key.
  is_inside = column > indent or (column == indent and place is :member and @is_at_dash())
  if not is_inside { return Node { line, body: :null } }
  if is_on_later_line or may_begin_block {
    if @is_at_dash() { return @block_list(column) }
    if @is_at_key() { return @block_section(column) }
  }

  @inline_node(indent)
}
