// YAML's flow style, with brackets and braces as in JSON.
part of yaml

// Moves past the comma after an item, and returns false at the closing bracket.
fn Reader.has_next_item(edit self, closing: Str, is_first: Bool) -> Bool {
  if @input.eat_token(closing) { return false }
  if not is_first and not @input.eat_token(",") { fail @problem("expected a comma or {closing}") }
  is_first or not @input.eat_token(closing)
}

fn Reader.flow_member(edit self) -> Member {
  line = @line()
  key = if @is_at_quote() { @quoted() } else { @plain(-1, in_flow: true) }
  if not @input.eat_token(":") { fail @problem("expected a colon after the key") }
  if @input.skip_to_token() is some(',' | '}') {
    return Member { key, node: Node { line, body: :null } }
  }

  Member { key, node: Node { ..@flow_node(), line } }
}

// The opening brace has been read.
fn Reader.flow_section(edit self, line: Int) -> Node {
  var members = List<Member>(), merge_at: Size? = none
  while @has_next_item("}", members.is_empty()) {
    _ = @input.skip_to_token()
    is_plain = not @is_at_quote()
    member = @flow_member()
    if is_plain and member.key == "<<" { merge_at = members.size }
    members.push(member)
  }

  @section(line, members, merge_at)
}

fn Reader.flow_node(edit self) -> Node {
  max_depth 200

  _ = @input.skip_to_token()
  properties = @properties()
  node = @flow_content()
  @with_properties(properties, node)
}

fn Reader.flow_content(edit self) -> Node {
  _ = @input.skip_to_token()
  line = @line()
  if @input.eat("*") { return @alias() }
  if @input.eat("[") {
    var entries = List<Node>()
    while @has_next_item("]", entries.is_empty()) { entries.push(@flow_node()) }
    return Node { line, body: :list(entries) }
  }

  if @input.eat("\{") { return @flow_section(line) }
  Node { line, body: @scalar(-1, in_flow: true) }
}
