// The contents of one settings file, whatever its format.

pub data Anchor { name: Text, line: Int }

// The entry `NAME=value` of a list, by its NAME and its position.
pub data Entry { name: Text, position: Size }

// A single value as it's written, with its references still in it.
pub data Scalar {
  text: Text,
  is_quoted: Bool = false,
  is_bare_ini: Bool = false,      // whether it's unquoted under the rule for .ini files' comments
  comment: Text = "",             // what follows it on its line, if it's an unquoted `key = value`
  anchor: Anchor? = none,         // if it's a YAML alias's
  origin: Frozen<Entry>? = none,  // the entry that it was split from, if it was
}

// Returns a piece from inside the value, such as a fallback, which is written under the same rules.
pub fn Scalar.piece(self, text: Str) -> Scalar {
  Scalar { text, is_quoted: @is_quoted, is_bare_ini: @is_bare_ini }
}

pub type Body = null | scalar(Scalar) | section(List<Member>) | list(List<Node>)

// `line` is where the node's key is, or its dash if it's an entry of a list.
pub data Node { line: Int, body: Body, is_secret: Bool = false, is_gap: Bool = false }

// The key may be a whole path, such as `db.host`. `losers` are what YAML's `<<` would have given
// it. In YAML and JSON, `rank` is 0 for a section's own key and more for a default from `<<`, and a
// lower rank wins. In the other formats it's none, and a later key wins. If the key is set
// once where repeating it would make a list, `position` is where that list would have its value.
pub data Member {
  key: Text,
  node: Node,
  losers: List<Node> = [],
  rank: Int? = none,
  position: Size? = none,
}

// Returns what leaves a position in a repeated key's list for a numbered key to fill.
pub fn gap(line: Int) -> Node { Node { line, body: :null, is_gap: true } }

// Returns its value as a list of one, if repeating its key would have made a list.
pub fn Member.as_list(self) -> Node? {
  entries = List.filled(try @position, gap(@node.line)) + [@node]
  Node { line: @node.line, body: :list(entries) }
}

// Returns what a list's entry is called, as it's written. `field` has the steps to its name.
pub fn Node.name(self, field: [Text]) -> Text? {
  if field.is_empty() and @body is :scalar(name) { return name.text }
  :section(members) = @body else return none
  for size in 1..=field.size {
    key = field[..size].join(".")
    inner = members.first_where(member => member.key == key) else continue
    if inner.node.name(field[size..]) is some(name) { return name }
  }

  none
}

pub fn Node.is_named_list(self, field: [Text]) -> Bool {
  :list(entries) = @body else return false
  not entries.is_empty() and entries.all(entry => entry.name(field) is not none)
}

// Returns whether `<<` brought in any of its keys, at any depth.
pub fn Node.has_defaults(self) -> Bool {
  match @body {
    :null | :scalar(_) => false
    :section(members) =>
      members.any(member => (member.rank is some(rank) and rank > 0) or member.node.has_defaults())
    :list(entries) => entries.any(entry => entry.has_defaults())
  }
}
