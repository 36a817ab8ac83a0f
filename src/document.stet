// The contents of one settings file, whatever its format.

pub data Anchor { name: Text, line: Int }

// A single value as it's written, with its references still in it. A YAML alias's has its anchor.
pub data Scalar { text: Text, is_quoted: Bool = false, anchor: Anchor? = none }

pub type Body = null | scalar(Scalar) | section(List<Member>) | list(List<Node>)

// `line` is where the node's key is, or its dash if it's an entry of a list.
pub data Node { line: Int, body: Body, is_secret: Bool = false }

// The key may be a whole path, such as `db.host`. `losers` are what YAML's `<<` would have given
// it.
pub data Member { key: Text, node: Node, losers: List<Node> = [] }

// Returns what a list's entry is called, as it's written.
pub fn Node.name(self) -> Text? {
  :section(members) = @body else return none
  :scalar(name) =
    (try members.first_where(member => member.key == "name")).node.body else return none
  name.text
}
