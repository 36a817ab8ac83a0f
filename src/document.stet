// The contents of one settings file, whatever its format.

// A single value as it's written, with its references still in it.
pub data Scalar { text: Text, is_quoted: Bool = false }

pub type Body = null | scalar(Scalar) | section(List<Member>) | list(List<Node>)

// `line` is where the node's key is, or its dash if it's an entry of a list.
pub data Node { line: Int, body: Body, is_secret: Bool = false }

// The key may be a whole path, such as `db.host`.
pub data Member { key: Text, node: Node }
