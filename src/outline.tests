// Lets a test state a whole document in one line.
import ./document { Node }

// Each value is followed by @ and its line, and one that was quoted is in single quotes.
pub fn of(node: Node) -> Text {
  match node.body {
    :null => "null@{node.line}"
    :scalar(scalar) if scalar.is_quoted => "'{scalar.text}'@{node.line}"
    :scalar(scalar) => "{scalar.text}@{node.line}"
    :section(members) => "({members.map(member => "{member.key}={of(member.node)}").join(" ")})"
    :list(entries) => "[{entries.map(entry => of(entry)).join(" ")}]"
  }
}
