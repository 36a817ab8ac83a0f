// The references in a value: `${db.host}`, or with a fallback, `${db.host:-localhost}`.
import scan
import ./path { Step }

pub type Part =
  | text(Text)
  | reference(Reference)
  | malformed(Text)  // from a `${` that begins no reference to the end of the value

// A shell's `:-` also falls back if the value is empty, and Spring's `:` doesn't.
pub data Fallback { parts: List<Part>, replaces_empty: Bool, written: Text }

pub data Reference { steps: List<Step>, fallback: Fallback?, written: Text }

const path_ends = ascii_set(`:}${ `)

// The `${` has been read. A shell's `:?`, `:+` and `:=` aren't supported.
fn read_reference(edit input: scan.Scanner, start: Size) -> Reference? {
  steps = try path.parse(input.eat_until_one_of(path_ends))
  var fallback: Fallback? = none
  if input.eat(":") {
    if input.peek() is some('?' | '+' | '=') { return none }
    replaces_empty = input.eat("-")
    from = input.offset()
    parts = read_parts(edit input, is_fallback: true)
    fallback = Fallback { parts, replaces_empty, written: input.text_since(from) }
  }

  if not input.eat("}") { return none }
  Reference { steps, fallback, written: input.text_since(start) }
}

fn read_parts(edit input: scan.Scanner, is_fallback: Bool) -> List<Part> {
  max_depth 200

  var parts = List<Part>(), text = ""
  while not (is_fallback and input.rest.starts_with("}")) {
    start = input.offset()
    if input.eat(`$${`) {
      text.add(`${`)
    } else if input.eat(`${`) {
      if not text.is_empty() { parts.push(:text(replace(edit text, ""))) }
      if read_reference(edit input, start) is some(reference) {
        parts.push(:reference(reference))
      } else {
        _ = input.eat_chars_while(_ => true)
        parts.push(:malformed(input.text_since(start)))
      }
    } else {
      char = input.next() else break
      text.push_char(char)
    }
  }

  if not text.is_empty() { parts.push(:text(text)) }
  parts
}

// `$${` stands for a `${` that isn't a reference.
pub fn parse(text: Str) -> List<Part> {
  var input = scan.new(text)
  read_parts(edit input, is_fallback: false) catch TooDeep(_) { [:malformed(text)] }
}
