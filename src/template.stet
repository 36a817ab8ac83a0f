// The references in a value: `${db.host}`, or with a fallback, `${db.host:-localhost}`.
import scan
import ./path { Step }

pub type Part =
  | text(Text)
  | reference(Reference)
  // It's never resolved, but what can be read of it is kept, since it may hold a secret's fallback.
  | unsupported(written: Text, inside: List<Part>)

// A shell's `:-` also falls back if the value is empty, and Spring's `:` doesn't.
pub data Fallback { parts: List<Part>, replaces_empty: Bool, written: Text }

pub data Reference { steps: List<Step>, fallback: Fallback?, written: Text }

const path_ends = ascii_set(`:}${ `)

// The `${` has been read. A shell's `:?`, `:+` and `:=` aren't supported.
fn read_reference(edit input: scan.Scanner, start: Size) -> Part {
  steps = path.parse(input.eat_until_one_of(path_ends))
  operator = [":-", ":?", ":+", ":=", ":"].first_where(each => input.rest.starts_with(each)) else ""
  _ = input.eat(operator)
  from = input.offset()
  parts = read_parts(edit input, is_nested: true)
  fallback = Fallback { parts, replaces_empty: operator != ":", written: input.text_since(from) }
  is_closed = input.eat("}")
  written = input.text_since(start)
  named = steps else return :unsupported(written, fallback.parts)
  bare = Reference { steps: named, fallback: none, written }
  match operator {
    "" if is_closed and fallback.parts.is_empty() => :reference(bare)
    ":" | ":-" if is_closed => :reference(Reference { ..bare, fallback })
    ":" | ":-" | ":=" => :unsupported(written, [:reference(Reference { ..bare, fallback })])
    else => :unsupported(written, [Part.reference(bare)] + fallback.parts)
  }
}

// A nested text ends at the first brace that it didn't open.
fn read_parts(edit input: scan.Scanner, is_nested: Bool) -> List<Part> {
  max_depth 200

  var parts = List<Part>(), text = "", open_braces = 0
  while not (is_nested and open_braces == 0 and input.rest.starts_with("}")) {
    start = input.offset()
    if input.eat(`$${`) {
      text.add(`${`)
      open_braces += 1
    } else if input.eat(`${`) {
      if not text.is_empty() { parts.push(:text(replace(edit text, ""))) }
      parts.push(read_reference(edit input, start))
    } else {
      char = input.next() else break
      text.push_char(char)
      if char == '{' { open_braces += 1 }
      if char == '}' { open_braces -= 1 }
    }
  }

  if not text.is_empty() { parts.push(:text(text)) }
  parts
}

// `$${` stands for a `${` that isn't a reference.
pub fn parse(text: Str) -> List<Part> {
  var input = scan.new(text)
  read_parts(edit input, is_nested: false) catch TooDeep(_) { [:unsupported(text, [])] }
}
