// Where a comment begins on a line of a .env or .ini file.
import ./document { Scalar }

// A .env file follows the rules for .ini files from its first heading on.
pub type Dialect = env | ini

const blanks = ascii_set(" \t")

// Returns the position of each `#` or `;` that has a blank before it.
fn marks(text: Str) -> List<Size> {
  var found = List<Size>()
  for at, byte in text.bytes {
    if byte is '#' | ';' and at > 0 and blanks.has(text[at - 1]) { found.push(at) }
  }

  found
}

// Reads the rest of a line, which is an unquoted value and any comment.
pub fn Dialect.value_in(self, rest: Str) -> Scalar {
  start = marks(rest).first_where(at => match self {
    :env => rest[at] == '#'
    :ini => at + 1 == rest.size or blanks.has(rest[at + 1])
  })

  text = rest.first_bytes(start else rest.size).trim()
  Scalar { text, is_bare_ini: self is :ini, comment: rest.trim()[text.size..] }
}

// Returns whether the rest of a line may follow a closing quote.
pub fn Dialect.is_blank_or_comment(self, rest: Str) -> Bool {
  start = marks(rest).first_where(at => self is :ini or rest[at] == '#')
  rest.first_bytes(start else rest.size).trim().is_empty()
}

// Returns a heading's name, given what follows its `[`, or none if it isn't closed.
pub fn heading_in(rest: Str) -> Str? {
  start = marks(rest).first_where(at => rest.first_bytes(at).trim_end().ends_with("]"))
  (try rest.first_bytes(start else rest.size).trim_end().strip_suffix("]")).trim()
}

// Returns each text that some program might read for a scalar. `value` is its text, with or without
// its references resolved.
pub fn readings(scalar: Scalar, value: Str) -> List<Text> {
  if not scalar.is_bare_ini { return [value] }
  whole = "{value}{scalar.comment}"
  cuts = marks(whole).map(at => whole.first_bytes(at).trim_end().text())
  cuts + [value, whole]
}
