// Reads files with a `key = value` on each line: .env and .ini files, and Java's .properties.
import scan
import ./comments { Dialect }
import ./document { Member, Node, Scalar }
import ./path
import ./source

const blanks = ascii_set(" \t")
const quoted_escapes = ascii_set(`nrt"\$`)
const key_ends = ascii_set("=\n")

// Reads an escape as Java does, which lets any other character stand for itself.
fn read_escape(edit input: scan.Scanner) -> Text? {
  if scan.unicode_escape(input.rest) is some((char, size)) {
    _ = input.eat(input.rest.first_bytes(size))
    return "{char}"
  }

  _ = input.eat("\\")
  match try input.next() {
    'f' => "\u{c}"
    'n' => "\n"
    'r' => "\r"
    't' => "\t"
    'u' => none
    other => "{other}"
  }
}

// The opening quote has been read. Returns none if it's never closed.
fn read_double_quoted(edit input: scan.Scanner) -> Text? {
  var text = ""
  loop {
    text.add(input.eat_chars_while(c => c != '"' and c != '\\'))
    if input.eat("\"") { return text }

    if input.eat(`\${`) {
      text.add(`$${`)  // As in a shell, this doesn't begin a reference.
    } else if quoted_escapes.has(try input.rest.get(1)) {
      text.add(try read_escape(edit input))
    } else {
      text.push_char(try input.next())  // As in a shell, any other backslash is kept.
    }
  }
}

fn read_value(edit input: scan.Scanner, dialect: Dialect) -> Scalar? {
  if not (input.rest.trim_start_chars(blanks).get(0) is some('"' | '\'')) {
    return dialect.value_in(input.eat_until('\n'))
  }

  input.skip_while(blanks)
  var text = ""
  if input.eat("'") {
    text = input.eat_until('\'').replace(`${`, `$${`)  // As in a shell, it has no references.
    if not input.eat("'") { return none }
  } else {
    _ = input.eat("\"")
    text = try read_double_quoted(edit input)
  }

  if not dialect.is_blank_or_comment(input.eat_until('\n')) { return none }
  Scalar { text, is_quoted: true }
}

// `hosts[]` adds to the list `hosts`.
fn without_brackets(key: Str) -> Str {
  (key.strip_suffix("[]") else return key).trim_end().trim_suffix(".")
}

fn names_of(member: Member) -> List<Text> { path.names(path.of_key(without_brackets(member.key))) }

// Gathers the values of each key that's repeated or ends in `[]` into a list. `others` are the rest
// of the file's members.
fn with_lists(members: [Member], others: [Member]) -> List<Member> {
  if members.is_empty() { return [] }
  var all_keys = Set.of(members.map(member => names_of(member))), gathered = List<Member>()
  for member in others { all_keys.add(names_of(member)) }
  for names, repeats in members.group_by(member => names_of(member)) {
    first = repeats[0]
    var entries = List<Node>()
    for member in repeats {
      // A key such as `hosts[0]` would override an entry, so it's left a gap to fill.
      while all_keys.has(names + ["{entries.size}"]) {
        entries.push(document.gap(member.node.line))
      }

      entries.push(member.node)
    }

    if repeats.size == 1 and not first.key.ends_with("[]") {
      gathered.push(Member { ..first, position: entries.size - 1 })
      continue
    }

    node = Node { line: first.node.line, body: :list(entries) }
    gathered.push(Member { key: without_brackets(first.key), node })
  }

  gathered
}

// Reads `key = value` lines. A heading such as `[db]` goes in front of the keys below it, and puts
// the rest of the file in the .ini dialect. Only in that one do repeated keys make lists.
fn read_lines(file: Str, text: Str, first_dialect: Dialect) -> Node {
  lines = scan.LineIndex(text)
  var input = scan.new(text), dialect = first_dialect, prefix = ""
  var env_members = List<Member>(), ini_members = List<Member>()
  while input.skip_to_token() is some(first) {
    line = lines.line_at(input.offset())
    if first is '#' | ';' {
      _ = input.eat_until('\n')
    } else if input.eat("[") {
      heading = comments.heading_in(input.eat_until('\n'))
        else fail source.problem(file, line, "expected a heading such as [name]")
      prefix = "{heading}."
      dialect = :ini
    } else {
      key = input.eat_until_one_of(key_ends).trim_prefix("export ").trim()

      // A key with a colon and a space in it is YAML that happens to have an = in its value.
      if key.is_empty() or key.contains(": ") or not input.eat("=") {
        fail source.problem(file, line, "expected key = value")
      }

      scalar = read_value(edit input, dialect)
        else fail source.problem(file, line, "a quoted value is malformed")
      edit members = if dialect is :ini { ini_members } else { env_members }
      members.push(Member { key: "{prefix}{key}", node: Node { line, body: :scalar(scalar) } })
    }
  }

  gathered = with_lists(ini_members, others: env_members)
  Node { line: 1, body: :section(env_members + gathered) }
}

pub fn read_env(file: Str, text: Str) -> Node { read_lines(file, text, :env) }

pub fn read_ini(file: Str, text: Str) -> Node { read_lines(file, text, :ini) }

// Reads up to the end of the line or one of `ends`. A backslash at a line's end continues it.
fn read_property_text(edit input: scan.Scanner, ends: Str) -> Text? {
  var text = ""
  loop {
    text.add(input.eat_chars_while(c => c != '\\' and c != '\n' and not ends.contains("{c}")))
    if input.eat("\\\n") {
      input.skip_while(blanks)
    } else if input.rest.starts_with("\\") {
      text.add(try read_escape(edit input))
    } else {
      return text
    }
  }
}

pub fn read_properties(file: Str, text: Str) -> Node {
  lines = scan.LineIndex(text)
  var input = scan.new(text), members = List<Member>()
  while input.skip_to_token() is some(first) {
    if first is '#' | '!' {
      _ = input.eat_until('\n')
      continue
    }

    line = lines.line_at(input.offset())
    key = read_property_text(edit input, "=: \t")
      else fail source.problem(file, line, "an escape is malformed")
    input.skip_while(blanks)
    _ = input.eat("=") or input.eat(":")
    input.skip_while(blanks)
    value = read_property_text(edit input, "")
      else fail source.problem(file, line, "an escape is malformed")
    members.push(Member { key, node: Node { line, body: :scalar(Scalar { text: value }) } })
  }

  Node { line: 1, body: :section(members) }
}
