// YAML's single values, with and without quotes.
part of yaml

const spaces = ascii_set(" \t\n")
const block_indicators = ascii_set("+-123456789")
const flow_marks = ascii_set(",[]\{}")
const reserved_starts = ascii_set(",[]\{}#&*!|>%@`")

// Returns whether `mark` comes first, followed by a space or the end.
fn starts_with_mark(text: Str, mark: Str) -> Bool {
  rest = text.strip_prefix(mark) else return false
  spaces.has(rest.get(0) else return true)
}

// These begin and end a document, at the start of a line.
fn is_marker(text: Str) -> Bool {
  starts_with_mark(text, "---") or starts_with_mark(text, "...")
}

// Returns the part of an unquoted value or key that's on this line.
fn plain_prefix(text: Str, in_flow: Bool) -> Str {
  for at, byte in text.bytes {
    next = text.get(at + 1) else '\n'
    ends_key = byte == ':' and (spaces.has(next) or (in_flow and flow_marks.has(next)))
    begins_comment = byte == '#' and (at == 0 or blanks.has(text[at - 1]))
    if byte == '\n' or ends_key or begins_comment or (in_flow and flow_marks.has(byte)) {
      return text.first_bytes(at).trim_end()
    }
  }

  text.trim_end()
}

// A single line break reads as a space, and each further one as itself.
fn folded(gap: Str) -> Text {
  breaks = gap.count("\n")
  if breaks == 0 { gap } else if breaks == 1 { " " } else { "\n".repeat(breaks - 1) }
}

// The value goes on over any lines that are indented further than `indent`.
fn Reader.plain(edit self, indent: Int, in_flow: Bool) -> Text {
  first = plain_prefix(@input.rest, in_flow)
  if first.is_empty() or reserved_starts.has(first[0]) or starts_with_mark(first, "?") {
    fail @problem("expected a value")
  }

  var text = first.text()
  _ = @input.eat(first)
  loop {
    var ahead = copy @input
    gap = ahead.eat_while(spaces)
    (_, some(margin)) = gap.cut_last('\n') else return text
    more = plain_prefix(ahead.rest, in_flow)
    if margin.size <= indent or more.is_empty() or (margin.is_empty() and is_marker(more)) {
      return text
    }

    text.add("{folded(gap)}{more}")
    _ = ahead.eat(more)
    @input = ahead
  }
}

table escaped(letter: Char) -> Int? {
  '0'                               => 0
  'a'                               => 7
  'b'                               => 8
  't'                               => 9
  'n'                               => 10
  'v'                               => 11
  'f'                               => 12
  'r'                               => 13
  'e'                               => 27
  'N'                               => 0x85
  '_'                               => 0xa0
  'L'                               => 0x2028
  'P'                               => 0x2029
  ' ' or '\t' or '"' or '/' or '\\' => Int(letter)
  else                              => none
}

// A backslash is next.
fn read_escape(edit input: scan.Scanner) -> Char? {
  if scan.unicode_escape(input.rest) is some((char, size)) {
    _ = input.eat(input.rest.first_bytes(size))
    return char
  }

  _ = input.eat("\\")
  letter = try input.next()
  if letter is not 'x' | 'U' { return Char.of(u32(try escaped(letter))) }
  digits = try input.rest.slice(0, if letter == 'x' { 2 } else { 8 })
  _ = input.eat(digits)
  Char.of(u32(try digits.parse_digits(16)))
}

fn Reader.is_at_quote(self) -> Bool { @input.peek() is some('"' | '\'') }

fn Reader.quoted(edit self) -> Text {
  unclosed = @problem("a quote is never closed")
  quote = @input.next()
  var text = ""
  loop {
    text.add(folded(@input.eat_while(spaces)))
    if quote == '\'' and @input.eat("''") {
      text.add("'")
    } else if quote == '"' and @input.eat("\\\n") {
      text.add("\n".repeat(@input.eat_while(spaces).count("\n")))  // Blank lines still count.
    } else if quote == '"' and @input.peek() == '\\' {
      text.push_char(read_escape(edit @input) else fail @problem("an escape is malformed"))
    } else {
      char = @input.next() else fail unclosed
      if char == quote { return text }
      text.push_char(char)
    }
  }
}

fn Reader.scalar(edit self, indent: Int, in_flow: Bool) -> document.Body {
  if @is_at_quote() { return :scalar(Scalar { text: @quoted(), is_quoted: true }) }
  text = @plain(indent, in_flow)
  if text is "null" | "Null" | "NULL" | "~" { :null } else { :scalar(Scalar { text }) }
}

// Joins the lines of a `>` value. Line breaks beside a line that's indented further are kept.
fn fold_lines(lines: [Str]) -> Text {
  var text = "", gap = "", previous: Str? = none
  for line in lines {
    if not line.is_empty() {
      is_folded = previous is some(above) and not blanks.has(above[0]) and not blanks.has(line[0])
      text.add(if is_folded { folded(gap) } else { gap })
      text.add(line)
      gap.clear()
      previous = line
    }

    gap.add("\n")
  }

  text + gap
}

// Returns the lines of a `|` or `>` value without their margin, which the first line sets unless
// it's given.
fn Reader.indented_lines(edit self, indent: Int, given_margin: Int?) -> List<Str> {
  var lines = List<Str>(), margin = given_margin
  loop {
    var ahead = copy @input
    if not ahead.eat("\n") or ahead.is_at_end() { return lines }
    line = ahead.eat_until('\n')
    width = line.size - line.trim_start_chars(" ").size
    if width < line.size {
      if margin is none { margin = max(width, indent + 1) }
      if margin is some(least) and width < least { return lines }
    }

    lines.push(if margin is some(least) and line.size > least { line[least..] } else { "" })
    @input = ahead
  }
}

// Reads a value that begins with `|` or `>`, and takes up the lines below.
fn Reader.block_scalar(edit self, indent: Int) -> Scalar {
  is_literal = @input.next() == '|'
  header = @input.eat_while(block_indicators)
  if not @is_at_line_end() { fail @problem("this value should begin on the next line") }
  _ = @input.eat_until('\n')
  step = header.bytes.filter_map(byte => byte.to_digit(10)).first()
  lines = @indented_lines(indent, step.map(n => indent + n))
  whole = if is_literal { lines.map(line => "{line}\n").join("") } else { fold_lines(lines) }
  body = whole.trim_end_chars("\n")
  ending = if header.has('-') or body.is_empty() { "" } else { "\n" }
  Scalar { text: if header.has('+') { whole } else { "{body}{ending}" }, is_quoted: true }
}
