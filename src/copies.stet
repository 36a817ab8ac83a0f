// Finds copies of texts, in which any of the characters may have JSON's or XML's escapes.
import scan

// An escape's character, and the size of the escape.
type Escape = (Char, Size)

table json_letter(letter: u8) -> Char? {
  '"' or '\\' or '/' => Char(letter)
  'b'                => '\u{8}'
  'f'                => '\u{c}'
  'n'                => '\n'
  'r'                => '\r'
  't'                => '\t'
  else               => none
}

fn json_escape(text: [u8]) -> Escape? {
  scan.unicode_escape(text) else (try json_letter(try text.get(1)), 2)
}

const xml_name_bytes = ascii_set_where(byte => byte is '#' | '0'..='9' | 'A'..='Z' | 'a'..='z')

fn xml_char(name: Str) -> Char? {
  match name {
    "amp" => '&'
    "apos" => '\''
    "gt" => '>'
    "lt" => '<'
    "quot" => '"'
    else => {
      number = try name.strip_prefix("#")
      code = if number.starts_with("x") {
        number[1..].parse_digits(16)
      } else {
        number.parse_digits(10)
      }

      Char.of(try u32.of(try code))
    }
  }
}

fn xml_escape(text: [u8]) -> Escape? {
  end = text.skip(1, xml_name_bytes)
  if text.get(end) != ';' { return none }
  (try xml_char(try text[1..end].utf8()), end + 1)
}

fn leading_escape(text: [u8]) -> Escape? {
  match try text.first() {
    '\\' => json_escape(text)
    '&' => xml_escape(text)
    else => none
  }
}

// The texts are sorted, so those that begin alike are side by side, with the shortest first.
pub type Finder { texts: List<Text> }

pub fn Finder.new(texts: [Text]) -> Finder { Finder { texts: texts.sorted() } }

// The texts from `first` up to `end`, which all begin with the `matched` bytes that have been read.
data Candidates { first: Size, end: Size, matched: Size }

// Returns those that go on with these bytes, if any do.
fn Finder.narrowed(self, candidates: Candidates, bytes: [u8]) -> Candidates? {
  Candidates { first, end, matched } = candidates
  start = first + @texts[first..end].partition_point(text => text.bytes[matched..] < bytes)
  count = @texts[start..end].partition_point(text => text.bytes[matched..].starts_with(bytes))
  if count == 0 { return none }
  Candidates { first: start, end: start + count, matched: matched + bytes.size }
}

const escape_starts = ascii_set(`\&`)

// Returns the next bytes to read as they stand: one, or as many as the candidates agree on before
// the next escape. It looks further ahead the more it has matched.
fn Finder.stride(self, candidates: Candidates, rest: [u8]) -> [u8] {
  Candidates { first, end, matched } = candidates
  ahead = rest.first_items(matched)
  agreed = ahead[..ahead.find_in_or_end(escape_starts)]
    .common_prefix(@texts[first].bytes[matched..])
    .common_prefix(@texts[end - 1].bytes[matched..])
  rest[..max(agreed.size, 1)]
}

// An ordinary text takes two or three steps for each byte. But a long run of escapes can have a
// partial copy at each position, of each length.
fn max_steps(text: [u8]) -> Int { 100_000 + 32 * text.size }

// Passes on the start and the end of each copy, but may skip one that's inside another.
// Decoding the text first would miss some, since what looks like an escape may be part of a copy as
// it stands, or run into one. So each escape is read both ways.
// After `max_steps`, all the rest of the text counts as a copy, so that none is ever missed.
pub fn Finder.for_each_copy(self, text: [u8], visit: fn(Int, Int)) {
  if @texts.is_empty() { return }
  var pending = List<(Size, Candidates)>(), tried = Set<(Size, Candidates)>(), steps = 0
  for start in 0..text.size {
    pending.push((start, Candidates { first: 0, end: @texts.size, matched: 0 }))
    while pending.pop() is some((at, candidates)) {
      steps += 1
      if steps > max_steps(text) { return visit(start, text.size) }
      if @texts[candidates.first].size == candidates.matched { visit(start, at) }
      if leading_escape(text[at..]) is some((char, size)) {
        if tried.has((at, candidates)) { continue }  // Or the ways would double at each escape.
        tried.add((at, candidates))
        if @narrowed(candidates, "{char}") is some(left) { pending.push((at + size, left)) }
      }

      if at == text.size { continue }
      bytes = @stride(candidates, text[at..])
      if @narrowed(candidates, bytes) is some(left) { pending.push((at + bytes.size, left)) }
    }
  }
}

pub fn Finder.has_copy_in(self, text: [u8]) -> Bool {
  var has_copy = false
  @for_each_copy(text, (_, _) => { has_copy = true })
  has_copy
}
