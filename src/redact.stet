// Makes text from the input files safe to print.
import codec
import ./copies { Finder }
import ./exact { Texts }
import ./path { separators }

pub const hidden = "<hidden>"

pub type Redactor {
  secrets: Texts,
  finder: Finder,    // of all those
  encodable: Texts,  // those that a URL might spell in another way
  paths: Texts,      // those that a key in the report might, with dots between their steps
}

const line_ends = ascii_set("\r\n")

// A line with fewer, such as JSON's `},`, gives little away, and would blank unrelated text.
const min_letters_in_line = 4

fn lines_of(secret: Str) -> List<Text> {
  lines = secret.split_in(line_ends).map(line => line.trim().text())
  lines.filter(line => {
    line.bytes.count(byte => byte.is_letter() or byte.is_digit() or byte > 127)
      >= min_letters_in_line
  })
}

fn in_base64(secrets: [Text]) -> List<Text> {
  claim every secret in secrets {
    codec.base64(secret).is_empty() or result.has(codec.base64(secret))
  }

  secrets.map(secret => codec.base64(secret)).filter(text => not text.is_empty())
}

// A secret is also hidden without the spaces or line break around it, which a copy may not have,
// a line at a time, since a copy may be indented, as it would be written in a URL, and in base64.
pub fn Redactor.new(secrets: [Text]) -> Redactor {
  claim every secret in secrets {
    secret.trim().is_empty() or result.secrets.all.has(secret.trim().text())
  }

  claim every secret in secrets {
    codec.base64(secret).is_empty() or result.secrets.all.has(codec.base64(secret))
  }

  trimmed = secrets.map(secret => secret.trim().text()).filter(secret => not secret.is_empty())
  pieces = trimmed + trimmed.flat_map(secret => lines_of(secret))
  encodable =
    pieces.filter(secret => secret.bytes.any(byte => not (byte.is_letter() or byte.is_digit())))
  in_urls = encodable.map(secret => secret.percent_encode())
  all = Set.of(pieces + in_urls + in_base64(secrets) + in_base64(trimmed)).keys()
  Redactor {
    finder: Finder(all),
    secrets: Texts(all),
    encodable: Texts(encodable),
    paths: Texts(encodable.filter_map(secret => as_path(secret))),
  }
}

// `starts` has the position in the original of each byte, and then the original's size.
data Decoded { bytes: List<u8>, starts: List<Int> }

fn escaped_byte(text: [u8], at: Size) -> u8? {
  if text[at] != '%' { return none }
  u8.of(try (try text.slice(at + 1, at + 3)).parse_digits(16))
}

// A % that begins no escape stands for itself, since the text needn't be a URL.
fn url_decoded(text: [u8], plus: u8) -> Decoded {
  var decoded = Decoded { bytes: [], starts: [] }, at = 0
  while at < text.size {
    escape = escaped_byte(text, at)
    decoded.bytes.push(escape else if text[at] == '+' { plus } else { text[at] })
    decoded.starts.push(at)
    at += if escape is none { 1 } else { 3 }
  }

  decoded.starts.push(text.size)
  decoded
}

// Makes each run of dots and brackets one dot, since `a.b` may be printed as `a[b]`.
fn dotted(text: [u8]) -> Decoded {
  var decoded = Decoded { bytes: [], starts: [] }
  for at, byte in text {
    if separators.has(byte) and decoded.bytes.last() == '.' { continue }
    decoded.bytes.push(if separators.has(byte) { '.' } else { byte })
    decoded.starts.push(at)
  }

  decoded.starts.push(text.size)
  decoded
}

// Returns none if a key would keep it in one piece.
fn as_path(secret: Str) -> Text? {
  inner = secret.trim_chars(separators)
  if inner.is_empty() or secret.find_in(separators) is none { return none }
  dotted(inner).bytes.into_text() else panic("only ASCII was changed")
}

// Sets the flag of each byte of the original that's part of one of these.
fn Decoded.mark(self, secrets: Texts, edit is_secret: [Bool]) {
  secrets.for_each_copy(@bytes, (start, end) => {
    for at in @starts[start]..@starts[end] { is_secret[at] = true }
  })
}

// Returns a flag for each byte, which is set if it's part of a secret.
fn Redactor.secret_bytes(self, text: Str) -> List<Bool> {
  var is_secret = List.filled(text.size, false)
  @finder.for_each_copy(text, (start, end) => for at in start..end { is_secret[at] = true })

  // Encoders disagree on which characters to escape, on the case of hex, and on whether + is a
  // space.
  for (mark, plus) in [(u8('%'), u8('+')), ('+', ' ')] {
    if @encodable.is_empty() or not text.bytes.has(mark) { continue }
    url_decoded(text, plus).mark(@encodable, edit is_secret)
  }

  if not @paths.is_empty() { dotted(text).mark(@paths, edit is_secret) }
  is_secret
}

const word_bytes = ascii_set_where(byte => byte.is_letter() or byte.is_digit())

// What's left of a word would give a secret away, as `<hidden>ql` does.
fn widen_to_words(text: [u8], edit is_secret: [Bool]) {
  var start = 0
  while start < text.size {
    end = text.skip(start, word_bytes)
    if is_secret[start..end].has(true) {
      for at in start..end { is_secret[at] = true }
    }

    start = end + 1
  }
}

// Keeps a value on one line, and from sending commands to the terminal.
fn escaped(char: Char) -> Text {
  match char {
    '"' | '\\' => "\\{char}"
    '\n' => "\\n"
    '\t' => "\\t"
    _ if char.is_unsafe_to_print() => "\\u{Int(char).hex(4)}"
    else => "{char}"
  }
}

fn Redactor.masked(self, text: Str) -> Text {
  var is_secret = @secret_bytes(text)
  widen_to_words(text, edit is_secret)
  var shown = "", at = 0
  for char in text.chars {
    if not is_secret[at] {
      shown.add(escaped(char))
    } else if at == 0 or not is_secret[at - 1] {
      shown.add(hidden)
    }

    at += char.utf8_size()
  }

  shown
}

// Returns the text with each secret in it replaced, and its control characters escaped.
pub fn Redactor.show(self, text: Str) -> Text {
  claim result == hidden or every secret in @secrets.all { not result.contains(secret) }

  // An escape or the marker could itself complete a secret.
  shown = @masked(text)
  has_secret = @secrets.has_copy_in(shown) or @finder.has_copy_in(shown)
  if has_secret { hidden } else { shown }
}

// A redactor forgets none of the secrets that it was given.
pub proof fn no_secret_is_shown(secrets: [Text], text: Str) {
  claim if Redactor(secrets).show(text) returns shown and shown != hidden {
    every secret in secrets {
      secret.trim().is_empty() or not shown.contains(secret.trim())
    }
  }
}

// Nor does it show the base64 of any.
pub proof fn no_base64_is_shown(secrets: [Text], text: Str) {
  claim if Redactor(secrets).show(text) returns shown and shown != hidden {
    every secret in secrets {
      codec.base64(secret).is_empty() or not shown.contains(codec.base64(secret))
    }
  }
}
