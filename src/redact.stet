// Makes text from the input files safe to print.

pub const hidden = "<hidden>"

pub type Redactor { secrets: List<Text> }

// A secret is also hidden without the spaces or line break around it, which a copy may not have,
// and as it would be written in a URL.
pub fn Redactor.new(secrets: [Text]) -> Redactor {
  trimmed = secrets.map(secret => secret.trim().text()).filter(secret => not secret.is_empty())
  Redactor { secrets: Set.of(trimmed + trimmed.map(secret => secret.percent_encode())).keys() }
}

// Returns a flag for each byte, which is set if it's part of a secret. Secrets may overlap.
fn Redactor.secret_bytes(self, text: Str) -> List<Bool> {
  var is_secret = List.filled(text.size, false)
  for secret in @secrets {
    var from = 0
    while text.bytes[from..].find_bytes(secret) is some(offset) {
      start = from + offset
      for at in start..start + secret.size { is_secret[at] = true }
      from = start + 1
    }
  }

  is_secret
}

// Keeps a value on one line, and from sending commands to the terminal.
fn escaped(char: Char) -> Text {
  match char {
    '"' | '\\' => "\\{char}"
    '\n' => "\\n"
    '\t' => "\\t"
    _ if char.is_unsafe_to_print() => "\\u{Int(char).hex(4)}"
    else => "{char}"
  }
}

fn Redactor.masked(self, text: Str) -> Text {
  is_secret = @secret_bytes(text)
  var shown = "", at = 0
  for char in text.chars {
    if not is_secret[at] {
      shown.add(escaped(char))
    } else if at == 0 or not is_secret[at - 1] {
      shown.add(hidden)
    }

    at += char.utf8_size()
  }

  shown
}

// Returns the text with each secret in it replaced, and its control characters escaped.
pub fn Redactor.show(self, text: Str) -> Text {
  claim result == hidden or every secret in @secrets { not result.contains(secret) }

  // An escape or the marker could itself complete a secret.
  shown = @masked(text)
  if @secrets.any(secret => shown.contains(secret)) { hidden } else { shown }
}

// A redactor forgets none of the secrets that it was given.
pub proof fn no_secret_is_shown(secrets: [Text], text: Str) {
  claim if Redactor(secrets).show(text) returns shown and shown != hidden {
    every secret in secrets {
      secret.trim().is_empty() or not shown.contains(secret.trim())
    }
  }
}
