import codec
import random

test "a secret is replaced wherever it's found, and the rest is kept" {
  expect Redactor(["pw"]).show("u:pw@h/pw") == "u:<hidden>@h/<hidden>"
  expect Redactor(["pw\n", "", " "]).show("é pw") == "é <hidden>"
  expect Redactor(["p\"w"]).show("[p\"w]") == "[<hidden>]"
}

test "a secret is found in its URL encoding" {
  expect Redactor(["p@ss/word"]).show("u:p%40ss%2Fword@h") == "u:<hidden>@h"
}

test "a secret is found however an encoder spells it" {
  spelling = each("p%40ss/w%20d!", "p%40ss%2fw%20d%21", "p%40ss%2Fw+d!", "p@ss/w+d!")
  expect Redactor(["p@ss/w d!"]).show("5%:{spelling}@h%4") == "5%:<hidden>@h%4"
  expect Redactor(["a+b@"]).show("a+b%40 a%2bb%40 a b@") == "<hidden> <hidden> a b@"
}

test "any mix of escaped and plain characters is found" (chars: List<(Char, Bool)>) {
  var secret = "@", spelling = "%40"
  for (char, is_escaped) in chars {
    secret.push_char(char)
    escapes = "{char}".bytes.map(byte => "%{Int(byte).hex(2)}").join("")
    spelling.add(if is_escaped or char == '%' { escapes } else { "{char}" })
  }

  expect Redactor(["{secret}!"]).show("u:{spelling}!/h") == "u:<hidden>/h"
}

test "no part is left of secrets that overlap" {
  expect Redactor(["abc", "cxy", "b"]).show("-abcxy-") == "-<hidden>-"
  expect Redactor(["aba"]).show("-ababa-") == "-<hidden>-"
}

test "control characters are escaped, unless that would spell a secret" {
  expect Redactor([]).show("a\n\u{1b}\"") == `a\n\u001b\"`
  expect Redactor([`a\nb`]).show("-a\nb-") == hidden
}

test "any secret is hidden in any text" (before: Text, secret: Text, after: Text) {
  shown = Redactor([secret]).show("{before}{secret}{after}")
  expect secret.is_blank() or shown == hidden or not shown.contains(secret)
}

test "no line of a secret is shown, however a copy joins, indents or picks its lines" {
  lines = ["hunter2", "sword+fish=", "пароль"]
  secret = lines.join(each("\n", "\r\n", "\r", "\n\n  "))
  for joint in ["\n    ", "\r\n", "\n# ", " ", "", `\n`] {
    for picked in [copy lines[..], copy lines[1..], copy lines[..1]] {
      shown = Redactor([secret]).show("({picked.join(joint)})")
      expect (lines.filter(line => shown.contains(line)), shown) == ([], shown)
    }
  }
}

test "a secret's line that's only punctuation isn't hidden by itself" {
  expect Redactor(["\{\n  hunter2\n}"]).show(`{a} {hunter2}`) == `{a} {<hidden>}`
}

test "a secret's very short line doesn't blank other text" {
  expect Redactor(["hunter2\n{each("h", "[h]", "/h1")}\n1234"]).show("u:1234/h1") == "u:<hidden>/h1"
}

// Each of these returns the ways to write a character, the first of which is itself.
fn in_json(char: Char) -> List<Text> {
  code = Int(char)
  above = code - 0x10000
  units: List<Int> = if above < 0 { [code] } else { [0xd800 + above / 1024, 0xdc00 + above % 1024] }
  [
    "{char}",
    units.map(unit => "\\u{unit.hex(4)}").join(""),
    units.map(unit => "\\u{unit.hex(4).upper_ascii()}").join(""),
    match char {
      '"' | '\\' | '/' => "\\{char}"
      '\u{8}' => `\b`
      '\u{c}' => `\f`
      '\n' => `\n`
      '\r' => `\r`
      '\t' => `\t`
      else => "{char}"
    },
  ]
}

fn in_xml(char: Char) -> List<Text> {
  code = Int(char)
  [
    "{char}",
    "&#{code};",
    "&#{code.zero_pad(12)};",
    "&#x{code.hex(1)};",
    "&#x{code.hex(6).upper_ascii()};",
    match char {
      '"' => "&quot;"
      '&' => "&amp;"
      '\'' => "&apos;"
      '<' => "&lt;"
      '>' => "&gt;"
      else => "{char}"
    },
  ]
}

// A secret may itself hold what looks like an escape.
const awkward: List<Text> = [
  "\"",
  "\\",
  "/",
  "&",
  "'",
  "<",
  ">",
  "\n",
  "\r",
  "\t",
  "\u{8}",
  "\u{c}",
  "é",
  "😀",
  `\n`,
  `\u0041`,
  "&amp;",
  "&#65;",
]

test "a copy is hidden whichever of its characters are escaped" (seed: u64, other: Char) {
  var rng = random.new(seed)
  middle = List.filled_by(rng.below(6), _ => awkward[rng.below(awkward.size)]).join("")
  secret = "n{middle}{other}q"
  for is_json in [true, false] {
    spelling = secret.char_list().map(char => {
      ways = if is_json { in_json(char) } else { in_xml(char) }
      ways[rng.below(ways.size)]
    })

    // What's before the copy may look like the start of an escape too.
    for (before, shown) in [("(", "("), (`\`, `\\`), ("&#", "&#")] {
      text = "{before}{spelling.join("")})"
      expect (Redactor(["other", secret]).show(text), text) == ("{shown}<hidden>)", text)
    }
  }
}

test "an escape of another character, or a malformed one, is no copy" {
  middle = each("&lt;", "&#39;", "&#x38;", "&#;", "&#38", "&#xd800;", "&#99999999999999999999;")
  expect Redactor(["x&y"]).show("x{middle}y") == "x{middle}y"
  expect Redactor(["x&y"]).show(`x\u0027y x\u26y x\&y \`) == `x\\u0027y x\\u26y x\\&y \\`
}

test "the base64 of any secret is hidden, with or without its line break" (text: Text) {
  secret = "pw{text}1"

  // The whole text is hidden if the marker would spell one of the secret's lines.
  is_in_marker = secret.split_in(ascii_set("\r\n")).any(line => {
    "(<hidden>)".contains(line.trim()) and line.bytes.count(byte => byte.is_letter()) >= 4
  })

  for whole in [secret, "{secret}\n"] {
    expect Redactor(["{secret}\n"]).show("({codec.base64(whole)})")
      == if is_in_marker { hidden } else { "(<hidden>)" }
  }
}

test "a secret's base64 is hidden where JSON escapes it" {
  expect Redactor(["pw?x"]).show(each(`(cHc\/eA==)`, `(cHc/eA\u003d\u003d)`)) == "(<hidden>)"
}

test "the report's own escapes don't spell a secret" {
  expect Redactor([`n"`]).show("-\n\"-") == hidden
}

test "a word is hidden whole if a copy has any of it, and is otherwise shown" (seed: u64) {
  var rng = random.new(seed)
  alphabet = ['a', 'B', '8', '-', '_', 'é']
  chars = List.filled_by(1 + rng.below(16), _ => alphabet[rng.below(alphabet.size)])
  secret = chars[rng.below(chars.size)..].first_items(1 + rng.below(3))

  // Each piece is a word or one other character, with whether a copy has any of it.
  var pieces = List<(Text, Bool)>()
  for at, char in chars {
    is_copied = List.filled_by(at + 1, start => start).any(start => {
      at < start + secret.size and chars[start..].first_items(secret.size) == secret
    })

    if at > 0 and chars[at - 1..at + 1].all(each => each is 'a' | 'B' | '8') {
      edit word = pieces[pieces.size - 1]
      word = ("{word.0}{char}", word.1 or is_copied)
    } else {
      pieces.push(("{char}", is_copied))
    }
  }

  var expected = ""
  for (piece, is_copied) in pieces {
    if not is_copied {
      expected.add(piece)
    } else if not expected.ends_with(hidden) {
      expected.add(hidden)
    }
  }

  text = chars.map(char => "{char}").join("")
  expect (Redactor([secret.map(char => "{char}").join("")]).show(text), text) == (expected, text)
}

test "the words that a copy runs into are hidden, however it's spelled" {
  spelling = each("p.w&d", "p.w%26d", "p.w&amp;d", `p.w\u0026d`, "p[w&d")
  expect Redactor(["p.w&d"]).show("a-b1{spelling}2c-e") == "a-<hidden>-e"
  expect Redactor(["p.w&d"]).show("a-b1cC53JmQ=2c-e") == "a-<hidden>2c-e"
}

test "a secret that's one long run is hidden promptly in a longer one" {
  run = each(`\`, "&", "&amp;", "a").repeat(5977)
  expect Redactor([run, "{run}x"]).show("({run}{run}{run}") == "(<hidden>"
}

test "what follows a long secret that repeats itself is shown" {
  secret = "pw".repeat(575) + "1"
  for whole in [secret, codec.base64(secret)] {
    expect Redactor(["{secret}\n"]).show("({whole})") == "(<hidden>)"
  }
}
