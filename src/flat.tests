import json
import random
import ./outline

fn env(text: Str) -> Text { outline.of(read_env("f", text)) }
fn properties(text: Str) -> Text { outline.of(read_properties("f", text)) }

test "a .env file has comments, exports and empty values" {
  expect env("# about\nexport A=1\n\nB = x y # why\nC=\nD=a#b=c\nE= # unset")
    == "(A=1@2 B=x y@4 C=@5 D=a#b=c@6 E=@7)"
}

test "quotes keep spaces, comment marks and line breaks" {
  expect env("A=\" a # b\\n\\\"\" # why\nB='one\ntwo'\nC=3")
    == "(A=' a # b\n\"'@1 B='one\ntwo'@2 C=3@4)"
}

test "single quotes and a backslash keep a reference from being one" {
  expect env(each(`A='${b}'`, `A="\${b}"`)) == `(A='$${b}'@1)`
}

test "in double quotes, a backslash that begins no escape is kept" {
  expect env(`A="C:\users\\me\$"`) == `(A='C:\users\me$'@1)`
}

test "an .ini heading goes in front of its keys" {
  expect env("top=1\n[db]\n; about\nhost=h\n[db.pool]\nsize=5")
    == "(top=1@1 db.host=h@4 db.pool.size=5@6)"
}

test "a malformed line is refused" {
  bad = each("word", "=1", "[db", "A=\"open", "A='open", "A='x' y", "url: http://h?a=b")
  expect env("ok=1\n{bad}") fails source.Problem { line: source.Line { number: 2, .. }, .. }
}

test "a .properties file has Java's separators, escapes and continued lines" {
  expect properties("! about\na.b=1 # kept\nc : x\\\n    y\nd\\:e \\u00e9\\t\nf")
    == "(a.b=1 # kept@2 c=xy@3 d:e=é\t@5 f=@6)"
  expect properties("a=\\u12") fails source.Problem { .. }
}

test "each of Java's escapes stands for the character that it does in JSON" {
  escape = each(`\t`, `\n`, `\f`, `\r`, `\\`, `\"`, `\/`, `\u000c`, `\ud83d\ude00`)
  expect properties("a={escape}") == "(a={json.unquote("\"{escape}\"") else panic("it's valid")}@1)"
}

// Returns up to `most` of the choices, joined.
fn drawn(edit rng: random.Rng, choices: [Str], most: Int) -> Text {
  List.filled_by(rng.below(most + 1), _ => choices[rng.below(choices.size)]).join("")
}

// Each line is put together from what it should mean, and a comment.
test "an .ini line keeps all of its heading or value, and none of its comment" (seed: u64) {
  var rng = random.new(seed)
  for _ in 0..50 {
    blank = [" ", "\t", " \t "][rng.below(3)]
    mark = ["#", ";"][rng.below(2)]
    remark = drawn(edit rng, ["x", " ", "#", ";", "]", `"`], 4)
    value = drawn(edit rng, ["a", "é", "#b", ";c", " #d", "\t;e", " ##f", "g# h", "i; j", "k;"], 4)
    after_value = ["", blank, "{blank}{mark}", "{blank}{mark}{blank}{remark}"][rng.below(4)]
    after_end = ["", blank, "{blank}{mark}{remark}"][rng.below(3)]
    (line, meaning) = match rng.below(3) {
      0 => ("k ={drawn(edit rng, [" "], 1)}{value}{after_value}", "{value.trim()}")
      1 => ("k = \"{value} ; # \"{after_end}", "'{value} ; # '")
      else => ("k = '{value} # ; '{after_end}", "'{value} # ; '")
    }

    expect (outline.of(read_ini("f", line)), line) == ("(k={meaning}@1)", line)
    text = "[s{value}]{after_end}\n{line}\nz=1"
    expect (env(text), text) == ("(s{value}.k={meaning}@2 s{value}.z=1@3)", text)
  }
}

test "a mark with no blank before it begins no comment" {
  mark = each("#", ";")
  expect env("[s]\nk={mark} x") == "(s.k={mark} x@2)"
  bad = each("[s]{mark} x", "k = \"a\"{mark} x", "k = 'a'{mark} x")
  expect env("[t]\n{bad}") fails source.Problem { line: source.Line { number: 2, .. }, .. }
}

test "above the first heading, a .env file's comments are any blank and #" {
  expect env("A=a #b\nB=a ; b\nC='c' #d\n[s]\nD=a #b") == "(A=a@1 B=a ; b@2 C='c'@3 s.D=a #b@5)"
  expect env("A='a' ; b") fails source.Problem { .. }
}
