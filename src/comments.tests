// Programs disagree about comments, so a secret has to be hidden however its line is read.
import codec
import random
import ./redact { Redactor, hidden }
import ./side { Side, both }
import ./stacks

// The files are all in one environment's stack.
fn redactor_for(files: [(Str, Str)], side: Side, rules_text: Str) -> Redactor {
  stack = files.map(((name, text)) => stacks.file(name, text))
  stacks.of_files(both(each => stack.filter(_ => each == side)), rules_text).secrets().redactor
}

// In each of these, what's put in place of the `?` is secret, after `start`.
table Route            | first: Str           | later: Str                        | start: Str {
  directly             | "pw = ?"             | ""                                | ""
  overridden           | "pw = ?"             | "s.pw: other"                     | ""
  removed              | "pw = ?"             | "s: null"                         | ""
  repeated             | "pw = other\npw = ?" | ""                                | ""
  as_its_source        | "raw = ?"            | `s.pw: ${s.raw}`                  | ""
  as_an_old_source     | "raw = ?"            | `s: {pw: "${s.raw}", raw: other}` | ""
  after_a_reference    | `pw = a-${x}-?`      | "x: b"                            | "a-b-"
  overridden_after_one | `pw = a-${x}-?`      | `{x: b, s.pw: other}`             | "a-b-"
  assigned             | "env = pw=?"         | ""                                | ""
}

test "an unquoted secret is hidden up to each mark on its line, and whole" (seed: u64) {
  var rng = random.new(seed)
  for route in Route.all {
    var readings: List<Text> = ["hunter2"]
    for at in 0..rng.below(4) {
      joint = [" ", "\t", "  "][rng.below(3)] + ["#", ";"][rng.below(2)] + ["", " "][rng.below(2)]
      readings.push("{readings[at]}{joint}word{at}")
    }

    text = "[s]\n" + route.first.replace("?", readings[readings.size - 1])
    files = [(["a.ini", "a.conf"][rng.below(2)], text[..]), ("b.yaml", route.later)]
    redactor = redactor_for(files, Side.all[rng.below(2)], "secret **.pw\nassignments **.env")
    for reading in readings.map(each => route.start + each) {
      for spelling in [reading, reading.percent_encode(), codec.base64(reading)] {
        expect (redactor.show(spelling), text) == (hidden, text)
      }
    }

    expect redactor.show("word0 word1 word2") == "word0 word1 word2"
  }
}

test "so is one that begins with a mark, a fallback, or the value of a secret NAME=value" {
  (text, secret) = each(
    ("pw = ; hunter2", "; hunter2"),
    ("pw = #hunter2 ;old", "#hunter2"),
    (`url = u:${pw:-hunter2 #old}@h`, "hunter2"),
    ("pw = A=hunter2\nenv = A=hunter2 #old", "hunter2"),
    ("pw = A=hunter2 #old\nenv = A=hunter2 #old", "hunter2"),
  )
  expect redactor_for([("a.ini", text)], :staging, "secret pw\nassignments e*").show(secret)
    == hidden
}

test "a secret that's quoted, or under another format's rule, is only hidden whole" {
  (file, text) = each(
    ("a.ini", `pw = "public ;x"`),
    ("a.ini", "pw = 'public ;x' ; why"),
    (".env", "pw = public ;x"),
    ("a.properties", "pw = public ;x"),
    ("a.yaml", "pw: public ;x"),
  )
  redactor = redactor_for([(file, text)], :staging, "secret pw")
  expect redactor.show("public ;x, public") == "<hidden>, public"
}

test "a reference in a comment makes nothing secret" {
  text = "host = public\n" + `pw = hunter2 ; for ${host}` + "\n" + `pool = 5 ; ${pw:-public}`
  expect redactor_for([("a.ini", text)], :staging, "secret pw").show("public") == "public"
}
