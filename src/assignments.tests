// What a list means when the rule `assignments` names it.
import ./stacks

// Lists a stack's settings as path=value@line. Each file's text comes after its name and a space.
fn read(files: [Str], rule: Str = "assignments **.env") -> Text {
  stack = files.map(file => {
    (name, text) = file.cut(' ')
    stacks.file(name, stacks.lines(text else ""))
  })

  stacks.of_one_stack(stack, rule, :replace).settings().map(each => each.text_and_line()).join(" ")
}

// Returns the line at which a stack is refused.
fn refused_at(files: [Str]) -> Text? {
  _ = read(files) catch problem { return problem.line.label() }
  none
}

test "an entry is split at its first =, and keeps its line" {
  expect read(["f.yaml env:;- A=b=c;- B=;- C=null;- d.e= x;- 0=y"])
    == "env.A=b=c@2 env.B=@3 env.C=null@4 env.d.e= x@5 env.0=y@6"
}

test "a bare name refers to the setting of that name" {
  expect read([`f.yaml A_1: x;env:;- A_1;- B;- C=${env.A_1}`])
    == `A_1=x@1 env.A_1=x@3 env.B=${B}@4 env.C=x@5`
}

test "the lists and sections of all the layers merge" {
  expect read([
    "a.yaml env: [A=1, B=1, C=1]",
    `b.json {"env": {"B": 2, "C": null}}`,
    "c.yaml env: [D=3]",
    "d.yaml env: []",
  ]) == "env.A=1@1 env.B=2@1 env.D=3@1"
  expect read(["a.env env[A]=1", "b.yaml env: [B=2]"]) == "env.A=1@1 env.B=2@1"
  expect read(["a.yaml env: [A=1]", "b.yaml env: null", "c.yaml env: [B=2]"]) == "env.B=2@1"
}

test "repeated keys make a list of assignments, and so does one that's set once" {
  expect read(["a.ini env=A=1", "b.service [s];env=A=1;env=B=2", "c.ini env[]=B=2"])
    == "env.A=1@1 env.B=2@1 s.env.A=1@2 s.env.B=2@3"
}

test "what isn't a list is left as it is, and so is a list inside the one that's named" {
  expect read([each("f.yaml env: A=1", "f.env env=A=1", "f.properties env=A=1")]) == "env=A=1@1"
  expect read([`f.yaml env: {0: A=1, s: [B=2]}`]) == "env.0=A=1@1 env.s[0]=B=2@1"
}

test "a malformed entry is refused at its line" {
  bad = each(
    "a-b",
    "a.b",
    "é",
    `${A}`,
    "''",
    "=1",
    "A=2",
    "A",
    "",
    "null",
    "[B=1]",
    `{B: 1}`,
    "B: 1",
  )
  expect refused_at(["a.yaml env: [A=0]", "b.yaml env:;- A=1;- {bad};- C=1"]) == "b.yaml:3"
  expect refused_at(["f.yaml env:;- a.b=1;- a[b]=2"]) == "f.yaml:3"
  expect refused_at(["f.ini env=A=1;env=A=1"]) == "f.ini:2"
}

test "a default's entry loses to the section's own, and is no repeat of it" {
  expect read([`f.yaml <<: {a.env: [A=1, B=1]};a: {env: [A=2]}`]) == "a.env.A=2@2 a.env.B=1@1"
  expect read([`f.yaml <<: {env: [A=1, B=1]};env: [A=2]`]) == "env.A=2@2"
}

test "a NAME that a section of the same file also gives is refused" {
  expect refused_at(["f.yaml env: [A=1];env.A: 2"]) == "f.yaml:2"
}

test "numbered keys add entries, and override no earlier file's by position" {
  later = each(
    "b.properties env[0]=B=2",
    "b.env env.0=B=2",
    "b.ini env[0]=B=2",
    "b.yaml env[0]: B=2",
    `b.yaml env: {"[0]": B=2}`,
  )
  expect read([each("a.yaml env: [A=1]", "a.env env[0]=A=1"), later]) == "env.A=1@1 env.B=2@1"
}

test "numbered keys and repeated ones make one list" {
  expect read(["f.ini env=A=1;env[0]=B=2;env=C=3"]) == "env.A=1@1 env.C=3@3 env.B=2@2"
  expect read(["f.ini env=A=1;env[0]=B=2"]) == "env.A=1@1 env.B=2@2"
  expect read(["f.env env[0]=A=1;env.1=B=2"]) == "env.A=1@1 env.B=2@2"
  expect refused_at([
    each(
      "f.ini env=A=1;env[0]=A=2",
      "f.env env[0]=A=1;env[1]=A=2",
      "f.yaml env: [A=1];env[1]: A=2",
    ),
  ])?.cut(':').1 == "2"
}

test "the last value wins, for a position or for a NAME's own key" {
  expect read(["f.properties env[0]=A=1;env[0]=B=2;env[1]=A=3"]) == "env.B=2@2 env.A=3@3"
  expect read([each("f.env env[0]=A=1;env.A=2", "f.env env.A=1;env[0]=A=2")]) == "env.A=2@2"
  expect read([`f.yaml <<: {"env[0]": A=1};env[0]: B=2`]) == "env.B=2@2"
  expect read([`f.yaml <<: {"env[0]": A=1};env: null;b: 2`]) == "b=2@3"
}

test "a numbered entry that isn't a single value is refused" {
  bad = each("env[1].name: B", "env[1][0]: B=1", "env[1]: null", "env[1]: [B=1]", "env[1]: a-b")
  expect refused_at(["f.yaml env[0]: A=1;{bad}"]) == "f.yaml:2"
}

test "a number that's a section's key stays one" {
  expect read(["f.env env.404=a=b"]) == "env.404=a=b@1"
  expect read([`a.yaml env: {404: a}`, "b.env env[404]=b"]) == "env.404=b@1"
}

test "a rule finds numbered assignments inside an entry by its name" {
  keys = "b.properties s[0].env[0]=A=1;s[1].env[0]=B=2;s[1].id=db;s[0].id=web"
  expect read([keys], "pair-by s id\nassignments s[web].env")
    == "s[web].id=web@4 s[web].env.A=1@1 s[db].id=db@3 s[db].env[0]=B=2@2"
}

test "a value replaces assignments, however they were written" {
  expect read([each("a.yaml env: [A=1]", "a.env env[0]=A=1"), "b.env env=off"]) == "env=off@1"
}

test "no entry erases another, in any order or format" {
  entries = each(["a=1", "a[b]=2"], ["a[b]=2", "a=1"])
  for file in [
    "f.yaml env:;- {entries.join(";- ")}",
    "f.ini env={entries.join(";env=")}",
    "f.env env[0]={entries.join(";env[1]=")}",
  ] {
    expect (read([file]).words().count(), file) == (2, file)
  }
}
