import random
import ./outline

fn from_json(text: Str) -> Text { outline.of(read_json("f", text)) }

test "JSON keeps the line of each value" {
  expect from_json(
    `{"a":1,` + "\n\t" + `"b": {"c": "x", "d": null},` + "\n" + `"e": [true, [], {}]}`
  ) == "(a=1@1 b=(c='x'@2 d=null@2) e=[true@3 [] ()])"
}

test "any JSON string reads back" (text: Text) {
  expect from_json("[{json.quote(text)}]") == "['{text}'@1]"
}

test "JSON's escapes are decoded" {
  expect from_json(`["\u00e9\ud83d\ude00\/\n"]`) == "['é😀/\n'@1]"
}

test "what isn't JSON is refused, with its line" {
  rest = each(
    `"b": x}`,
    `// why`,
    `"b": 1,}`,
    `"a": 2}`,
    `"b": ` + "[".repeat(300) + "]".repeat(300) + "}",
  )
  expect from_json(`{"a": 1,` + "\n{rest}") fails source.Problem {
    line: source.Line { number: 2, .. },
    ..,
  }
}

// Each `;` in the text is a line break.
fn from_yaml(text: Str) -> Text { outline.of(read("f", text.replace(";", "\n"))) }

test "indentation nests sections and lists" {
  expect from_yaml(
    "# about;---;a:;  b: 1 # why;;  c:;  - x;  - - y;    - z;d:;  - name: n;    e: 2;  -;f: ~;..."
  ) == "(a=(b=1@4 c=[x@7 [y@8 z@9]]) d=[(name=n@11 e=2@12) null@13] f=null@14)"
}

test "an empty file holds nothing" {
  expect read("f", each("", "# about\n", "---\n")).body is :null
}

test "a plain value may hold colons, hashes and references, and go on over lines" {
  expect from_yaml(`a: http://h:1/#x;b: ${c:-1};"c d": one;  two;;  three;e: -1`)
    == "(a=http://h:1/#x@1 b=$\{c:-1}@2 c d=one two\nthree@3 e=-1@7)"
}

test "quotes have escapes, and fold their line breaks" {
  expect from_yaml(`a: 'it''s \n';b: "\x41\U0001F600\e one ;  two\;  three"`)
    == "(a='it's \\n'@1 b='A😀\u{1b} one twothree'@2)"
}

test "brackets and braces may span lines" {
  expect from_yaml(`a: [x y, 'z', # why;  {b: 1, c: },;]`) == "(a=[x y@1 'z'@1 (b=1@2 c=null@2)])"
}

test "a literal block keeps its line breaks, and a folded one joins its lines" {
  expect from_yaml("a: |;  x;   # y;;b: |-;  x;c: |+;  x;;d: 1")
    == "(a='x\n # y\n'@1 b='x'@5 c='x\n\n'@7 d=1@10)"
  expect from_yaml("a: >;  x;  y;;  z;   w;b: |1;  x;") == "(a='x y\nz\n w\n'@1 b=' x\n'@7)"
}

test "malformed YAML is refused, with its line" {
  bad = each(
    "a: 2",
    "b",
    "b: c: d",
    " b: 2",
    "\tb: 2",
    "- x",
    `b: "open`,
    `b: "\q"`,
    `b: "x" y`,
    "b: [x",
    "b: | x",
    "---;b: 2",
    "? b",
    "b: @x",
    "b: " + "[".repeat(300),
  )
  expect from_yaml("a: [1];{bad}") fails source.Problem { line: source.Line { number: 2, .. }, .. }
}

test "an alias repeats what its anchor marked" {
  expect from_yaml("a: &one 1;b: &all;  c: *one;d: *all;e: [&two 2, *two]")
    == "(a=1@1 b=(c=1@3) d=(c=1@3) e=[2@5 2@5])"
  expect from_yaml(each("a: *none", "a: &self [*self]")) fails source.Problem { .. }
}

test "a merge key brings in the keys that a section lacks" {
  expect from_yaml("a: &a \{x: 1, y: 1};b: &b \{y: 2, z: 2};c:;  x: 3;  <<: [*a, *b]")
    == "(a=(x=1@1 y=1@1) b=(y=2@2 z=2@2) c=(y=1@1 z=2@2 x=3@4))"
  expect from_yaml("<<: 1") fails source.Problem { .. }
}

test "a tag that isn't !secret, or is on a key, is refused" {
  expect from_yaml(
    each("a: !secrets x", "a: !!str x", "a:;- !secret b: x", "a:;  !secret b: x")
  ) fails source.Problem { .. }
}

// Counts a node and all that's in it, including what lost in a merge.
fn size_of(node: Node) -> Int {
  1 + match node.body {
    :null | :scalar(_) => 0
    :section(members) =>
      members.sum(each => size_of(each.node) + each.losers.sum(loser => size_of(loser)))
    :list(entries) => entries.sum(entry => size_of(entry))
  }
}

test "merging a section twice doesn't double it" {
  levels = List.filled_by(12, n => "a{n + 1}: &a{n + 1} \{<<: [*a{n}, *a{n}]}\n").join("")
  expect size_of(read("f", "a0: &a0 \{k: 1}\n{levels}")) <= 1 + 13 * 3
}

test "a merged key holds no value twice, however many routes lead to it" (seed: u64) {
  var rng = random.new(seed), text = "a0: &a0 \{k: 0}\n"
  for level in 1..10 {
    sources = List.filled_by(1 + rng.below(3), _ => "*a{rng.below(level)}").join(", ")
    own = if rng.below(2) == 0 { ", k: {level}" } else { "" }
    text.add("a{level}: &a{level} \{<<: [{sources}]{own}}\n")
  }

  :section(levels) = read("f", text).body else panic("it has keys")
  for level in levels {
    :section([member]) = level.node.body else panic("it has one key")
    lines = (member.losers + [member.node]).map(node => node.line)
    expect (lines, text) == (Set.of(lines).keys(), text)
  }
}

test "a blank line after an escaped line break is a line break" {
  expect from_yaml(`a: "one\;;  two"`) == "(a='one\ntwo'@1)"
}

test "each blank line inside a value is one line break, in every style" {
  (opening, closing) = each(("x", ""), ("'x", "'"), (`"x`, `"`), (`"x\`, `"`), (">-\n  x", ""))
  for count in 1..4 {
    for blank in ["\n", " \n", "  \n"] {
      text = "a: {opening}\n{blank.repeat(count)}  y{closing}"
      expect (from_yaml(text).replace("'", ""), text) == ("(a=x{"\n".repeat(count)}y@1)", text)
    }
  }
}

test "a key in quotes is only a key, whatever it would mean without them" {
  key = each("<<", "~", "null", "---", "?", "- a", "&a", "*a", "!secret", "#", "a: b", "")
  expect from_json("\{\"{key}\": \{\"x\": 1}}") == "({key}=(x=1@1))"
  expect from_yaml("'{key}':;  x: 1") == "({key}=(x=1@2))"
  expect from_yaml("<<: \{ '{key}': 1 }") == "({key}=1@1)"
}
