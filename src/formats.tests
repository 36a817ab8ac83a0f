import random
import ./stacks

test "a file reads the same with any line ending, in each format" {
  (file, text) = each(
    ("f.yaml", "# about\na: |\n  x\n\n  y\nb:\n- 1\n"),
    ("f.json", "\{\n\"a\": 1,\n\n\"b\": 2\n}"),
    ("f.properties", "# about\na=x\\\n  y\n\nb=2\n"),
    ("f.env", "# about\na='x\ny'\n\n[s]\nb=2\n"),
  )
  expect read(file, text.replace("\n", each("\r\n", "\r"))) == read(file, text)
}

// Lists each setting of a stack, whose files have a `;` for each line break, as path=value@line.
fn settings_in(files: [(Str, Str)]) -> List<Text> {
  stack = files.map(((name, text)) => stacks.file(name, stacks.lines(text)))
  stacks.of_one_stack(stack).settings().map(each => each.text_and_line()).sorted()
}

table File   | title: Str     | lists_at_top: Bool | has_headings: Bool {
  ini        | "php.ini"      | true               | true
  upper_ini  | "PHP.INI"      | true               | true
  cnf        | "my.cnf"       | false              | true
  env        | ".env"         | false              | true
  properties | "a.properties" | false              | false
}

test "each value of a repeated key is kept in order, where the format has lists" (seed: u64) {
  var rng = random.new(seed)
  for file in File.all {
    var lines = List<Text>(), heading = "", values = Map<Text, List<Text>>(), lists = Set<Text>()
    for number in 1..=rng.below(14) {
      if file.has_headings and rng.below(4) == 0 {
        heading = ["s", "t"][rng.below(2)]
        lines.push("[{heading}]")
        continue
      }

      has_lists = file.lists_at_top or not heading.is_empty()
      name = ["a", "b", "c"][rng.below(3)]
      key = if heading.is_empty() { name.text() } else { "{heading}.{name}" }
      brackets = if has_lists and rng.below(4) == 0 { "[]" } else { "" }
      if brackets == "[]" or (has_lists and values.has(key)) { lists.add(key) }
      values.get_or_insert(key, []).push("v{number}@{number}")
      lines.push("{name}{brackets}=v{number}")
    }

    var expected = List<Text>()
    for key, all in values {
      if lists.has(key) {
        for at, value in all { expected.push("{key}[{at}]={value}") }
      } else {
        expected.push("{key}={all[all.size - 1]}")
      }
    }

    expect (settings_in([(file.title, lines.join(";"))]), lines) == (expected.sorted(), lines)
  }
}

test "a key is repeated however it's spelled" {
  later =
    each("[a];b.c=2", "[a.b];c=2", "[a];b[c]=2", "[a];b.c[]=2", "[a];b.c.[]=2", "[a];b.c []=2")
  expect settings_in([("f.cnf", "[a];b.c=1;{later}")]) == ["a.b.c[0]=1@2", "a.b.c[1]=2@4"]
}

test "a later file replaces a list of repeats, with a list or with a value" {
  base = each("s=a;s=b;s=c", "s[]=a", "s=a")
  expect settings_in([("a.ini", base), ("b.ini", "s=d;s=e")]) == ["s[0]=d@1", "s[1]=e@2"]
  expect settings_in([("a.ini", base), ("b.ini", "s[]=d")]) == ["s[0]=d@1"]
  expect settings_in([("a.ini", base), ("b.ini", "s=d")]) == ["s=d@1"]
}

test "a list's entries don't take the positions that other keys of its file have" {
  expect settings_in([("f.ini", "s[0]=a;s[]=b;s[2]=c;s[]=d")])
    == ["s[0]=a@1", "s[1]=b@2", "s[2]=c@3", "s[3]=d@4"]
}

test "a key that ends in [] is only a key where the last value wins" {
  expect settings_in([(each(".env", "a.properties"), "s[]=a;s[]=b")]) == ["s[[]]=b@2"]
}

// Returns the words and marks of a JSON value.
fn drawn_json(edit rng: random.Rng, depth: Int) -> List<Text> {
  kind = rng.below(if depth > 0 { 4 } else { 2 })
  if kind < 2 {
    return [[`"A=1"`, `"x ; y"`, `"]"`, "5", "null"][rng.below(5)]]
  }

  var tokens: List<Text> = [if kind == 2 { "[" } else { `{` }]
  for at in 0..rng.below(3) {
    if at > 0 { tokens.push(",") }
    if kind == 3 { tokens += ["\"k{at}\"", ":"] }
    tokens += drawn_json(edit rng, depth - 1)
  }

  tokens + [if kind == 2 { "]" } else { "}" }]
}

fn read_or_refused(file: Str, text: Str) -> (Node?, Int, Text) {
  node = read(file, text) catch problem { return (none, problem.line.number, problem.message) }
  (node, 0, "")
}

test "JSON, whole or cut short, means the same under any name that gives no format" (seed: u64) {
  var rng = random.new(seed)
  for _ in 0..20 {
    tokens = drawn_json(edit rng, 3)
    is_list = tokens[0] == "[" and (tokens[1] == `{` or tokens[1].starts_with(`"`))
    if tokens[0] != `{` and not is_list { continue }
    var text = ["", "\u{feff}"][rng.below(2)].text()
    for at, token in tokens {
      text.add("{["", "", " ", "\t", "\n", "\r\n  "][rng.below(6)]}{token}")
      if is_list and at == 0 { continue }
      for file in ["/dev/fd/63", "secrets.json.plain", ".env", "a.ini"] {
        expect (read_or_refused(file, text), text) == (read_or_refused("a.json", text), text)
      }
    }
  }
}

test "a heading, a later brace or a .properties file isn't taken for JSON" {
  expect settings_in([("f", "{each("[db]", " [ db ]")};a=\{1}")]) == [`db.a={1}@2`]
  expect settings_in([("f", `[remote "x"];a=1`)]) == [`remote "x".a=1@2`]
  expect settings_in([("f", `#;{a}=1`)]) == [`{a}=1@2`]
  expect settings_in([("f.properties", `{a}=1`)]) == [`{a}=1@1`]
}
