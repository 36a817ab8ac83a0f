import ./document { Scalar }

fn scalar(text: Str) -> Node { Node { line: 1, body: :scalar(Scalar { text }) } }
fn null() -> Node { Node { line: 1, body: :null } }
fn list(entries: [Node]) -> Node { Node { line: 1, body: :list(copy entries) } }

fn section(members: [(Str, Node)]) -> Node {
  Node { line: 1, body: :section(members.map(((key, node)) => Member { key, node })) }
}

fn one(key: Str, node: Node) -> Node { section([(key, node)]) }

fn server(name: Str, port: Str) -> Node {
  section([("name", scalar(name)), ("port", scalar(port))])
}

fn list_values(tree: Environment, id: Id, steps: [Step]) -> List<Text> {
  setting = tree.settings[id]
  var values = List<Text>()
  if setting.written is some(written) {
    values.push("{path.format(steps)}={written.scalar.text}@{written.line.file}")
  }

  for name, child in setting.children {
    values += list_values(tree, child, steps + [Step { name, is_entry: setting.shape.is_list }])
  }

  values
}

// Returns each value that's left, with the position of the file that set it.
fn stacked(files: [Node], lists: ListOverride = :merge) -> Text {
  var stack = Stack(lists)
  for index, file in files { stack.apply("{index}", file) }
  list_values(stack.tree, environment.root, []).join(" ")
}

test "a later file overrides a value and leaves its neighbors" {
  base = one("db", section([("host", scalar("a")), ("port", scalar("1"))]))
  override = each(one("db.host", scalar("b")), one("db", one("host", scalar("b"))))
  expect stacked([base, override]) == "db.host=b@1 db.port=1@0"
}

test "null removes a setting and all below it" {
  expect stacked([one("db.host", scalar("a")), one("db", null())]) == ""
}

test "a value replaces a section, and a section replaces a value" {
  value = one("cache", scalar("off"))
  nested = one("cache", one("size", scalar("5")))
  expect stacked([nested, value]) == "cache=off@1"
  expect stacked([value, nested]) == "cache.size=5@1"
}

test "a dotted key and its prefix both keep their values" {
  expect stacked([one("log.com.shop", scalar("debug")), one("log.com", scalar("warn"))])
    == "log.com=warn@1 log.com.shop=debug@0"
}

test "a section that replaces a value leaves the longer keys beside it" {
  base = section([("log", scalar("warn")), ("log.shop", scalar("debug"))])
  expect stacked([base, one("log", one("db", scalar("info")))]) == "log.shop=debug@0 log.db=info@1"
}

test "sections only replace the values that are on their own path" (is_set: [Bool; 6]) {
  keys = ["a", "a.b", "a.c", "a.b.c", "a.b.c.d", "c"]
  var base = List<(Str, Node)>()
  for at, key in keys {
    if is_set[at] { base.push((key, scalar("v"))) }
  }

  left = stacked([section(base), one("a", one("b", one("new", scalar("v"))))])
  for at, key in keys {
    expect (key, left.words().has("{key}=v@0")) == (key, is_set[at] and key is not "a" | "a.b")
  }
}

test "named entries are merged, unless lists are to be replaced" {
  files = [one("s", list([server("a", "1"), server("b", "2")])), one("s", list([server("b", "3")]))]
  expect stacked(files) == "s[a].name=a@0 s[a].port=1@0 s[b].name=b@1 s[b].port=3@1"
  expect stacked(files, :replace) == "s[b].name=b@1 s[b].port=3@1"
}

test "a list with no names is replaced whole" {
  base = one("s", list([scalar("a"), scalar("b")]))
  expect stacked([base, one("s", list([scalar("c")]))]) == "s[0]=c@1"
  expect stacked([base, one("s", list([]))]) == ""
}

test "a key reaches an entry by its name or its position" {
  base = one("s", list([server("a", "1")]))
  expect stacked([base, one(each("s[a].port", "s.a.port", "s[0].port"), scalar("2"))])
    == "s[a].name=a@0 s[a].port=2@1"
}

test "entries with the same name are all kept" {
  expect stacked([one("s", list([server("a", "1"), server("a", "2"), server("a#2", "3")]))])
    == "s[a].name=a@0 s[a].port=1@0 s[a#2].name=a@0 s[a#2].port=2@0 "
      + "s[a#2#2].name=a#2@0 s[a#2#2].port=3@0"
}

test "a file that isn't a section, or is too deep, is refused" {
  expect stacked([
    each(scalar("x"), list([]), one("a" + ".a".repeat(200), scalar("x"))),
  ]) fails source.Problem { .. }
}

test "each value in a file survives, whatever its keys' order and whatever it's laid over" {
  nodes = [null(), scalar("v"), list([scalar("v")]), one("k", scalar("v"))]
  (short, long) = each(("a", "a.b"), ("a.b", "a.b.c.d"), ("a", "a[b].c"))
  base = one(short, each(null(), scalar("old"), list([scalar("old")]), one("o", scalar("old"))))
  for outer in nodes {
    for inner in nodes {
      members = [(long, inner), (short, outer)]
      for file in [section(members), section(members.reversed())] {
        left = stacked([base, file])
        expect (left.count("=v@1"), left) == ([outer, inner].count(node => node != null()), left)
      }
    }
  }
}

test "a value that its own section overrides changes nothing else" {
  (key, value) =
    each(("s[0].name", "a"), ("s[0].name", "7"), ("s[1].name", "b"), ("s[0].port", "1"))
  others = [("s[0].name", "a"), ("s[0].port", "1"), ("s[1].name", "b")].filter(x => x.0 != key)
  members = (others + [(key, value)]).map(((name, text)) => (name, scalar(text)))
  for earlier in ["a", "b", "old", "0"] {
    for loser in [(key, scalar(earlier)), (key, null()), ("s[0]", server(earlier, "2"))] {
      files = [section([loser] + members), section(members)]
      left = files.map(file => stacked([file]).words().map(word => word.text()).sorted())
      expect (left[0], loser) == (left[1], loser)
    }
  }
}
