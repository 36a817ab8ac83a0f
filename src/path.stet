// The names of settings, such as `servers[web].port`.
import scan

// `is_entry` says that the step was written in brackets. Either spelling finds the same setting.
pub data Step { name: Text, is_entry: Bool = false }

// Passes recurse over the tree of settings, so this keeps a hostile file from overflowing the
// stack.
pub const max_steps = 200

pub const separators = ascii_set(".[]")

// Returns the position in a list that the step could stand for. `07` and `+7` are only names.
pub fn Step.position(self) -> Size? {
  number = try @name.to_int()
  if "{number}" == @name { Size.of(number) } else { none }
}

// Reads a name, with or without brackets. Returns none if it's empty or they aren't closed.
fn read_step(edit input: scan.Scanner) -> Step? {
  is_entry = input.eat("[")
  name = if is_entry { input.eat_until(']') } else { input.eat_until_one_of(separators) }
  if name.is_empty() or (is_entry and not input.eat("]")) { return none }
  Step { name, is_entry }
}

// Returns none if a step is empty or a bracket is out of place.
pub fn parse(text: Str) -> List<Step>? {
  var input = scan.new(text), steps = List<Step>()
  loop {
    steps.push(try read_step(edit input))
    if input.is_at_end() { return steps }
    has_dot = input.eat(".")
    if has_dot == input.rest.starts_with("[") { return none }  // One has to follow, and not both.
  }
}

// A key is split for as long as it's a path. What's left, such as ".gitignore", is one step.
pub fn of_key(key: Str) -> List<Step> {
  var input = scan.new(key), steps = List<Step>()
  loop {
    rest = input.rest
    step = read_step(edit input) else return steps + [Step { name: rest }]
    if input.is_at_end() { return steps + [step] }
    has_next = input.rest.starts_with("[") or (input.eat(".") and not input.is_at_end())
    if not has_next { return steps + [Step { name: rest }] }
    steps.push(step)
  }
}

// Returns what all the spellings of a path have in common.
pub fn names(steps: [Step]) -> List<Text> { steps.map(step => step.name) }

pub fn format(steps: [Step]) -> Text {
  var text = ""
  for index, step in steps {
    if step.is_entry or step.name.is_empty() or step.name.find_in(separators) is not none {
      text.add("[{step.name}]")
    } else {
      text.add(if index == 0 { step.name } else { ".{step.name}" })
    }
  }

  text
}

test "a path is split at dots and brackets" {
  steps = parse("hosts[db.example].port") else panic("it's valid")
  expect steps.map(step => step.name) == ["hosts", "db.example", "port"]
  expect format(steps) == "hosts[db.example].port"
  expect parse(each("", "a.", ".a", "a..b", "a[", "a[]", "a]", "a[b]c", "a.[b]")) is none
  expect format(of_key(".gitignore")) == "[.gitignore]"
}

test "a path is printed as it was written" (text: Text) {
  if parse(text) is some(steps) { expect format(steps) == text }
}

test "a key that begins with a path is inside it, whatever follows" (pieces: List<u8>) {
  rest = pieces.map(n => [".", "[", "]", "a", "0"][n % 5]).join("")
  outer = each("db", "db.pools[0]")
  if not rest.is_empty() {
    expect of_key("{outer}.{rest}") == of_key(outer) + of_key(rest)
  }

  expect of_key("{outer}[{rest}") == of_key(outer) + of_key("[{rest}")
}

test "a key that's a valid path has that path's steps" (pieces: List<u8>) {
  key = pieces.map(n => [".a", "[b]", "[c.d]", "e"][n % 4]).join("")
  if parse(key) is some(steps) { expect of_key(key) == steps }
}
