// What a later line does to the settings whose keys begin with its own.
import random { Rng }
import ./stacks

// Lists the settings that a stack ends up with, as path=value.
fn settings_in(files: [(Text, Text)], rules_text: Str = "") -> List<Text> {
  stack = files.map(((name, text)) => stacks.file(name, text))
  stacks.of_one_stack(stack, rules_text).settings().map(each => each.text()).sorted()
}

// The same, for YAML files with a `|` between them.
fn after(files: Str, rules_text: Str = "") -> Text {
  settings_in(files.split('|').map(text => ("f.yaml".text(), text.text())), rules_text).join(" ")
}

// How a step is joined to the one before it.
type Joint = dot | bracket | nested

const names: List<Text> = ["a", "b", "c", "d"]

// Returns a file that gives a value to the first of `names`, and one more for each joint.
fn file_with(format: Str, joints: [Joint], value: Str) -> (Text, Text) {
  var key = names[0], closing = ""
  for at, joint in joints {
    name = names[at + 1]
    match joint {
      :dot => key.add(".{name}")
      :bracket => key.add("[{name}]")
      :nested => {
        key.add("\": \{\"{name}")
        closing.add("}")
      }
    }
  }

  is_flat = format is not "yaml" | "json"
  ("f.{format}", if is_flat { "{key}={value}" } else { "\{\"{key}\": {value}{closing}}" })
}

fn drawn<T: Copy>(edit rng: Rng, choices: [T]) -> T { choices[rng.below(choices.size)] }

test "a shorter key erases a setting unless each file wrote it under a dot of a YAML or JSON key" (
  seed: u64,
) {
  set_time_limit(120s)
  var rng = random.new(seed)
  for _ in 0..50 {
    size = 1 + rng.below(3)  // of the shorter key
    kept = drawn(edit rng, [`"kept"`, `["kept", "kept"]`, `{"e": "kept"}`, `[{"name": "kept"}]`])
    var files = List<(Text, Text)>(), is_left_alone = true, has_brackets = false
    for _ in 0..=rng.below(3) {
      is_flat = kept == `"kept"` and rng.below(4) == 0
      format = drawn(edit rng, if is_flat { ["properties", "env"] } else { ["yaml", "json"] })
      choices: List<Joint> = [:dot, :dot, :dot, :bracket, if is_flat { :dot } else { :nested }]
      joints = List.filled_by(3, _ => drawn(edit rng, choices))
      files.push(file_with(format, joints, kept))
      if is_flat or joints[size - 1] is not :dot { is_left_alone = false }
      if joints.has(:bracket) { has_brackets = true }
    }

    // What's written inside the shorter key has to go. A section would replace a list on its way.
    dots = List.filled(size - 1, Joint.dot)
    files.push(file_with("yaml", dots, drawn(edit rng, [`{"x": "gone"}`, `["gone"]`])))
    joints = dots.map(_ => if has_brackets or rng.below(2) == 0 { Joint.dot } else { :nested })
    last = drawn(edit rng, ["null", `"new"`, `["new"]`, "[]", `[{"name": "new"}]`])
    is_flat = last == `"new"` and not joints.has(:nested) and rng.below(2) == 0
    files.push(file_with(if is_flat { "env" } else { "yaml" }, joints, last))

    left = settings_in(files).join(" ")
    wanted = if is_left_alone { kept.count("kept") } else { 0 }
    expect (left.count("=kept"), left.count("=gone"), left.count("=new"), files)
      == (wanted, 0, last.count("new"), files)
  }
}

test "a longer key outlasts a section that replaces a list, and any number of later lines" {
  expect after(`a: [x]|a.b: 1|a: {c: 2}`) == "a.b=1 a.c=2"
  expect after("a.b: [x, y]|a: [z]|a: 1|a: null") == "a.b[0]=x a.b[1]=y"
  expect after("a.b: [x, y]|a: null|a.b[1]: z") == "a.b[0]=x a.b[1]=z"
}

test "a longer key goes with its own key, and with the section or list that it's written in" {
  expect after(`a.b: {c.d: 1}|a: null|a.b.c: null`) == "a.b.c.d=1"
  expect after(`a.b: {c.d: 1}|` + each("a.b: null", "a.b.c.d: null", "a.b: []")) == ""
  expect after(`s: [{a.b: 1}]|s: [{c: 2}]`) == "s[0].c=2"
}

test "each setting inside a section is judged by itself, and a list without names as a whole" {
  expect after(`a: {b: {x: 1}}|a.b: {y: 2}|a: null`) == "a.b.y=2"
  expect after(`a: {b: [x]}|a.b: [y, z]|a: null`) == ""
  expect after(`a: {b: [x]}|a.b.c: 1|a: null`) == "a.b.c=1"
}

test "a number after a dot only goes with a list that it's a position in" {
  expect after("s: [x]|{each("s.0", "s.1", "s.1.v", "s[1]")}: y|s: [z]") == "s[0]=z"
  expect after("errors.404: x|errors: null") == "errors.404=x"
  expect after("python3.11: x|python3: [y]|python3.11: z|python3: null") == "python3.11=z"
}

test "a key that goes on with a bracket goes with the shorter one" {
  expect after("{each("s[a].v", "s.[a]", "s[]")}: 1|s: null") == ""
  expect after("s[a].v: 1|s[a]: null") == "s[a].v=1"
}

test "an assignment goes with its list, which may have a longer key" {
  list = each("a.env: [A=1]", "a.env[0]: A=1")
  expect after("{list}|a.env: null", "assignments a.env") == ""
  expect after("{list}|a: null", "assignments a.env") == "a.env.A=1"
}
