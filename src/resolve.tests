import ./flat
import ./layering { Stack }

// Resolves a stack of .env files, and returns the setting `x`.
fn x_in(files: [Str]) -> Resolved {
  var stack = Stack()
  for file in files {
    stack.apply("f", flat.read_env("f", file.replace(";", "\n")))
  }

  var settings = stack.into_environment()
  id = settings.locate(path.of_key("x"), Line { file: "f", number: 1 })
  resolve(settings).resolved[id] else panic("x is set")
}

fn x(file: Str) -> Text { x_in([file]).value.text }

test "a reference sees the last file's value, through other references" {
  expect x_in([`x=http://${host}/${v};host=${zone}.shop;zone=a;v=1`, "zone=b"]).value.text
    == "http://b.shop/1"
}

test "a value that's only a reference keeps its target's meaning" {
  expect x_in([`x="${y}";y=0.50`]).value.is_same(Value("0.5"))
  expect not x_in([`x=${y};y="0.50"`]).value.is_same(Value("0.5"))
}

test "a fallback stands in for an unset value, and with :- for an empty one" {
  expect x(`x=${y:-a}${y:b}${y:-${z}}${y:-}};z=c`) == `abc}`
  expect x(`x=${y:-a}${y:b};y=`) == "a"
  expect x(`x=${y:-${x}};y=set`) == "set"
}

test "a fallback may have braces of its own" { expect x(`x=${y:/users/{id}};y=1`) == "1" }

type Wrapping = braces | before | after | beside | escaped

test "a fallback with balanced braces is used whole or not at all" (wrappings: [Wrapping; 4]) {
  var fallback = ""
  for wrapping in wrappings {
    fallback = match wrapping {
      :braces => "\{{fallback}}"
      :before => "a:{fallback}"
      :after => "{fallback}b"
      :beside => "\{}{fallback}"
      :escaped => "$$\{{fallback}}"
    }
  }

  expect x("x=\{$\{y:-{fallback}}}") == "\{{fallback.replace("$$", "$")}}"
  expect x("x=\{$\{y:-{fallback}}};y=1") == `{1}`
}

test "a value that's empty only once it's resolved falls back too" {
  empty = each(`${z:-}`, `${z:}`, `${e}`, `${e}${e}`)
  expect x(`x=${y:-a}${y:b};e=;y=` + empty) == "a"
  expect x(`x=${y:-${w:-a}};w=${y};e=;y=` + empty) == "a"
  expect x(`x=${y:-${x}};y=${z};z=set`) == "set"
}

test "an escaped reference is text, and so is a lone dollar sign" {
  expect x(`x=$${y} $y $$ ${z};z=$${y}`) == `${y} $y $$ ${y}`
  expect x_in([`x=$${y}`]).is_complete
}

test "a reference that names no value is left as it's written" {
  reference = each(`${y}`, `${`, `${}`, `${y`, `${a b}`, `${y:?why}`, `${y:-${z`, `${db:-1}`)
  resolved = x_in(["x=<{reference};db.host=h"])
  expect resolved.value.text == "<{reference}" and not resolved.is_complete
}

test "a reference that isn't supported ends at its own brace" {
  reference = each(`${a b}`, `${y:?why}`, `${y:+${y}}`, `${y:=1}`, `${a${y}}`)
  resolved = x_in(["y=2;x={reference}-$\{y}"])
  expect resolved.value.text == "{reference}-2" and not resolved.is_complete
  expect x("y=2;x=$\{y:-{reference}}") == "2"
}

test "fallbacks that are nested too deeply are left as they're written" {
  expect not x_in(["x=" + `${y:-`.repeat(500) + `}`.repeat(500)]).is_complete
}

test "a cycle is refused, with its lines" {
  expect x(`x=${y};y=a${x}`) fails source.Problem {
    message: "references form a cycle: f:1 -> f:2 -> f:1",
    ..,
  }

  expect x(`x=${x}`) fails source.Problem { .. }
  expect x(`x=${y:-${x}};y=${z:}`) fails source.Problem { .. }
}

test "a cycle's lines leave out the values that only lead to it" {
  expect x(`x=${ok}${y};y=${ok}${z};z=${y};ok=${w};w=1`) fails source.Problem {
    message: "references form a cycle: f:2 -> f:3 -> f:2",
    ..,
  }
}

test "two routes to one value are no cycle" {
  expect x(`x=${a}${b}${a};a=${b}${c};b=${c};c=1`) == "11111"
}
