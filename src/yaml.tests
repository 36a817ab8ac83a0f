import ./outline

fn from_json(text: Str) -> Text { outline.of(read_json("f", text)) }

test "JSON keeps the line of each value" {
  expect from_json(
    `{"a":1,` + "\n\t" + `"b": {"c": "x", "d": null},` + "\n" + `"e": [true, [], {}]}`
  ) == "(a=1@1 b=(c='x'@2 d=null@2) e=[true@3 [] ()])"
}

test "any JSON string reads back" (text: Text) {
  expect from_json("[{json.quote(text)}]") == "['{text}'@1]"
}

test "JSON's escapes are decoded" {
  expect from_json(`["\u00e9\ud83d\ude00\/\n"]`) == "['é😀/\n'@1]"
}

test "what isn't JSON is refused, with its line" {
  rest = each(
    `"b": x}`,
    `// why`,
    `"b": 1,}`,
    `"a": 2}`,
    `"b": ` + "[".repeat(300) + "]".repeat(300) + "}",
  )
  expect from_json(`{"a": 1,` + "\n{rest}") fails source.Problem {
    line: source.Line { number: 2, .. },
    ..,
  }
}
