fn covers(pattern: Str, key: Str) -> Bool {
  (parse(pattern) else panic("it's valid")).covers(path.of_key(key))
}

test "a pattern covers a setting and all that's inside it" {
  expect covers(
    each("s[web].host", "s.web", "s", "s[*].host", "s.*.h*t", "**.host", "**", "s.**.web.**"),
    "s[web].host",
  )
  expect not covers(each("s[we]", "web", "*.host", "s[web].host.port", "**.port"), "s[web].host")
}

table Piece | text: Str {
  a         | "a"
  b         | "b"
  star      | "*"
  stars     | "**"
}

fn slowly_covers(pieces: [Piece], names: [Str]) -> Bool {
  first = pieces.first() else return true
  if first is :stars and slowly_covers(pieces[1..], names) { return true }
  name = names.first() else return false
  if first is :stars { return slowly_covers(pieces, names[1..]) }
  (first is :star or first.text == name) and slowly_covers(pieces[1..], names[1..])
}

type Pieces = List<Piece> where it.size <= 6

test "matching agrees with trying every way" (pieces: Pieces, letters: List<Bool>) {
  names = letters.first_items(12).map(is_a => if is_a { "a" } else { "b" })
  pattern = Pattern { steps: pieces.map(piece => piece.text.text()) }
  expect pattern.covers(names.map(name => Step { name })) == slowly_covers(pieces, names)
}

fn slowly_names(pieces: [Piece], names: [Str]) -> Bool {
  first = pieces.first() else return names.is_empty()
  if first is :stars and slowly_names(pieces[1..], names) { return true }
  name = names.first() else return false
  if first is :stars { return slowly_names(pieces, names[1..]) }
  (first is :star or first.text == name) and slowly_names(pieces[1..], names[1..])
}

test "naming a whole path agrees with trying every way" (pieces: Pieces, letters: List<Bool>) {
  pattern = Pattern { steps: pieces.map(piece => piece.text.text()) }
  for size in 0..8 {
    names = letters.first_items(size).map(is_a => if is_a { "a" } else { "b" })
    expect pattern.names(names.map(name => Step { name })) == slowly_names(pieces, names)
  }
}
