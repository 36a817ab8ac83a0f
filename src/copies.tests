import random { Rng }

// These run into each other, to make escapes and to break them.
const pieces: List<Text> = [`\`, `\\`, "n", "\n", "&", "&amp;", "amp;", "é", `\u00e9`]

fn drawn(edit rng: Rng, count: Size) -> Text {
  List.filled_by(count, _ => pieces[rng.below(pieces.size)]).join("")
}

fn is_spelling(text: [u8], wanted: [u8]) -> Bool {
  if text.is_empty() or wanted.is_empty() { return text == wanted }
  if text[0] == wanted[0] and is_spelling(text[1..], wanted[1..]) { return true }
  (char, size) = leading_escape(text) else return false
  is_spelling(text[size..], wanted.strip_prefix("{char}") else return false)
}

test "the copies cover the same bytes as trying every part of the text" (seed: u64) {
  var rng = random.new(seed)
  texts = List.filled_by(rng.below(5), _ => drawn(edit rng, 1 + rng.below(3)))
  text = drawn(edit rng, 12)
  var found = Set<Int>(), expected = Set<Int>()
  Finder(texts).for_each_copy(text, (start, end) => for at in start..end { found.add(at) })
  for start in 0..text.size {
    for end in start..=text.size {
      if not texts.any(wanted => is_spelling(text.bytes[start..end], wanted)) { continue }
      for at in start..end { expected.add(at) }
    }
  }

  expect (found, texts, text) == (expected, texts, text)
}

test "a long run of backslashes isn't read in every way" {
  expect not Finder([`\`.repeat(100) + "x"]).has_copy_in(`\`.repeat(300))
}
