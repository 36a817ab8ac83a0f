import random { Rng }

fn drawn(edit rng: Rng, size: Int) -> Text {
  List.filled_by(size, _ => ["a", "b", "é"][rng.below(3)]).join("")
}

// There may be few texts or many, so that both ways of finding them are tried.
test "the copies are those that trying each text at each position finds" (seed: u64) {
  var rng = random.new(seed)
  texts = List.filled_by(rng.below(200), _ => drawn(edit rng, 3 + rng.below(4)))
  wanted = Texts(texts)
  for size in 0..12 {
    text = drawn(edit rng, size)
    var found = Set<(Int, Int)>(), expected = Set<(Int, Int)>()
    wanted.for_each_copy(text, (start, end) => found.add((start, end)))
    for each in texts {
      for start in 0..text.size {
        if text.bytes[start..].starts_with(each) { expected.add((start, start + each.size)) }
      }
    }

    expect found == expected and wanted.has_copy_in(text) == not expected.is_empty()
  }
}
