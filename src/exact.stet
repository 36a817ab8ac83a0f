// Finds copies of texts just as they stand, even if there are as many texts as a long list has.

pub type Texts { pub readonly all: List<Text>, as_bytes: Set<List<u8>>, sizes: Set<Size> }
  claim every text in @all { @as_bytes.has(text.bytes) and @sizes.has(text.size) }

pub fn Texts.new(texts: [Text]) -> Texts {
  claim every text in texts { result.all.has(text) }

  all = Set.of(texts).keys()
  as_bytes = Set.of(all.map(text => copy text.bytes))
  Texts { as_bytes, sizes: Set.of(all.map(text => Size(text.size))), all }
}

pub fn Texts.is_empty(self) -> Bool { @all.is_empty() }

// Searching reads each byte once for each text. Looking up every stretch that has the size of a
// text reads it once for each byte of each size.
fn Texts.is_quicker_to_look_up(self, bytes: [u8]) -> Bool {
  var reads = 0
  for size in @sizes {
    if size <= bytes.size { reads += size }
  }

  reads < @all.size
}

// Passes on the start and the end of each copy. Copies may overlap.
pub fn Texts.for_each_copy(self, bytes: [u8], visit: fn(Int, Int)) {
  if @is_quicker_to_look_up(bytes) {
    for size in @sizes {
      for start in 0..bytes.size - size + 1 {
        if @as_bytes.has(bytes[start..start + size]) { visit(start, start + size) }
      }
    }

    return
  }

  for text in @all {
    var from = 0
    while bytes[from..].find_bytes(text) is some(offset) {
      start = from + offset
      visit(start, start + text.size)
      from = start + 1
    }
  }
}

fn Texts.has_stretch(self, bytes: [u8], size: Size) -> Bool {
  claim result or every text in @all { text.size != size or not bytes.contains(text.bytes) }

  for start in 0..bytes.size - size + 1 {
    invariant every text in @all {
      if text.size == size {
        every seen in 0..start { not appears_at(bytes, text.bytes, seen) }
      }
    }

    if @as_bytes.has(bytes[start..start + size]) { return true }
  }

  false
}

pub fn Texts.has_copy_in(self, text: Str) -> Bool {
  claim result or every each in @all { not text.contains(each) }

  if @is_quicker_to_look_up(text) { return @sizes.any(size => @has_stretch(text, size)) }
  @all.any(each => text.contains(each))
}
