// A setting's resolved value, and when two of them are the same.
import ./quantity { Quantity }

// A duration or a size keeps its meaning inside a longer text, so `?wait=30s` and `?wait=0.5m` are
// the same if a reference put the duration there.
type Piece = text(Text) | measure(Quantity)

pub type Value { pub readonly text: Text, is_quoted: Bool, pieces: List<Piece> }

fn measure_in(text: Str) -> Quantity? {
  found = try quantity.parse(text)
  if found.kind is :number { none } else { found }
}

// Quotes keep a number or a flag as text, so the version "1.10" differs from "1.1".
pub fn Value.new(text: Str, is_quoted: Bool = false) -> Value {
  piece: Piece = if measure_in(text) is some(measure) { :measure(measure) } else { :text(text) }
  Value { text, is_quoted, pieces: [piece] }
}

// Returns the value that's made by writing these one after another.
pub fn join(parts: [Value]) -> Value {
  if parts is [only] { return only }
  text = parts.map(part => part.text).join("")
  if measure_in(text) is not none { return Value(text) }
  var pieces = List<Piece>(), pending = ""
  for part in parts {
    for piece in part.pieces {
      match piece {
        :text(more) => pending.add(more)
        :measure(_) => {
          if not pending.is_empty() { pieces.push(:text(replace(edit pending, ""))) }
          pieces.push(piece)
        }
      }
    }
  }

  if not pending.is_empty() { pieces.push(:text(pending)) }
  Value { text, is_quoted: true, pieces }
}

table flag_of(word: Str) -> Bool? {
  "true" or "yes" or "on"  => true
  "false" or "no" or "off" => false
  else                     => none
}

fn is_same_flag(a: Str, b: Str) -> Bool {
  flag_of(a.lower_ascii()) is some(flag) and flag_of(b.lower_ascii()) == flag
}

fn is_same_quantity(a: Str, b: Str) -> Bool {
  quantity.parse(a) is some(found) and quantity.parse(b) == found
}

// Returns whether one can stand for the other inside a longer text. 1.10 can't stand for 1.1 there.
pub fn Value.is_same_in_text(self, other: Value) -> Bool {
  @text == other.text or @pieces == other.pieces
}

pub fn Value.is_same(self, other: Value) -> Bool {
  // Identical text is always the same, however it was quoted or built.
  claim if @text == other.text { result }

  if @is_same_in_text(other) { return true }
  if @is_quoted or other.is_quoted { return false }
  is_same_flag(@text, other.text) or is_same_quantity(@text, other.text)
}

// Equal durations or sizes are the same value, however they're quoted.
pub proof fn equal_measures_are_same(a: Str, b: Str, is_a_quoted: Bool, is_b_quoted: Bool) {
  claim if quantity.parse(a) is some(x) and quantity.parse(b) is some(y) and x.kind is not :number {
    if x == y { Value(a, is_a_quoted).is_same(Value(b, is_b_quoted)) }
  }
}
