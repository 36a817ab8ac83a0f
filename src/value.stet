// A setting's resolved value, and when two of them are the same.
part value_partners

import ./quantity { Quantity }
import ./side { Both, Side, both }

// A duration or a size keeps its meaning inside a longer text, so `?wait=30s` and `?wait=0.5m` are
// the same if a reference put the duration there.
data Measure { start: Size, end: Size, quantity: Quantity }

// `measures` are in the order that they have in the text.
pub type Value { pub readonly text: Text, is_quoted: Bool, measures: List<Measure> }

pub spec fn Value.has_measure(self) -> Bool { not @measures.is_empty() }

fn measure_in(text: Str) -> Quantity? {
  found = try quantity.parse(text)
  if found.kind is :number { none } else { found }
}

// Quotes keep a number or a flag as text, so the version "1.10" differs from "1.1".
pub fn Value.new(text: Str, is_quoted: Bool = false) -> Value {
  claim result.text == text and result.has_measure() == (measure_in(text) is not none)

  found = measure_in(text) else return Value { text, is_quoted, measures: [] }
  Value { text, is_quoted, measures: [Measure { start: 0, end: text.size, quantity: found }] }
}

// Returns the value that's made by writing these one after another.
pub fn join(parts: [Value]) -> Value {
  // It only has a duration or a size if a part has, or if that's what the whole text is.
  claim if result.has_measure() {
    parts.any(part => part.has_measure()) or measure_in(result.text) is not none
  }

  if parts is [only] { return only }
  text = parts.map(part => part.text).join("")
  if measure_in(text) is not none { return Value(text) }
  var measures = List<Measure>(), offset = 0
  for part in parts {
    for each in part.measures {
      measures.push(Measure { ..each, start: offset + each.start, end: offset + each.end })
    }

    offset += part.text.size
  }

  Value { text, is_quoted: true, measures }
}

// Returns the value with each `from` in its text changed to `to`.
pub fn Value.replaced(self, from: Str, to: Str) -> Value {
  claim result.text == @text.replace(from, to)
  claim if result.has_measure() { @has_measure() or measure_in(result.text) is not none }

  text = @text.replace(from, to)
  if @measures.is_empty() { return Value(text) }
  var pieces = List<Str>(), done = 0
  for measure in @measures {
    pieces += [@text[done..measure.start], @text[measure.start..measure.end]]
    done = measure.end
  }

  pieces.push(@text[done..])
  by_piece = join(pieces.map(piece => Value(piece.replace(from, to))))

  // They differ if `from` runs over the edge of a duration or a size.
  if by_piece.text == text { by_piece } else { Value(text) }
}

table flag_of(word: Str) -> Bool? {
  "true" or "yes" or "on"  => true
  "false" or "no" or "off" => false
  else                     => none
}

fn is_same_flag(a: Str, b: Str) -> Bool {
  flag_of(a.lower_ascii()) is some(flag) and flag_of(b.lower_ascii()) == flag
}

fn is_same_quantity(a: Str, b: Str) -> Bool {
  quantity.parse(a) is some(found) and quantity.parse(b) == found
}

spec fn is_one_of(text: Str, a: Str, b: Str, c: Str) -> Bool {
  text.lower_ascii() == a or text.lower_ascii() == b or text.lower_ascii() == c
}

spec fn means_same_flag(a: Str, b: Str) -> Bool {
  (is_one_of(a, "true", "yes", "on") and is_one_of(b, "true", "yes", "on"))
    or (is_one_of(a, "false", "no", "off") and is_one_of(b, "false", "no", "off"))
}

spec fn is_equal_quantity(a: Str, b: Str) -> Bool {
  quantity.parse(a) is some(x) and quantity.parse(b) is some(y) and x == y
}

fn Value.measure_at(self, start: Int) -> read Measure? {
  found = try @measures.get(@measures.partition_point(each => each.start < start))
  if found.start == start { found } else { none }
}

// Returns whether one can stand for the other inside a longer text. 1.10 can't stand for 1.1 there.
pub fn Value.is_same_in_text(self, other: Value) -> Bool {
  if @text == other.text { return true }

  // The texts agree up to these offsets. A measure with no counterpart is compared as text, since
  // the other value may spell it out.
  var ours = 0, theirs = 0
  for measure in @measures {
    counterpart = other.measure_at(theirs + measure.start - ours) else continue
    if counterpart.quantity != measure.quantity { continue }
    if @text.bytes[ours..measure.start] != other.text.bytes[theirs..counterpart.start] {
      return false
    }

    ours = measure.end
    theirs = counterpart.end
  }

  @text.bytes[ours..] == other.text.bytes[theirs..]
}

pub fn Value.is_same(self, other: Value) -> Bool {
  // Identical text is always the same, however it was quoted or built.
  claim if @text == other.text { result }

  // So are the same flag and the same number, without quotes.
  claim if not @is_quoted and not other.is_quoted {
    if means_same_flag(@text, other.text) or is_equal_quantity(@text, other.text) { result }
  }

  // With no duration or size in it, other text is only the same as the same flag or number.
  claim if result and @text != other.text and not @has_measure() {
    not @is_quoted
      and not other.is_quoted
      and (means_same_flag(@text, other.text) or is_equal_quantity(@text, other.text))
  }

  if @is_same_in_text(other) { return true }
  if @is_quoted or other.is_quoted { return false }
  is_same_flag(@text, other.text) or is_same_quantity(@text, other.text)
}

// Equal durations or sizes are the same value, however they're quoted.
pub proof fn equal_measures_are_same(a: Str, b: Str, is_a_quoted: Bool, is_b_quoted: Bool) {
  claim if quantity.parse(a) is some(x) and quantity.parse(b) is some(y) and x.kind is not :number {
    if x == y { Value(a, is_a_quoted).is_same(Value(b, is_b_quoted)) }
  }
}

// Two values that have no references are told apart unless they have the same text, are equal
// durations or sizes, or are the same flag or number without quotes.
pub proof fn others_are_told_apart(a: Str, b: Str, is_a_quoted: Bool, is_b_quoted: Bool) {
  claim if Value(a, is_a_quoted) returns x and Value(b, is_b_quoted) returns y and x.is_same(y) {
    a == b
      or (measure_in(a) is not none and is_equal_quantity(a, b))
      or (not is_a_quoted
        and not is_b_quoted
        and (means_same_flag(a, b) or is_equal_quantity(a, b)))
  }
}

// `replace` always accepts the exact text, and with no duration or size it accepts nothing else.
pub proof fn only_the_replacement_is_accepted(a: Value, b: Value, from: Str, to: Str) {
  claim if a.replaced(from, to) returns wanted and wanted.is_same_in_text(b) returns is_accepted {
    if b.text == a.text.replace(from, to) {
      is_accepted
    } else {
      not is_accepted or a.has_measure() or measure_in(wanted.text) is not none
    }
  }
}
