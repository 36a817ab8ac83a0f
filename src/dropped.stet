// The values that lists have lost, so that one that's missing from an `unordered` list can be
// traced to a line. An entry's own `removed_at` can't say, since other values may have had its
// position.
import ./environment { Id }
import ./source { Line }

// The values that one list has lost and not got back, as they were written, and the line that
// dropped each repeat.
pub type Losses = Map<Text, List<Line>>

pub type Dropped { is_needed: Bool, by_list: Map<Id, Losses> = Map() }

// Only a rule about lists reads the record, so without one it can stay empty.
pub fn Dropped.new(is_needed: Bool) -> Dropped { Dropped { is_needed } }

pub fn Dropped.note_loss(edit self, list: Id, value: Str, line: Line) {
  if @is_needed {
    @by_list.get_or_insert(list, Map()).get_or_insert(value, []).push(line)
  }
}

// A value that a list is given makes up for the last time that it lost the same one.
pub fn Dropped.note_gain(edit self, list: Id, value: Str) {
  edit losses = @by_list.get(list) else return
  if edit losses.get(value) is some(lines) { _ = lines.pop() }
}

pub fn Dropped.losses(self, list: Id) -> read Losses? { @by_list.get(list) }
