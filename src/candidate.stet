// What the rules about secrets are asked about: a setting's value, an earlier one or a fallback.
import ./pairing { PairId, Pairing }
import ./path { Step }
import ./resolve { Alternative }
import ./side { Side }

// An earlier value or a fallback in an `unordered` list. A pattern finds it by its own `texts`, as
// it does an entry that's been removed. It has no position if a key added its entry by name.
pub data Unordered { list: PairId, texts: List<Text>, position: Int? }

pub data Candidate { pair: PairId, is_fallback: Bool = false, unordered: Unordered? = none }

fn in_unordered_list(pairing: Pairing, side: Side, alternative: Alternative) -> Unordered? {
  list = try pairing.pairs[pairing.pair_of(side, alternative.setting)].parent
  if not pairing.is_unordered(list) { return none }
  entry = pairing.sides.on(side).setting(alternative.setting)
  position = if entry.is_keyed_by_position() {
    entry.position
  } else {
    Step { name: entry.key }.position()
  }

  Unordered { list, texts: [alternative.text, alternative.written.text], position }
}

pub fn of_alternative(pairing: Pairing, side: Side, alternative: Alternative) -> Candidate {
  Candidate {
    pair: pairing.pair_of(side, alternative.setting),
    is_fallback: alternative.is_fallback,
    unordered: in_unordered_list(pairing, side, alternative),
  }
}

// Returns where it was, if all that it shares with its pair is a position in an `unordered` list.
// Whatever has that position now is another entry, so freeing one doesn't free the other.
pub fn Candidate.as_former_entry(self) -> read Unordered? {
  if @unordered is some(entry) and entry.position is not none { entry } else { none }
}
