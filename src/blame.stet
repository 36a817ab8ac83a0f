// Finds the lines that are directly responsible for a pair's values.
import ./pairing { PairId, Pairing }
import ./side { Side }
import ./source { Line }

// The line or two that are responsible together, such as each environment's own override.
pub data Cause { lines: List<Line> }

// A line in a file that both stacks have gives them the same thing.
pub fn is_shared(pairing: Pairing, line: Line) -> Bool {
  Side.all.all(side => pairing.sides.on(side).environment.files.has(line.file))
}

// A list's entry that only `side` has is one surprise, so its settings share the entry's line.
fn line_that_added(pairing: Pairing, pair: PairId, side: Side, own: Line) -> Line {
  var line = own, at = pair
  while pairing.setting(at, side.other())?.added_at is none {
    added = pairing.setting(at, side)?.added_at
    if pairing.pairs[at].step.is_entry and added is some(entry) and entry.file == own.file {
      line = entry
    }

    at = pairing.pairs[at].parent else break
  }

  line
}

// Returns the line that leaves `side` with a value, and the other side with none.
fn line_for_one_side(pairing: Pairing, pair: PairId, side: Side, own: Line) -> Line {
  removal = pairing.removal(pair, side.other())
  if removal is some(line) and not is_shared(pairing, line) { return line }
  line_that_added(pairing, pair, side, own)
}

// An alias that both environments have only passes its anchor's value on.
fn line_behind_alias(pairing: Pairing, pair: PairId, side: Side, own: Line) -> Line {
  ours = pairing.setting(pair, side)?.written?.scalar.anchor else return own
  theirs = pairing.setting(pair, side.other())?.written?.scalar.anchor else return own
  if ours.name == theirs.name { Line { ..own, number: ours.line } } else { own }
}

// Returns none if the setting has no value on either side.
pub fn direct_cause(pairing: Pairing, pair: PairId) -> Cause? {
  claim (result is none)
    == (pairing.resolved(pair, :staging) is none and pairing.resolved(pair, :production) is none)

  match (pairing.resolved(pair, :staging)?.line, pairing.resolved(pair, :production)?.line) {
    (none, none) => none
    (some(own), none) => Cause { lines: [line_for_one_side(pairing, pair, :staging, own)] }
    (none, some(own)) => Cause { lines: [line_for_one_side(pairing, pair, :production, own)] }
    (some(in_staging), some(in_production)) => {
      staging = line_behind_alias(pairing, pair, :staging, in_staging)
      production = line_behind_alias(pairing, pair, :production, in_production)
      if staging == production { return Cause { lines: [staging] } }
      overrides = [staging, production].filter(line => not is_shared(pairing, line))
      Cause { lines: if overrides.is_empty() { [staging, production] } else { overrides } }
    }
  }
}
