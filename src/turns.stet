// Finds the peaks and valleys of a track, by hysteresis.
import ./hysteresis {
  are_turns_of, depth, is_chain, is_leg, is_on_track, is_unfinished, never_moves_back,
}

// How far the track has to move back from a high or a low point for that point to count.
pub type Threshold = Int where it >= 1, "must be at least 1"

pub type Kind = peak | valley

// A peak or a valley. It may be flat, or be reached several times with only wobbles in between, so
// it has the index of both its first and its last sample. Either alone would favor one direction.
pub data Turn { kind: Kind, elevation: Int, first: Size, last: Size }

// The highest or lowest point of a stretch, and the index of the sample that ended the stretch by
// moving back a whole threshold. If no sample did, `end` is the size of the track.
data Swing { turn: Turn, end: Size }

// Returns the peaks and valleys in order. They alternate, and there are none or at least two.
pub fn find(samples: [Int], threshold: Threshold) -> List<Turn> {
  claim are_turns_of(samples, threshold, result)

  if samples.is_empty() { return [] }

  // The track has no direction until it has moved a whole threshold, so try both.
  low = follow(samples, threshold, :valley, 0)
  high = follow(samples, threshold, :peak, 0)
  var swing = if low.end < high.end { low } else { high }
  if swing.end == samples.size { return [] }

  var turns: List<Turn> = [swing.turn]
  while swing.end < samples.size {
    // The turns so far are joined by legs, and the last of them is the current swing's.
    invariant is_chain(samples, threshold, turns)
    invariant turns.size >= 1 and turns[turns.size - 1] == swing.turn
    invariant turns.size >= 2 or swing.end < samples.size
    invariant is_unfinished(samples, threshold, turns[0], 0, turns[0].first)
    decreases samples.size - swing.end

    spec previous = swing
    swing = follow(samples, threshold, swing.turn.kind.opposite(), swing.end)
    proof swings_make_a_leg(samples, threshold, previous, swing)
    turns.push(swing.turn)
  }

  turns
}

// Follows the track from `start` toward a peak or a valley, until it moves back by the threshold.
fn follow(samples: [Int], threshold: Threshold, kind: Kind, start: Size) -> Swing {
  require start < samples.size

  claim result.turn.kind == kind
  claim is_extreme(samples, threshold, result.turn, start, result.end)
  claim is_finished(samples, threshold, result)

  var turn = Turn { kind, elevation: samples[start], first: start, last: start }
  for at in start + 1..samples.size {
    // The turn is the best candidate so far, and the track hasn't yet moved back far enough.
    invariant is_extreme(samples, threshold, turn, start, at)

    retreat = turn.retreat_to(samples[at])
    if retreat >= threshold { return Swing { turn, end: at } }

    if retreat < 0 {
      turn = Turn { kind, elevation: samples[at], first: at, last: at }
    } else if retreat == 0 {
      turn.last = at
    }
  }

  Swing { turn, end: samples.size }
}

// How far an elevation is below this peak, or above this valley. Two Ints can be further apart
// than an Int can hold.
fn Turn.retreat_to(self, elevation: Int) -> i128 {
  match @kind {
    :peak => i128(@elevation) - elevation
    :valley => i128(elevation) - @elevation
  }
}

fn Kind.opposite(self) -> Kind {
  match self {
    :peak => :valley
    :valley => :peak
  }
}

// The turn is the highest or lowest point of a stretch that never moves back by the threshold.
spec fn is_extreme(samples: [Int], threshold: Int, turn: Turn, start: Int, end: Int) -> Bool {
  0 <= start <= turn.first <= turn.last < end <= samples.size
    and is_on_track(samples, threshold, turn)
    and (every at in start..turn.first { depth(turn, samples[at]) > 0 })
    and is_unfinished(samples, threshold, turn, turn.last + 1, end)
    and never_moves_back(samples, threshold, turn, start, end)
}

// After its turn, the swing only wobbles until the track ends or moves back by the threshold.
spec fn is_finished(samples: [Int], threshold: Int, swing: Swing) -> Bool {
  swing.turn.last < swing.end <= samples.size
    and is_on_track(samples, threshold, swing.turn)
    and is_unfinished(samples, threshold, swing.turn, swing.turn.last + 1, swing.end)
    and (swing.end == samples.size or depth(swing.turn, samples[swing.end]) >= threshold)
}

proof fn swings_make_a_leg(samples: [Int], threshold: Threshold, from: Swing, to: Swing) {
  require is_finished(samples, threshold, from), from.turn.kind != to.turn.kind
  require is_extreme(samples, threshold, to.turn, from.end, to.end)

  claim is_leg(samples, threshold, from.turn, to.turn)
}
