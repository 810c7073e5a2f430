// Finds the peaks and valleys of a track, by hysteresis.

// How far the track has to move back from a high or a low point for that point to count.
pub type Threshold = Int where it >= 1, "must be at least 1"

pub type Kind = peak | valley

// A peak or a valley. It may be flat, or be reached several times with only wobbles in between, so
// it has the index of both its first and its last sample. Either alone would favor one direction.
pub data Turn { kind: Kind, elevation: Int, first: Size, last: Size }

// The highest or lowest point of a stretch, and the index of the sample that ended the stretch by
// moving back a whole threshold. If no sample did, `end` is the size of the track.
data Swing { turn: Turn, end: Size }

// Returns the peaks and valleys in order. They alternate, and there are none or at least two.
pub fn find(samples: [Int], threshold: Threshold) -> List<Turn> {
  if samples.is_empty() { return [] }

  // The track has no direction until it has moved a whole threshold, so try both.
  low = follow(samples, threshold, :valley, 0)
  high = follow(samples, threshold, :peak, 0)
  var swing = if low.end < high.end { low } else { high }
  if swing.end == samples.size { return [] }

  var turns: List<Turn> = [swing.turn]
  while swing.end < samples.size {
    swing = follow(samples, threshold, swing.turn.kind.opposite(), swing.end)
    turns.push(swing.turn)
  }

  turns
}

// Follows the track from `start` toward a peak or a valley, until it moves back by the threshold.
fn follow(samples: [Int], threshold: Threshold, kind: Kind, start: Size) -> Swing {
  require start < samples.size

  var turn = Turn { kind, elevation: samples[start], first: start, last: start }
  for at in start + 1..samples.size {
    retreat = turn.retreat_to(samples[at])
    if retreat >= threshold { return Swing { turn, end: at } }

    if retreat < 0 {
      turn = Turn { kind, elevation: samples[at], first: at, last: at }
    } else if retreat == 0 {
      turn.last = at
    }
  }

  Swing { turn, end: samples.size }
}

// How far an elevation is below this peak, or above this valley. Two Ints can be further apart
// than an Int can hold.
fn Turn.retreat_to(self, elevation: Int) -> i128 {
  match @kind {
    :peak => i128(@elevation) - elevation
    :valley => i128(elevation) - @elevation
  }
}

fn Kind.opposite(self) -> Kind {
  match self {
    :peak => :valley
    :valley => :peak
  }
}
