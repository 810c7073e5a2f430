// What it means for a list to be a track's peaks and valleys. This definition shares no code with
// the search for them, and it has no direction of travel.
import ./turns { Turn }

// How far an elevation is below a peak, or above a valley.
pub spec fn depth(turn: Turn, elevation: Int) -> Int {
  if turn.kind is :peak { turn.elevation - elevation } else { elevation - turn.elevation }
}

// The track is at the turn's elevation at its first and last samples, and only wobbles in between.
pub spec fn is_on_track(samples: [Int], threshold: Int, turn: Turn) -> Bool {
  0 <= turn.first <= turn.last < samples.size
    and samples[turn.first] == turn.elevation
    and samples[turn.last] == turn.elevation
    and every at in turn.first..turn.last { 0 <= depth(turn, samples[at]) < threshold }
}

// The track goes from one turn to the next: it covers at least the threshold, stays between their
// elevations, and never moves back by the threshold on the way.
pub spec fn is_leg(samples: [Int], threshold: Int, from: Turn, to: Turn) -> Bool {
  from.kind != to.kind
    and 0 <= from.last < to.first < samples.size
    and depth(from, to.elevation) >= threshold
    and (every at in from.last + 1..to.first {
      depth(from, samples[at]) > 0 and depth(to, samples[at]) > 0
    })
    and never_moves_back(samples, threshold, to, from.last, to.first + 1)
}

pub spec fn never_moves_back(
  samples: [Int],
  threshold: Int,
  goal: Turn,
  start: Int,
  end: Int,
) -> Bool {
  0 <= start and end <= samples.size and every earlier in start..end {
    every later in earlier..end {
      depth(goal, samples[later]) - depth(goal, samples[earlier]) < threshold
    }
  }
}

// The stretch stays less than the threshold from the turn, and never reaches it.
pub spec fn is_unfinished(
  samples: [Int],
  threshold: Int,
  turn: Turn,
  start: Int,
  end: Int,
) -> Bool {
  0 <= start
    and end <= samples.size
    and every at in start..end { 0 < depth(turn, samples[at]) < threshold }
}

// No two samples are a whole threshold apart.
pub spec fn is_level(samples: [Int], threshold: Int) -> Bool {
  every a in 0..samples.size {
    every b in 0..samples.size { samples[a] - samples[b] < threshold }
  }
}

// A track is level, or it's a chain of legs with an unfinished swing, perhaps empty, at each end.
pub spec fn are_turns_of(samples: [Int], threshold: Int, found: [Turn]) -> Bool {
  if found.size == 0 { return is_level(samples, threshold) }

  final = found[found.size - 1]
  found.size >= 2
    and is_chain(samples, threshold, found)
    and is_unfinished(samples, threshold, found[0], 0, found[0].first)
    and is_unfinished(samples, threshold, final, final.last + 1, samples.size)
}

pub spec fn is_chain(samples: [Int], threshold: Int, found: [Turn]) -> Bool {
  (every turn in found { is_on_track(samples, threshold, turn) })
    and every at in 1..found.size { is_leg(samples, threshold, found[at - 1], found[at]) }
}
