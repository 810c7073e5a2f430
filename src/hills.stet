// Proves that no hill is lost and no wobble is counted. These claims compare the totals with the
// raw samples, so they would catch a mistake in the definition of a turn too. They are stated for
// one total, since reversing the track gives the other.
import ./ascent { measure }
import ./hysteresis { are_turns_of, is_leg, is_on_track }
import ./totals { climb_of }
import ./turns { Threshold, Turn }

// Any rise of at least the threshold is in the climb in full, whatever lies in or around it.
pub proof fn no_hill_is_lost(samples: [Int], threshold: Threshold, foot: Size, top: Size) {
  require foot < top < samples.size, samples[top] - samples[foot] >= threshold

  summary = measure(samples, threshold)
  claim summary.climb >= samples[top] - samples[foot]

  found = summary.turns
  last = found.size - 1
  if top <= found[last].last {
    hill_is_counted(samples, threshold, found, last, foot, top)
  } else if foot <= found[last - 1].last {
    turn_is_reached(samples, threshold, found, last - 1, foot)
  }
}

// No sample is a whole threshold below an earlier one, however far back.
spec fn never_falls_by(samples: [Int], threshold: Int) -> Bool {
  every from in 0..samples.size {
    every to in from..samples.size { samples[from] - samples[to] < threshold }
  }
}

pub proof fn no_fall_means_no_descent(samples: [Int], threshold: Threshold) {
  require never_falls_by(samples, threshold)

  summary = measure(samples, threshold)
  claim summary.descent == 0
}

// A track that never falls by the threshold is one hill. It counts for exactly its height, however
// much it wobbles before, during or after the way up, or for nothing if that's under the threshold.
pub proof fn a_wobbly_hill_counts_exactly(
  samples: [Int],
  threshold: Threshold,
  lowest: Size,
  highest: Size,
) {
  require lowest < samples.size, highest < samples.size
  require every sample in samples { samples[lowest] <= sample <= samples[highest] }
  require never_falls_by(samples, threshold)

  summary = measure(samples, threshold)
  height = samples[highest] - samples[lowest]
  claim summary.climb == if height >= threshold { height } else { 0 }
}

proof fn leg_facts(samples: [Int], threshold: Threshold, found: [Turn], at: Int) {
  require are_turns_of(samples, threshold, found), 1 <= at < found.size

  claim is_leg(samples, threshold, found[at - 1], found[at])
  claim is_on_track(samples, threshold, found[at - 1])
    and is_on_track(samples, threshold, found[at])
}

// The climb up to a turn is enough to reach it from any earlier sample. The exception is a peak at
// the start, since the unfinished swing before it isn't counted.
proof fn turn_is_reached(samples: [Int], threshold: Threshold, found: [Turn], at: Int, foot: Int) {
  require are_turns_of(samples, threshold, found), 0 <= at < found.size, 0 <= foot <= found[at].last

  rise = found[at].elevation - samples[foot]
  claim rise <= climb_of(found[..at + 1])
    or (at == 0 and found[0].kind is :peak and rise < threshold)

  decreases at

  if at > 0 and foot <= found[at - 1].last {
    turn_is_reached(samples, threshold, found, at - 1, foot)
  }
}

// A hill that's over by some turn is in the climb up to that turn.
proof fn hill_is_counted(
  samples: [Int],
  threshold: Threshold,
  found: [Turn],
  at: Int,
  foot: Int,
  top: Int,
) {
  require are_turns_of(samples, threshold, found), 0 <= at < found.size
  require 0 <= foot < top <= found[at].last, samples[top] - samples[foot] >= threshold

  claim samples[top] - samples[foot] <= climb_of(found[..at + 1])

  decreases at

  leg_facts(samples, threshold, found, max(at, 1))
  if at > 0 and foot <= found[at - 1].last {
    turn_is_reached(samples, threshold, found, at - 1, foot)
  }

  if at > 0 and top <= found[at - 1].last {
    hill_is_counted(samples, threshold, found, at - 1, foot, top)
  }
}
