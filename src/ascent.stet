// Totals a track's climb and descent.
import ./hysteresis { are_turns_of }
import ./symmetry { are_mirrors }
import ./totals { climb_of, descent_of }
import ./turns { Threshold, Turn }

// The totals are wide enough for any track of any elevations.
pub data Summary { climb: i128, descent: i128, turns: List<Turn> }

pub fn measure(samples: [Int], threshold: Threshold) -> Summary {
  claim are_turns_of(samples, threshold, result.turns)
  claim result.climb == climb_of(result.turns) and result.descent == descent_of(result.turns)
  claim never panics
  claim terminates

  found = turns.find(samples, threshold)
  var climb: i128 = 0, descent: i128 = 0
  for at in 1..found.size {
    invariant climb == climb_of(found[..min(at, found.size)])
      and descent == descent_of(found[..min(at, found.size)])

    change = i128(found[at].elevation) - found[at - 1].elevation
    if change > 0 { climb += change } else { descent -= change }
  }

  Summary { climb, descent, turns: found }
}

pub proof fn the_way_back_is_a_mirror_image(samples: [Int], threshold: Threshold) {
  out = measure(samples, threshold)
  back = measure(samples.reversed(), threshold)
  claim back.climb == out.descent and back.descent == out.climb
  claim are_mirrors(samples.size, out.turns, back.turns)

  symmetry.reversal_mirrors_turns(samples, threshold, out.turns, back.turns)
  if out.turns.size > 0 {
    totals.mirrors_swap_totals(samples.size, out.turns, back.turns, out.turns.size)
  }
}
