// Totals a track's climb and descent.
import ./turns { Threshold, Turn }

// The totals are wide enough for any track of any elevations.
pub data Summary { climb: i128, descent: i128, turns: List<Turn> }

pub fn measure(samples: [Int], threshold: Threshold) -> Summary {
  found = turns.find(samples, threshold)
  var climb: i128 = 0, descent: i128 = 0
  for at in 1..found.size {
    change = i128(found[at].elevation) - found[at - 1].elevation
    if change > 0 { climb += change } else { descent -= change }
  }

  Summary { climb, descent, turns: found }
}
