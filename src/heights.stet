// Gives each sample a counted height: the track as the totals see it, with its wobbles taken out.
import ./turns { Turn }

// If no turns were found, nothing is climbed anywhere, so every height is 0.
pub fn counted(samples: [Int], found: [Turn]) -> List<Int> {
  var heights = List<Int>()
  for at, turn in found {
    if at > 0 { heights.append(slope(samples, found[at - 1], turn)) }
    heights.grow_to(turn.last + 1, turn.elevation)
  }

  heights.grow_to(samples.size, found.last()?.elevation else 0)
  heights
}

// The heights of the samples between two turns. Each is the mean of how far a walker from either
// turn has got by then. Neither of those ever goes back, and neither direction is favored.
fn slope(samples: [Int], from: Turn, to: Turn) -> List<Int> {
  start = from.last + 1
  var heights = List<Int>(), reached = from.elevation
  for at in start..to.first {
    reached = further_from(from, reached, samples[at])
    heights.push(reached)
  }

  reached = to.elevation
  for at in reverse start..to.first {
    reached = further_from(to, reached, samples[at])
    heights[at - start] = mean(heights[at - start], reached)
  }

  heights
}

fn further_from(turn: Turn, a: Int, b: Int) -> Int {
  match turn.kind {
    :peak => min(a, b)
    :valley => max(a, b)
  }
}

// Rounds down. The sum may not fit in an Int, but the mean does.
fn mean(a: Int, b: Int) -> Int { Int((i128(a) + b).floor_div(2)) }
