// Gives each sample a counted height: the track as the totals see it, with its wobbles taken out.
import ./extremes { highest, lowest }
import ./turns { Turn }

// If no turns were found, nothing is climbed anywhere, so every height is 0.
pub fn counted(samples: [Int], found: [Turn]) -> List<Int> {
  proved require are_in_order(samples, found)

  claim are_heights_of(samples, found, result)
  claim never panics
  claim terminates

  var heights = List<Int>()
  for at, turn in found {
    // The heights are done as far as the end of the previous turn.
    invariant every done in 0..at { is_counted_up_to(samples, found, heights, done) }
    invariant heights.size == if at == 0 { 0 } else { found[at - 1].last + 1 }

    if at > 0 { heights.append(slope(samples, found[at - 1], turn)) }
    heights.grow_to(turn.last + 1, turn.elevation)
  }

  heights.grow_to(samples.size, found.last()?.elevation else 0)
  heights
}

// The heights of the samples between two turns. Each is the mean of how far a walker from either
// turn has got by then. Neither of those ever goes back, and neither direction is favored.
fn slope(samples: [Int], from: Turn, to: Turn) -> List<Int> {
  proved require is_on(samples, from) and is_on(samples, to) and from.last < to.first

  claim result.size == to.first - from.last - 1
  claim every at, height in result {
    height == slope_height(samples, from, to, from.last + 1 + at)
  }

  start = from.last + 1
  var heights = List<Int>(), reached = from.elevation
  for at in start..to.first {
    invariant heights.size == at - start and reached == reach(samples, from, from.last, at - 1)

    // Until the second pass, each height is just how far the walker from `from` has got.
    invariant every done, height in heights {
      height == reach(samples, from, from.last, start + done)
    }

    reached = further_from(from, reached, samples[at])
    heights.push(reached)
  }

  reached = to.elevation
  for at in reverse start..to.first {
    invariant heights.size == to.first - start and reached == reach(samples, to, at, to.first)
    invariant every index, height in heights {
      height
        == if start + index < at {
          reach(samples, from, from.last, start + index)
        } else {
          slope_height(samples, from, to, start + index)
        }
    }

    reached = further_from(to, reached, samples[at])
    heights[at - start] = mean(heights[at - start], reached)
  }

  heights
}

fn further_from(turn: Turn, a: Int, b: Int) -> Int {
  match turn.kind {
    :peak => min(a, b)
    :valley => max(a, b)
  }
}

// Rounds down. The sum may not fit in an Int, but the mean does.
fn mean(a: Int, b: Int) -> Int { Int((i128(a) + b).floor_div(2)) }

// What a counted height is. This definition shares no code with `counted`.
pub spec fn are_heights_of(samples: [Int], found: [Turn], heights: [Int]) -> Bool {
  if heights.size != samples.size { return false }
  final = found.last() else return is_flat(heights, 0, heights.size, 0)

  (every index in 0..found.size { is_counted_up_to(samples, found, heights, index) })
    and is_flat(heights, final.last, heights.size, final.elevation)
}

// The heights are right for one turn, and for the slope or the track's start that leads up to it.
pub spec fn is_counted_up_to(samples: [Int], found: [Turn], heights: [Int], index: Int) -> Bool {
  turn = found.get(index) else return false
  if index == 0 { return is_flat(heights, 0, turn.last + 1, turn.elevation) }

  before = found[index - 1]
  is_flat(heights, turn.first, turn.last + 1, turn.elevation)
    and every at in before.last + 1..turn.first {
      at < heights.size and heights[at] == slope_height(samples, before, turn, at)
    }
}

pub spec fn is_flat(heights: [Int], start: Int, end: Int, elevation: Int) -> Bool {
  0 <= start and end <= heights.size and every at in start..end { heights[at] == elevation }
}

pub spec fn slope_height(samples: [Int], from: Turn, to: Turn, at: Int) -> Int {
  (reach(samples, from, from.last, at) + reach(samples, to, at, to.first)).floor_div(2)
}

// The highest reading in a stretch that leads to a valley, or the lowest in one that leads to a
// peak.
pub spec fn reach(samples: [Int], turn: Turn, start: Int, end: Int) -> Int {
  if not (0 <= start <= end < samples.size) { return 0 }
  samples[
    if turn.kind is :valley { highest(samples, start, end) } else { lowest(samples, start, end) }
  ]
}

// All that the code needs of the turns. Those that `turns.find` returns are in order.
pub spec fn are_in_order(samples: [Int], found: [Turn]) -> Bool {
  (every turn in found { is_on(samples, turn) })
    and every at in 1..found.size { found[at - 1].last < found[at].first }
}

spec fn is_on(samples: [Int], turn: Turn) -> Bool {
  turn.first <= turn.last < samples.size
    and samples[turn.first] == turn.elevation
    and samples[turn.last] == turn.elevation
}
