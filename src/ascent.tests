import ./test_tracks { short_tracks }

// Few values, so that generated tracks are full of ties and near misses.
type SmallElevation = Int where -6 <= it <= 6
type SmallThreshold = Int where 1 <= it <= 8

fn climb_and_descent(samples: [Int], threshold: Threshold) -> (i128, i128) {
  summary = measure(samples, threshold)
  (summary.climb, summary.descent)
}

// A slow model that has no direction of travel. It keeps the local highs and lows, and then erases
// the smallest swing until every one that's left reaches the threshold.
fn erase_wobbles(samples: [Int], threshold: Int) -> List<Int> {
  var distinct = copy samples
  distinct.dedup()

  var points = List<Int>()
  for at, elevation in distinct {
    is_end = at == 0 or at == distinct.size - 1
    if is_end or (distinct[at - 1] < elevation) == (distinct[at + 1] < elevation) {
      points.push(elevation)
    }
  }

  while points.size >= 2 {
    swings = List.filled_by(points.size - 1, at => (i128(points[at + 1]) - points[at]).abs())
    smallest = swings.find_min_by(swing => swing) else panic("two points make a swing")
    if swings[smallest] >= threshold { return points }

    if smallest == 0 {
      _ = points.remove(0)
    } else if smallest == swings.size - 1 {
      _ = points.pop()
    } else {
      points.remove_range(smallest, smallest + 2)
    }
  }

  []
}

fn check_track(samples: [Int], threshold: Threshold) {
  summary = measure(samples, threshold)
  points = erase_wobbles(samples, threshold)
  expect summary.turns.map(turn => turn.elevation) == points

  var climb: i128 = 0, descent: i128 = 0
  for at in 1..points.size {
    climb += max(i128(points[at]) - points[at - 1], 0)
    descent += max(i128(points[at - 1]) - points[at], 0)
  }

  expect (summary.climb, summary.descent) == (climb, descent)
  expect climb_and_descent(samples.reversed(), threshold) == (descent, climb)
}

test "every short track matches the model, both ways" {
  for samples in short_tracks([0, 1, 2, 3, 4]) {
    for threshold in 1..=4 { check_track(samples, threshold) }
  }
}

test "longer tracks match the model, both ways" (
  samples: List<SmallElevation>,
  threshold: SmallThreshold,
) {
  check_track(samples.map(sample => Int(sample)), threshold)
}

test "tracks of any elevations match the model, both ways" (
  samples: List<Int>,
  threshold: Threshold,
) {
  check_track(samples, threshold)
}

test "jitter on flat ground adds nothing" {
  expect climb_and_descent(List.filled_by(1000, at => 100 + at * 7 % 5), 5) == (0, 0)
}

test "a long, gentle hill counts in full" {
  expect climb_and_descent(List.filled_by(3001, at => at / 3), 50) == (1000, 0)
}

test "wobbles on the way up add nothing" {
  expect climb_and_descent([0, 4, 1, 8, 4, 12, 9, 20], 5) == (20, 0)
}

test "wobbles at the foot and the top of a hill add nothing" {
  expect climb_and_descent([4, 0, 3, 0, 8, 4, 20, 16, 20, 17, 19], 5) == (20, 0)
}

test "wobbles on every slope of a hilly track add nothing" {
  wobbly = [0, 8, 4, 20, 16, 20, 9, 13, 2, 6, 3, 30, 26, 29, 10]
  expect climb_and_descent(each(wobbly[..], [0, 20, 2, 30, 10]), 5) == (48, 38)
}

test "a total can be larger than any elevation" {
  low = Int.min_value()
  high = Int.max_value()
  span = i128(high) - low
  expect climb_and_descent([low, high, low, high], 1) == (2 * span, span)
}
