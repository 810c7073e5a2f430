import ./test_tracks { SmallChange, short_tracks }

type SmallThreshold = Int where 1 <= it <= 16

fn heights_of(samples: [Int], threshold: turns.Threshold) -> List<Int> {
  counted(samples, turns.find(samples, threshold))
}

// A slow model, which works out one sample's height from the words under "How it counts" in
// README.md.
fn model_height(samples: [Int], found: [Turn], at: Int) -> Int {
  if found.is_empty() { return 0 }
  before = found.last_where(turn => turn.first <= at) else return found[0].elevation
  after = found.first_where(turn => at <= turn.last) else return before.elevation
  if before == after { return before.elevation }

  back = samples[before.last..at + 1]
  ahead = samples[at..after.first + 1]
  (to_valley, to_peak) = if before.kind is :valley { (back, ahead) } else { (ahead, back) }
  sum = i128(to_valley.sorted()[to_valley.size - 1]) + to_peak.sorted()[0]
  Int(if sum % 2 == 0 { sum / 2 } else { (sum - 1) / 2 })
}

fn check_heights(samples: [Int], threshold: turns.Threshold) {
  found = turns.find(samples, threshold)
  expected = List.filled_by(samples.size, at => model_height(samples, found, at))
  expect counted(samples, found) == expected
  expect heights_of(samples.reversed(), threshold) == expected.reversed()
}

test "on a slope without wobbles, each height is the reading" {
  expect heights_of([0, 1, 1, 7, 9, 8, 3, 2], 5) == [0, 1, 1, 7, 9, 8, 3, 2]
}

test "the ends and the wobbles within a turn are at that turn's elevation" {
  expect heights_of([3, 0, 2, 0, 9, 7, 9, 6], 5) == [0, 0, 0, 0, 9, 9, 9, 9]
}

test "a wobble on a slope is leveled at its mean, rounded down" {
  expect heights_of([0, 10, 5, 7, 20], 10) == [0, 7, 7, 8, 20]
  expect heights_of([-20, -5, -10, -7, 0], 10) == [-20, -8, -8, -6, 0]
}

test "a track with no turns is flat" {
  expect heights_of([], 5).is_empty()
  expect heights_of([7, 9, 6], 5) == [0, 0, 0]
}

test "a mean near the lowest or the highest elevation doesn't overflow" {
  low = Int.min_value()
  high = Int.max_value()
  expect heights_of([low, low + 2, low + 1, high - 1, high - 2, high], 5)
    == [low, low + 1, low + 1, high - 2, high - 2, high]
}

test "every short track matches the model, both ways" {
  // Some are below zero, where rounding a mean down isn't the same as rounding it toward zero.
  for samples in short_tracks([-2, -1, 0, 1, 2]) {
    for threshold in 1..=4 { check_heights(samples, threshold) }
  }
}

test "long, wobbly slopes match the model, both ways" (
  changes: List<SmallChange>,
  threshold: SmallThreshold,
) {
  samples = List.filled_by(changes.size, at => changes[..at].sum(change => Int(change)))
  check_heights(samples, threshold)
}

test "tracks of any elevations match the model, both ways" (
  samples: List<Int>,
  threshold: turns.Threshold,
) {
  check_heights(samples, threshold)
}
