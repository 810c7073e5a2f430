// Names a stretch's highest and lowest samples, for claims.

// The position of the highest or the lowest sample from `start` to `end`.
pub spec fn highest(samples: [Int], start: Int, end: Int) -> Int {
  claim if 0 <= start <= end < samples.size {
    start <= result <= end and every at in start..=end { samples[at] <= samples[result] }
  }

  decreases end

  if not (0 <= start < end < samples.size) { return start }
  before = highest(samples, start, end - 1)
  if samples[end] > samples[before] { end } else { before }
}

pub spec fn lowest(samples: [Int], start: Int, end: Int) -> Int {
  claim if 0 <= start <= end < samples.size {
    start <= result <= end and every at in start..=end { samples[at] >= samples[result] }
  }

  decreases end

  if not (0 <= start < end < samples.size) { return start }
  before = lowest(samples, start, end - 1)
  if samples[end] < samples[before] { end } else { before }
}
