// Proves that on any track, the wobbles along a slope add nothing to either total.
//
// Taking samples out moves the positions of the turns, so the proof goes by way of a meter that
// reads one sample at a time and keeps no positions. The meter shows the same climb as `measure`,
// and it ends a slope in the same state whether or not it saw the samples along the way.
import ./ascent { measure }
import ./extremes { highest, lowest }
import ./hysteresis { are_turns_of, depth, is_leg, is_on_track }
import ./totals { climb_of }
import ./turns { Threshold, Turn }

// From one sample to a later one, the track stays between their elevations, and never moves back
// by the threshold. So it goes uphill, downhill or along the level, with nothing but wobbles.
pub spec fn is_slope(samples: [Int], threshold: Int, start: Int, end: Int) -> Bool {
  0 <= start < end < samples.size
    and (goes_up(samples, threshold, start, end) or goes_down(samples, threshold, start, end))
}

spec fn goes_up(samples: [Int], threshold: Int, start: Int, end: Int) -> Bool {
  0 <= start <= end < samples.size
    and (every at in start..=end { samples[start] <= samples[at] <= samples[end] })
    and every earlier in start..=end {
      every later in earlier..=end { samples[earlier] - samples[later] < threshold }
    }
}

spec fn goes_down(samples: [Int], threshold: Int, start: Int, end: Int) -> Bool {
  0 <= start <= end < samples.size
    and (every at in start..=end { samples[start] >= samples[at] >= samples[end] })
    and every earlier in start..=end {
      every later in earlier..=end { samples[later] - samples[earlier] < threshold }
    }
}

// Replacing a slope by one straight step changes neither total, whatever comes before and after it.
pub proof fn wobbles_on_a_slope_add_nothing(
  samples: [Int],
  threshold: Threshold,
  start: Size,
  end: Size,
) {
  require is_slope(samples, threshold, start, end)

  straight = samples[..start + 1] + samples[end..]
  claim measure(samples, threshold).climb == measure(straight, threshold).climb
  claim measure(samples, threshold).descent == measure(straight, threshold).descent

  climb_is_unchanged(samples, straight, threshold, start, end)

  // The descent is the climb on the way back.
  ascent.the_way_back_is_a_mirror_image(samples, threshold)
  ascent.the_way_back_is_a_mirror_image(straight, threshold)
  slope_is_mirrored(samples, threshold, start, end)

  // On the way back it's still a slope, so the same argument applies.
  last = samples.size - 1
  climb_is_unchanged(samples.reversed(), straight.reversed(), threshold, last - end, last - start)
}

proof fn slope_is_mirrored(samples: [Int], threshold: Threshold, start: Int, end: Int) {
  require is_slope(samples, threshold, start, end)

  claim is_slope(samples.reversed(), threshold, samples.size - 1 - end, samples.size - 1 - start)
}

proof fn climb_is_unchanged(
  samples: [Int],
  straight: [Int],
  threshold: Threshold,
  start: Int,
  end: Int,
) {
  require is_slope(samples, threshold, start, end)
  require straight == samples[..start + 1] + samples[end..]

  claim measure(samples, threshold).climb == measure(straight, threshold).climb

  meter_shows_climb(samples, threshold, measure(samples, threshold).turns)
  meter_shows_climb(straight, threshold, measure(straight, threshold).turns)
  same_meter(samples, straight, threshold, 0, 0, start)
  slope_is_one_step(samples, threshold, start, end)
  same_meter(samples, straight, threshold, end, start + 1, samples.size - 1 - end)
}

// The mark is the highest point of the current rise, or else the lowest point since the last one.
spec data Meter { is_rising: Bool, mark: Int, climb: Int }

spec fn step(meter: Meter, threshold: Int, elevation: Int) -> Meter {
  rise = elevation - meter.mark
  if rise >= (if meter.is_rising { 0 } else { threshold }) {
    Meter { is_rising: true, mark: elevation, climb: meter.climb + rise }
  } else if -rise >= (if meter.is_rising { threshold } else { 0 }) {
    Meter { is_rising: false, mark: elevation, climb: meter.climb }
  } else {
    meter
  }
}

// The meter once it has read the sample at `at`.
spec fn meter_at(samples: [Int], threshold: Int, at: Int) -> Meter {
  decreases at

  if not (0 < at < samples.size) {
    return Meter { is_rising: false, mark: samples.first() else 0, climb: 0 }
  }

  step(meter_at(samples, threshold, at - 1), threshold, samples[at])
}

// Two meters that agree go on agreeing while they read the same samples.
proof fn same_meter(a: [Int], b: [Int], threshold: Threshold, a_at: Int, b_at: Int, count: Int) {
  require 0 <= count, 0 <= a_at < a.size - count, 0 <= b_at < b.size - count
  require meter_at(a, threshold, a_at) == meter_at(b, threshold, b_at)
  require a[a_at..a_at + count + 1] == b[b_at..b_at + count + 1]

  claim meter_at(a, threshold, a_at + count) == meter_at(b, threshold, b_at + count)

  decreases count

  if count > 0 { same_meter(a, b, threshold, a_at, b_at, count - 1) }
}

proof fn slope_is_one_step(samples: [Int], threshold: Threshold, start: Int, end: Int) {
  require is_slope(samples, threshold, start, end)

  claim meter_at(samples, threshold, end)
    == step(meter_at(samples, threshold, start), threshold, samples[end])

  if goes_up(samples, threshold, start, end) {
    meter_on_the_way_up(samples, threshold, start, end, end)
  } else {
    meter_on_the_way_down(samples, threshold, start, end, end)
  }
}

// On the way up, only the highest sample so far has any effect.
proof fn meter_on_the_way_up(samples: [Int], threshold: Threshold, start: Int, end: Int, at: Int) {
  require goes_up(samples, threshold, start, end), start <= at <= end

  claim meter_at(samples, threshold, at)
    == step(meter_at(samples, threshold, start), threshold, samples[highest(samples, start, at)])

  decreases at

  if at > start { meter_on_the_way_up(samples, threshold, start, end, at - 1) }
}

proof fn meter_on_the_way_down(
  samples: [Int],
  threshold: Threshold,
  start: Int,
  end: Int,
  at: Int,
) {
  require goes_down(samples, threshold, start, end), start <= at <= end

  claim meter_at(samples, threshold, at)
    == step(meter_at(samples, threshold, start), threshold, samples[lowest(samples, start, at)])

  decreases at

  if at > start {
    meter_on_the_way_down(samples, threshold, start, end, at - 1)
  }
}

// Nothing is climbed until the track first rises by the threshold.
proof fn meter_waits(samples: [Int], threshold: Threshold, end: Int) {
  require 0 <= end < samples.size
  require every earlier in 0..=end {
    every later in earlier..=end { samples[later] - samples[earlier] < threshold }
  }

  claim meter_at(samples, threshold, end)
    == Meter { is_rising: false, mark: samples[lowest(samples, 0, end)], climb: 0 }

  decreases end

  if end > 0 { meter_waits(samples, threshold, end - 1) }
}

proof fn meter_at_turn(samples: [Int], threshold: Threshold, found: [Turn], at: Int) {
  require are_turns_of(samples, threshold, found), 1 <= at < found.size

  claim meter_at(samples, threshold, found[at].last) == Meter {
    is_rising: found[at].kind is :peak,
    mark: found[at].elevation,
    climb: climb_of(found[..at + 1]),
  }

  decreases at

  if at == 1 {
    meter_waits(samples, threshold, found[0].last)
  } else {
    meter_at_turn(samples, threshold, found, at - 1)
  }

  // Each leg is a slope.
  prove is_leg(samples, threshold, found[at - 1], found[at])
  prove is_on_track(samples, threshold, found[at - 1])
    and is_on_track(samples, threshold, found[at])
  slope_is_one_step(samples, threshold, found[at - 1].last, found[at].last)
}

// The unfinished swing after the last turn doesn't move the meter.
proof fn meter_rests(samples: [Int], threshold: Threshold, turn: Turn, end: Int) {
  require turn.last <= end < samples.size
  require every at in turn.last + 1..=end { 0 < depth(turn, samples[at]) < threshold }
  require meter_at(samples, threshold, turn.last).is_rising == (turn.kind is :peak)
  require meter_at(samples, threshold, turn.last).mark == turn.elevation

  claim meter_at(samples, threshold, end) == meter_at(samples, threshold, turn.last)

  decreases end

  if end > turn.last { meter_rests(samples, threshold, turn, end - 1) }
}

proof fn meter_shows_climb(samples: [Int], threshold: Threshold, found: [Turn]) {
  require samples.size > 0, are_turns_of(samples, threshold, found)

  claim meter_at(samples, threshold, samples.size - 1).climb == climb_of(found)

  if found.size == 0 {
    meter_waits(samples, threshold, samples.size - 1)
  } else {
    meter_at_turn(samples, threshold, found, found.size - 1)
    meter_rests(samples, threshold, found[found.size - 1], samples.size - 1)
  }
}
