// Proves that the stages share out the route's totals: wherever the stops are, nothing is lost
// between two stages, and nothing is counted twice.
import ./ascent { measure }
import ./heights { are_heights_of, is_counted_up_to, slope_height }
import ./hysteresis { are_turns_of, is_leg, is_on_track }
import ./stages { Stage, are_stages_of, falls, is_stop, rises, split, stops_of }
import ./totals { climb_of, descent_of }
import ./track { Stop, are_stops_on }
import ./turns { Threshold, Turn }

pub proof fn stages_add_up(samples: [Int], named: [Stop], threshold: Threshold) {
  require are_stops_on(samples.size, named)

  route = measure(samples, threshold)
  listed = split(samples, named, route.turns)
  claim listed.sum(stage => stage.climb) == route.climb
  claim listed.sum(stage => stage.descent) == route.descent
  claim every stage in listed { stage.climb >= 0 and stage.descent >= 0 }

  if samples.size >= 2 {
    counted = heights.counted(samples, route.turns)
    stages_join(samples, counted, stops_of(named, samples.size - 1), listed, listed.size)
    heights_give_totals(samples, threshold, route.turns, counted)
  }
}

// Naming one more sample, `named[index]`, splits one stage there into two that add up to it, and
// leaves the others as they were. The totals and the turns don't depend on names at all.
pub proof fn one_more_stop_splits_one_stage(
  samples: [Int],
  named: [Stop],
  threshold: Threshold,
  index: Size,
) {
  require are_stops_on(samples.size, named), index < named.size
  require 0 < named[index].at < samples.size - 1

  found = measure(samples, threshold).turns
  before = split(samples, named.without(index), found)
  after = split(samples, named, found)
  at = if is_stop(named, 0) { index - 1 } else { index }
  claim is_split(before, at, named[index], after)

  last = samples.size - 1
  stops = stops_of(named, last)
  prove stops_of(named.without(index), last) == stops.without(at + 1)
  stretches_join(heights.counted(samples, found), stops[at].at, named[index].at, stops[at + 2].at)
}

// The stage `before[at]` has become two that meet at the new stop and add up to it, and the other
// stages are as they were.
pub spec fn is_split(before: [Stage], at: Int, new_stop: Stop, after: [Stage]) -> Bool {
  0 <= at < before.size
    and after.size == before.size + 1
    and after[..at] == before[..at]
    and after[at + 2..] == before[at + 1..]
    and after[at].from == before[at].from
    and after[at].to == new_stop
    and after[at + 1].from == new_stop
    and after[at + 1].to == before[at].to
    and after[at].climb + after[at + 1].climb == before[at].climb
    and after[at].descent + after[at + 1].descent == before[at].descent
}

// The first and last samples are stops already, so naming one changes nothing but its name.
pub proof fn naming_an_end_changes_no_figure(
  samples: [Int],
  named: [Stop],
  threshold: Threshold,
  index: Size,
) {
  require are_stops_on(samples.size, named), index < named.size
  require named[index].at == 0 or named[index].at == samples.size - 1

  found = measure(samples, threshold).turns
  before = split(samples, named.without(index), found)
  after = split(samples, named, found)
  claim after.size == before.size
  claim every at, stage in after {
    stage.from.at == before[at].from.at
      and stage.to.at == before[at].to.at
      and before[at] == Stage { ..stage, from: before[at].from, to: before[at].to }
  }
}

// The first `count` stages add up to the stretch that they cover.
proof fn stages_join(samples: [Int], counted: [Int], stops: [Stop], listed: [Stage], count: Int) {
  require are_stages_of(samples, counted, stops, listed), counted.size == samples.size
  require stops[0].at == 0, 0 <= count <= listed.size

  claim listed[..count].sum(stage => stage.climb) == rises(counted, 0, stops[count].at)
  claim listed[..count].sum(stage => stage.descent) == falls(counted, 0, stops[count].at)

  decreases count

  if count > 0 {
    stages_join(samples, counted, stops, listed, count - 1)
    stretches_join(counted, 0, stops[count - 1].at, stops[count].at)
  }
}

pub proof fn stretches_join(counted: [Int], first: Int, middle: Int, last: Int) {
  require 0 <= first <= middle <= last < counted.size

  claim rises(counted, first, middle) + rises(counted, middle, last) == rises(counted, first, last)
  claim falls(counted, first, middle) + falls(counted, middle, last) == falls(counted, first, last)

  decreases last

  if last > middle { stretches_join(counted, first, middle, last - 1) }
}

proof fn heights_give_totals(samples: [Int], threshold: Threshold, found: [Turn], counted: [Int]) {
  require samples.size > 0, are_turns_of(samples, threshold, found)
  require are_heights_of(samples, found, counted)

  claim rises(counted, 0, samples.size - 1) == climb_of(found)
  claim falls(counted, 0, samples.size - 1) == descent_of(found)

  end = samples.size - 1
  if found.last() is some(final) {
    totals_at_turn(samples, threshold, found, counted, found.size - 1)

    // The heights are flat after the last turn, so that stretch adds nothing.
    one_way(counted, final.last, end)
    stretches_join(counted, 0, final.last, end)
  }
}

proof fn totals_at_turn(
  samples: [Int],
  threshold: Threshold,
  found: [Turn],
  counted: [Int],
  index: Int,
) {
  require are_turns_of(samples, threshold, found), are_heights_of(samples, found, counted)
  require 0 <= index < found.size

  claim rises(counted, 0, found[index].last) == climb_of(found[..index + 1])
  claim falls(counted, 0, found[index].last) == descent_of(found[..index + 1])

  decreases index

  to = found[index]
  prove is_on_track(samples, threshold, to) and is_counted_up_to(samples, found, counted, index)
  if index == 0 {
    one_way(counted, 0, to.last)
  } else {
    from = found[index - 1]
    totals_at_turn(samples, threshold, found, counted, index - 1)
    prove every at in from.last..to.last {
      if to.kind is :peak { counted[at] <= counted[at + 1] } else { counted[at] >= counted[at + 1] }
    } by {
      if at < to.first { slope_never_turns_back(samples, threshold, from, to, at) }
    }

    one_way(counted, from.last, to.last)
    stretches_join(counted, 0, from.last, to.last)
  }
}

// This is why wobbles add nothing to a stage. The heights go from one turn's elevation to the
// next's without ever going back.
proof fn slope_never_turns_back(
  samples: [Int],
  threshold: Threshold,
  from: Turn,
  to: Turn,
  at: Int,
) {
  require is_on_track(samples, threshold, from), is_on_track(samples, threshold, to)
  require is_leg(samples, threshold, from, to), from.last <= at < to.first

  here = slope_height(samples, from, to, at)
  next = slope_height(samples, from, to, at + 1)
  claim if to.kind is :peak { here <= next } else { here >= next }
  claim if at == from.last { here == from.elevation }
  claim if at + 1 == to.first { next == to.elevation }
}

// A stretch that never turns back counts for the difference between its ends.
proof fn one_way(counted: [Int], first: Int, last: Int) {
  require 0 <= first <= last < counted.size

  claim if every at in first..last { counted[at] <= counted[at + 1] } {
    rises(counted, first, last) == counted[last] - counted[first]
      and falls(counted, first, last) == 0
  }

  claim if every at in first..last { counted[at] >= counted[at + 1] } {
    falls(counted, first, last) == counted[first] - counted[last]
      and rises(counted, first, last) == 0
  }

  decreases last

  if last > first { one_way(counted, first, last - 1) }
}
