// Proves that the rounded figures are close to the exact ones, and keep the rules for stages.
import ./ascent { measure }
import ./rounding { Step, are_shares_of, can_round, climb_before, descent_from, nearest }
import ./stage_rules { is_split }
import ./stage_symmetry { are_names_reversed, is_walked_back }
import ./stages { Stage, is_stop, split }
import ./track { Stop, are_stops_on }
import ./turns { Threshold }

pub proof fn only_figures_change_and_by_less_than_a_step(
  samples: [Int],
  named: [Stop],
  threshold: Threshold,
  step: Step,
) {
  require are_stops_on(samples.size, named)

  route = measure(samples, threshold)
  shown = rounding.totals(route, step)
  exact = split(samples, named, route.turns)
  rounded = rounding.shares(exact, step)
  claim is_close(shown.climb, route.climb, step) and is_close(shown.descent, route.descent, step)
  claim shown.turns == route.turns and rounded.size == exact.size
  claim every at, stage in rounded {
    is_close(stage.climb, exact[at].climb, step)
      and is_close(stage.descent, exact[at].descent, step)
      and stage == Stage { ..exact[at], climb: stage.climb, descent: stage.descent }
  } by {
    rounding.running_totals_step(exact, at)
    difference_is_close(climb_before(exact, at), exact[at].climb, step)
    difference_is_close(descent_from(exact, at + 1), exact[at].descent, step)
  }

  claim if step == 1 { shown == route and rounded == exact }

  stage_rules.stages_add_up(samples, named, threshold)
}

spec fn is_close(shown: Int, exact: Int, step: Step) -> Bool {
  shown >= 0 and shown % step == 0 and -step < shown - exact < step
}

proof fn difference_is_close(total: Int, figure: Int, step: Step) {
  require total >= 0, figure >= 0

  claim is_close(nearest(total + figure, step) - nearest(total, step), figure, step)
}

pub proof fn rounded_stages_add_up(
  samples: [Int],
  named: [Stop],
  threshold: Threshold,
  step: Step,
) {
  require are_stops_on(samples.size, named)

  route = rounding.totals(measure(samples, threshold), step)
  exact = split(samples, named, route.turns)
  rounded = rounding.shares(exact, step)
  claim rounded.sum(stage => stage.climb) == route.climb
  claim rounded.sum(stage => stage.descent) == route.descent

  stage_rules.stages_add_up(samples, named, threshold)
  shares_join(exact, step, rounded, exact.size)
}

// The roundings at the stops in between cancel out.
proof fn shares_join(exact: [Stage], step: Step, rounded: [Stage], count: Int) {
  require are_shares_of(exact, step, rounded), 0 <= count <= exact.size

  claim rounded[..count].sum(stage => stage.climb) == nearest(climb_before(exact, count), step)
  claim rounded[..count].sum(stage => stage.descent)
    == nearest(descent_from(exact, 0), step) - nearest(descent_from(exact, count), step)

  decreases count

  if count > 0 { shares_join(exact, step, rounded, count - 1) }
}

pub proof fn the_way_back_is_rounded_alike(
  samples: [Int],
  named: [Stop],
  named_back: [Stop],
  threshold: Threshold,
  step: Step,
) {
  require are_stops_on(samples.size, named), are_names_reversed(samples.size, named, named_back)

  route = rounding.totals(measure(samples, threshold), step)
  route_back = rounding.totals(measure(samples.reversed(), threshold), step)
  exact = split(samples, named, route.turns)
  exact_back = split(samples.reversed(), named_back, route_back.turns)
  out = rounding.shares(exact, step)
  back = rounding.shares(exact_back, step)
  claim route_back.climb == route.descent and route_back.descent == route.climb
  claim back.size == out.size
  claim every at, stage in back {
    is_walked_back(samples.size, named, out[out.size - 1 - at], stage)
  }

  stage_rules.stages_add_up(samples, named, threshold)
  stage_rules.stages_add_up(samples.reversed(), named_back, threshold)
  ascent.the_way_back_is_a_mirror_image(samples, threshold)
  stage_symmetry.the_way_back_has_the_same_stages(samples, named, named_back, threshold)
  rounding_keeps_a_mirror_image(samples.size, named, exact, exact_back, step, out, back)
}

proof fn rounding_keeps_a_mirror_image(
  size: Int,
  named: [Stop],
  exact: [Stage],
  exact_back: [Stage],
  step: Step,
  out: [Stage],
  back: [Stage],
) {
  require are_shares_of(exact, step, out), are_shares_of(exact_back, step, back)
  require exact_back.size == exact.size
  require every at, stage in exact_back {
    is_walked_back(size, named, exact[exact.size - 1 - at], stage)
  }

  claim every at, stage in back { is_walked_back(size, named, out[out.size - 1 - at], stage) } by {
    running_totals_are_mirrored(exact, exact_back, at)
    running_totals_are_mirrored(exact, exact_back, at + 1)
    running_totals_are_mirrored(exact_back, exact, out.size - 1 - at)
    running_totals_are_mirrored(exact_back, exact, out.size - at)
  }
}

// At any stop, the climb so far on the way back is the descent still to come on the way out.
proof fn running_totals_are_mirrored(out: [Stage], back: [Stage], count: Int) {
  require back.size == out.size, 0 <= count <= out.size
  require every at, stage in back { stage.climb == out[out.size - 1 - at].descent }

  claim climb_before(back, count) == descent_from(out, out.size - count)

  decreases count

  if count > 0 { running_totals_are_mirrored(out, back, count - 1) }
}

// Naming one more sample, `named[index]`, splits one rounded stage into two that add up to it, and
// leaves the others as they were.
pub proof fn one_more_stop_splits_one_rounded_stage(
  samples: [Int],
  named: [Stop],
  threshold: Threshold,
  step: Step,
  index: Size,
) {
  require are_stops_on(samples.size, named), index < named.size
  require 0 < named[index].at < samples.size - 1

  found = measure(samples, threshold).turns
  exact_before = split(samples, named.without(index), found)
  exact_after = split(samples, named, found)
  before = rounding.shares(exact_before, step)
  after = rounding.shares(exact_after, step)
  at = if is_stop(named, 0) { index - 1 } else { index }
  claim is_split(before, at, named[index], after)

  stage_rules.stages_add_up(samples, named.without(index), threshold)
  stage_rules.stages_add_up(samples, named, threshold)
  stage_rules.one_more_stop_splits_one_stage(samples, named, threshold, index)
  rounding_keeps_a_split(exact_before, exact_after, at, named[index], step, before, after)
}

proof fn rounding_keeps_a_split(
  exact_before: [Stage],
  exact_after: [Stage],
  at: Int,
  new_stop: Stop,
  step: Step,
  before: [Stage],
  after: [Stage],
) {
  require is_split(exact_before, at, new_stop, exact_after)
  require are_shares_of(exact_before, step, before), are_shares_of(exact_after, step, after)

  claim is_split(before, at, new_stop, after)

  prove every index in 0..at { after[index] == before[index] } by {
    old_stops_keep_their_totals(exact_before, at, new_stop, exact_after, index)
    old_stops_keep_their_totals(exact_before, at, new_stop, exact_after, index + 1)
  }

  prove every index in at + 1..before.size { after[index + 1] == before[index] } by {
    old_stops_keep_their_totals(exact_before, at, new_stop, exact_after, index)
    old_stops_keep_their_totals(exact_before, at, new_stop, exact_after, index + 1)
  }

  old_stops_keep_their_totals(exact_before, at, new_stop, exact_after, at)
  old_stops_keep_their_totals(exact_before, at, new_stop, exact_after, at + 1)
}

proof fn old_stops_keep_their_totals(
  before: [Stage],
  at: Int,
  new_stop: Stop,
  after: [Stage],
  index: Int,
) {
  require is_split(before, at, new_stop, after), 0 <= index <= before.size

  moved = if index <= at { index } else { index + 1 }
  claim climb_before(after, moved) == climb_before(before, index)
  claim descent_from(after, moved) == descent_from(before, index)
}
