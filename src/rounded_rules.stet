// Proves that the rounded figures are close to the exact ones, and keep the rules for stages.
import ./ascent { measure }
import ./rounding { Step, are_shares_of, can_round, climb_before, descent_from, nearest }
import ./shares
import ./stages { Stage, split }
import ./track { Stop, are_stops_on }
import ./turns { Threshold }

pub proof fn only_figures_change_and_by_less_than_a_step(
  samples: [Int],
  named: [Stop],
  threshold: Threshold,
  step: Step,
) {
  require are_stops_on(samples.size, named)

  route = measure(samples, threshold)
  shown = rounding.totals(route, step)
  exact = split(samples, named, route.turns)
  rounded = rounding.shares(exact, step)
  claim is_close(shown.climb, route.climb, step) and is_close(shown.descent, route.descent, step)
  claim shown.turns == route.turns and rounded.size == exact.size
  claim every at, stage in rounded {
    is_close(stage.climb, exact[at].climb, step)
      and is_close(stage.descent, exact[at].descent, step)
      and stage == Stage { ..exact[at], climb: stage.climb, descent: stage.descent }
  } by {
    rounding.running_totals_step(exact, at)
    difference_is_close(climb_before(exact, at), exact[at].climb, step)
    difference_is_close(descent_from(exact, at + 1), exact[at].descent, step)
  }

  claim if step == 1 { shown == route and rounded == exact }

  shares.stages_add_up(samples, named, threshold)
}

spec fn is_close(shown: Int, exact: Int, step: Step) -> Bool {
  shown >= 0 and shown % step == 0 and -step < shown - exact < step
}

proof fn difference_is_close(total: Int, figure: Int, step: Step) {
  require total >= 0, figure >= 0

  claim is_close(nearest(total + figure, step) - nearest(total, step), figure, step)
}

pub proof fn rounded_stages_add_up(
  samples: [Int],
  named: [Stop],
  threshold: Threshold,
  step: Step,
) {
  require are_stops_on(samples.size, named)

  route = rounding.totals(measure(samples, threshold), step)
  exact = split(samples, named, route.turns)
  rounded = rounding.shares(exact, step)
  claim rounded.sum(stage => stage.climb) == route.climb
  claim rounded.sum(stage => stage.descent) == route.descent

  shares.stages_add_up(samples, named, threshold)
  shares_join(exact, step, rounded, exact.size)
}

// The roundings at the stops in between cancel out.
proof fn shares_join(exact: [Stage], step: Step, rounded: [Stage], count: Int) {
  require are_shares_of(exact, step, rounded), 0 <= count <= exact.size

  claim rounded[..count].sum(stage => stage.climb) == nearest(climb_before(exact, count), step)
  claim rounded[..count].sum(stage => stage.descent)
    == nearest(descent_from(exact, 0), step) - nearest(descent_from(exact, count), step)

  decreases count

  if count > 0 { shares_join(exact, step, rounded, count - 1) }
}
