// Rounds climbs and descents for print, once the counting is done.
import ./ascent { Summary }
import ./stages { Stage }

pub type Step = Int where it >= 1, "must be at least 1"

// No track climbs this far, and it leaves room to round up in an i128.
const max_figure: i128 = 1 << 126

pub fn totals(take summary: Summary, step: Step) -> Summary {
  proved require 0 <= summary.climb <= max_figure and 0 <= summary.descent <= max_figure

  claim result.climb == nearest(summary.climb, step)
  claim result.descent == nearest(summary.descent, step)
  claim result.turns == summary.turns
  claim never panics
  claim terminates

  Summary { ..summary, climb: round(summary.climb, step), descent: round(summary.descent, step) }
}

// Stages that were rounded one by one wouldn't add up to the route. So what's rounded is a running
// total at each stop, which the other stops have no say in, and a stage gets the difference. Climb
// runs from the start and descent from the end, so that the way back rounds the same numbers.
pub fn shares(take listed: List<Stage>, step: Step) -> List<Stage> {
  proved require can_round(listed)

  claim are_shares_of(old listed, step, result)
  claim never panics
  claim terminates

  // The passes would change nothing, and would slow down a long report.
  if step == 1 { return listed }

  var climb = Tally {}, descent = Tally {}
  spec exact = listed
  for at, edit stage in listed {
    invariant climb.exact == climb_before(exact, at) and climb.rounded == nearest(climb.exact, step)
    invariant every index, done in listed {
      done == Stage { ..exact[index], climb: done.climb }
        and done.climb
          == if index < at { climb_share(exact, step, index) } else { exact[index].climb }
    }

    proof running_totals_step(exact, at)
    stage.climb = climb.add(stage.climb, step)
  }

  spec climbed = listed
  for at, edit stage in reverse listed {
    invariant descent.exact == descent_from(exact, at)
      and descent.rounded == nearest(descent.exact, step)
    invariant every index, done in listed {
      done == Stage { ..climbed[index], descent: done.descent }
        and done.descent
          == if index >= at { descent_share(exact, step, index) } else { exact[index].descent }
    }

    proof running_totals_step(exact, at)
    stage.descent = descent.add(stage.descent, step)
  }

  listed
}

type Tally { exact: i128 = 0, rounded: i128 = 0 }

// Returns how much the rounded total grows.
fn Tally.add(edit self, figure: i128, step: Step) -> i128 {
  proved require 0 <= @exact + figure <= max_figure

  claim @exact == old @exact + figure and @rounded == nearest(@exact, step)
  claim result == @rounded - old @rounded

  before = @rounded
  @exact += figure
  @rounded = round(@exact, step)
  @rounded - before
}

fn round(figure: i128, step: Step) -> i128 {
  proved require 0 <= figure <= max_figure

  claim result == nearest(figure, step)

  excess = figure % step
  if 2 * excess < step { figure - excess } else { figure - excess + step }
}

// The nearest multiple of `step`, or the higher of two that are as near.
pub spec fn nearest(figure: Int, step: Step) -> Int {
  claim result % step == 0 and -step < 2 * (result - figure) <= step

  (2 * figure + step).floor_div(2 * step) * step
}

pub spec fn can_round(exact: [Stage]) -> Bool {
  (every stage in exact { stage.climb >= 0 and stage.descent >= 0 })
    and exact.sum(stage => stage.climb) <= max_figure
    and exact.sum(stage => stage.descent) <= max_figure
}

// What the rounded stages are. Only their climbs and descents differ from the exact ones'.
pub spec fn are_shares_of(exact: [Stage], step: Step, rounded: [Stage]) -> Bool {
  rounded.size == exact.size and every at, stage in rounded {
    stage == Stage { ..exact[at], climb: stage.climb, descent: stage.descent }
      and stage.climb == climb_share(exact, step, at)
      and stage.descent == descent_share(exact, step, at)
  }
}

pub spec fn climb_share(exact: [Stage], step: Step, at: Int) -> Int {
  require 0 <= at < exact.size

  nearest(climb_before(exact, at + 1), step) - nearest(climb_before(exact, at), step)
}

pub spec fn descent_share(exact: [Stage], step: Step, at: Int) -> Int {
  require 0 <= at < exact.size

  nearest(descent_from(exact, at), step) - nearest(descent_from(exact, at + 1), step)
}

pub spec fn climb_before(listed: [Stage], at: Int) -> Int {
  require 0 <= at <= listed.size

  listed[..at].sum(stage => stage.climb)
}

pub spec fn descent_from(listed: [Stage], at: Int) -> Int {
  require 0 <= at <= listed.size

  listed[at..].sum(stage => stage.descent)
}

pub proof fn running_totals_step(exact: [Stage], at: Int) {
  require can_round(exact), 0 <= at < exact.size

  claim climb_before(exact, at + 1) == climb_before(exact, at) + exact[at].climb
  claim descent_from(exact, at) == descent_from(exact, at + 1) + exact[at].descent
  claim 0 <= climb_before(exact, at + 1) <= max_figure
  claim 0 <= descent_from(exact, at) <= max_figure
}
