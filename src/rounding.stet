// Rounds climbs and descents for print, once the counting is done.
import ./ascent { Summary }
import ./stages { Stage }

pub type Step = Int where it >= 1, "must be at least 1"

// No track climbs this far, and it leaves room to round up in an i128.
const max_figure: i128 = 1 << 126

pub fn totals(take summary: Summary, step: Step) -> Summary {
  proved require 0 <= summary.climb <= max_figure and 0 <= summary.descent <= max_figure

  claim result.climb == nearest(summary.climb, step)
  claim result.descent == nearest(summary.descent, step)
  claim result.turns == summary.turns
  claim never panics
  claim terminates

  Summary { ..summary, climb: round(summary.climb, step), descent: round(summary.descent, step) }
}

// Stages that were rounded one by one wouldn't add up to the route. So what's rounded is a running
// total at each stop, which the other stops have no say in, and a stage gets the difference. Climb
// runs from the start and descent from the end, so that the way back rounds the same numbers.
pub fn shares(take listed: List<Stage>, step: Step) -> List<Stage> {
  // The passes would change nothing, and would slow down a long report.
  if step == 1 { return listed }

  var climb = Tally {}, descent = Tally {}
  for edit stage in listed { stage.climb = climb.add(stage.climb, step) }
  for edit stage in reverse listed { stage.descent = descent.add(stage.descent, step) }
  listed
}

type Tally { exact: i128 = 0, rounded: i128 = 0 }

// Returns how much the rounded total grows.
fn Tally.add(edit self, figure: i128, step: Step) -> i128 {
  before = @rounded
  @exact += figure
  @rounded = round(@exact, step)
  @rounded - before
}

fn round(figure: i128, step: Step) -> i128 {
  proved require 0 <= figure <= max_figure

  claim result == nearest(figure, step)

  excess = figure % step
  if 2 * excess < step { figure - excess } else { figure - excess + step }
}

// The nearest multiple of `step`, or the higher of two that are as near.
pub spec fn nearest(figure: Int, step: Step) -> Int {
  claim result % step == 0 and -step < 2 * (result - figure) <= step

  (2 * figure + step).floor_div(2 * step) * step
}
