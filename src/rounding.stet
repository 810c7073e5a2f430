// Rounds climbs and descents for print, once the counting is done.
import ./ascent { Summary }

pub type Step = Int where it >= 1, "must be at least 1"

// No track climbs this far, and it leaves room to round up in an i128.
const max_figure: i128 = 1 << 126

pub fn totals(take summary: Summary, step: Step) -> Summary {
  proved require 0 <= summary.climb <= max_figure and 0 <= summary.descent <= max_figure

  claim result.climb == nearest(summary.climb, step)
  claim result.descent == nearest(summary.descent, step)
  claim result.turns == summary.turns
  claim never panics
  claim terminates

  Summary { ..summary, climb: round(summary.climb, step), descent: round(summary.descent, step) }
}

fn round(figure: i128, step: Step) -> i128 {
  proved require 0 <= figure <= max_figure

  claim result == nearest(figure, step)

  excess = figure % step
  if 2 * excess < step { figure - excess } else { figure - excess + step }
}

// The nearest multiple of `step`, or the higher of two that are as near.
pub spec fn nearest(figure: Int, step: Step) -> Int {
  claim result % step == 0 and -step < 2 * (result - figure) <= step

  (2 * figure + step).floor_div(2 * step) * step
}
