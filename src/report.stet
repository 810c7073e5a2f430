// Words a summary for the user.
import ./ascent { Summary }
import ./turns { Turn }

// The totals come first, so that they're on the same lines for every track.
pub fn text(summary: Summary) -> Text {
  var report = "climb {summary.climb}\ndescent {summary.descent}\n"
  for turn in summary.turns {
    report.add("{turn.kind.name} {turn.elevation} at {position(turn)}\n")
  }

  report
}

// People count samples from 1.
fn position(turn: Turn) -> Text {
  if turn.first == turn.last { return "sample {turn.first + 1}" }
  "samples {turn.first + 1}-{turn.last + 1}"
}
