// Words a summary for the user.
import ./ascent { Summary }
import ./stages { Stage }
import ./turns { Turn }

// The totals come first, so that they're on the same lines for every track.
pub fn text(summary: Summary) -> Text {
  claim result.bytes == wording(summary)

  var report = "climb {summary.climb}\ndescent {summary.descent}\n"
  for turn in summary.turns {
    report.add("{turn.kind.name} {turn.elevation} at {position(turn)}\n")
  }

  report
}

// People count samples from 1.
fn position(turn: Turn) -> Text {
  if turn.first == turn.last { return "sample {turn.first + 1}" }
  "samples {turn.first + 1}-{turn.last + 1}"
}

pub fn stage_text(listed: [Stage]) -> Text {
  claim result.bytes == stage_wording(listed)

  var report = ""
  for at, stage in listed {
    report.add("stage {at + 1} samples {stage.from.at + 1}-{stage.to.at + 1}")
    report.add(" climb {stage.climb} descent {stage.descent} low {stage.low} high {stage.high}")
    report.add(": {stage.from.name} -> {stage.to.name}\n")
  }

  report
}

// The report, byte for byte. It shares no code with `text`, and its numbers have no limit.
pub spec fn wording(summary: Summary) -> [u8] {
  total_line("climb", summary.climb)
    + total_line("descent", summary.descent)
    + summary.turns.flat_map(turn => turn_line(turn))
}

spec fn total_line(name: [u8], total: Int) -> [u8] { name + " " + signed_decimal(total) + "\n" }

spec fn turn_line(turn: Turn) -> [u8] {
  kind = if turn.kind is :peak { "peak " } else { "valley " }
  first = signed_decimal(turn.first + 1)
  last = signed_decimal(turn.last + 1)
  place = if turn.first == turn.last { "sample " + first } else { "samples " + first + "-" + last }
  kind + signed_decimal(turn.elevation) + " at " + place + "\n"
}

// The lines for the stages, byte for byte.
pub spec fn stage_wording(listed: [Stage]) -> [u8] {
  last = listed.last() else return []
  stage_wording(listed[..listed.size - 1]) + stage_line(listed.size, last)
}

spec fn stage_line(number: Int, stage: Stage) -> [u8] {
  place = " samples " + signed_decimal(stage.from.at + 1) + "-" + signed_decimal(stage.to.at + 1)
  sums = " climb " + signed_decimal(stage.climb) + " descent " + signed_decimal(stage.descent)
  range = " low " + signed_decimal(stage.low) + " high " + signed_decimal(stage.high)
  names = stage.from.name.bytes + " -> " + stage.to.name.bytes
  "stage " + signed_decimal(number) + place + sums + range + ": " + names + "\n"
}
