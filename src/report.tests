// Reads a report as a user's script would. This checks the wording from the other side: that it
// loses nothing, and that each figure can be found.
fn read_back(report: Str) -> Summary? {
  lines = report.lines()
  ["climb", climb] = (try lines.get(0)).words().list() else return none
  ["descent", descent] = (try lines.get(1)).words().list() else return none

  var found = List<Turn>()
  for line in lines[2..] { found.push(try read_turn(line)) }
  Summary { climb: try read_total(climb), descent: try read_total(descent), turns: found }
}

fn read_total(digits: Str) -> i128? {
  var total: i128 = 0
  for digit in digits.bytes { total = total * 10 + try digit.to_digit(10) }
  total
}

fn read_turn(line: Str) -> Turn? {
  [kind, elevation, "at", noun, place] = line.words().list() else return none
  (first, last) = place.cut('-')
  if noun != (if last is none { "sample" } else { "samples" }) { return none }

  Turn {
    kind: try turns.Kind.from_name(kind),
    elevation: try elevation.to_int(),
    first: try first.to_int() - 1,
    last: try (last else first).to_int() - 1,
  }
}

test "any track's report reads back as its summary" (
  stretches: List<(Int, Bool)>,
  threshold: turns.Threshold,
) {
  // Some samples are doubled, so that some turns are flat.
  var samples = List<Int>()
  for (elevation, is_flat) in stretches {
    samples.grow_by(if is_flat { 2 } else { 1 }, elevation)
  }

  summary = ascent.measure(samples, threshold)
  expect read_back(text(summary)) == summary
}
