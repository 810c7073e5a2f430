// Reads a track: one whole number on each line, with blank lines ignored.

pub table Problem | message: LogLine {
  not_a_number    | "expected one whole number"
  too_large       | "the number doesn't fit in 64 bits"
}

pub data BadLine { line_number: Int, problem: Problem }

pub type Track { pub readonly samples: List<Int> = [], lines_read: Int = 0 }

pub fn Track.new() -> Track { Track {} }

pub fn Track.add_line(edit self, line: [u8]) {
  // A line is refused exactly when it's bad, and otherwise adds its number, if it has one.
  claim succeeds == is_good(line)
  claim if succeeds { @samples == old @samples + numbers_on(line) }

  // Every line is counted, so that a refusal names the right one.
  claim @lines_read == old @lines_read + 1
  claim if fails BadLine { line_number, .. } { line_number == @lines_read }

  @lines_read += 1
  sample = parse_line(line) catch problem { fail BadLine { line_number: @lines_read, problem } }
  if sample is some(elevation) { @samples.push(elevation) }
}

// Returns none for a blank line.
fn parse_line(line: [u8]) -> Int? {
  text = line.trim().utf8() else fail Problem.not_a_number
  if text.is_empty() { return none }

  text.parse_int() catch reason {
    match reason {
      :malformed => fail Problem.not_a_number
      :too_large => fail Problem.too_large
    }
  }
}

// Apart from white space at its ends, a good line is empty or is a decimal number that fits in 64
// bits. `parsed_int` is std's definition of one or more digits after an optional sign.
pub spec fn is_good(line: [u8]) -> Bool {
  line.trim().size == 0 or (parsed_int(line.trim()) is some(n) and -(1 << 63) <= n < 1 << 63)
}

pub spec fn numbers_on(line: [u8]) -> [Int] {
  if parsed_int(line.trim()) is some(n) { [n] } else { [] }
}
