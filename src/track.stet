// Reads a track: one whole number on each line, with blank lines ignored.

pub table Problem | message: LogLine {
  not_a_number    | "expected one whole number"
  too_large       | "the number doesn't fit in 64 bits"
}

pub data BadLine { line_number: Int, problem: Problem }

pub type Track { pub readonly samples: List<Int> = [], lines_read: Int = 0 }

pub fn Track.new() -> Track { Track {} }

pub fn Track.add_line(edit self, line: [u8]) {
  @lines_read += 1
  sample = parse_line(line) catch problem { fail BadLine { line_number: @lines_read, problem } }
  if sample is some(elevation) { @samples.push(elevation) }
}

// Returns none for a blank line.
fn parse_line(line: [u8]) -> Int? {
  text = line.trim().utf8() else fail Problem.not_a_number
  if text.is_empty() { return none }

  text.parse_int() catch reason {
    match reason {
      :malformed => fail Problem.not_a_number
      :too_large => fail Problem.too_large
    }
  }
}
