// Reads a track: one whole number on each line, perhaps with a name, and blank lines ignored.

pub table Problem | message: LogLine {
  not_a_number    | "expected one whole number"
  too_large       | "the number doesn't fit in 64 bits"
  nothing_to_name | "expected one whole number before the @"
  empty_name      | "expected a name after the @"
  name_not_utf8   | "the name isn't valid UTF-8"
  control_in_name | "the name holds a tab or another control character"
}

pub data BadLine { line_number: Int, problem: Problem }

// A sample's index, and what it's called.
pub data Stop { at: Size, name: Text }

pub type Track {
  pub readonly samples: List<Int> = [],
  pub readonly named: List<Stop> = [],
  pub readonly cut_off_line: Int? = none,  // the last line's number, if it may be cut off
  lines_read: Int = 0,
}
  claim are_stops_on(@samples.size, @named)

pub fn Track.new() -> Track { Track {} }

// Takes a line with its ending, if it has one.
pub fn Track.add_line(edit self, line: [u8]) {
  // A line is refused exactly when it's bad, and otherwise adds its number, if it has one.
  claim succeeds == is_good(line)
  claim if succeeds { @samples == old @samples + numbers_on(line) }

  // Its name, if it has one, goes to that sample and to no other.
  claim if succeeds and name_on(line) is none { @named == old @named }
  claim if succeeds and name_on(line) is some(name) {
    @named.last() is some(stop)
      and @named == old @named + [stop]
      and stop.at == (old @samples).size
      and stop.name.bytes == name
  }

  // Every line is counted, so that a refusal names the right one.
  claim @lines_read == old @lines_read + 1
  claim if fails BadLine { line_number, .. } { line_number == @lines_read }

  // The log may be cut off exactly when this line, its last so far, holds a sample and has no LF.
  claim if succeeds {
    @cut_off_line
      == if numbers_on(line).size > 0 and line.last() != '\n' { some(@lines_read) } else { none }
  }

  @lines_read += 1
  samples_before = @samples.size
  @add_sample(line) catch problem { fail BadLine { line_number: @lines_read, problem } }

  may_be_cut_off = @samples.size > samples_before and not line.ends_with("\n")
  @cut_off_line = if may_be_cut_off { @lines_read } else { none }
}

// Most lines are only a number, and looking for an `@` in each would slow them down.
fn Track.add_sample(edit self, line: [u8]) {
  sample = parse_number(line) catch problem {
    (number, some(name)) = line.cut('@') else fail problem
    return @add_named_sample(number, name)
  }

  if sample is some(elevation) { @samples.push(elevation) }
}

fn Track.add_named_sample(edit self, number: [u8], name: [u8]) {
  sample = parse_number(number) catch :not_a_number { none }
  elevation = sample else fail Problem.nothing_to_name
  @named.push(Stop { at: @samples.size, name: parse_name(name) })
  @samples.push(elevation)
}

// Returns none if there's only white space.
fn parse_number(padded: [u8]) -> Int? {
  text = padded.trim().utf8() else fail Problem.not_a_number
  if text.is_empty() { return none }

  text.parse_int() catch reason {
    match reason {
      :malformed => fail Problem.not_a_number
      :too_large => fail Problem.too_large
    }
  }
}

fn parse_name(padded: [u8]) -> Text {
  name = padded.trim().utf8() else fail Problem.name_not_utf8
  if name.is_empty() { fail Problem.empty_name }
  if name.bytes.any(byte => byte is 0..=0x1f | 0x7f) { fail Problem.control_in_name }
  name
}

// Apart from white space, a good line is empty, a number, or a number with `@` and a name.
pub spec fn is_good(line: [u8]) -> Bool {
  if name_on(line) is some(name) { return is_number(number_on(line)) and is_name(name) }
  line.trim().size == 0 or is_number(line.trim())
}

// `parsed_int` is std's definition of one or more decimal digits after an optional sign.
spec fn is_number(text: [u8]) -> Bool { parsed_int(text) is some(n) and -(1 << 63) <= n < 1 << 63 }

spec fn is_name(text: [u8]) -> Bool {
  text.size > 0 and is_utf8(text) and every byte in text { byte >= ' ' and byte != 127 }
}

pub spec fn numbers_on(line: [u8]) -> [Int] {
  if parsed_int(number_on(line)) is some(n) { [n] } else { [] }
}

spec fn number_on(line: [u8]) -> [u8] { line[..line.find('@') else line.size].trim() }

pub spec fn name_on(line: [u8]) -> [u8]? {
  if line.find('@') is some(at) { line[at + 1..].trim() } else { none }
}

// The stops are on a track of `size` samples, in order, and no two are at the same sample.
pub spec fn are_stops_on(size: Int, stops: [Stop]) -> Bool {
  (every stop in stops { stop.at < size }) and every later in 0..stops.size {
    every earlier in 0..later { stops[earlier].at < stops[later].at }
  }
}
