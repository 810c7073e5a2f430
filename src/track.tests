fn read_lines(lines: [Str]) -> List<Int> {
  var track = Track.new()
  for line in lines { track.add_line(line) }
  track.samples
}

test "signs, padding and blank lines are accepted" {
  expect read_lines(["12", "", "  -3\t", " ", "+4", "007"]) == [12, -3, 4, 7]
}

test "any elevations read back as they were written" (elevations: List<Int>) {
  var track = Track.new()
  for elevation in elevations { track.add_line("{elevation}") }
  expect track.samples == elevations
}

test "anything but one whole number is refused, and blank lines count toward its line number" {
  line =
    each("1.5", "12m", "1 200", "1,200", "1e3", "0x10", "-", "--1", "1_000", "1\r2", "elevation")
  expect read_lines(["1", "", line]) fails BadLine { line_number: 3, problem: :not_a_number }
}

test "bytes that aren't text are refused" { expect parse_line(['1', 0xff]) fails :not_a_number }

test "a number is refused only once it's past 64 bits" {
  expect read_lines(["9223372036854775807", "-9223372036854775808"])
    == [Int.max_value(), Int.min_value()]
  expect parse_line(each("9223372036854775808", "-9223372036854775809")) fails :too_large
}

// The claims share `trim` with the code, so this pins down what it takes for white space.
test "a stray byte is refused wherever it is, unless it's white space around the number" {
  for code in 0..256 {
    byte = u8(code)
    if byte is '0'..='9' | '+' | '-' { continue }

    expect parse_line(['1', byte, '2']) fails :not_a_number
    if byte is ' ' | '\t' | '\r' | '\n' | 0x0c {
      expect parse_line([byte, '1', '2']) == 12
      expect parse_line(['1', '2', byte]) == 12
      expect parse_line([byte]) is none
    } else {
      expect parse_line([byte, '1', '2']) fails :not_a_number
      expect parse_line(['1', '2', byte]) fails :not_a_number
      expect parse_line([byte]) fails :not_a_number
    }
  }
}
