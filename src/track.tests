fn track_of(lines: [Str]) -> Track {
  var track = Track.new()
  for line in lines { track.add_line(line) }
  track
}

fn samples_of(lines: [Str]) -> List<Int> { track_of(lines).samples }

// Returns the line's sample, or none if it's blank.
fn parse_line(line: [u8]) -> Int? {
  var track = Track.new()
  track.add_sample(line)
  track.samples.first()
}

test "signs, padding and blank lines are accepted" {
  expect samples_of(["12", "", "  -3\t", " ", "+4", "007"]) == [12, -3, 4, 7]
}

test "any elevations read back as they were written" (elevations: List<Int>) {
  var track = Track.new()
  for elevation in elevations { track.add_line("{elevation}") }
  expect track.samples == elevations
}

test "anything but one whole number is refused, and blank lines count toward its line number" {
  line =
    each("1.5", "12m", "1 200", "1,200", "1e3", "0x10", "-", "--1", "1_000", "1\r2", "elevation")
  expect samples_of(["1", "", line]) fails BadLine { line_number: 3, problem: :not_a_number }
}

test "bytes that aren't text are refused" { expect parse_line(['1', 0xff]) fails :not_a_number }

test "a number is refused only once it's past 64 bits" {
  expect samples_of(["9223372036854775807", "-9223372036854775808"])
    == [Int.max_value(), Int.min_value()]
  expect parse_line(each("9223372036854775808", "-9223372036854775809")) fails :too_large
}

// The claims share `trim` with the code, so this pins down what it takes for white space.
test "a stray byte is refused wherever it is, unless it's white space around the number" {
  for code in 0..256 {
    byte = u8(code)
    if byte is '0'..='9' | '+' | '-' { continue }

    if byte == '@' {
      expect parse_line(['1', byte, '2']) == 1
      expect parse_line([byte, '1', '2']) fails :nothing_to_name
      expect parse_line(['1', '2', byte]) fails :empty_name
      expect parse_line([byte]) fails :nothing_to_name
      continue
    }

    expect parse_line(['1', byte, '2']) fails :not_a_number
    if byte is ' ' | '\t' | '\r' | '\n' | 0x0c {
      expect parse_line([byte, '1', '2']) == 12
      expect parse_line(['1', '2', byte]) == 12
      expect parse_line([byte]) is none
    } else {
      expect parse_line([byte, '1', '2']) fails :not_a_number
      expect parse_line(['1', '2', byte]) fails :not_a_number
      expect parse_line([byte]) fails :not_a_number
    }
  }
}

test "a name is all that follows the first @, without white space at its ends" {
  track = track_of(["1@Hütte", "", "2", " 3\t@\t Café @  2 km \r", "+4 @ Hütte", "5 @@"])
  expect track.samples == [1, 2, 3, 4, 5]
  expect track.named.map(stop => "{stop.at} {stop.name}")
    == ["0 Hütte", "2 Café @  2 km", "3 Hütte", "4 @"]
}

test "an @ needs one whole number before it" {
  expect parse_line(
    each("@ Col", " \t@ Col", "1.5 @ Col", "1 2 @ Col", "Col @ 12", "-@")
  ) fails :nothing_to_name
  expect parse_line([0xff, '@', 'a']) fails :nothing_to_name
  expect parse_line("9223372036854775808 @ Col") fails :too_large
}

test "an @ needs a name after it" { expect parse_line(each("1@", "1 @ \t\r")) fails :empty_name }

test "a name can hold any ASCII byte but a control character, and no stray byte past ASCII" {
  for code in 0..256 {
    line = ['1', '@', 'a', u8(code), 'b']
    match code {
      32..=126 => expect parse_line(line) == 1
      128..=255 => expect parse_line(line) fails :name_not_utf8
      else => expect parse_line(line) fails :control_in_name
    }
  }
}

test "a control character at a name's end is refused, unless it's white space" {
  expect parse_line(each("1 @ \u{b}a", "1 @ a\u{0}", "1 @ a\u{7f}")) fails :control_in_name
}

test "white space and control characters outside ASCII stay in a name" {
  name = each("\u{a0}", "a\u{85}b", "Col\u{3000}")
  expect track_of(["1 @ {name}"]).named == [Stop { at: 0, name }]
}
