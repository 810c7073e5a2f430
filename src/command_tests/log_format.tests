// Which lines a log may have, and how a bad one is reported.
import server/scenarios { CommandResult, run_command, write_file }
import ../ascent
import ../main { cut_off_warning, refusal, with_tool }
import ../report
import ./generated_logs { GoodLine, Layout, lay_out, run_on_bytes }

type Flaw = decimal(Int) | two_numbers(Int, Int) | lone_sign | late_mark | not_text | too_large(u16)

fn Flaw.bytes(self) -> List<u8> {
  match self {
    :decimal(number) => "{number}.0".bytes
    :two_numbers(first, second) => "{first} {second}".bytes
    :lone_sign => "-".bytes
    :late_mark => " \u{feff}1".bytes
    :not_text => ['1', 0xff]
    :too_large(excess) => "{i128(Int.max_value()) + 1 + excess}".bytes
  }
}

fn run_on_lines(lines: [List<u8>], layout: Layout) -> CommandResult {
  run_on_bytes(lay_out(lines, layout), layout)
}

test "a byte-order mark, CR LF and blank lines aren't samples" with scenarios {
  with_tool(() => {
    expect run_command("-t 5", input: "\u{feff}3\r\n\r\n-9\r\n") == CommandResult {
      stdout: "climb 0\ndescent 12\npeak 3 at sample 1\nvalley -9 at sample 2\n",
    }
  })
}

test "a good log gives the report for its numbers, however it's laid out" (
  lines: List<GoodLine>,
  layout: Layout,
) {
  summary = ascent.measure(lines.filter_map(line => line.number()), 5)
  ends_in_sample = not layout.has_final_newline and lines.last()?.number() is not none
  expect run_on_lines(lines.map(line => line.bytes()), layout) == CommandResult {
    stdout: report.text(summary),
    stderr: if ends_in_sample { cut_off_warning(lines.size) } else { "" },
  }
}

test "a line that's longer than any one read is judged whole" with scenarios {
  padding = " ".repeat(100_000)
  with_tool(() => {
    expect run_command("-t 5", input: "0\n{padding}9{padding}\n")
      == CommandResult { stdout: "climb 9\ndescent 0\nvalley 0 at sample 1\npeak 9 at sample 2\n" }

    expect run_command("-t 5", input: "0\n9{padding}9\n")
      == refusal(1, "line 2: expected one whole number")
  })
}

test "a bad line gives an error and no figures" with scenarios {
  with_tool(() => {
    expect run_command("-t 5", input: "0\n50\n0\n12.5\n9\n")
      == refusal(1, "line 4: expected one whole number")
    expect run_command("-t 5", input: "99999999999999999999\n")
      == refusal(1, "line 1: the number doesn't fit in 64 bits")
  })
}

test "a bad name gives an error that says what's wrong, and no figures" with scenarios {
  command = each("-t 5", "-t 5 --stages")
  with_tool(() => {
    expect run_command(command, input: "100\n\n@ Col\n130\n")
      == refusal(1, "line 3: expected one whole number before the @")
    expect run_command(command, input: "100 @ \n")
      == refusal(1, "line 1: expected a name after the @")
    expect run_command(command, input: "100\n110 @ Col\r120\r130\n")
      == refusal(1, "line 2: the name holds a tab or another control character")

    write_file("latin1.txt", ['1', '@', 'H', 0xfc, 't', 't', 'e'])
    expect run_command("{command} latin1.txt") == refusal(1, "line 1: the name isn't valid UTF-8")
  })
}

test "the first bad line is reported wherever it is, with no figures" (
  before: List<GoodLine>,
  flaw: Flaw,
  after: List<GoodLine>,
  later_flaw: Flaw?,
  layout: Layout,
) {
  var lines = before.map(line => line.bytes())
  lines.push(flaw.bytes())
  lines.append(after.map(line => line.bytes()))
  if later_flaw is some(later) { lines.push(later.bytes()) }

  problem = if flaw is :too_large(_) {
    "the number doesn't fit in 64 bits"
  } else {
    "expected one whole number"
  }

  expect run_on_lines(lines, layout) == refusal(1, "line {before.size + 1}: {problem}")
}

test "if a line's number and its name are both bad, the message is about the number"
    with scenarios {
  with_tool(() => {
    expect run_command("-t 5", input: "100\n9223372036854775808 @\nabc\n")
      == refusal(1, "line 2: the number doesn't fit in 64 bits")
  })
}
