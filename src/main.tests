// These tests run the real main on a simulated machine.
import sim
import system { FakeEnv, FakeLog, FakeStdout }
import server/scenarios { CommandResult, main_host, run_command, start_command, write_file }
import ./command_tests/example_logs { hike, hike_report }

pub fn with_tool(scene: fn()) {
  scenarios.run(main, autostart: false, files: [("hike.txt", hike)], scene)
}

pub fn refusal(exit_code: u8, message: Str) -> CommandResult {
  CommandResult { exit_code, stderr: "ascent: {message}\n" }
}

pub fn cut_off_warning(line_number: Int) -> Text {
  "ascent: line {line_number}: warning: no line ending, so the log may be cut off\n"
}

test "a byte-order mark, CR LF and blank lines aren't samples" with scenarios {
  with_tool(() => {
    expect run_command("-t 5", input: "\u{feff}3\r\n\r\n-9\r\n") == CommandResult {
      stdout: "climb 0\ndescent 12\npeak 3 at sample 1\nvalley -9 at sample 2\n",
    }
  })
}

test "a bad line gives an error and no figures" with scenarios {
  with_tool(() => {
    expect run_command("-t 5", input: "0\n50\n0\n12.5\n9\n")
      == refusal(1, "line 4: expected one whole number")
    expect run_command("-t 5", input: "99999999999999999999\n")
      == refusal(1, "line 1: the number doesn't fit in 64 bits")
  })
}

test "a log that's cut off in a number gets its report and a warning" with scenarios {
  with_tool(() => {
    expect run_command("-t 5", input: "1400\n1650\n16") == CommandResult {
      stdout: "climb 250\ndescent 1634\n"
        + "valley 1400 at sample 1\npeak 1650 at sample 2\nvalley 16 at sample 3\n",
      stderr: cut_off_warning(3),
    }

    write_file("live.txt", "1400\n\n1400\n14")
    expect run_command("-t 5 live.txt") == CommandResult {
      stdout: "climb 0\ndescent 1386\npeak 1400 at samples 1-2\nvalley 14 at sample 3\n",
      stderr: cut_off_warning(4),
    }
  })
}

test "a log that's cut off in a name, or between CR and LF, gets the warning too" with scenarios {
  with_tool(() => {
    expect run_command("-t 5 --stages --round 10", input: "1400 @ Car park\n1654 @ Col de Ba")
      == CommandResult {
        stdout: "climb 250\ndescent 0\nvalley 1400 at sample 1\npeak 1654 at sample 2\n"
          + "stage 1 samples 1-2 climb 250 descent 0 low 1400 high 1654: Car park -> Col de Ba\n",
        stderr: cut_off_warning(2),
      }

    expect run_command("-t 5", input: "1400\r\n1650\r") == CommandResult {
      stdout: "climb 250\ndescent 0\nvalley 1400 at sample 1\npeak 1650 at sample 2\n",
      stderr: cut_off_warning(2),
    }
  })
}

test "a last line that's blank or refused gets no warning" with scenarios {
  with_tool(() => {
    expect run_command("-t 5", input: "1400\n1650\n1600\n \t") == CommandResult {
      stdout: "climb 250\ndescent 50\n"
        + "valley 1400 at sample 1\npeak 1650 at sample 2\nvalley 1600 at sample 3\n",
    }

    expect run_command("-t 5", input: "\u{feff}")
      == CommandResult { stdout: "climb 0\ndescent 0\n" }
    expect run_command("-t 5", input: "1400\n1650 @")
      == refusal(1, "line 2: expected a name after the @")
  })
}

test "a log whose last name would swallow the next log's first sample gets the warning"
    with scenarios {
  first = "1400\n1650 @ Hut"
  joined_report = """
    climb 300
    descent 0
    valley 1400 at sample 1
    peak 1700 at sample 3
    stage 1 samples 1-2 climb 250 descent 0 low 1400 high 1650: start -> Hut1900
    stage 2 samples 2-3 climb 50 descent 0 low 1650 high 1700: Hut1900 -> end

    """

  with_tool(() => {
    expect run_command("-t 5", input: first) == CommandResult {
      stdout: "climb 250\ndescent 0\nvalley 1400 at sample 1\npeak 1650 at sample 2\n",
      stderr: cut_off_warning(2),
    }

    // Once they're joined there's nothing to see, since Hut1900 is a fair name.
    expect run_command("-t 5 --stages", input: first + "1900\n1700\n")
      == CommandResult { stdout: joined_report }
  })
}

test "logs that are joined with an LF between them, as README.md shows, keep every sample"
    with scenarios {
  first = "1400\n1650" + each("", " @ Hut") + each("", "\r", "\n", "\r\n")
  with_tool(() => {
    expect run_command("-t 5", input: "{first}\n1900\n1700\n") == CommandResult {
      stdout: "climb 500\ndescent 200\n"
        + "valley 1400 at sample 1\npeak 1900 at sample 3\nvalley 1700 at sample 4\n",
    }
  })
}

test "a bad name gives an error that says what's wrong, and no figures" with scenarios {
  command = each("-t 5", "-t 5 --stages")
  with_tool(() => {
    expect run_command(command, input: "100\n\n@ Col\n130\n")
      == refusal(1, "line 3: expected one whole number before the @")
    expect run_command(command, input: "100 @ \n")
      == refusal(1, "line 1: expected a name after the @")
    expect run_command(command, input: "100\n110 @ Col\r120\r130\n")
      == refusal(1, "line 2: the name holds a tab or another control character")

    write_file("latin1.txt", ['1', '@', 'H', 0xfc, 't', 't', 'e'])
    expect run_command("{command} latin1.txt") == refusal(1, "line 1: the name isn't valid UTF-8")
  })
}

test "a reader that goes away ends the tool with 141" with scenarios {
  with_tool(() => {
    process = start_command("-t 5 hike.txt")
    process.close_output()
    expect process.wait_for_exit(1m) == 141
  })
}

test "a reader that goes away, as `head` does, doesn't lose the warning" with scenarios {
  with_tool(() => {
    write_file("cut.txt", "1400\n14")
    process = start_command("-t 5 cut.txt")
    process.close_output()
    expect process.wait_for_exit(1m) == 141
    expect process.stderr() == cut_off_warning(2)
  })
}

fn run_with_lost_output(arguments: [Text], input: Str) -> CommandResult {
  run_on_pipe(Pipe { input: input.bytes }, arguments, FakeStdout { lost: true })
}

test "help that can't be written is an error, like a report that can't" {
  expected =
    refusal(3, "the output is incomplete: \"standard output\": the system reported an error")
  expect run_with_lost_output(["-t", "5"], hike) == expected
  expect run_with_lost_output([each("--help", "-h")], "") == expected
}

// Standard input that arrives in pieces. If it's broken, one read fails before it ends, so a
// program that ignored the failure would take what it had for the whole log.
shared type Pipe { input: List<u8>, piece_size: Size = 4096, is_broken: Bool = false }

Pipe is Stdin {
  fn read(edit self, max_bytes: Int) -> Stdin.read {
    if @input.is_empty() {
      return if replace(edit @is_broken, false) { :failed(:other) } else { :closed }
    }

    size = min(min(max_bytes, @piece_size), @input.size)
    piece = copy @input[..size]
    @input.remove_range(0, size)
    :ok(piece)
  }

  fn read_into(edit self, edit into: [u8]) -> Stdin.read_into {
    system.copy_input_(@read(into.size), edit into)
  }

  fn open_file(self) -> Stdin.open_file { :stream }
  fn stat_file(self) -> Stdin.stat_file { :stream }
}

// Runs the command on fake standard streams, which can fail as the simulated machine's can't.
fn run_on_pipe(
  take pipe: Pipe,
  arguments: [Text] = ["-t", "5"],
  take output: FakeStdout = FakeStdout.new(),
) -> CommandResult {
  with Stdin = take pipe,
      Env = FakeEnv { arguments },
      Stdout, Console = take output,
      Log = FakeLog.new() {
    exit_code = main()
    CommandResult {
      exit_code,
      stdout: Stdout.out.utf8_lossy(),
      stderr: Log.lines.map(line => "{line}\n").join(""),
    }
  }
}

test "standard input that breaks off at any byte gives an error and no figures" {
  for piece_size in [1, 7, 4096] {
    expect run_on_pipe(Pipe { input: hike.bytes, piece_size })
      == CommandResult { stdout: hike_report }

    for end in 0..=hike.size {
      expect run_on_pipe(Pipe { input: hike.bytes[..end], piece_size, is_broken: true })
        == refusal(2, "\"standard input\": the system reported an error")
    }
  }
}

// A climb of 100 in a log that takes several reads.
fn long_hike() -> Text { "0\n".repeat(10_000) + "100\n".repeat(10_000) }

const long_hike_report =
  "climb 100\ndescent 0\nvalley 0 at samples 1-10000\npeak 100 at samples 10001-20000\n"

test "a disk that fails at any call gives an error and no figures" with scenarios {
  with_tool(() => {
    write_file("long.txt", long_hike())
    for call in 0..=10 {
      main_host().edit_disk(disk => { disk.failing_calls = [call] })
      outcome = run_command("-t 5 long.txt")
      if main_host().edit_disk(disk => disk.failing_calls.is_empty()) {
        expect outcome == refusal(2, "\"long.txt\": the system reported an error")
        expect call < 10  // So no call was left out.
      } else {
        expect outcome == CommandResult { stdout: long_hike_report }
        expect call > 3  // So a read failed after others had worked.
      }
    }
  })
}

// Rewrites log.txt before each of the command's file operations in turn, in a new run each time.
// Returns those runs' results, and then that of a last run, in which the file is left alone.
fn results_of_rewriting(before: Str, after: Str, keeps_time: Bool = false) -> List<CommandResult> {
  var results = List<CommandResult>()
  loop {
    write_file("log.txt", before)
    (outcome, change) = sim.pause_at_file_operation(
      results.size + 1,
      1m,
      () => run_command("-t 5 log.txt"),
      _ => main_host().edit_disk(disk => {
        if keeps_time {
          disk.files["log.txt"] = after.bytes
        } else {
          disk.write_file("log.txt", after)
        }
      }),
    )

    results.push(outcome)
    if change is none { return results }
  }
}

const changed_message = "\"log.txt\": it has changed since it was read"

test "a file that's cut short while it's being read gives an error and no figures" with scenarios {
  with_tool(() => {
    var outcomes = results_of_rewriting(long_hike(), "0\n50\n", keeps_time: true)

    // It's cut before the run looks at it, just before the reads, between them, just after them,
    // and then once the run is done with it.
    changed = refusal(2, changed_message)
    outcomes.dedup()
    expect outcomes == [
      CommandResult { stdout: "climb 50\ndescent 0\nvalley 0 at sample 1\npeak 50 at sample 2\n" },
      changed,
      refusal(2, "\"log.txt\": it's busy"),
      changed,
      CommandResult { stdout: long_hike_report },
    ]
  })
}

test "a flat log that's overwritten with another while it's being read has no climb"
    with scenarios {
  with_tool(() => {
    for outcome in results_of_rewriting("1000\n".repeat(2000), "2000\n".repeat(2000)) {
      expect outcome == CommandResult { stdout: "climb 0\ndescent 0\n" }
        or outcome == refusal(2, changed_message)
    }
  })
}

// Standard input as `< log.txt` gives it.
shared type Redirect {}

Redirect is Stdin {
  fn read(self, _max_bytes: Int) -> Stdin.read { panic("it should be read as a file") }

  fn read_into(self, edit _into: [u8]) -> Stdin.read_into { panic("it should be read as a file") }

  fn open_file(self) -> Stdin.open_file {
    file = io.open("log.txt") catch e { return :failed(e.reason) }
    :ok(file.into_handle())
  }

  fn stat_file(self) -> Stdin.stat_file {
    :ok(io.open("log.txt").stat() catch _ { panic("the test wrote the log") })
  }
}

// Plays the shell's part in `ascent -t 5 < log.txt`, or else just runs the command.
fn main_or_redirect(is_redirected: Bool) -> u8 {
  if not is_redirected { return main() }
  with Stdin = Redirect {}, Env = FakeEnv { arguments: ["-t", "5"] } { main() }
}

// Each line is padded, so that a log of a few samples takes several reads.
fn padded_log(samples: [Int]) -> Text {
  samples.map(sample => "{sample}".pad_start(2500) + "\n").join("")
}

fn success(samples: [Int]) -> CommandResult {
  CommandResult { stdout: report.text(ascent.measure(samples, 5)) }
}

fn check_change_at_each_operation(before: [Int], after: [Int]) {
  outcomes = results_of_rewriting(padded_log(before), padded_log(after))
  expect outcomes.last() == success(before)

  for outcome in outcomes {
    expect outcome == success(before)
      or outcome == success(after)
      or (outcome.exit_code == 2 and outcome.stdout == "")
  }
}

test "two level logs aren't joined into a hill, whether named or redirected" with scenarios {
  is_redirected = each(false, true)
  scenarios.run(() => main_or_redirect(is_redirected), autostart: false, () => {
    check_change_at_each_operation([0, 0], [1, 5])
  })
}

type ShortTrack = List<Int> where 2 <= it.size <= 6

test "however a file changes during a run, any figures are for the whole old log or the new one" (
  first: ShortTrack,
  second: ShortTrack,
) with scenarios {
  for is_redirected in [false, true] {
    scenarios.run(() => main_or_redirect(is_redirected), autostart: false, () => {
      check_change_at_each_operation(first, second)
      check_change_at_each_operation(first, first.reversed())
      check_change_at_each_operation(first, first + second)
      check_change_at_each_operation(first, [])
      check_change_at_each_operation([], second)
    })
  }
}

type GoodLine = plain(Int) | padded(Int) | signed(u16) | named(Int) | empty | spaces
type Flaw = decimal(Int) | two_numbers(Int, Int) | lone_sign | late_mark | not_text | too_large(u16)
type PieceSize = Int where 1 <= it <= 40

// The ways to lay out and deliver a log, none of which should change its report.
data Layout { has_mark: Bool, has_crlf: Bool, has_final_newline: Bool, piece_size: PieceSize }

fn GoodLine.bytes(self) -> List<u8> {
  match self {
    :plain(number) => "{number}".bytes
    :padded(number) => " \t{number} ".bytes
    :signed(number) => "+00{number}".bytes
    :named(number) => "{number}\t@ Café @ {number} ".bytes
    :empty => []
    :spaces => " \t".bytes
  }
}

fn GoodLine.number(self) -> Int? {
  match self {
    :plain(number) | :padded(number) | :named(number) => number
    :signed(number) => Int(number)
    :empty | :spaces => none
  }
}

fn Flaw.bytes(self) -> List<u8> {
  match self {
    :decimal(number) => "{number}.0".bytes
    :two_numbers(first, second) => "{first} {second}".bytes
    :lone_sign => "-".bytes
    :late_mark => " \u{feff}1".bytes
    :not_text => ['1', 0xff]
    :too_large(excess) => "{i128(Int.max_value()) + 1 + excess}".bytes
  }
}

fn lay_out(lines: [List<u8>], layout: Layout) -> List<u8> {
  var input = if layout.has_mark { copy "\u{feff}".bytes } else { List<u8>() }
  for at, line in lines {
    input.extend(line)
    if at < lines.size - 1 or layout.has_final_newline {
      input.extend(if layout.has_crlf { "\r\n" } else { "\n" })
    }
  }

  input
}

fn run_on_bytes(input: [u8], layout: Layout) -> CommandResult {
  run_on_pipe(Pipe { input, piece_size: layout.piece_size })
}

fn run_on_lines(lines: [List<u8>], layout: Layout) -> CommandResult {
  run_on_bytes(lay_out(lines, layout), layout)
}

test "a good log gives the report for its numbers, however it's laid out" (
  lines: List<GoodLine>,
  layout: Layout,
) {
  summary = ascent.measure(lines.filter_map(line => line.number()), 5)
  ends_in_sample = not layout.has_final_newline and lines.last()?.number() is not none
  expect run_on_lines(lines.map(line => line.bytes()), layout) == CommandResult {
    stdout: report.text(summary),
    stderr: if ends_in_sample { cut_off_warning(lines.size) } else { "" },
  }
}

type ShortLog = List<GoodLine> where it.size <= 6

test "wherever a log is cut off, figures that come in silence are for whole readings" (
  lines: ShortLog,
  layout: Layout,
) {
  log = lay_out(lines.map(line => line.bytes()), layout)
  for end in 0..=log.size {
    outcome = run_on_bytes(log[..end], layout)
    if outcome.stderr.is_empty() {
      whole_lines = lines[..log[..end].count(byte => byte == '\n')]
      expect outcome == success(whole_lines.filter_map(line => line.number()))
    }
  }
}

test "wherever a log is cut off, the lack of an LF adds only a warning, and only after a sample" (
  lines: ShortLog,
  layout: Layout,
) {
  log = lay_out(lines.map(line => line.bytes()), layout)
  for end in 0..=log.size {
    lines_left = log[..end].split('\n').list()
    ends_in_sample = lines_left[lines_left.size - 1].any(byte => byte.is_digit())
    var expected = run_on_bytes(concat([log[..end], "\n"]), layout)
    if expected.exit_code == 0 {
      expected.stderr = if ends_in_sample { cut_off_warning(lines_left.size) } else { "" }
    }

    expect run_on_bytes(log[..end], layout) == expected
  }
}

test "the first bad line is reported wherever it is, with no figures" (
  before: List<GoodLine>,
  flaw: Flaw,
  after: List<GoodLine>,
  later_flaw: Flaw?,
  layout: Layout,
) {
  var lines = before.map(line => line.bytes())
  lines.push(flaw.bytes())
  lines.append(after.map(line => line.bytes()))
  if later_flaw is some(later) { lines.push(later.bytes()) }

  problem = if flaw is :too_large(_) {
    "the number doesn't fit in 64 bits"
  } else {
    "expected one whole number"
  }

  expect run_on_lines(lines, layout) == refusal(1, "line {before.size + 1}: {problem}")
}

test "a line that's longer than any one read is judged whole" with scenarios {
  padding = " ".repeat(100_000)
  with_tool(() => {
    expect run_command("-t 5", input: "0\n{padding}9{padding}\n")
      == CommandResult { stdout: "climb 9\ndescent 0\nvalley 0 at sample 1\npeak 9 at sample 2\n" }

    expect run_command("-t 5", input: "0\n9{padding}9\n")
      == refusal(1, "line 2: expected one whole number")
  })
}
