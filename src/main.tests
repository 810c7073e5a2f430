// These tests run the real main on a simulated machine.
import sim
import system { FakeEnv, FakeLog, FakeStdout }
import server/scenarios { CommandResult, main_host, run_command, start_command, write_file }
import ./command_tests/example_logs { hike, hike_report }

pub fn with_tool(scene: fn()) {
  scenarios.run(main, autostart: false, files: [("hike.txt", hike)], scene)
}

pub fn refusal(exit_code: u8, message: Str) -> CommandResult {
  CommandResult { exit_code, stderr: "ascent: {message}\n" }
}

pub fn cut_off_warning(line_number: Int) -> Text {
  "ascent: line {line_number}: warning: no line ending, so the log may be cut off\n"
}

test "a reader that goes away ends the tool with 141" with scenarios {
  with_tool(() => {
    process = start_command("-t 5 hike.txt")
    process.close_output()
    expect process.wait_for_exit(1m) == 141
  })
}

fn run_with_lost_output(arguments: [Text], input: Str) -> CommandResult {
  run_on_pipe(Pipe { input: input.bytes }, arguments, FakeStdout { lost: true })
}

test "help that can't be written is an error, like a report that can't" {
  expected =
    refusal(3, "the output is incomplete: \"standard output\": the system reported an error")
  expect run_with_lost_output(["-t", "5"], hike) == expected
  expect run_with_lost_output([each("--help", "-h")], "") == expected
}

// Standard input that arrives in pieces. If it's broken, one read fails before it ends, so a
// program that ignored the failure would take what it had for the whole log.
pub shared type Pipe {
  pub input: List<u8>,
  pub piece_size: Size = 4096,
  pub is_broken: Bool = false,
}

Pipe is Stdin {
  fn read(edit self, max_bytes: Int) -> Stdin.read {
    if @input.is_empty() {
      return if replace(edit @is_broken, false) { :failed(:other) } else { :closed }
    }

    size = min(min(max_bytes, @piece_size), @input.size)
    piece = copy @input[..size]
    @input.remove_range(0, size)
    :ok(piece)
  }

  fn read_into(edit self, edit into: [u8]) -> Stdin.read_into {
    system.copy_input_(@read(into.size), edit into)
  }

  fn open_file(self) -> Stdin.open_file { :stream }
  fn stat_file(self) -> Stdin.stat_file { :stream }
}

// Runs the command on fake standard streams, which can fail as the simulated machine's can't.
pub fn run_on_pipe(
  take pipe: Pipe,
  arguments: [Text] = ["-t", "5"],
  take output: FakeStdout = FakeStdout.new(),
) -> CommandResult {
  with Stdin = take pipe,
      Env = FakeEnv { arguments },
      Stdout, Console = take output,
      Log = FakeLog.new() {
    exit_code = main()
    CommandResult {
      exit_code,
      stdout: Stdout.out.utf8_lossy(),
      stderr: Log.lines.map(line => "{line}\n").join(""),
    }
  }
}

test "standard input that breaks off at any byte gives an error and no figures" {
  for piece_size in [1, 7, 4096] {
    expect run_on_pipe(Pipe { input: hike.bytes, piece_size })
      == CommandResult { stdout: hike_report }

    for end in 0..=hike.size {
      expect run_on_pipe(Pipe { input: hike.bytes[..end], piece_size, is_broken: true })
        == refusal(2, "\"standard input\": the system reported an error")
    }
  }
}

// A climb of 100 in a log that takes several reads.
fn long_hike() -> Text { "0\n".repeat(10_000) + "100\n".repeat(10_000) }

const long_hike_report =
  "climb 100\ndescent 0\nvalley 0 at samples 1-10000\npeak 100 at samples 10001-20000\n"

test "a disk that fails at any call gives an error and no figures" with scenarios {
  with_tool(() => {
    write_file("long.txt", long_hike())
    for call in 0..=10 {
      main_host().edit_disk(disk => { disk.failing_calls = [call] })
      outcome = run_command("-t 5 long.txt")
      if main_host().edit_disk(disk => disk.failing_calls.is_empty()) {
        expect outcome == refusal(2, "\"long.txt\": the system reported an error")
        expect call < 10  // So no call was left out.
      } else {
        expect outcome == CommandResult { stdout: long_hike_report }
        expect call > 3  // So a read failed after others had worked.
      }
    }
  })
}

// Rewrites log.txt before each of the command's file operations in turn, in a new run each time.
// Returns those runs' results, and then that of a last run, in which the file is left alone.
fn results_of_rewriting(before: Str, after: Str, keeps_time: Bool = false) -> List<CommandResult> {
  var results = List<CommandResult>()
  loop {
    write_file("log.txt", before)
    (outcome, change) = sim.pause_at_file_operation(
      results.size + 1,
      1m,
      () => run_command("-t 5 log.txt"),
      _ => main_host().edit_disk(disk => {
        if keeps_time {
          disk.files["log.txt"] = after.bytes
        } else {
          disk.write_file("log.txt", after)
        }
      }),
    )

    results.push(outcome)
    if change is none { return results }
  }
}

const changed_message = "\"log.txt\": it has changed since it was read"

test "a file that's cut short while it's being read gives an error and no figures" with scenarios {
  with_tool(() => {
    var outcomes = results_of_rewriting(long_hike(), "0\n50\n", keeps_time: true)

    // It's cut before the run looks at it, just before the reads, between them, just after them,
    // and then once the run is done with it.
    changed = refusal(2, changed_message)
    outcomes.dedup()
    expect outcomes == [
      CommandResult { stdout: "climb 50\ndescent 0\nvalley 0 at sample 1\npeak 50 at sample 2\n" },
      changed,
      refusal(2, "\"log.txt\": it's busy"),
      changed,
      CommandResult { stdout: long_hike_report },
    ]
  })
}

test "a flat log that's overwritten with another while it's being read has no climb"
    with scenarios {
  with_tool(() => {
    for outcome in results_of_rewriting("1000\n".repeat(2000), "2000\n".repeat(2000)) {
      expect outcome == CommandResult { stdout: "climb 0\ndescent 0\n" }
        or outcome == refusal(2, changed_message)
    }
  })
}

// Standard input as `< log.txt` gives it.
shared type Redirect {}

Redirect is Stdin {
  fn read(self, _max_bytes: Int) -> Stdin.read { panic("it should be read as a file") }

  fn read_into(self, edit _into: [u8]) -> Stdin.read_into { panic("it should be read as a file") }

  fn open_file(self) -> Stdin.open_file {
    file = io.open("log.txt") catch e { return :failed(e.reason) }
    :ok(file.into_handle())
  }

  fn stat_file(self) -> Stdin.stat_file {
    :ok(io.open("log.txt").stat() catch _ { panic("the test wrote the log") })
  }
}

// Plays the shell's part in `ascent -t 5 < log.txt`, or else just runs the command.
pub fn main_or_redirect(is_redirected: Bool) -> u8 {
  if not is_redirected { return main() }
  with Stdin = Redirect {}, Env = FakeEnv { arguments: ["-t", "5"] } { main() }
}

// Each line is padded, so that a log of a few samples takes several reads.
fn padded_log(samples: [Int]) -> Text {
  samples.map(sample => "{sample}".pad_start(2500) + "\n").join("")
}

pub fn success(samples: [Int]) -> CommandResult {
  CommandResult { stdout: report.text(ascent.measure(samples, 5)) }
}

fn check_change_at_each_operation(before: [Int], after: [Int]) {
  outcomes = results_of_rewriting(padded_log(before), padded_log(after))
  expect outcomes.last() == success(before)

  for outcome in outcomes {
    expect outcome == success(before)
      or outcome == success(after)
      or (outcome.exit_code == 2 and outcome.stdout == "")
  }
}

test "two level logs aren't joined into a hill, whether named or redirected" with scenarios {
  is_redirected = each(false, true)
  scenarios.run(() => main_or_redirect(is_redirected), autostart: false, () => {
    check_change_at_each_operation([0, 0], [1, 5])
  })
}

type ShortTrack = List<Int> where 2 <= it.size <= 6

test "however a file changes during a run, any figures are for the whole old log or the new one" (
  first: ShortTrack,
  second: ShortTrack,
) with scenarios {
  for is_redirected in [false, true] {
    scenarios.run(() => main_or_redirect(is_redirected), autostart: false, () => {
      check_change_at_each_operation(first, second)
      check_change_at_each_operation(first, first.reversed())
      check_change_at_each_operation(first, first + second)
      check_change_at_each_operation(first, [])
      check_change_at_each_operation([], second)
    })
  }
}
