// The ways to run the real main, and the results to expect of it. The tests that use them are in
// command_tests/, which has a file for each subject.
import system { FakeEnv, FakeLog, FakeStdout }
import server/scenarios { CommandResult }
import ./command_tests/example_logs { hike }

// Runs `scene` on a simulated machine that has the command and hike.txt.
pub fn with_tool(scene: fn()) {
  scenarios.run(main, autostart: false, files: [("hike.txt", hike)], scene)
}

// The result for these samples at a threshold of 5.
pub fn success(samples: [Int]) -> CommandResult {
  CommandResult { stdout: report.text(ascent.measure(samples, 5)) }
}

pub fn refusal(exit_code: u8, message: Str) -> CommandResult {
  CommandResult { exit_code, stderr: "ascent: {message}\n" }
}

pub fn cut_off_warning(line_number: Int) -> Text {
  "ascent: line {line_number}: warning: no line ending, so the log may be cut off\n"
}

// Standard input that arrives in pieces. If it's broken, one read fails before it ends, so a
// program that ignored the failure would take what it had for the whole log.
pub shared type Pipe {
  pub input: List<u8>,
  pub piece_size: Size = 4096,
  pub is_broken: Bool = false,
}

Pipe is Stdin {
  fn read(edit self, max_bytes: Int) -> Stdin.read {
    if @input.is_empty() {
      return if replace(edit @is_broken, false) { :failed(:other) } else { :closed }
    }

    size = min(min(max_bytes, @piece_size), @input.size)
    piece = copy @input[..size]
    @input.remove_range(0, size)
    :ok(piece)
  }

  fn read_into(edit self, edit into: [u8]) -> Stdin.read_into {
    system.copy_input_(@read(into.size), edit into)
  }

  fn open_file(self) -> Stdin.open_file { :stream }
  fn stat_file(self) -> Stdin.stat_file { :stream }
}

// Runs the command on fake standard streams, which can fail as the simulated machine's can't.
pub fn run_on_pipe(
  take pipe: Pipe,
  arguments: [Text] = ["-t", "5"],
  take output: FakeStdout = FakeStdout.new(),
) -> CommandResult {
  with Stdin = take pipe,
      Env = FakeEnv { arguments },
      Stdout, Console = take output,
      Log = FakeLog.new() {
    exit_code = main()
    CommandResult {
      exit_code,
      stdout: Stdout.out.utf8_lossy(),
      stderr: Log.lines.map(line => "{line}\n").join(""),
    }
  }
}

// Standard input as `< log.txt` gives it.
shared type Redirect {}

Redirect is Stdin {
  fn read(self, _max_bytes: Int) -> Stdin.read { panic("it should be read as a file") }

  fn read_into(self, edit _into: [u8]) -> Stdin.read_into { panic("it should be read as a file") }

  fn open_file(self) -> Stdin.open_file {
    file = io.open("log.txt") catch e { return :failed(e.reason) }
    :ok(file.into_handle())
  }

  fn stat_file(self) -> Stdin.stat_file {
    :ok(io.open("log.txt").stat() catch _ { panic("the test wrote the log") })
  }
}

// Plays the shell's part in `ascent -t 5 < log.txt`, or else just runs the command.
pub fn main_or_redirect(is_redirected: Bool) -> u8 {
  if not is_redirected { return main() }
  with Stdin = Redirect {}, Env = FakeEnv { arguments: ["-t", "5"] } { main() }
}
