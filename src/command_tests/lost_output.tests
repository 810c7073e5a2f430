// Standard output that's closed, or can't be written.
import system { FakeStdout }
import server/scenarios { CommandResult, start_command }
import ../main { Pipe, refusal, run_on_pipe, with_tool }
import ./example_logs { hike }

fn run_with_lost_output(arguments: [Text], input: Str) -> CommandResult {
  run_on_pipe(Pipe { input: input.bytes }, arguments, FakeStdout { lost: true })
}

test "a reader that goes away ends the tool with 141" with scenarios {
  with_tool(() => {
    process = start_command("-t 5 hike.txt")
    process.close_output()
    expect process.wait_for_exit(1m) == 141
  })
}

test "help that can't be written is an error, like a report that can't" {
  expected =
    refusal(3, "the output is incomplete: \"standard output\": the system reported an error")
  expect run_with_lost_output(["-t", "5"], hike) == expected
  expect run_with_lost_output([each("--help", "-h")], "") == expected
}
