// These tests run the real main on a simulated machine.
import server/scenarios { CommandResult, run_command, start_command }

const hike = "102\n100\n104\n103\n130\n128\n130\n118\n119\n125\n122\n"

const hike_report = """
  climb 37
  descent 12
  valley 100 at sample 2
  peak 130 at samples 5-7
  valley 118 at sample 8
  peak 125 at sample 10

  """

fn with_tool(scene: fn()) {
  scenarios.run(main, autostart: false, files: [("hike.txt", hike)], scene)
}

fn refusal(exit_code: u8, message: Str) -> CommandResult {
  CommandResult { exit_code, stderr: "ascent: {message}\n" }
}

test "reads a file or standard input" with scenarios {
  with_tool(() => {
    expected = CommandResult { stdout: hike_report }
    expect run_command("--threshold 5 hike.txt") == expected
    expect run_command("-t 5", input: hike) == expected
    expect run_command("-t 5 -", input: hike) == expected
  })
}

test "the way back has the totals swapped and the same turns" with scenarios {
  way_back = """
    climb 12
    descent 37
    peak 125 at sample 2
    valley 118 at sample 4
    peak 130 at samples 5-7
    valley 100 at sample 10

    """

  with_tool(() => {
    expect run_command("-t 5", input: hike.lines().reversed().join("\n"))
      == CommandResult { stdout: way_back }
  })
}

test "an empty or level track has totals of zero" with scenarios {
  with_tool(() => {
    expect run_command("-t 5", input: each("", "\n", "7\n", "7\n11\n7\n"))
      == CommandResult { stdout: "climb 0\ndescent 0\n" }
  })
}

test "a byte-order mark, CR LF and blank lines aren't samples" with scenarios {
  with_tool(() => {
    expect run_command("-t 5", input: "\u{feff}3\r\n\r\n-9\r\n") == CommandResult {
      stdout: "climb 0\ndescent 12\npeak 3 at sample 1\nvalley -9 at sample 2\n",
    }
  })
}

test "a bad line gives an error and no figures" with scenarios {
  with_tool(() => {
    expect run_command("-t 5", input: "0\n50\n0\n12.5\n9\n")
      == refusal(1, "line 4: expected one whole number")
    expect run_command("-t 5", input: "99999999999999999999\n")
      == refusal(1, "line 1: the number doesn't fit in 64 bits")
  })
}

test "a bad threshold or a missing file is refused" with scenarios {
  with_tool(() => {
    expect run_command("hike.txt") == refusal(2, "--threshold is needed (see --help)")
    expect run_command("-t 0 hike.txt")
      == refusal(2, "--threshold: must be at least 1 (see --help)")
    expect run_command("-t 1.5 hike.txt")
      == refusal(2, "--threshold has to be an integer (see --help)")
    expect run_command("-t 5 absent") == refusal(2, "\"absent\": no such file or folder")
  })
}

test "a reader that goes away ends the tool with 141" with scenarios {
  with_tool(() => {
    process = start_command("-t 5 hike.txt")
    process.close_output()
    expect process.wait_for_exit(1m) == 141
  })
}
