// The help, and which command lines are taken or refused.
import server/scenarios { CommandResult, run_command }
import ../main { refusal, with_tool }

test "-h and --help print the same help, and exit with 0" with scenarios {
  with_tool(() => {
    help = run_command("--help").stdout
    expect help.ends_with("  -h, --help\n")
    expect run_command(each("--help", "-h")) == CommandResult { stdout: help }
  })
}

test "the example in the help is what the command prints" with scenarios {
  with_tool(() => {
    help = run_command("--help").stdout.lines().map(line => "{line}\n")
    log = help.filter(line => line[0].is_digit()).join("")
    shown = help.filter(line => line.starts_with("stage "))
    expect shown.size == 2
    expect run_command("-t 5 --stages", input: log).stdout.ends_with(shown.join(""))
  })
}

test "a bad threshold or a missing file is refused" with scenarios {
  with_tool(() => {
    expect run_command("hike.txt") == refusal(2, "--threshold is needed (see --help)")
    expect run_command("-t 0 hike.txt")
      == refusal(2, "--threshold: must be at least 1 (see --help)")
    expect run_command("-t 1.5 hike.txt")
      == refusal(2, "--threshold has to be an integer (see --help)")
    expect run_command("-t 5 absent") == refusal(2, "\"absent\": no such file or folder")
  })
}

test "a --round that couldn't be a threshold is refused" with scenarios {
  with_tool(() => {
    for (value, problem) in [
      ("0", ": must be at least 1"),
      ("-10", ": must be at least 1"),
      ("2.5", " has to be an integer"),
      ("ten", " has to be an integer"),
      ("9223372036854775808", " is out of range"),
      ("", " needs a value after it: N"),
    ] {
      expect run_command("-t 5 --round {value}", input: "100\n130\n")
        == refusal(2, "--round{problem} (see --help)")
    }
  })
}

test "if --round is given twice, the last one is used" with scenarios {
  expected = """
    climb 0
    descent 7
    valley 0 at sample 1
    peak 3 at sample 2
    valley -1 at sample 3

    """

  with_tool(() => {
    expect run_command("-t 1 --round {each(100, 0)} --round 7", input: "0\n3\n-1\n")
      == CommandResult { stdout: expected }
  })
}

test "if the threshold is given twice, the last one is used" with scenarios {
  log = "\u{feff}000\r\n\u{c}+10 \r\n5\n20\n16\n21\n"
  expected = """
    climb 26
    descent 5
    valley 0 at sample 1
    peak 10 at sample 2
    valley 5 at sample 3
    peak 21 at sample 6

    """

  with_tool(() => {
    expect run_command("-t 0 --threshold 5 -", input: log) == CommandResult { stdout: expected }
  })
}

test "standard input doesn't stand in for a missing file" with scenarios {
  with_tool(() => {
    expect run_command("-t 5 absent.txt", input: "100\n130\n")
      == refusal(2, "\"absent.txt\": no such file or folder")
  })
}
