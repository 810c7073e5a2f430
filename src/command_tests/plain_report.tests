// The totals, peaks and valleys that the command prints.
import server/scenarios { CommandResult, run_command }
import ../main { cut_off_warning, with_tool }
import ./example_logs { hike, hike_report, max_64, min_64, named_hike }

test "reads a file or standard input" with scenarios {
  with_tool(() => {
    expected = CommandResult { stdout: hike_report }
    expect run_command("--threshold 5 hike.txt") == expected
    expect run_command("-t 5", input: hike) == expected
    expect run_command("-t 5 -", input: hike) == expected
  })
}

test "the way back has the totals swapped and the same turns" with scenarios {
  way_back = """
    climb 12
    descent 37
    peak 125 at sample 2
    valley 118 at sample 4
    peak 130 at samples 5-7
    valley 100 at sample 10

    """

  with_tool(() => {
    expect run_command("-t 5", input: hike.lines().reversed().join("\n"))
      == CommandResult { stdout: way_back, stderr: cut_off_warning(11) }
  })
}

test "an empty or level track has totals of zero" with scenarios {
  with_tool(() => {
    expect run_command("-t 5", input: each("", "\n", "7\n", "7\n11\n7\n"))
      == CommandResult { stdout: "climb 0\ndescent 0\n" }
  })
}

test "totals past 64 bits are printed in full" with scenarios {
  expected = """
    climb 36893488147419103230
    descent 18446744073709551615
    valley {min_64} at sample 1
    peak {max_64} at sample 2
    valley {min_64} at sample 3
    peak {max_64} at sample 4

    """

  with_tool(() => {
    expect run_command("-t {each("1", max_64)}", input: [min_64, max_64, min_64, max_64].join("\n"))
      == CommandResult { stdout: expected, stderr: cut_off_warning(4) }
  })
}

test "names don't change the report" with scenarios {
  with_tool(() => {
    expect run_command("-t 5", input: named_hike) == CommandResult { stdout: hike_report }
  })
}

test "the small swings at the ends aren't counted, even on a circular walk" with scenarios {
  expected = """
    climb 100
    descent 108
    peak 54 at sample 2
    valley 0 at sample 3
    peak 100 at sample 4
    valley 46 at sample 5

    """

  with_tool(() => {
    expect run_command("-t 5", input: "50\n54\n0\n100\n46\n50\n")
      == CommandResult { stdout: expected }
  })
}

test "one bad reading counts as a real one" with scenarios {
  expected = """
    climb 1403
    descent 1401
    peak 1401 at sample 2
    valley 0 at sample 3
    peak 1403 at sample 5

    """

  with_tool(() => {
    expect run_command("-t 5", input: "1400\n1401\n0\n1402\n1403\n")
      == CommandResult { stdout: expected }
  })
}
