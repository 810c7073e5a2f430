// The lines that --stages adds to the report.
import server/scenarios { CommandResult, run_command, write_file }
import ../main { cut_off_warning, with_tool }
import ./example_logs { hike_report, hike_stages, max_64, min_64, named_hike }

test "the stages follow the usual report" with scenarios {
  with_tool(() => {
    write_file("walk.txt", named_hike)
    expect run_command("-t 5 --stages walk.txt")
      == CommandResult { stdout: hike_report + hike_stages("Hut") }
  })
}

test "the way back has the same stages, with climb and descent swapped" with scenarios {
  log = named_hike.lines().reversed().join("\n") + "\n"
  expected = """
    climb 12
    descent 37
    peak 125 at sample 2
    valley 118 at sample 4
    peak 130 at samples 5-7
    valley 100 at sample 10
    stage 1 samples 1-6 climb 12 descent 7 low 118 high 130: Hut -> Col
    stage 2 samples 6-8 climb 0 descent 27 low 103 high 130: Col -> Stile
    stage 3 samples 8-11 climb 0 descent 3 low 100 high 104: Stile -> Car park

    """

  with_tool(() => {
    expect run_command("-t 5 --stages", input: log) == CommandResult { stdout: expected }
  })
}

test "stops among the wobbles of a slope below zero share out its climb" with scenarios {
  log = "-20\n-12\n-20\n-18 @ Spring\n-5 @ Gate\n-10 @ Ford\n-7\n0\n-3\n"
  expected = """
    climb 20
    descent 0
    valley -20 at samples 1-3
    peak 0 at sample 8
    stage 1 samples 1-4 climb 2 descent 0 low -20 high -12: start -> Spring
    stage 2 samples 4-5 climb 10 descent 0 low -18 high -5: Spring -> Gate
    stage 3 samples 5-6 climb 0 descent 0 low -10 high -5: Gate -> Ford
    stage 4 samples 6-9 climb 8 descent 0 low -10 high 0: Ford -> end

    """

  with_tool(() => {
    expect run_command("--stages -t 10", input: log) == CommandResult { stdout: expected }
  })
}

test "a level track has stages that climb nothing, however its names are laid out" with scenarios {
  log = "50@Hütte\r\n\r\n53\r\n 51\t@  Café @ 2 km \r\n+50 @ Hütte"
  expected = """
    climb 0
    descent 0
    stage 1 samples 1-3 climb 0 descent 0 low 50 high 53: Hütte -> Café @ 2 km
    stage 2 samples 3-4 climb 0 descent 0 low 50 high 51: Café @ 2 km -> Hütte

    """

  with_tool(() => {
    expect run_command("-t 5 --stages", input: log)
      == CommandResult { stdout: expected, stderr: cut_off_warning(5) }
  })
}

test "a stage's figures past 64 bits are printed in full" with scenarios {
  log = "{min_64}\n9223372036854775806 @ Ledge\n{max_64}\n{min_64}\n"
  expected = """
    climb 18446744073709551615
    descent 18446744073709551615
    valley {min_64} at sample 1
    peak {max_64} at sample 3
    valley {min_64} at sample 4
    stage 1 samples 1-2 climb 18446744073709551614 descent 0 low {min_64} high 9223372036854775806: start -> Ledge
    stage 2 samples 2-4 climb 1 descent 18446744073709551615 low {min_64} high {max_64}: Ledge -> end

    """

  with_tool(() => {
    expect run_command("-t 1 --stages", input: log) == CommandResult { stdout: expected }
  })
}

test "a log with fewer than two samples has no stages" with scenarios {
  with_tool(() => {
    expect run_command("-t 5 --stages", input: each("", "7\n", "\n7 @ Hut\n\n"))
      == CommandResult { stdout: "climb 0\ndescent 0\n" }
  })
}

test "a name is printed as it's written, even with -> or : in it, or as a no-break space"
    with scenarios {
  with_tool(() => {
    expect run_command("-t 5 --stages", input: "10 @ A -> B: C\n0 @ \u{a0}\n") == CommandResult {
      stdout: "climb 0\ndescent 10\npeak 10 at sample 1\nvalley 0 at sample 2\n"
        + "stage 1 samples 1-2 climb 0 descent 10 low 0 high 10: A -> B: C -> \u{a0}\n",
    }
  })
}
