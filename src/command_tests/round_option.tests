// The figures that --round prints.
import server/scenarios { CommandResult, run_command, write_file }
import ../main { with_tool }
import ./example_logs { hike, hike_report, hike_stages, max_64, min_64, named_hike }

test "--round rounds the totals, and leaves the peaks and valleys" with scenarios {
  with_tool(() => {
    expect run_command("-t 5 --round 5", input: hike) == CommandResult {
      stdout: hike_report.replace("climb 37\ndescent 12", "climb 35\ndescent 10"),
    }

    expect run_command("--round 10 -t 5", input: "0\n25\n11\n") == CommandResult {
      stdout: "climb 30\ndescent 10\nvalley 0 at sample 1\npeak 25 at sample 2\nvalley 11 at sample 3\n",
    }
  })
}

test "--round rounds the stages, and leaves their lows and highs" with scenarios {
  expected = """
    climb 370
    descent 230
    valley 1403 at sample 1
    peak 1654 at sample 3
    valley 1622 at sample 4
    peak 1741 at sample 5
    valley 1543 at sample 7
    stage 1 samples 1-3 climb 250 descent 0 low 1403 high 1654: Car park -> Col
    stage 2 samples 3-5 climb 120 descent 30 low 1622 high 1741: Col -> Summit
    stage 3 samples 5-7 climb 0 descent 200 low 1543 high 1741: Summit -> Hut

    """

  with_tool(() => {
    write_file(
      "day.txt",
      "1403 @ Car park\n1530\n1654 @ Col\n1622\n1741 @ Summit\n1600\n1543 @ Hut\n",
    )
    expect run_command("-t 10 --stages --round 10 day.txt") == CommandResult { stdout: expected }
  })
}

test "rounded stages add up to the totals, and are the same on the way back" with scenarios {
  out = """
    climb 30
    descent 0
    valley 0 at sample 1
    peak 28 at sample 3
    stage 1 samples 1-2 climb 10 descent 0 low 0 high 14: start -> Gate
    stage 2 samples 2-3 climb 20 descent 0 low 14 high 28: Gate -> end

    """

  back = """
    climb 0
    descent 30
    peak 28 at sample 1
    valley 0 at sample 3
    stage 1 samples 1-2 climb 0 descent 20 low 14 high 28: start -> Gate
    stage 2 samples 2-3 climb 0 descent 10 low 0 high 14: Gate -> end

    """

  command = "-t 5 --stages --round 10"
  with_tool(() => {
    expect run_command(command, input: "0\n14 @ Gate\n28\n") == CommandResult { stdout: out }
    expect run_command(command, input: "28\n14 @ Gate\n0\n") == CommandResult { stdout: back }
  })
}

test "--round 1 gives the same report as no option" with scenarios {
  log = named_hike.replace(" @ Hut", "")
  with_tool(() => {
    expect run_command(each("-t 5 --stages --round 1", "-t 5 --stages"), input: log)
      == CommandResult { stdout: hike_report + hike_stages("end") }
  })
}

test "rounded figures past 64 bits are printed in full" with scenarios {
  log = "{min_64}\n{max_64}\n0\n"
  listed = "valley {min_64} at sample 1\npeak {max_64} at sample 2\nvalley 0 at sample 3\n"
  with_tool(() => {
    expect run_command("-t 1 --round 10", input: log) == CommandResult {
      stdout: "climb 18446744073709551620\ndescent 9223372036854775810\n{listed}",
    }

    climb = "climb 18446744073709551614"
    stage =
      "stage 1 samples 1-3 {climb} descent {max_64} low {min_64} high {max_64}: start -> end\n"
    expect run_command("-t 1 --stages --round {max_64}", input: log)
      == CommandResult { stdout: "{climb}\ndescent {max_64}\n{listed}{stage}" }
  })
}

test "on a walk out and back, each stage comes down by its rounded climb" with scenarios {
  expected = """
    climb 30
    descent 30
    valley 0 at sample 1
    peak 28 at sample 3
    valley 0 at sample 5
    stage 1 samples 1-2 climb 10 descent 0 low 0 high 14: start -> Gate
    stage 2 samples 2-3 climb 20 descent 0 low 14 high 28: Gate -> Top
    stage 3 samples 3-4 climb 0 descent 20 low 14 high 28: Top -> Gate
    stage 4 samples 4-5 climb 0 descent 10 low 0 high 14: Gate -> end

    """

  with_tool(() => {
    expect run_command("-t 5 --stages --round 10", input: "0\n14 @ Gate\n28 @ Top\n14 @ Gate\n0\n")
      == CommandResult { stdout: expected }
  })
}
