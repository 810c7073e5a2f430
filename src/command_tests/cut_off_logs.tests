// Logs whose last line has no LF, alone or joined to another log.
import server/scenarios { CommandResult, run_command, start_command, write_file }
import ../main { cut_off_warning, refusal, success, with_tool }
import ./generated_logs { GoodLine, Layout, lay_out, run_on_bytes }

type ShortLog = List<GoodLine> where it.size <= 6

test "a log that's cut off in a number gets its report and a warning" with scenarios {
  with_tool(() => {
    expect run_command("-t 5", input: "1400\n1650\n16") == CommandResult {
      stdout: "climb 250\ndescent 1634\n"
        + "valley 1400 at sample 1\npeak 1650 at sample 2\nvalley 16 at sample 3\n",
      stderr: cut_off_warning(3),
    }

    write_file("live.txt", "1400\n\n1400\n14")
    expect run_command("-t 5 live.txt") == CommandResult {
      stdout: "climb 0\ndescent 1386\npeak 1400 at samples 1-2\nvalley 14 at sample 3\n",
      stderr: cut_off_warning(4),
    }
  })
}

test "a log that's cut off in a name, or between CR and LF, gets the warning too" with scenarios {
  with_tool(() => {
    expect run_command("-t 5 --stages --round 10", input: "1400 @ Car park\n1654 @ Col de Ba")
      == CommandResult {
        stdout: "climb 250\ndescent 0\nvalley 1400 at sample 1\npeak 1654 at sample 2\n"
          + "stage 1 samples 1-2 climb 250 descent 0 low 1400 high 1654: Car park -> Col de Ba\n",
        stderr: cut_off_warning(2),
      }

    expect run_command("-t 5", input: "1400\r\n1650\r") == CommandResult {
      stdout: "climb 250\ndescent 0\nvalley 1400 at sample 1\npeak 1650 at sample 2\n",
      stderr: cut_off_warning(2),
    }
  })
}

test "a log that's cut off in its first line, after a byte-order mark, gets the warning"
    with scenarios {
  with_tool(() => {
    expect run_command("-t 5 --stages", input: "\u{feff}1650 @ Hut")
      == CommandResult { stdout: "climb 0\ndescent 0\n", stderr: cut_off_warning(1) }
  })
}

test "a last line that's blank or refused gets no warning" with scenarios {
  with_tool(() => {
    expect run_command("-t 5", input: "1400\n1650\n1600\n \t") == CommandResult {
      stdout: "climb 250\ndescent 50\n"
        + "valley 1400 at sample 1\npeak 1650 at sample 2\nvalley 1600 at sample 3\n",
    }

    expect run_command("-t 5", input: "\u{feff}")
      == CommandResult { stdout: "climb 0\ndescent 0\n" }
    expect run_command("-t 5", input: "1400\n1650 @")
      == refusal(1, "line 2: expected a name after the @")
  })
}

test "a reader that goes away, as `head` does, doesn't lose the warning" with scenarios {
  with_tool(() => {
    write_file("cut.txt", "1400\n14")
    process = start_command("-t 5 cut.txt")
    process.close_output()
    expect process.wait_for_exit(1m) == 141
    expect process.stderr() == cut_off_warning(2)
  })
}

test "wherever a log is cut off, figures that come in silence are for whole readings" (
  lines: ShortLog,
  layout: Layout,
) {
  log = lay_out(lines.map(line => line.bytes()), layout)
  for end in 0..=log.size {
    outcome = run_on_bytes(log[..end], layout)
    if outcome.stderr.is_empty() {
      whole_lines = lines[..log[..end].count(byte => byte == '\n')]
      expect outcome == success(whole_lines.filter_map(line => line.number()))
    }
  }
}

test "wherever a log is cut off, the lack of an LF adds only a warning, and only after a sample" (
  lines: ShortLog,
  layout: Layout,
) {
  log = lay_out(lines.map(line => line.bytes()), layout)
  for end in 0..=log.size {
    lines_left = log[..end].split('\n').list()
    ends_in_sample = lines_left[lines_left.size - 1].any(byte => byte.is_digit())
    var expected = run_on_bytes(concat([log[..end], "\n"]), layout)
    if expected.exit_code == 0 {
      expected.stderr = if ends_in_sample { cut_off_warning(lines_left.size) } else { "" }
    }

    expect run_on_bytes(log[..end], layout) == expected
  }
}

test "a log whose last name would swallow the next log's first sample gets the warning"
    with scenarios {
  first = "1400\n1650 @ Hut"
  joined_report = """
    climb 300
    descent 0
    valley 1400 at sample 1
    peak 1700 at sample 3
    stage 1 samples 1-2 climb 250 descent 0 low 1400 high 1650: start -> Hut1900
    stage 2 samples 2-3 climb 50 descent 0 low 1650 high 1700: Hut1900 -> end

    """

  with_tool(() => {
    expect run_command("-t 5", input: first) == CommandResult {
      stdout: "climb 250\ndescent 0\nvalley 1400 at sample 1\npeak 1650 at sample 2\n",
      stderr: cut_off_warning(2),
    }

    // Once they're joined there's nothing to see, since Hut1900 is a fair name.
    expect run_command("-t 5 --stages", input: first + "1900\n1700\n")
      == CommandResult { stdout: joined_report }
  })
}

test "logs that are joined with an LF between them, as README.md shows, keep every sample"
    with scenarios {
  first = "1400\n1650" + each("", " @ Hut") + each("", "\r", "\n", "\r\n")
  with_tool(() => {
    expect run_command("-t 5", input: "{first}\n1900\n1700\n") == CommandResult {
      stdout: "climb 500\ndescent 200\n"
        + "valley 1400 at sample 1\npeak 1900 at sample 3\nvalley 1700 at sample 4\n",
    }
  })
}
