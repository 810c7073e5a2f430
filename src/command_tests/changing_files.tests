// Files that change while they're being read.
import sim
import server/scenarios { CommandResult, main_host, run_command, write_file }
import ../main { main_or_redirect, refusal, success, with_tool }
import ./example_logs { long_hike, long_hike_report }

type ShortTrack = List<Int> where 2 <= it.size <= 6

const changed_message = "\"log.txt\": it has changed since it was read"

// Rewrites log.txt before each of the command's file operations in turn, in a new run each time.
// Returns those runs' results, and then that of a last run, in which the file is left alone.
fn results_of_rewriting(before: Str, after: Str, keeps_time: Bool = false) -> List<CommandResult> {
  var results = List<CommandResult>()
  loop {
    write_file("log.txt", before)
    (outcome, change) = sim.pause_at_file_operation(
      results.size + 1,
      1m,
      () => run_command("-t 5 log.txt"),
      _ => main_host().edit_disk(disk => {
        if keeps_time {
          disk.files["log.txt"] = after.bytes
        } else {
          disk.write_file("log.txt", after)
        }
      }),
    )

    results.push(outcome)
    if change is none { return results }
  }
}

// Each line is padded, so that a log of a few samples takes several reads.
fn padded_log(samples: [Int]) -> Text {
  samples.map(sample => "{sample}".pad_start(2500) + "\n").join("")
}

fn check_change_at_each_operation(before: [Int], after: [Int]) {
  outcomes = results_of_rewriting(padded_log(before), padded_log(after))
  expect outcomes.last() == success(before)

  for outcome in outcomes {
    expect outcome == success(before)
      or outcome == success(after)
      or (outcome.exit_code == 2 and outcome.stdout == "")
  }
}

test "a file that's cut short while it's being read gives an error and no figures" with scenarios {
  with_tool(() => {
    var outcomes = results_of_rewriting(long_hike(), "0\n50\n", keeps_time: true)

    // It's cut before the run looks at it, just before the reads, between them, just after them,
    // and then once the run is done with it.
    changed = refusal(2, changed_message)
    outcomes.dedup()
    expect outcomes == [
      CommandResult { stdout: "climb 50\ndescent 0\nvalley 0 at sample 1\npeak 50 at sample 2\n" },
      changed,
      refusal(2, "\"log.txt\": it's busy"),
      changed,
      CommandResult { stdout: long_hike_report },
    ]
  })
}

test "a flat log that's overwritten with another while it's being read has no climb"
    with scenarios {
  with_tool(() => {
    for outcome in results_of_rewriting("1000\n".repeat(2000), "2000\n".repeat(2000)) {
      expect outcome == CommandResult { stdout: "climb 0\ndescent 0\n" }
        or outcome == refusal(2, changed_message)
    }
  })
}

test "two level logs aren't joined into a hill, whether named or redirected" with scenarios {
  is_redirected = each(false, true)
  scenarios.run(() => main_or_redirect(is_redirected), autostart: false, () => {
    check_change_at_each_operation([0, 0], [1, 5])
  })
}

test "however a file changes during a run, any figures are for the whole old log or the new one" (
  first: ShortTrack,
  second: ShortTrack,
) with scenarios {
  for is_redirected in [false, true] {
    scenarios.run(() => main_or_redirect(is_redirected), autostart: false, () => {
      check_change_at_each_operation(first, second)
      check_change_at_each_operation(first, first.reversed())
      check_change_at_each_operation(first, first + second)
      check_change_at_each_operation(first, [])
      check_change_at_each_operation([], second)
    })
  }
}
