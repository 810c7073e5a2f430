// Input that fails partway through.
import server/scenarios { CommandResult, main_host, run_command, write_file }
import ../main { Pipe, refusal, run_on_pipe, with_tool }
import ./example_logs { hike, hike_report, long_hike, long_hike_report }

test "standard input that breaks off at any byte gives an error and no figures" {
  for piece_size in [1, 7, 4096] {
    expect run_on_pipe(Pipe { input: hike.bytes, piece_size })
      == CommandResult { stdout: hike_report }

    for end in 0..=hike.size {
      expect run_on_pipe(Pipe { input: hike.bytes[..end], piece_size, is_broken: true })
        == refusal(2, "\"standard input\": the system reported an error")
    }
  }
}

test "a disk that fails at any call gives an error and no figures" with scenarios {
  with_tool(() => {
    write_file("long.txt", long_hike())
    for call in 0..=10 {
      main_host().edit_disk(disk => { disk.failing_calls = [call] })
      outcome = run_command("-t 5 long.txt")
      if main_host().edit_disk(disk => disk.failing_calls.is_empty()) {
        expect outcome == refusal(2, "\"long.txt\": the system reported an error")
        expect call < 10  // So no call was left out.
      } else {
        expect outcome == CommandResult { stdout: long_hike_report }
        expect call > 3  // So a read failed after others had worked.
      }
    }
  })
}
