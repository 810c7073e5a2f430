// ascent --threshold N [--stages] [--round N] [FILE]
import cli
import io
import ./ascent
import ./command_line { Options }
import ./input { read_track }
import ./report
import ./rounding
import ./shares
import ./stages
import ./track { BadLine }

fn warn_cut_off(line_number: Int) {
  Log.line("ascent: line {line_number}: warning: no line ending, so the log may be cut off")
}

// Returns the exit code.
fn print(output: Str) -> u8 {
  io.with_stdout(add => add(output)) catch e {
    return io.report(3, "ascent: the output is incomplete: {e}")
  }

  0
}

fn main() -> u8 {
  // Only help is printed before the whole log has been read, and a failure has its own exit code.
  claim before Stdout.write(_) {
    read_track returned _ or cli.read<Options> failed cli.Error { reason: :help, .. }
  }

  claim if read_track failed { io.printed() == [] }
  claim if read_track failed BadLine(_) { result == 1 }
  claim if read_track failed io.Error(_) { result == 2 }

  // All output goes through a write that's checked, and losing any of it gives exit code 3.
  claim never uses Stdout except [io.with_stdout, Console.line]
  claim Console.line never called  // std/cli could print by this.
  claim (result == 3) == (io.with_stdout failed)

  // Valid options lead to one reading of the log that they name.
  claim after cli.read<Options>(_, _, _, _, _) returned given { read_track(given.file) called }

  claim read_track.calls.size <= 1

  // A log that was read gets its report, for the options that were given, and nothing else. Only
  // a failure to write it can get in the way.
  claim if read_track returned _ {
    result == if io.with_stdout failed { 3 } else { 0 }
  }

  claim not read_track returned _
    or result == 3
    or (last read_track(_) returned log
      and last cli.read<Options>(_, _, _, _, _) returned given
      and last ascent.measure(_, _) returned measured
      and measured == ascent.measure(log.samples, given.threshold)
      and io.printed()
        == report.wording(rounding.totals(measured, given.round))
          + if given.stages {
            report.stage_wording(
              rounding.shares(stages.split(log.samples, log.named, measured.turns), given.round)
            )
          } else {
            []
          })

  // An unfinished log gets one warning, which names its last line, and no other log gets any.
  claim before warn_cut_off(line_number) {
    last read_track(_) returned log and log.unfinished_line == line_number
  }

  claim before Stdout.write(_) {
    every read_track(_) returned log { log.unfinished_line is none or warn_cut_off called }
  }

  claim warn_cut_off.calls.size <= 1

  options = cli.read<Options>("ascent", prints_help: false) catch e {
    if e.reason is :help { return print(e.help.map(line => "{line}\n").join("")) }
    return cli.report(e)
  }

  loaded = read_track(options.file) catch e {
    return match e {
      BadLine(bad) => io.report(1, "ascent: line {bad.line_number}: {bad.problem.message}")
      io.Error(reason) => io.report(2, "ascent: {reason}")
    }
  }

  // This comes before the report, since a reader such as `head` may end the run partway through it.
  if loaded.unfinished_line is some(line_number) { warn_cut_off(line_number) }

  summary = rounding.totals(ascent.measure(loaded.samples, options.threshold), options.round)
  var output = report.text(summary)
  if options.stages {
    proof shares.stages_add_up(loaded.samples, loaded.named, options.threshold)
    exact = stages.split(loaded.samples, loaded.named, summary.turns)
    output.add(report.stage_text(rounding.shares(exact, options.round)))
  }

  print(output)
}
