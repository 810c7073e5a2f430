// ascent --threshold N [--stages] [--round N] [FILE]
import cli
import io
import ./ascent
import ./command_line { Options }
import ./input { read_track }
import ./report
import ./rounding
import ./stage_rules
import ./stages
import ./track { BadLine, Track }

fn main() -> u8 {
  // Valid options lead to one reading of the log that they name.
  claim after cli.read<Options>(_, _, _, _, _) returned given { read_track(given.file) called }
  claim read_track.calls.size <= 1

  // A log that's refused gets no figures, and an exit code that says why.
  claim if read_track failed { io.printed() == [] }
  claim if read_track failed BadLine(_) { result == 1 }
  claim if read_track failed io.Error(_) { result == 2 }

  // Exit code 3 means that output was lost. Short of that, a log that was read gives 0.
  claim (result == 3) == (io.with_stdout failed)
  claim if read_track returned _ and io.with_stdout never failed { result == 0 }

  // Exit code 0 means that the report was printed, unless the run reads no log, as with --help.
  claim if result == 0 { printed_just_the_report() or read_track never called }

  // These complete the rules that stand beside `warn_cut_off` and `print`, below.
  claim warn_cut_off.calls.size <= 1
  claim Console.line never called  // std/cli could print by this.

  options = cli.read<Options>("ascent", prints_help: false) catch e {
    if e.reason is :help { return print(e.help.map(line => "{line}\n").join("")) }
    return cli.report(e)
  }

  loaded = read_track(options.file) catch e {
    return match e {
      BadLine(bad) => io.report(1, "ascent: line {bad.line_number}: {bad.problem.message}")
      io.Error(reason) => io.report(2, "ascent: {reason}")
    }
  }

  // This comes before the report, since a reader such as `head` may end the run partway through it.
  if loaded.cut_off_line is some(line_number) { warn_cut_off(line_number) }

  print(report_on(loaded, options))
}

fn report_on(log: Track, options: Options) -> Text {
  spec route = ascent.measure(log.samples, options.threshold)
  spec usual = report.wording(rounding.totals(route, options.round))
  claim if not options.stages { result.bytes == usual }
  claim if options.stages {
    rounded = rounding.shares(stages.split(log.samples, log.named, route.turns), options.round)
    result.bytes == usual + report.stage_wording(rounded)
  }

  summary = rounding.totals(ascent.measure(log.samples, options.threshold), options.round)
  var output = report.text(summary)
  if options.stages {
    proof stage_rules.stages_add_up(log.samples, log.named, options.threshold)
    exact = stages.split(log.samples, log.named, summary.turns)
    output.add(report.stage_text(rounding.shares(exact, options.round)))
  }

  output
}

// Standard output has the report for the log that was read and the options that were given.
spec fn printed_just_the_report() -> Bool {
  last read_track(_) returned log
    and last cli.read<Options>(_, _, _, _, _) returned given
    and last report_on(log, given) returned output
    and io.printed() == output.bytes
}

// Only a log that may be cut off is warned about, by the number of its last line.
claim before warn_cut_off(line_number) {
  last read_track(_) returned log and log.cut_off_line == line_number
}

// Such a log always has its warning before any of its report.
claim before Stdout.write(_) {
  every read_track(_) returned log { log.cut_off_line is none or warn_cut_off called }
}

fn warn_cut_off(line_number: Int) {
  Log.line("ascent: line {line_number}: warning: no line ending, so the log may be cut off")
}

// All output goes through a write that's checked. `main` rules out `Console.line`.
claim never uses Stdout except [io.with_stdout, Console.line]

// Only help is printed before the whole log has been read.
claim before Stdout.write(_) {
  read_track returned _ or cli.read<Options> failed cli.Error { reason: :help, .. }
}

// Returns the exit code.
fn print(output: Str) -> u8 {
  io.with_stdout(add => add(output)) catch e {
    return io.report(3, "ascent: the output is incomplete: {e}")
  }

  0
}
