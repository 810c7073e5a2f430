// ascent --threshold N [--stages] [--round N] [FILE]
import cli
import io
import ./ascent
import ./report
import ./rounding
import ./shares
import ./stages
import ./track { BadLine, Track }
import ./turns { Threshold }

// Totals the climb and descent in a log of elevations, and lists the peaks and valleys it counted.
//
// To name a stop, follow its sample with @ and the name. A stage runs from one stop to the next,
// and the first and last samples are always stops. With -t 5 --stages, the log
//
// 1400 @ Car park
// 1650 @ Col de Balme
// 1600
//
// gives the usual report, and then these stages, which add up exactly to its totals:
//
// stage 1 samples 1-2 climb 250 descent 0 low 1400 high 1650: Car park -> Col de Balme
// stage 2 samples 2-3 climb 0 descent 50 low 1600 high 1650: Col de Balme -> end
//
// With --round 10, a climb or descent of 936 is printed as 940, 25 as 30, and 4 as 0. Peaks,
// valleys, low and high stay as logged. The stages still add up to the totals, so one may be
// rounded the other way: two that climb 14 each are printed as 10 and 20, for a total of 30.
//
// The arguments are:
data Options {
  threshold: Threshold,  // how far the track must move back for a change of direction to count
  stages: Bool,  // also print the figures for each stage
  round: rounding.Step = 1,  // print each climb and descent as a multiple of N
  file: cli.FileOrDash?,  // a whole number on each line, perhaps @ NAME (default: standard input)
}

Options is cli.Cli { threshold as "-t --threshold", file as "FILE" }

const byte_order_mark = "\u{feff}"

fn read_track(file: cli.FileOrDash?) -> Track {
  // No failure is passed over, whether it's a bad line, a read that breaks off or a changed file.
  claim if succeeds {
    Track.add_line never failed
      and last buffer_line returned 0
      and io.Reader.fill never failed
      and io.File.fail_if_changed never failed
  }

  // A file on standard input that's partly read, or open for writing too, only comes as a stream.
  // Seeing it change would take access to /dev/stdin, which package.stet doesn't give.
  opened: io.File? = if file?.path() is some(path) { io.open(path) } else { io.open_stdin() }
  input = opened else return read_lines(io.stdin())
  if input.stat().kind is not :file { return read_lines(input.reader()) }

  // A file that's written during the read could give parts of two logs, or part of a number.
  input.fail_if_changed(() => read_lines(input.reader()))
}

// `each_line` won't do here, since it hides whether the last line had an ending.
fn read_lines(take reader: io.Reader) -> Track {
  claim if succeeds {
    Track.add_line never failed and io.Reader.fill never failed and last buffer_line returned 0
  }

  _ = buffer_line(edit reader)
  if reader.buffered().starts_with(byte_order_mark) { reader.skip(byte_order_mark.size) }

  var loaded = Track.new()
  loop {
    size = buffer_line(edit reader)
    if size == 0 { return loaded }

    loaded.add_line(reader.buffered()[..size])
    reader.skip(size)
  }
}

// Buffers the next line, and returns its size with any ending, or 0 at the end of the input.
inline fn buffer_line(edit reader: io.Reader) -> Size {
  // A line runs to its first LF, and lacks one only if asking for more input gave no more.
  claim if succeeds {
    match reader.buffered().find('\n') {
      some(at) => result == at + 1
      none => result == reader.buffered().size and io.Reader.fill(_, result + 1) returned result
    }
  }

  var searched: Size = 0
  while reader.fill(searched + 1) > searched {
    invariant searched <= reader.buffered().size and not reader.buffered()[..searched].has('\n')

    if reader.buffered()[searched..].find('\n') is some(at) { return searched + at + 1 }
    searched = reader.buffered().size
  }

  searched
}

fn warn_cut_off(line_number: Int) {
  Log.line("ascent: line {line_number}: warning: no line ending, so the log may be cut off")
}

// Returns the exit code.
fn print(output: Str) -> u8 {
  io.with_stdout(add => add(output)) catch e {
    return io.report(3, "ascent: the output is incomplete: {e}")
  }

  0
}

fn main() -> u8 {
  // Only help is printed before the whole log has been read, and a failure has its own exit code.
  claim before Stdout.write(_) {
    read_track returned _ or cli.read<Options> failed cli.Error { reason: :help, .. }
  }

  claim if read_track failed { io.printed() == [] }
  claim if read_track failed BadLine(_) { result == 1 }
  claim if read_track failed io.Error(_) { result == 2 }

  // All output goes through a write that's checked, and losing any of it gives exit code 3.
  claim never uses Stdout except [io.with_stdout, Console.line]
  claim Console.line never called  // std/cli could print by this.
  claim (result == 3) == (io.with_stdout failed)

  // Valid options lead to one reading of the log that they name.
  claim after cli.read<Options>(_, _, _, _, _) returned given { read_track(given.file) called }
  claim read_track.calls.size <= 1

  // A log that was read gets its report, for the options that were given, and nothing else. Only
  // a failure to write it can get in the way.
  claim if read_track returned _ {
    result == if io.with_stdout failed { 3 } else { 0 }
  }

  claim not read_track returned _
    or result == 3
    or (last read_track(_) returned log
      and last cli.read<Options>(_, _, _, _, _) returned given
      and last ascent.measure(_, _) returned measured
      and measured == ascent.measure(log.samples, given.threshold)
      and io.printed()
        == report.wording(rounding.totals(measured, given.round))
          + if given.stages {
            report.stage_wording(
              rounding.shares(stages.split(log.samples, log.named, measured.turns), given.round)
            )
          } else {
            []
          })

  // An unfinished log gets one warning, which names its last line, and no other log gets any.
  claim before warn_cut_off(line_number) {
    last read_track(_) returned log and log.unfinished_line == line_number
  }

  claim before Stdout.write(_) {
    every read_track(_) returned log { log.unfinished_line is none or warn_cut_off called }
  }

  claim warn_cut_off.calls.size <= 1

  options = cli.read<Options>("ascent", prints_help: false) catch e {
    if e.reason is :help { return print(e.help.map(line => "{line}\n").join("")) }
    return cli.report(e)
  }

  loaded = read_track(options.file) catch e {
    return match e {
      BadLine(bad) => io.report(1, "ascent: line {bad.line_number}: {bad.problem.message}")
      io.Error(reason) => io.report(2, "ascent: {reason}")
    }
  }

  // This comes before the report, since a reader such as `head` may end the run partway through it.
  if loaded.unfinished_line is some(line_number) { warn_cut_off(line_number) }

  summary = rounding.totals(ascent.measure(loaded.samples, options.threshold), options.round)
  var output = report.text(summary)
  if options.stages {
    proof shares.stages_add_up(loaded.samples, loaded.named, options.threshold)
    exact = stages.split(loaded.samples, loaded.named, summary.turns)
    output.add(report.stage_text(rounding.shares(exact, options.round)))
  }

  print(output)
}
