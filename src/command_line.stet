// The command's options. The comments on `Options` and its fields are the text of --help.
import cli
import ./rounding
import ./turns { Threshold }

// Totals the climb and descent in a log of elevations, and lists the peaks and valleys it counted.
//
// To name a stop, follow its sample with @ and the name. A stage runs from one stop to the next,
// and the first and last samples are always stops. With -t 5 --stages, the log
//
// 1400 @ Car park
// 1650 @ Col de Balme
// 1600
//
// gives the usual report, and then these stages, which add up exactly to its totals:
//
// stage 1 samples 1-2 climb 250 descent 0 low 1400 high 1650: Car park -> Col de Balme
// stage 2 samples 2-3 climb 0 descent 50 low 1600 high 1650: Col de Balme -> end
//
// With --round 10, a climb or descent of 936 is printed as 940, 25 as 30, and 4 as 0. Peaks,
// valleys, low and high stay as logged. The stages still add up to the totals, so one may be
// rounded the other way: two that climb 14 each are printed as 10 and 20, for a total of 30.
//
// The arguments are:
pub data Options {
  threshold: Threshold,  // how far the track must move back for a change of direction to count
  stages: Bool,  // also print the figures for each stage
  round: rounding.Step = 1,  // print each climb and descent as a multiple of N
  file: cli.FileOrDash?,  // a whole number on each line, perhaps @ NAME (default: standard input)
}

Options is cli.Cli { threshold as "-t --threshold", file as "FILE" }
