# ascent

`ascent` is a terminal command that totals the climb and descent in a log of elevations. It's for
people who write trail guides, and need figures for walking a route either way.

Adding up every rise in a log overstates the climb, because the sensor jitters even on flat ground.
So `ascent` counts a change of direction only once the track has moved back by a threshold that you
give. Smaller wobbles add nothing, and a long, gentle hill still counts in full. Reversing the log
swaps the two totals exactly, so one run serves for both directions. It can also give figures for
each stage of the route, which add up exactly to the totals, and round them for print.

The counting, the stages and the rounding are proved to follow their definitions on every track.
Parsing the options and handling files and pipes are only tested. The last two sections say more.

## Running it
Run `stet build` in this folder, which writes the program to tmp/main. Then give it a threshold and
a log. It prints the two totals, and then the peaks and valleys that it counted:

    $ printf '%s\n' 102 100 104 103 130 128 130 118 119 125 122 | tmp/main --threshold 5
    climb 37
    descent 12
    valley 100 at sample 2
    peak 130 at samples 5-7
    valley 118 at sample 8
    peak 125 at sample 10

To read a file, name it: `tmp/main -t 5 hike.txt`. The input has one whole number on each line, of up
to 64 bits, and blank lines are skipped. Samples are numbered from 1. The threshold is in the same
unit as the samples, and is at least 1, which counts every change.

**Choose a threshold that's larger than the sensor's jitter,** measured from its lowest reading to
its highest on flat ground. Any swing that reaches the threshold counts as real climb or descent.

**One bad reading counts as a real one.** Nothing is smoothed or thrown out, so look through the
peaks and valleys before you publish a figure. Here the sensor drops out once, on level ground:

    $ printf '%s\n' 1400 1401 0 1402 1403 | tmp/main -t 5
    climb 1403
    descent 1401
    peak 1401 at sample 2
    valley 0 at sample 3
    peak 1403 at sample 5

A log that's still being written, is cut off or is joined to another can give false figures too.
See [Logs that can mislead](#logs-that-can-mislead).

The command exits with 0 once it has printed its report. It exits with 1 for a line with a bad number
or name, with 2 for a wrong option or input that can't be read or is seen to change, and with 3 if
the output can't be written. If the output's reader goes away, as after `| head`, it ends quietly
with 141.

## How it counts
- A high point is a peak, and a low point a valley, once the track has moved back from it by at
  least the threshold. The totals are the rises and falls between them.
- **Both ends are treated alike.** Counting starts at the high or low point from which the track
  first moves a whole threshold, and stops at the one that its last such move reaches. Both are
  listed. The smaller swings outside them aren't counted, like 102 to 100 and 125 to 122 in the
  first example. That's so even on a circular walk: at a threshold of 5, the loop 50 54 0 100 46 50
  has a climb of 100 and a descent of 108.
- One high reading on a summit raises that summit, even by less than the threshold. At a threshold
  of 5, the track 0 100 96 104 100 0 climbs 104.
- A track that never moves a whole threshold, or is empty, has totals of 0 and no peaks or valleys.
  That isn't an error.
- A peak or valley that's flat, or is tied with only wobbles in between, is listed once, from its
  first sample to its last.

## Names and stages
To name a stop, follow its sample with `@` and the name. `--stages` then adds a line for each stage
after the usual report. Without that option, names are checked but change nothing.

    $ printf '%s\n' '102 @ Car park' 100 104 '103 @ Stile' 130 '128 @ Col' 130 118 119 125 122 > walk.txt
    $ tmp/main -t 5 --stages walk.txt
    climb 37
    descent 12
    valley 100 at sample 2
    peak 130 at samples 5-7
    valley 118 at sample 8
    peak 125 at sample 10
    stage 1 samples 1-4 climb 3 descent 0 low 100 high 104: Car park -> Stile
    stage 2 samples 4-6 climb 27 descent 0 low 103 high 130: Stile -> Col
    stage 3 samples 6-11 climb 7 descent 12 low 118 high 130: Col -> end

- The name is all that follows the first `@`, without white space at its ends. White space around
  the `@` is optional, and names may repeat.
- A line is bad if it has `@` without one whole number before it, or if its name is empty, isn't
  valid UTF-8, or holds an ASCII control character, tabs included.
- The stops are the first sample, the last, and every named one. Unless they're named, the first is
  called `start` and the last `end`, in a reversed log too. Naming either of them splits no stage.
- A stage runs from one stop to the next, and includes both. `low` and `high` are its lowest and
  highest readings, as logged. A log with fewer than two samples has no stages.

For the stages, the peaks and valleys are still found on the whole track. Each sample then has a
*counted height*:
- From a peak's or valley's first sample to its last, it's that one's elevation. So it is before the
  first one listed, and after the last.
- Any other sample is on a slope between a valley and a peak. Take the highest reading from it to
  the valley, and the lowest from it to the peak, ends included. Its counted height is the mean of
  those two, rounded down. On a slope without wobbles, that's the reading itself.

A stage's climb and descent are the sums of its rises and falls in counted height. So a stage may
climb less than the threshold, as its share of a longer hill, like stage 1 above. If there are no
peaks or valleys, every stage has climb 0 and descent 0.

## Rounding for print
`--round N` prints each climb and descent as a multiple of N. Like the threshold, N is a whole number
in the samples' unit, and is at least 1, which changes nothing.

    $ printf '%s\n' 1400 '1414 @ Gate' 1428 1403 | tmp/main -t 5 --stages --round 10
    climb 30
    descent 30
    valley 1400 at sample 1
    peak 1428 at sample 3
    valley 1403 at sample 4
    stage 1 samples 1-2 climb 10 descent 0 low 1400 high 1414: start -> Gate
    stage 2 samples 2-4 climb 20 descent 30 low 1403 high 1428: Gate -> end

- The route's totals go to the nearest multiple, and a half goes up, like the descent of 25 above.
- The stages still add up exactly to those totals. Each is rounded up or down, and not always to the
  nearer multiple: both stages above climb 14. That can happen even where the nearer ones would add
  up, and a stage can be printed with more climb than one that really climbs more.
- To be exact, the climb so far and the descent still to come are rounded at each stop, like the
  totals, and a stage gets the differences between its two stops. So every stage gets its nearest
  multiple if those add up to the rounded figures at every stop.
- Rounding comes after the counting. Peaks, valleys, `low` and `high` stay as logged, so a rounded
  total may be a little more or less than the sum between the peaks and valleys.

## Logs that can mislead
**Use a finished log.** A file that's named, or given by plain `< FILE`, is refused if its size or
time changes while it's read. In these cases a change isn't seen, and you can get figures for parts
of two versions, with exit code 0:
- The change keeps the file's size and time, as a write through a memory map can.
- The log comes through a pipe.
- A rewrite is paused for the whole run.
- The file is on standard input and is partly read already, as in
  `{ read heading; tmp/main -t 5; } < log`, or is open for writing too, as in `tmp/main -t 5 <> log`.
  Such a file is read like a pipe, from where the shell left off.

**A log that's cut off** in a number gives false figures, since what's left of a number or a name
still counts. Good logs can lack a last line ending too, so if the last line holds a sample and
doesn't end in LF, you get the usual report and exit code 0, with a warning on standard error:

    $ printf '1400\n1650\n16' | tmp/main -t 5
    ascent: line 3: warning: no line ending, so the log may be cut off
    climb 250
    descent 1634
    valley 1400 at sample 1
    peak 1650 at sample 2
    valley 16 at sample 3

A log that's cut off between two samples looks whole, and gets no warning.

**Joining logs with `cat` alone can lose a sample.** If the first has no last line ending, its last
line runs into the next log's first, as in `1650 @ Hut1900` or `16501900`. Both are good lines, so
there's no warning. To join logs safely, put an `echo` between them:

    $ printf '1400\n1650 @ Hut' > day1.txt
    $ printf '1900\n1700\n' > day2.txt
    $ { cat day1.txt; echo; cat day2.txt; } | tmp/main -t 5
    climb 500
    descent 200
    valley 1400 at sample 1
    peak 1900 at sample 3
    valley 1700 at sample 4

Only the last log can then get the warning, so run each of the others alone first. Only the first
may have a byte-order mark.

## What's proved
All of this assumes that there's enough memory, since the track and its report are held there. The
rules under Counting and Stages are about the exact figures, before any rounding.

**Counting.** These hold for every list of samples and every threshold:
- Reversing the samples swaps the totals exactly, and gives the same peaks and valleys in the
  opposite order, at the mirrored positions. So what's said below of climb also holds for descent,
  and the other way around.
- The peaks and valleys are the ones described above. src/hysteresis.stet has the exact definition.
  Each is at least the threshold from the next, and the totals are exactly the sums between them.
- Wobbles on a slope add nothing. Take any stretch of a track that stays between the elevations of
  its two ends, and never moves back by the threshold. Deleting every sample between those ends
  changes neither total.
- A track that never falls by the threshold has no descent, however much it wobbles. Its climb is
  exactly its highest sample minus its lowest, however small its steps are, or 0 if that's less
  than the threshold.
- If any sample is at least the threshold above an earlier one, the climb is at least that rise.
- The counting always finishes, and never overflows or crashes.

**Stages.** These hold for every list of samples, every threshold and every choice of stops:
- The stops, the counted heights and each stage's figures are the ones described above.
  src/heights.stet and src/stages.stet have the exact definitions.
- The stages' climbs add up exactly to the route's climb, and their descents to its descent. No
  climb or descent is negative.
- Reversing the samples and their names gives the same stages in the opposite order, each with its
  climb and descent swapped exactly, and the same low and high.
- Naming one more sample splits one stage into two that add up to it, and leaves the other stages
  as they were. Naming the first or the last sample changes no figure.
- Working out the stages always finishes, and never overflows or crashes.

**Rounding.** These hold for every list of samples, threshold and choice of stops, and every N:
- The route's totals go to the nearest multiple of N, and a half goes up. The stages are rounded as
  described above, so not always to the nearest. src/rounding.stet has the exact definitions.
- Every rounded climb and descent is a multiple of N, is less than N from the exact figure, and
  isn't negative. Nothing else in the report changes, and if N is 1, nothing does.
- The rounded stages add up exactly to the rounded totals.
- Reversing the samples and their names swaps the rounded totals, and gives the same stages in the
  opposite order, each with its rounded climb and descent swapped.
- Naming one more sample, between the first and the last, splits one rounded stage into two that
  add up to it, and leaves the other stages as they were.
- Rounding always finishes, and never overflows or crashes.

**Reading.** These hold for every line, and for every run that isn't ended early:
- A line is refused exactly when, apart from white space, it isn't empty, or one whole number that
  fits in 64 bits, or such a number with `@` and a good name. Any other line adds just its number,
  if it has one, to the end of the track, and gives its name, if it has one, to just that sample.
- After each good line, the log is marked as perhaps cut off exactly when that line holds a sample
  and doesn't end in LF. A log that's left with that mark is warned about once, before its report.
  No other log is, and nor is a refused one.
- If a line is refused, or a failed read or a changed file is noticed, nothing is printed on
  standard output, and the exit code isn't 0.

**Printing.** These hold for every run that isn't ended early:
- Once a log has been read, the command prints exactly the report for those samples and the given
  options, and exits with 0. The one exception is a failed write, when it exits with 3.
- All of standard output, the help included, goes through a write that's checked. The exit code is 3
  exactly when that write fails.
- The report has both totals in full, even past 64 bits, and then every peak and valley in order.
  Names have no effect on that part. With `--stages`, and only then, a line for each stage follows.
  `wording` and `stage_wording` in src/report.stet have the exact text.

## What's only tested
The proofs start from the parsed options and from single lines, and stop where the report is handed
to standard output. Those on reading and printing cover the runs that aren't ended early, as by a
crash or a closed pipe. These jobs are only tested:
- Parsing the options, refusing bad ones, taking N as 1 without `--round`, and the help's example
  of stages.
- Opening the input, splitting it into lines, and building the track from all of them, whole and in
  order. That's tested on generated logs, with each kind of line ending and a bad line anywhere.
- That the warning reaches standard error for just the right logs, from their bytes. That's tested
  on generated logs that are cut off at each byte, and on real files and pipes.
- Noticing that a read has failed. That's tested with standard input that breaks off at each byte, a
  disk that fails at each call, and a file that's cut short while it's being read.
- Noticing that a file changed while it was being read. That's tested with generated logs that are
  overwritten, added to or emptied at each file operation.
- Giving every stage its nearest multiple if those add up at every stop.
- The messages, the line number in them, and which of 1 and 2 is the exit code.
- Noticing that the output was lost, as on a full disk or a closed pipe.

The counting and the counted heights are also compared with slow models, and generated reports are
read back. The built program is run on tracks of up to two million samples, and on a slope of a
million that are all named, which takes under a second.
