# ascent

Totals the climb and descent in a log of noisy elevations, ignoring small wobbles. Reversing the log
swaps the two totals exactly, so one run gives the figures for walking a route either way.

## Running it
`stet build` writes the program to tmp/main.

    $ printf '%s\n' 102 100 104 103 130 128 130 118 119 125 122 | tmp/main --threshold 5
    climb 37
    descent 12
    valley 100 at sample 2
    peak 130 at samples 5-7
    valley 118 at sample 8
    peak 125 at sample 10

To read a file, name it: `tmp/main -t 5 hike.txt`. The input has one whole number on each line, of up
to 64 bits, and blank lines are skipped. Samples are numbered from 1. The threshold is in the same
unit as the samples, and is at least 1, which counts every change.

It exits with 1 for a line that isn't a whole number, with 2 for a wrong option or input that can't
be read, and with 3 if the output can't be written.

## How it counts
- A high point is a peak, and a low point a valley, once the track has moved back from it by at
  least the threshold. The totals are the rises and falls between them.
- **Both ends are treated alike.** Counting starts at the high or low point from which the track
  first moves a whole threshold, and stops at the one that its last such move reaches. Both are
  listed. The smaller swings outside them aren't counted, like 102 to 100 and 125 to 122 above.
- A track that never moves a whole threshold, or is empty, has totals of 0 and no peaks or valleys.
- A peak or valley that's flat, or is tied with only wobbles in between, is listed once, from its
  first sample to its last.

## What's proved
For every list of samples and every threshold, given enough memory:
- Reversing the samples swaps the totals exactly, and gives the same peaks and valleys in the
  opposite order, at the mirrored positions.
- The peaks and valleys are the ones described above. src/hysteresis.stet has the exact definition.
  Each is at least the threshold from the next, and the totals are exactly the sums between them.
- A track that never falls by the threshold has no descent, however much it wobbles.
- If any sample is at least the threshold above an earlier one, the climb is at least that rise. If
  such a track never falls, the climb is exactly its height, however small its steps are.
- The counting always finishes, and never overflows or crashes.

By the first of these, what's said of climb also holds for descent, and the other way around.

## What's only tested
Reading the options and the lines, refusing bad ones, printing the report and the exit codes. The
counting is also compared with a slow model, and the built program is run on tracks of up to two
million samples. The track and its report are held in memory.
