# Notes

## Open questions about the spec
- **Should a small, unfinished swing at either end of the track count?** We decided that it
  doesn't, since it can't be told from a wobble. So climb minus descent can differ a little from
  the last sample minus the first, by less than a threshold for each end, even on a circular walk.
  At a threshold of 5, the loop 50 54 0 100 46 50 has a climb of 100 and a descent of 108.
- **Is jitter right on top of a real peak a wobble?** We take a peak to be its highest sample, and
  a valley its lowest, as hysteresis does. Nothing is smoothed, so one high reading on a summit
  raises that summit. At a threshold of 5, the track 0 100 96 104 100 0 climbs 104. Smoothing would
  lower sharp summits too.
- **Should a last line with no line ending be refused?** We accept it, as most tools do. So a log
  that was cut off before we read it, or whose writer is still at work or has died, can end in part
  of a number, such as 12 for 1250, and that counts as a sample: 1200 1210 12 has a descent of 1198.
  Reversing such a log with `tac`, or joining two with `cat`, also runs two numbers together before
  we see them. Refusing it would turn away whole logs from editors that write no final line ending.
- **Should an empty log be refused?** We give totals of 0 and exit with 0. So if the command that
  feeds the pipe fails before it prints anything, the route looks flat.

## Rules that must always hold
1. Walking a track the other way swaps its climb and its descent exactly, and gives the same peaks
   and valleys in the opposite order.
2. A wobble smaller than the threshold never adds to a total.
3. A hill at least as high as the threshold counts in full, however tiny its steps are.
4. A change of direction counts exactly when the track has moved back from a high or a low point
   by at least the threshold.
5. The totals are exactly the rises and the falls between the peaks and valleys that are listed.
6. A log with a line that can't be read gives an error, and never a figure.
7. The figures for a file are for one whole version of it, and never for parts of two.

## Other rules
- If the threshold is given twice, the last one is used.
- Reading stops at the first bad line, so only that one is reported.
- A number may have a plus sign, leading zeros, and spaces, tabs, form feeds or CRs around it. Lines
  end in LF or CR LF, and a byte-order mark at the start is ignored.
- A read that fails partway gives an error and no figures. So does a file that's cut short,
  overwritten or added to while it's read, whether it's named or given by `< FILE`.
- Such a change is seen by the file's size and time, so one that keeps both is missed. So is any
  change to a file on standard input that's partly read already, or is open for writing too.
