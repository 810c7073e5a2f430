# Notes

## Open questions about the spec
- **Should a small, unfinished swing at either end of the track count?** We decided that it
  doesn't, since it can't be told from a wobble. So climb minus descent can differ a little from
  the last sample minus the first, even on a circular walk.
- **Is jitter right on top of a real peak a wobble?** We take a peak to be its highest sample, and
  a valley its lowest, as hysteresis does. Nothing is smoothed, so one high reading on a summit
  raises that summit.
- **Should a last line with no line ending be refused?** We accept it, as most tools do. So a log
  that was cut off before we read it, or whose writer is still at work or has died, can end in part
  of a number, such as 12 for 1250, and that counts as a sample.

## Rules that must always hold
1. Walking a track the other way swaps its climb and its descent exactly, and gives the same peaks
   and valleys in the opposite order.
2. A wobble smaller than the threshold never adds to a total.
3. A hill at least as high as the threshold counts in full, however tiny its steps are.
4. A change of direction counts exactly when the track has moved back from a high or a low point
   by at least the threshold.
5. The totals are exactly the rises and the falls between the peaks and valleys that are listed.
6. A log with a line that can't be read gives an error, and never a figure.
7. The figures for a file are for one whole version of it, and never for parts of two.

## Other rules
- Reading stops at the first bad line, so only that one is reported.
- A number may have a plus sign, leading zeros, and spaces, tabs, form feeds or CRs around it. Lines
  end in LF or CR LF, and a byte-order mark at the start is ignored.
- A read that fails partway gives an error and no figures. So does a file that's cut short,
  overwritten or added to while it's read, whether it's named or given by `< FILE`.
- Such a change is seen by the file's size and time, so one that keeps both is missed. So is any
  change to a file on standard input that's partly read already, or is open for writing too.
