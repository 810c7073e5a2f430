# Notes

## Open questions about the spec
None.

## Rules that must always hold
1. Walking a track the other way swaps its climb and its descent exactly, and gives the same peaks
   and valleys in the opposite order.
2. A wobble smaller than the threshold never adds to a total.
3. A hill at least as high as the threshold counts in full, however tiny its steps are.
4. A change of direction counts exactly when the track has moved back from a high or a low point
   by at least the threshold.
5. The totals are exactly the rises and the falls between the peaks and valleys that are listed,
   until `--round` rounds them. Rules 2 to 4 are also about the counting, which comes first.
6. A log with a line that can't be read gives an error, and never a figure.
7. A regular file that's named, or given by plain `< FILE`, gets no figures if its size or time is
   different after the read than before it. README.md lists the changes that this misses.
8. The stages' climbs add up exactly to the route's climb, and their descents to its descent,
   wherever the stops are. No climb or descent is negative.
9. Reversing the log gives the same stages in the opposite order, each with its climb and descent
   swapped exactly.
10. Naming one more stop only splits one stage into two that add up to it. It changes no other
    stage's figures, and no total, peak or valley.
11. With `--round N`, every climb and descent printed is a multiple of N, and is less than N from
    the exact figure. Rules 1, 8, 9 and 10 hold for the rounded figures too. So rounded stages add
    up to the rounded totals, even where a stage then isn't its own nearest multiple.
12. `--round` changes nothing in the report but the climbs and descents, and `--round 1` nothing at
    all.
13. A report comes with a warning that the log may be cut off exactly when the log's last line holds
    a sample and doesn't end in LF. The warning changes neither standard output nor the exit code.

## Other rules
- With `--round N`, the route's climb and descent go to the nearest multiple of N, and a half goes
  up. So, at each stop, do the climb so far and the descent still to come, and a stage's figures are
  the differences between its two stops. That gives every stage its own nearest multiple, unless
  those would break rule 8 or 10. At `--round 10`, climbs of 6 and 7 are printed as 10 and 0 by
  rule 8. So climbs of 3, 3 and 7, with one more stop, are 0, 10 and 0 by rule 10.
- Small swings at the ends aren't counted, even on a circular walk. At a threshold of 5, the loop
  50 54 0 100 46 50 has a climb of 100 and a descent of 108.
- Nothing is smoothed, so one high reading on a summit raises that summit. At a threshold of 5, the
  track 0 100 96 104 100 0 climbs 104.
- A last line needs no line ending. So if a log was cut off in a number or a name, what's left of
  it counts. The warning comes before the report, so it's given even if the report can't be written.
- Lines are numbered from where the run starts reading, so a heading that the shell has read isn't
  counted.
- An empty log gives totals of 0, and exits with 0.
- The first and last samples are stops already, so naming one of them splits no stage.
- Unless they're named, the first sample is `start` and the last is `end`, in a reversed log too.
- If a line's number and its name are both bad, the message is about the number.
- A name is printed as it's written, even if it holds `->`, `:` or a control character outside ASCII.
- White space outside ASCII, such as a no-break space, stays in a name, and can be all of it.
- If the threshold or `--round` is given twice, the last one is used, and the first isn't checked.
- Reading stops at the first bad line, so only that one is reported.
- A number may have a plus sign, leading zeros, and spaces, tabs, form feeds or CRs around it. Lines
  end in LF or CR LF, and a byte-order mark at the start is ignored.
- A read that fails partway gives an error and no figures.
