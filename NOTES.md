# Notes

## Open questions about the spec
- **Is white space outside ASCII trimmed from a name?** We trim just what's trimmed from a number:
  spaces, tabs, form feeds and CRs. So a no-break space stays in a name, and can be all of it.

## Rules that must always hold
1. Walking a track the other way swaps its climb and its descent exactly, and gives the same peaks
   and valleys in the opposite order.
2. A wobble smaller than the threshold never adds to a total.
3. A hill at least as high as the threshold counts in full, however tiny its steps are.
4. A change of direction counts exactly when the track has moved back from a high or a low point
   by at least the threshold.
5. The totals are exactly the rises and the falls between the peaks and valleys that are listed.
6. A log with a line that can't be read gives an error, and never a figure.
7. The figures for a file are for one whole version of it, and never for parts of two.
8. The stages' climbs add up exactly to the route's climb, and their descents to its descent,
   wherever the stops are. No climb or descent is negative.
9. Reversing the log gives the same stages in the opposite order, each with its climb and descent
   swapped exactly.
10. Naming one more stop only splits one stage into two that add up to it. It changes no other
    stage's figures, and no total, peak or valley.

## Other rules
- Small swings at the ends aren't counted, even on a circular walk. At a threshold of 5, the loop
  50 54 0 100 46 50 has a climb of 100 and a descent of 108.
- Nothing is smoothed, so one high reading on a summit raises that summit. At a threshold of 5, the
  track 0 100 96 104 100 0 climbs 104.
- A last line needs no line ending. So if a log was cut off in a number or a name, what's left of
  it counts.
- An empty log gives totals of 0, and exits with 0.
- The first and last samples are stops already, so naming one of them splits no stage.
- Unless they're named, the first sample is `start` and the last is `end`, in a reversed log too.
- If a line's number and its name are both bad, the message is about the number.
- A name is printed as it's written, even if it holds `->`, `:` or a control character outside ASCII.
- If the threshold is given twice, the last one is used.
- Reading stops at the first bad line, so only that one is reported.
- A number may have a plus sign, leading zeros, and spaces, tabs, form feeds or CRs around it. Lines
  end in LF or CR LF, and a byte-order mark at the start is ignored.
- A read that fails partway gives an error and no figures. So does a file that's cut short,
  overwritten or added to while it's read, whether it's named or given by `< FILE`.
- Such a change is seen by the file's size and time, so one that keeps both is missed. So is any
  change to a file on standard input that's partly read already, or is open for writing too.
