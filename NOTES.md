# Notes

## Open questions about the spec
None.

## Rules that must always hold
1. A change of direction counts exactly when the track has moved back from a high or a low point by
   at least the threshold. So a smaller wobble never adds to a total, and a hill at least that high
   counts in full, however tiny its steps are.
2. Before any rounding, the totals are exactly the rises and the falls between the peaks and valleys
   that are listed.
3. Reversing the log swaps each climb with its descent exactly, in the totals and in every stage,
   rounded or not. It gives the same peaks, valleys and stages in the opposite order.
4. The stages' climbs add up exactly to the route's climb, and their descents to its descent,
   rounded or not, wherever the stops are. No climb or descent is negative.
5. Naming one more stop only splits one stage into two that add up to it, rounded or not. It changes
   no other stage's figures, and no total, peak or valley.
6. `--round N` comes after the counting, and changes only the climbs and descents. Each becomes a
   multiple of N that's less than N from the exact figure, so `--round 1` changes nothing. Rules 4
   and 5 hold even where a stage then isn't its own nearest multiple.
7. A log gives an error, and never a figure, if a line is bad or a read fails partway. So does a
   regular file that's named, or given by plain `< FILE`, if its size or time is different after the
   read than before it. README.md lists the changes that this misses.
8. A report comes with a warning that the log may be cut off exactly when the log's last line holds
   a sample and doesn't end in LF. The warning changes neither standard output nor the exit code.

## Other rules
- If the threshold or `--round` is given twice, the last one is used, and the first isn't checked.
- A number may have a plus sign, leading zeros, and spaces, tabs, form feeds or CRs around it. Lines
  end in LF or CR LF, and a byte-order mark at the start is ignored.
- A name is printed as it's written, even if it holds `->`, `:` or a control character outside ASCII.
  White space outside ASCII, such as a no-break space, stays in a name, and can be all of it.
- Only the first bad line is reported. If its number and its name are both bad, the message is about
  the number.
- Lines are numbered from where the run starts reading, so a heading that the shell has read isn't
  counted.
- The warning about a cut-off log comes before the report, so it's given even if the report can't be
  written.
