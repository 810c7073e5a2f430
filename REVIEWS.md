# Reviews

## 2027-01-06, at 4efff27 (after `--round`)
**No bug found.** Tried on the built program:
- 6,000 random logs against a separately written model of the counting, the stages and the rounding,
  with ties, 64-bit extremes, odd names and mixed layouts. Every report matched byte for byte.
- Good, bad, repeated and oddly written values of `--round` and the threshold. Both take the same ones.
- Lone CRs, UTF-16, a second byte-order mark, NULs, lines cut short, a log given twice, and the
  program's own report as input.
- Links, pipes, a terminal, closed and full streams, and a file that's added to, cut, overwritten,
  replaced or removed while it's read.
- Five million named samples with `--stages --round 10` (2.3 s), and lines of 100 MB (under 1 s).

### For the owner to decide
NOTES.md names each of these, so none is counted as a bug. Each can put a misleading figure in a guide.

1. **A rounded stage isn't always the nearest multiple, which the ticket asks for.** This is the open
   question in NOTES.md. With `-t 5 --stages --round 100`:
   - The lines `1000`, `1049@Col`, `1050@Cairn`, `1149@Hut` climb 49, 1 and 99, and are printed as 0,
     100 and 0. So the stage that's all but flat gets the whole climb.
   - The lines `1000`, `1033@A`, `1066@B`, `1136` climb 33, 33 and 70, and are printed as 0, 100 and 0.
     The nearest multiples, 0, 0 and 100, would add up to the total here.

   Nearest multiples throughout would mean giving up rules 8 and 10 for rounded figures.
2. **A log that changes while it's read can still give figures for neither version,** with exit 0,
   despite rule 7. A long log of `1000`s had its first and last thousand lines overwritten with `2000`
   during a run. The old log has climb 0 and descent 0, and the new one 1000 and 1000, but the program
   printed climb 1000 and descent 0. That was so with `{ read heading; ascent -t 5; } < log`, with
   `ascent -t 5 <> log`, and when the writer put the file's time back. Otherwise it was refused.
3. **Settled already, and tried again.** None of these gives a warning:
   - A log that's cut off inside a number, as `1400`, `1650`, `16`, has a descent of 1634. Joining
     two logs with `cat` runs two numbers together if the first log has no last line ending.
   - One dropout, as in 1400 1401 0 1402 1403, gives a climb of 1403.
   - The loop 50 54 0 100 46 50, at a threshold of 5, climbs 100 and descends 108.

Harmless: if the help can't be written, as in `ascent --help > /dev/full`, the exit code is 101, where
README.md gives 3 for output. A report that can't be written does give 3.
