# Reviews

## 2027-01-06, at 4efff27 (after `--round`)
**No bug found.** Tried on the built program:
- 6,000 random logs against a separately written model of the counting, the stages and the rounding,
  with ties, 64-bit extremes, odd names and mixed layouts. Every report matched byte for byte.
- Good, bad, repeated and oddly written values of `--round` and the threshold. Both take the same ones.
- Lone CRs, UTF-16, a second byte-order mark, NULs, lines cut short, a log given twice, and the
  program's own report as input.
- Links, pipes, a terminal, closed and full streams, and a file that's added to, cut, overwritten,
  replaced or removed while it's read.
- Five million named samples with `--stages --round 10` (2.3 s), and lines of 100 MB (under 1 s).

### For the owner to decide
NOTES.md names each of these, so none is counted as a bug. Each can put a misleading figure in a guide.

1. **A rounded stage isn't always the nearest multiple, which the ticket asks for.** This is the open
   question in NOTES.md. With `-t 5 --stages --round 100`:
   - The lines `1000`, `1049@Col`, `1050@Cairn`, `1149@Hut` climb 49, 1 and 99, and are printed as 0,
     100 and 0. So the stage that's all but flat gets the whole climb.
   - The lines `1000`, `1033@A`, `1066@B`, `1136` climb 33, 33 and 70, and are printed as 0, 100 and 0.
     The nearest multiples, 0, 0 and 100, would add up to the total here.

   Nearest multiples throughout would mean giving up rules 8 and 10 for rounded figures.
2. **A log that changes while it's read can still give figures for neither version,** with exit 0,
   despite rule 7. A long log of `1000`s had its first and last thousand lines overwritten with `2000`
   during a run. The old log has climb 0 and descent 0, and the new one 1000 and 1000, but the program
   printed climb 1000 and descent 0. That was so with `{ read heading; ascent -t 5; } < log`, with
   `ascent -t 5 <> log`, and when the writer put the file's time back. Otherwise it was refused.
3. **Settled already, and tried again.** None of these gives a warning:
   - A log that's cut off inside a number, as `1400`, `1650`, `16`, has a descent of 1634. Joining
     two logs with `cat` runs two numbers together if the first log has no last line ending.
   - One dropout, as in 1400 1401 0 1402 1403, gives a climb of 1403.
   - The loop 50 54 0 100 46 50, at a threshold of 5, climbs 100 and descends 108.

Harmless: if the help can't be written, as in `ascent --help > /dev/full`, the exit code is 101, where
README.md gives 3 for output. A report that can't be written does give 3.

## 2027-01-06, at 9c23260 (a second look, where the first didn't go)
**No bug found.** Tried on the built program:
- About 60 command lines, with misspelled options, missing values, two files, `-` and `--`, paths
  through a link and `..`, and file names that look like options or aren't UTF-8.
- A log with a byte-order mark, CR LF and names outside ASCII, split at every byte in a pipe, and
  laid across each power of two from 4 KB to 1 MB in a file.
- Non-blocking pipes, a stalled reader, a socket that's reset, a terminal that hangs up, a limit on
  the output's size, and signals during the read and the write. No failure exited with 0.
- 36,000 runs against a writer that kept replacing the log, by a rename or by one write. None mixed
  two versions. A `chmod`, a new link or a rename during a run isn't mistaken for a change.
- Every track of two to six samples from 0 to 3, at thresholds of 2 and 3. Reversing it swaps the
  figures, doubling each sample keeps the totals, and moving it below zero keeps the stages' climbs
  and descents. A higher threshold never adds climb, and no step counts for more than was logged.
- Ten million peaks and valleys (1.8 s), 100 million samples (4 s, 760 MB), a file and a report of
  over 4 GB each, and a bad line whose number is past 32 bits.

### For the owner to decide
Each follows from a rule in NOTES.md, so none is counted as a bug. Each gives a wrong figure with
exit 0 and no warning. The first review's points still stand.

1. **A log that's still being recorded can get a large false descent.** A buffered writer pauses in
   the middle of a number, and the file doesn't change during the short run, so nothing is refused.
   With 2,000 lines of `1400` in `flat`, start `{ cat flat; sleep 2; } | sed -n p > live &`. A second
   later the file ends in `14`, and `ascent -t 5 live` gives a descent of 1386. The finished log has 0.
2. **Joining two logs can swallow a sample into a name.** Take `1400`, `1650 @ Hut` with no last line
   ending, and `1900`, `1700`. Through `cat`, at `-t 5`, they give climb 300 and descent 0, where the
   walk has 500 and 200. Unlike two numbers that run together, these figures look plausible. The only
   sign is a stop called `Hut1900`, and only with `--stages`.
3. **Two more ways to get figures for parts of two versions,** despite rule 7, with no tampering with
   the file's time. Both are unlikely for a hiker's log.
   - Ten lines of `1000` are being overwritten in place with `2000`, and the writer pauses after five.
     A run during the pause gives a descent of 1000, where both versions have 0.
   - A writer has a long log of `1000`s mapped in memory, and has written to its first and last pages
     already. During a run it sets the first and last lines to `2000`, which leaves the file's time
     alone. The program gives climb 1000 and descent 0, where the versions have 0 and 0, or 1000 and 1000.

A warning on standard error when the last line has no line ending would show the first of these.
