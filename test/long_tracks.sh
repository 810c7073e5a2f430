#!/bin/sh
# Runs the built program, $PROGRAM, on tracks of a million samples and more.
set -eu

# A hill of 2,000,000 samples that rises by 1 every 100, with a dip of 4 at every other sample.
awk 'BEGIN { for (i = 0; i <= 2000000; i++) print int(i / 100) - (i % 2 && i > 1000 ? 4 : 0) }' > hill
"$PROGRAM" -t 5 hill > actual
cat > expected <<END
climb 20000
descent 0
valley 0 at samples 1-100
peak 20000 at sample 2000001
END
diff expected actual

# A bad line at the very end of that hill gives an error, and no figures.
code=0
{ cat hill; printf '20000m'; } | "$PROGRAM" -t 5 > actual 2> errors || code=$?
test "$code" = 1
test ! -s actual
test "$(cat errors)" = "ascent: line 2000002: expected one whole number"

# A random walk, forward from a file and backward through a pipe.
size=1000000
awk -v size=$size 'BEGIN { srand(1); for (i = 0; i < size; i++) print (x += int(rand() * 7) - 3) }' > walk
"$PROGRAM" -t 5 walk > forward
awk '{ line[NR] = $0 } END { for (i = NR; i > 0; i--) print line[i] }' walk | "$PROGRAM" -t 5 > actual
test "$(wc -l < forward)" -gt 10000

# The report for the way back is the mirror image of the one for the way out.
awk -v size=$size '
  NR <= 2 { total[$1] = $2; next }
  {
    ends = split($5, at, "-")
    position = size + 1 - at[ends]
    if (ends == 2) position = position "-" (size + 1 - at[1])
    turn[NR] = $1 " " $2 " at " $4 " " position
  }
  END {
    print "climb " total["descent"]
    print "descent " total["climb"]
    for (i = NR; i > 2; i--) print turn[i]
  }' forward > expected
cmp expected actual
