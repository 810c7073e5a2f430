#!/bin/sh
# Runs the built program, $PROGRAM, on routes of a million samples with many stops.
set -eu
size=1000000

backward() { awk '{ line[NR] = $0 } END { for (i = NR; i > 0; i--) print line[i] }'; }

# check_adding_up REPORT: its stages add up to its totals.
check_adding_up() {
  head -n 2 "$1" > expected
  awk '/^stage/ { up += $6; down += $8 } END { print "climb " up; print "descent " down }' "$1" > actual
  diff expected actual
}

# check_way_back LOG REPORT OPTION...: with the same options, the reversed log has the report's
# stages in the opposite order, with climb and descent swapped, and the same lows, highs and names.
check_way_back() {
  log=$1 report=$2
  shift 2
  awk '/^stage/ { print $6, $8, $10, $12, $13, $15 }' "$report" > expected
  backward < "$log" | timeout 30 "$PROGRAM" "$@" > back
  awk '/^stage/ { print $8, $6, $10, $12, $15, $13 }' back | backward > actual
  cmp expected actual
}

# One wobbly slope, on which every sample is named. It reads 0 3 2 5 4 7 6 ..., so its counted
# heights are 0 2 2 4 4 6 6 ..., until the last sample, which is the peak.
awk -v size=$size 'BEGIN { for (i = 0; i < size; i++) print i + 2 * (i % 2), "@ Post", i }' > slope
timeout 30 "$PROGRAM" -t 5 --stages slope > actual
awk -v size=$size 'BEGIN {
  printf "climb %d\ndescent 0\nvalley 0 at sample 1\npeak %d at sample %d\n", size + 1, size + 1, size
  for (i = 1; i < size; i++) {
    climb = i == size - 1 ? 3 : 2 * (i % 2)
    low = i - i % 2
    high = i + 1 + i % 2
    printf "stage %d samples %d-%d climb %d descent 0 ", i, i, i + 1, climb
    printf "low %d high %d: Post %d -> Post %d\n", low, high, i - 1, i
  }
}' > expected
cmp expected actual

# A random walk, with a name on both ends and on about one sample in ten.
awk -v size=$size 'BEGIN {
  srand(1)
  for (i = 1; i <= size; i++) {
    print (x += int(rand() * 7) - 3) (i == 1 || i == size || rand() < 0.1 ? " @ P" i : "")
  }
}' > walk
timeout 30 "$PROGRAM" -t 20 --stages walk > forward
test "$(grep -c '^stage' forward)" -gt 50000
check_adding_up forward
check_way_back walk forward -t 20 --stages

# The same walk, rounded. Its totals go to the nearest multiples of 10.
timeout 30 "$PROGRAM" -t 20 --stages --round 10 walk > rounded
awk 'NR <= 2 { print $1, int(($2 + 5) / 10) * 10 }' forward > expected
head -n 2 rounded | diff expected -
check_adding_up rounded
check_way_back walk rounded -t 20 --stages --round 10

# Word for word, the report is the exact one, but for multiples of 10 that are less than 10 away.
paste forward rounded | awk -F '\t' '{
  words = split($1, exact, " ")
  if (split($2, shown, " ") != words) exit 1
  for (i = 1; i <= words; i++) {
    if (exact[i - 1] == "climb" || exact[i - 1] == "descent") {
      if (shown[i] % 10 != 0 || (shown[i] - exact[i]) ^ 2 >= 100) exit 1
    } else if (shown[i] != exact[i]) exit 1
  }
}'
