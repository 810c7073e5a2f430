#!/bin/sh
# Gives the built program, $PROGRAM, one log as each kind of input, since files and pipes are read
# in different ways.
set -eu

cat > expected <<END
climb 9
descent 7
valley 0 at sample 1
peak 9 at sample 2
valley 2 at sample 3
END
mkfifo pipe

check() {
  "$PROGRAM" -t 5 "$@" > actual 2> errors
  diff expected actual
  diff expected_errors errors
}

check_each_kind() {
  check log
  check < log
  check <> log
  cat log | check

  timeout 60 sh -c 'cat log > pipe' &
  check pipe
  wait

  # A heading that the shell has already read isn't read again, or counted as a line.
  { echo elevation; cat log; } > headed
  { read -r heading; check; } < headed
  { read -r heading; check; } <> headed
}

printf '0\n9\n2\n' > log
: > expected_errors
check_each_kind

printf '0\n9\n2' > log
echo "ascent: line 3: warning: no line ending, so the log may be cut off" > expected_errors
check_each_kind
