#!/bin/sh
# Runs the built program, $PROGRAM, with a full disk for its output. Losing a report or the help is
# an error.
set -eu

if [ ! -w /dev/full ]; then
  echo "there's no /dev/full to write to" > "$SKIP_FILE"
  exit 0
fi

printf '0\n9\n2\n' > log
for arguments in "-t 5 log" --help -h; do
  code=0
  "$PROGRAM" $arguments > /dev/full 2> errors || code=$?
  test "$code" = 3
  test "$(cat errors)" = 'ascent: the output is incomplete: "standard output": the disk is full'
done
