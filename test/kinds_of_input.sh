#!/bin/sh
# Gives the built program, $PROGRAM, one log as each kind of input, since files and pipes are read
# in different ways.
set -eu

printf '%s\n' 0 9 2 > log
cat > expected <<END
climb 9
descent 7
valley 0 at sample 1
peak 9 at sample 2
valley 2 at sample 3
END

"$PROGRAM" -t 5 log > actual
diff expected actual

"$PROGRAM" -t 5 < log > actual
diff expected actual

cat log | "$PROGRAM" -t 5 > actual
diff expected actual

mkfifo pipe
timeout 60 sh -c 'cat log > pipe' &
"$PROGRAM" -t 5 pipe > actual
wait
diff expected actual

# A heading that the shell has already read isn't read again.
{ echo elevation; cat log; } > headed
{ read -r heading; "$PROGRAM" -t 5; } < headed > actual
diff expected actual
