#!/bin/sh
set -eu
# A run that's stopped keeps all that it printed before its current tick, in a file or a pipe.

# Plays the script and then runs on, until it's killed for using a second of processor time.
play_until_killed() {
  { cat script; echo 'run 1000000000000'; } | (ulimit -t 1; exec "$PROGRAM") || true
}

check() {
  play_until_killed > file
  cmp expected file
  play_until_killed | cat > piped
  cmp expected piped
}

printf '....\nrobot a 0 0\ndraw\n' > script
"$PROGRAM" script > expected
grep -q 'the real maze' expected
check

# This line is printed in the middle of the run that's stopped.
printf '....\nrobot a 0 0\nexplore a 3\n' > script
echo 'tick 3: a stops exploring, after 3 moves' > expected
check
