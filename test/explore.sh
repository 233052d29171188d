#!/bin/sh
set -eu
# Four robots finish exploring a 41 by 31 maze of corridors, at noise 10, within ten seconds.

cat "$(dirname "$0")/corridors.txt" - > maze <<'END'
set noise 10
robot r0 1 1
explore r0 20000
robot r1 39 1
explore r1 20000
robot r2 1 29
explore r2 20000
robot r3 39 29
explore r3 20000
run
draw
END

# The limit is on processor time, since other scripts run beside this one.
(ulimit -t 10; exec "$PROGRAM" maze > out)
[ "$(grep -c 'finds nothing more to explore' out)" = 4 ]

# They didn't finish early by missing part of the maze, or stop with any square uncertain.
[ "$(grep -v '^tick' out | grep -c '░')" = 0 ]
