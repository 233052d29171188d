#!/bin/sh
set -eu
# Four robots finish exploring a 41 by 31 maze of corridors, at noise 10, within ten seconds.

cat "$(dirname "$0")/corridors.txt" - > maze <<'END'
set noise 10
robot r0 1 1
explore r0 20000
robot r1 39 1
explore r1 20000
robot r2 1 29
explore r2 20000
robot r3 39 29
explore r3 20000
run
draw
END

# The limit is on processor time, since other scripts run beside this one.
(ulimit -t 10; exec "$PROGRAM" maze > out)
[ "$(grep -c 'finds nothing more to explore' out)" = 4 ]

# They didn't finish early by missing part of the maze, or stop with any square uncertain.
[ "$(grep -v '^tick' out | grep -c '░')" = 0 ]

# A misplaced robot and a peer contradict each other until their moves run out.
"$PROGRAM" > out <<'END'
#...#..#
robot ada 1 0
robot bob 1 0
carry ada 5 0
explore ada 8000
explore bob 8000
run
score 3 0
END

diff - out <<'END'
tick 0: ada is carried to (5, 0), and thinks it's at (1, 0)
tick 8000: ada stops exploring, after 8000 moves
tick 8000: bob stops exploring, after 8000 moves
tick 8000: square (3, 0)
  robot  blocked  free  score  verdict
  ada       7998  7997      1  uncertain
  bob       7997  7998     -1  uncertain

END
