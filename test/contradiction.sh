#!/bin/sh
set -eu
# A misplaced robot and a peer contradict each other until their moves run out.

"$PROGRAM" > out <<'END'
#...#..#
robot ada 1 0
robot bob 1 0
carry ada 5 0
explore ada 8000
explore bob 8000
run
score 3 0
END

diff - out <<'END'
tick 0: ada is carried to (5, 0), and thinks it's at (1, 0)
tick 8000: ada stops exploring, after 8000 moves
tick 8000: bob stops exploring, after 8000 moves
tick 8000: square (3, 0)
  robot  blocked  free  score  verdict
  ada       7998  7997      1  uncertain
  bob       7997  7998     -1  uncertain

END
