#!/bin/sh
set -eu
# Ten robots make 1,000 moves each in a hall of 101 by 100 squares, with a bad radio.

awk 'BEGIN {
  for (x = 0; x < 101; x++) row = row "."
  for (y = 0; y < 100; y++) print row
  print "set loss 30\nset duplicates 30\nset delay 4"
  for (n = 0; n < 10; n++) {
    print "robot r" n, 0, n
    for (lap = 0; lap < 5; lap++) print "route r" n, "E100 W100"
  }
  print "run\ncrash r1\nrestart r1\nrun 50\nrepeat r0 r1\ndraw\nscore 50 1"
  print "team draw\nteam score 50 1"
}' | "$PROGRAM" > out

# Three robots pass that square ten times, and see it three times on each pass.
[ "$(grep -cE '^  r[0-9] +0 +90 +-90  free$' out)" = 10 ]

# All ten hold those observations, and the team still counts each once.
grep -qE '^  team +0 +90 +-90  free$' out
