#!/usr/bin/env bash
set -eu
# A long spell of exploring takes at most twice as long as the same number of written moves.
. "$(dirname "$0")/pace.bash"

keeps_pace 'a misplaced robot' 5000 \
  "set noise 10; $corners; $(all_explore 5000); carry r0 21 15; run"
keeps_pace 'a lone robot' 25000 'set evidence 99999; robot r0 1 1; explore r0 25000; run'
keeps_pace 'a bad radio' 5000 \
  "set evidence 200; set loss 30; set duplicates 30; set delay 4; $corners; $(all_explore 5000); run"

laps() { for _ in $(seq "$1"); do echo "$2"; done; }

keeps_pace 'short stretches between written moves' 2 \
  "set evidence 200; $corners; $(laps 1500 "$(all_explore 2); route r0 L; run")"
keeps_pace 'crashes, corrections and repeats' 100 \
  "set evidence 200; $corners; $(laps 40 "$(all_explore 100); carry r0 21 15; run 50; locate r0
    crash r1; restart r1; repeat r2 r1; run")"
