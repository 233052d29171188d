#!/usr/bin/env bash
set -eu
# Exploring at noise 25 takes at most twice as long as the same number of written moves.
. "$(dirname "$0")/pace.bash"

keeps_pace 'a noisy sensor' 7308 "set noise 25; $corners; $(all_explore 20000); run; draw"
