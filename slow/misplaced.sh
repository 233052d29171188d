#!/usr/bin/env bash
set -eu
# Exploring with a misplaced robot takes at most twice as long as the same number of written moves.
# This takes two or three minutes, so run it by hand, after `stet build`.
top=$(cd "$(dirname "$0")/.." && pwd)
PROGRAM=${PROGRAM:-$top/tmp/main}
. "$top/test/pace.bash"

folder=$(mktemp -d)
trap 'rm -r "$folder"' EXIT
cd "$folder"

keeps_pace 'a misplaced robot' 20000 \
  "set noise 10; $corners; $(all_explore 20000); carry r0 21 15; run; draw"
