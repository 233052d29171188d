#!/bin/sh
set -eu
# Tests the output and exit codes of the built program, $PROGRAM. It runs in an empty folder.

printf '###\n#.#\n###\nrobot ada 1 1\nroute ada L2\nrun\ndraw\n' | "$PROGRAM" > out
grep -qx '1 ██·a██          ██·a██' out

code=0
printf '.\ncrash ada\n' | "$PROGRAM" 2> err || code=$?
[ "$code" = 1 ]
grep -qx "robomap: line 2: there's no robot called ada" err
