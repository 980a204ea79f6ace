#!/bin/sh
# Runs the built program, $PROGRAM, and then the script that it writes.
set -eu
printf 'ore = 900\nmoly = 1 / 0\ncopper = ore // 100\n' > in.py
"$PROGRAM" in.py copper:3 -o out.py
test "$(python3 -c 'import out; print(out.copper)')" = 9
