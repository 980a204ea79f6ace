#!/bin/sh
# Runs the built program, $PROGRAM, with the real Python behind it.
set -eu
printf 'a = 1\nb = 2\n' > in.py
test "$("$PROGRAM" in.py)" = '2 statements'
