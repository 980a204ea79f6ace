#!/bin/sh
# Runs the built program, $PROGRAM, on the README's example, and then the script that it writes.
set -eu
cp "$(dirname "$0")"/../example/* .
"$PROGRAM" report.py copper:43 -o short.py
grep -q 'needs 22 of the 34 statements' short.py
"$PROGRAM" report.py copper:43 waste:43 | grep -q 'share 16 steps'
"$PROGRAM" report.py --list | grep -q '^  43.1  Cu        copper$'
"$PROGRAM" report.py 43.1 | cmp - short.py
"$PROGRAM" report.py 'metal["copper"] / hours:43' | grep -q 'pass  # line 43 <- metal\["copper"\] / hours'

# The figure is the same, even without the file that it doesn't come from.
expected=$(python3 -c 'import report; print(report.copper)' | tail -n 1)
rm shifts.csv
test "$(python3 -c 'import short; print(short.copper)')" = "$expected"
test "$(python3 -c 'import short; print(f"Cu {short.copper:.2f} t")')" = 'Cu 3.39 t'

# The script that's being cut is never run.
printf 'open("ran", "w")\nx = 1\n' > writes.py
"$PROGRAM" writes.py x:2 > /dev/null
test ! -e ran

# Nor is it overwritten through a link.
cp writes.py before.py
ln writes.py hard.py
ln -s writes.py soft.py
for link in hard.py soft.py; do
  "$PROGRAM" writes.py x:2 -o $link 2>&1 | grep -q 'would overwrite the script'
  "$PROGRAM" $link x:2 -o writes.py 2>&1 | grep -q 'would overwrite the script'
done
cmp writes.py before.py

# Running a shortened script leaves the finished report as it is.
printf 'ore = 590\nwith open("informe.txt", "w") as out:\n    print(ore, file=out)\n' > informe.py
python3 informe.py
"$PROGRAM" informe.py 3 -o check.py
test "$(python3 -c 'import check; print(check.ore)')" = 590
test "$(cat informe.txt)" = 590
