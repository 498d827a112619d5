#!/bin/sh
# Runs the README's examples through the built program.
set -e
examples=$(dirname "$0")/../examples

"$PROGRAM" "$examples/policy.json" "$examples/transcripts.csv" > out
head -n 6 out > regents
diff - regents <<'END'
Regents, cutoff 3.75: 1 eligible, 1 ineligible, 2 unresolved
verdict     file    lowest  highest  narrows by  ask about
eligible    A-103  >3.7714  <3.8381      0.0381  Mathematik
ineligible  A-104  >2.9791  <3.0487      0.0556  Biology
unresolved  A-101  >3.5708  <3.8125      0.2167  Calculus
unresolved  A-102  >3.4285  <4.0000      0.5714  Chemistry (attempt 2)
END

"$PROGRAM" "$examples/policy.json" "$examples/transcripts.csv" --marks "$examples/marks.csv" > out
grep -qx 'Regents, cutoff 3.75: 2 eligible, 2 ineligible, 0 unresolved' out
