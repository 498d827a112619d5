#!/bin/sh
# Runs the README's examples through the built program.
set -e
examples=$(dirname "$0")/../examples

"$PROGRAM" "$examples/policy.json" "$examples/transcripts.csv" > out
diff - out <<'END'
Regents, cutoff 3.75: 1 eligible, 1 ineligible, 2 unresolved
verdict     file    lowest  highest  narrows by  ask about
eligible    A-103  >3.7714  <3.8381      0.0381  Mathematik
ineligible  A-104  >2.9791  <3.0487      0.0556  Biology
unresolved  A-101  >3.5708  <3.8125      0.2167  Calculus
unresolved  A-102  >3.4285  <4.0000      0.5714  Chemistry (attempt 2)

Merit, cutoff 3.25: 3 eligible, 1 ineligible, 0 unresolved
verdict     file    lowest  highest  narrows by  ask about
eligible    A-101  >3.5708  <3.8125      0.2167  Calculus
eligible    A-102  >3.4285  <4.0000      0.5714  Chemistry (attempt 2)
eligible    A-103  >3.7714  <3.8381      0.0381  Mathematik
ineligible  A-104  >2.9791  <3.0487      0.0556  Biology
END

# The README shows that report, and every line of the examples' files.
sed -n 's/^    //p' "$examples/../README.md" > shown
cat out "$examples"/* | sed '/^$/d' | while IFS= read -r line; do
  grep -qxF -- "$line" shown || { echo "README.md doesn't show: $line"; exit 1; }
done

"$PROGRAM" "$examples/policy.json" "$examples/transcripts.csv" --marks "$examples/marks.csv" > out
grep -qx 'Regents, cutoff 3.75: 2 eligible, 2 ineligible, 0 unresolved' out

run() { "$PROGRAM" "$examples/policy.json" "$examples/transcripts.csv" "$@"; }
run_with_answers() {
  run --marks "$examples/east-answers.csv" --marks "$examples/west-answers.csv" "$@"
}

run --requests > list
diff - list <<'END'
school,file,course,attempt,known,mark,reported
East High,A-101,Calculus,1,from 89.5 below 90.5,,
East High,A-101,History,1,from 87.5 below 88.5,,
West High,A-102,Chemistry,2,from 80 below 90,,
END

run --requests --school "East High" > out
head -n 3 list | diff - out

run_with_answers > out
grep -qx 'Regents, cutoff 3.75: 2 eligible, 1 ineligible, 1 unresolved' out

run_with_answers --requests > out 2> errors
head -n 1 list | diff - out
[ "$(wc -l < errors)" -eq 1 ]
grep -q 'warning: the file A-102 is unresolved with nothing left to ask' errors
