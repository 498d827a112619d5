#!/bin/sh
# A large university's year: 100,000 files with 30 marks each. A file's marks are all 89, 90 or 91,
# which the jump at 90 makes ineligible, unresolved and eligible.
set -e

awk 'BEGIN {
  print "file,course,attempt,credits,scale,mark"
  for (row = 0; row < 30; row++)
    for (file = 0; file < 100000; file++)
      printf "F%d,Course %d,%d,3,percent,%d\n", file, row % 28, 1 + int(row / 28), 89 + file % 3
}' > transcripts.csv

policy=$(dirname "$0")/../examples/policy.json
"$PROGRAM" "$policy" transcripts.csv > out 2> errors
grep -qx 'Regents, cutoff 3.75: 33333 eligible, 33334 ineligible, 33333 unresolved' out
[ "$(wc -l < errors)" -eq 1 ]
grep -q 'warning: no file has the course "Orchestra"' errors

# A pass and a withdrawal in every file change nothing.
awk '{ print } END {
  for (file = 0; file < 100000; file++)
    printf "F%d,Gym,,1,percent,P\nF%d,Course 0,3,,percent,W\n", file, file
}' transcripts.csv > ungraded.csv
"$PROGRAM" "$policy" ungraded.csv > same 2> errors
cmp out same

# One lost row among them all stops every verdict.
status=0
sed 2d transcripts.csv > lost.csv
"$PROGRAM" "$policy" lost.csv > out 2> errors || status=$?
[ "$status" -eq 1 ]
[ ! -s out ]
[ "$(wc -l < errors)" -eq 1 ]
grep -q 'lost.csv:2800001: the file F0 has attempt 2 at Course 0, but no attempt 1' errors
