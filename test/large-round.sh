#!/bin/sh
# A round of requests in a large university's year: 100,000 files with 30 marks each, from 100
# schools. A third of the files have only marks of 90, which the jump there leaves unresolved.
set -e

awk 'BEGIN {
  print "file,course,credits,scale,mark,school"
  for (row = 0; row < 30; row++)
    for (file = 0; file < 100000; file++)
      printf "F%d,Course %d,3,percent,%d,School %d\n", file, row, 89 + file % 3, file % 100
}' > transcripts.csv

policy=$(dirname "$0")/../examples/policy.json
"$PROGRAM" "$policy" transcripts.csv --requests > list.csv 2> errors
[ "$(wc -l < list.csv)" -eq $((1 + 33333 * 30)) ]
[ "$(sed -n 2p list.csv)" = 'School 0,F100,Course 0,1,from 89.5 below 90.5,,' ]

# One school has no more digits for its 334 files, and the rest send exact marks.
sed -e '/^School 1,/s/,,$/,unavailable,/' -e 's/,,$/,89.7,exact/' list.csv > answers.csv
"$PROGRAM" "$policy" transcripts.csv --marks answers.csv --requests > out 2> errors
head -n 1 list.csv | diff - out
[ "$(grep -c 'nothing left to ask' errors)" -eq 334 ]
