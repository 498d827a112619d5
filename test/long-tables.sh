#!/bin/bash
# A school's table may have a row for every 0.05 of a mark. Cutting one straight line into that many
# rows mustn't change the report, or make it take much longer.
set -e
export LC_ALL=C TIMEFORMAT=%U

# Prints a policy whose table runs from 0 to 4 points in this many rows.
policy() {
  awk -v rows="$1" 'BEGIN {
    printf "{\"cutoffs\": {\"Merit\": 3}, \"repeats\": \"best\", \"scales\": {\"rank\": {"
    printf "\"reported\": \"rounded to 0.05\", \"bands\": {"
    printf "\"low\": {\"from\": 0, \"below\": 75}, \"high\": {\"from\": 75, \"to\": 100}}, \"table\": ["
    for (row = 0; row < rows; row++)
      printf "{\"from\": %.2f, \"below\": %.2f, \"points\": %.3f, \"points_to\": %.3f},\n",
        100 * row / rows, 100 * (row + 1) / rows, 4 * row / rows, 4 * (row + 1) / rows
    print "{\"from\": 100, \"to\": 100, \"points\": 4}]}}}"
  }'
}

policy 1 > short.json
policy 2000 > long.json

# It compares processor times, so that a slow or busy machine doesn't matter.
compare() {
  short=$( { time "$PROGRAM" short.json "$@" > short.out; } 2>&1 )
  long=$( { time "$PROGRAM" long.json "$@" > long.out; } 2>&1 )
  echo "$*: $short s with one row, $long s with 2,000"
  cmp short.out long.out
  awk -v short="$short" -v long="$long" 'BEGIN { exit !(long < 4 * short + 1) }'
}

# Prints 10,000 files of 30 marks. The second argument gives each `row` its mark, in awk.
transcripts() {
  awk -v reported="$1" 'BEGIN {
    print "file,course,credits,scale,mark,reported"
    for (row = 0; row < 300000; row++)
      printf "F%d,Course %d,3,rank,%s,%s\n", row / 30, row % 30, '"$2"', reported
  }'
}

# A mark may touch a few rows or hundreds, and be shared by many files or by none.
transcripts "" '50 + row % 1000 / 20' > fine.csv
transcripts "truncated to 10" '10 * (row % 10)' > coarse.csv
transcripts "band" 'row % 7 ? "high" : "low"' > bands.csv
transcripts "exact" 'sprintf("%.4f", (row % 7 ? 75 : 50) + row / 12500)' > exact.csv
cut -d , -f 1,2,5,6 exact.csv > marks.csv

compare fine.csv
compare coarse.csv
compare bands.csv
compare exact.csv
compare bands.csv --marks marks.csv
