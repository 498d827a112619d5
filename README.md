# Transcript Cutoff Bounds

Turns rounded, truncated and banded school marks into a guaranteed range for each applicant's
credit-weighted average, and compares that range with scholarship cutoffs. Each file is **eligible**
(all marks consistent with the transcript qualify), **ineligible** (none do) or **unresolved**.

    stet build -o tmp/cutoff-bounds
    tmp/cutoff-bounds examples/policy.json examples/transcripts.csv

It prints a table for each scholarship, or with `--csv` the same for a spreadsheet:

    Regents, cutoff 3.75: 1 eligible, 1 ineligible, 2 unresolved
    verdict     file    lowest  highest  narrows by  ask about
    eligible    A-103  >3.7714  <3.8381      0.0381  Mathematik
    ineligible  A-104  >2.9791  <3.0487      0.0556  Biology
    unresolved  A-101  >3.5708  <3.8125      0.2167  Calculus
    unresolved  A-102  >3.4285  <4.0000      0.5714  Chemistry (attempt 2)

`>` and `<` mean that the average can't equal that end. The arithmetic is exact, and only the
printed range is rounded, outward. "Ask about" is the course whose exact mark would narrow the range
most. When schools answer, leave the transcripts alone, and add the answers:

    tmp/cutoff-bounds examples/policy.json examples/transcripts.csv --marks examples/marks.csv

The exit code is 0 for a report, 1 for mistakes in the input (then nobody is judged), 2 for a wrong
command line or a file that can't be read, and 3 if output was lost. With the example's policy,
100,000 files of 30 marks each take about 5 seconds and 1.4 GB of memory. Thousands of tables with
unrelated slopes can take five times that memory.

## The policy
It's JSON, as in [examples/policy.json](examples/policy.json).

- `cutoffs` gives the average that each scholarship needs.
- `repeats` says which attempts at a course count: `all`, `first`, `latest` or `best` (the most
  points). `repeats_by_course` may give some courses another rule.
- Each of the `scales` has:
  - `reported`: `exact`, `band`, `rounded to STEP`, `rounded half up to STEP` or `truncated to STEP`.
  - `table`: rows of marks. A row starts `from` a mark or just `above` it, and runs `to` a mark or
    stops just `below` it. It's worth `points`, or with `points_to` it slopes from `points` at its
    lowest mark to that at its highest. Rows may jump, but have to meet with no gap or overlap. Cover
    the school's whole scale, since true marks are taken to lie inside the table.
  - `bands`, if it uses them: the true marks behind each label, written as a row's ends are. If 89.6
    is a B, then B runs to `"below": 90`, and not `"to": 89`.

## The sheets
They're CSV in UTF-8, with a header. Either kind may also have a `note` column, which is ignored.

- **Transcripts** have a row for each attempt at a course, with `file`, `course`, `credits`
  (attempted, not earned), `scale` and `mark`. For repeats, add `attempt`, a whole number that's
  higher for a later one. A `reported` cell overrides the scale's for that row.
- **More precise marks** have `file`, `course`, `mark` and `reported`, and `attempt` if the course
  was repeated. Each is combined with what was known, and refused if it contradicts that.

## What's proved, and what's only tested
These are proved, for true marks with any number of digits, once the input has been read:

- A rounded or truncated mark stands for exactly the true marks that could have produced it.
- Nobody is ruled ineligible while consistent marks would qualify, or eligible while any would fall
  short. That covers conversion, credits and all four repeat rules.
- A repeated course adds only the credits and points that its rule directs.
- Adding a more precise mark never widens the range, and keeps every true mark that fits both
  reports.
- No course has a larger share of the range's width than the one that's chosen to ask about.

These are only tested, mostly against a plain model that tries every combination of marks that
matters in small transcripts:

- The range is no wider than it has to be, so an unresolved file really could go either way.
- Exact marks for the named course narrow the range by the amount that's printed.
- Reading the policy and the sheets, which includes matching rows to files, courses, bands and
  rules, and refusing bad input.
- Printing the verdicts and ranges.
