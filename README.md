# Transcript Cutoff Bounds

Turns rounded, truncated and banded school marks into a guaranteed range for each applicant's
credit-weighted average, and compares that range with scholarship cutoffs. Each file is **eligible**
(all marks consistent with the transcript qualify), **ineligible** (none do) or **unresolved**.

    stet build -o tmp/cutoff-bounds
    tmp/cutoff-bounds examples/policy.json examples/transcripts.csv

It prints a table for each scholarship, or with `--csv` the same for a spreadsheet:

    Regents, cutoff 3.75: 1 eligible, 1 ineligible, 2 unresolved
    verdict     file    lowest  highest  narrows by  ask about
    eligible    A-103  >3.7714  <3.8381      0.0381  Mathematik
    ineligible  A-104  >2.9791  <3.0487      0.0556  Biology
    unresolved  A-101  >3.5708  <3.8125      0.2167  Calculus
    unresolved  A-102  >3.4285  <4.0000      0.5714  Chemistry (attempt 2)

`>` and `<` mean that the average can't equal that end. The arithmetic is exact, and only the
printed range is rounded, outward. "Ask about" is the course whose exact mark would narrow the range
most. When schools answer, leave the transcripts alone, and add the answers:

    tmp/cutoff-bounds examples/policy.json examples/transcripts.csv --marks examples/marks.csv

The exit code is 0 for a report or a list, 1 for mistakes in the input (then nobody is judged), 2
for a wrong command line or a file that can't be read, and 3 if output was lost. With the example's
policy, 100,000 files of 30 marks each take about 3 seconds and 0.8 GB of memory. It takes about
twice as long to list them all as requests, or if no two marks are alike, which also needs 2.3 GB.
Long tables add little, but many unrelated slopes do: 2,000 tables whose rows end at marks with four
decimal places took 24 seconds and 4 GB.

## Passes and withdrawals
Leave these rows in the transcripts, and list their labels in the policy's scale:

    "ungraded": ["P", "W"],

A row whose mark is exactly one of its own scale's labels is left out of the average. So the last
two of these rows make no difference to A-101 above:

    file,course,attempt,credits,scale,mark,school
    A-101,History,1,3,percent,88,East High
    A-101,History,2,,percent,W,East High
    A-101,Gym,,1,percent,P,East High

- The row adds no credits and no points, and is never asked about. Its `credits` and `reported` are
  ignored, and may be blank.
- Number it like any other attempt. The repeat rule only chooses among the graded ones, which keep
  their numbers. The report says which to ask about, unless attempt 1 is the only graded one.
- Its file, course and school take their order and spelling from it, if it's their first row.
- A file with no graded credits that count is refused.
- A sheet of marks is refused if it names such a row, or gives an ungraded label as a mark.

## Asking the schools, in one round
**1. Print the list.** With `--requests`, CSV takes the report's place. For each file that's
unresolved for any scholarship, it has every attempt whose missing digits could change what its
course adds. `known` gives the true marks that are still possible.

    tmp/cutoff-bounds examples/policy.json examples/transcripts.csv --requests

    school,file,course,attempt,known,mark,reported
    East High,A-101,Calculus,1,from 89.5 below 90.5,,
    East High,A-101,History,1,from 87.5 below 88.5,,
    West High,A-102,Chemistry,2,from 80 below 90,,

Rows go by school and then by file, as each first appears in the transcripts, with a blank school
last. Within a file, the course that would narrow the range most comes first.

**2. Send each school its own rows.** A name that's on no row of the transcripts gives exit code 1.

    tmp/cutoff-bounds examples/policy.json examples/transcripts.csv --requests \
      --school "East High" > east.csv

**3. The school fills in `mark`,** as in [examples/east-answers.csv](examples/east-answers.csv) and
[examples/west-answers.csv](examples/west-answers.csv):

- A number also needs `reported`, such as `exact` or `rounded to 0.1`.
- `unavailable`, in any case, means that there are no more digits. The attempt stays off the list,
  though a number for it in any row or sheet still counts.
- A blank means that there's no answer yet.

**4. Add the sheets that came back.** Here A-101 becomes eligible for Regents. Nothing is remembered
between runs, so give all of the sheets each time.

    tmp/cutoff-bounds examples/policy.json examples/transcripts.csv \
      --marks examples/east-answers.csv --marks examples/west-answers.csv

**5. See what's left,** by adding `--requests` to that command. If a file is still unresolved, its
rows that are unanswered or still in doubt are listed again. If it has none for any school, it gets
a warning on standard error, with or without `--school`, and the exit code stays 0:

    cutoff-bounds: examples/transcripts.csv: warning: the file A-102 is unresolved with nothing left to ask, so decide it by hand

Don't skip this step. A file with an `unavailable` mark isn't warned of while it has other rows, and
exact marks for those may not settle it.

## The policy
It's JSON, as in [examples/policy.json](examples/policy.json).

- `cutoffs` gives the average that each scholarship needs.
- `repeats` says which attempts at a course count: `all`, `first`, `latest` or `best` (the most
  points). `repeats_by_course` may give some courses another rule. Each name there that matches no
  course in any file gets a warning on standard error, which doesn't change the report or the exit
  code. Check its spelling, since the course that was meant got the usual rule. A name whose course
  has only ungraded rows gets a warning too, which says so.
- Each of the `scales` has:
  - `reported`: `exact`, `band`, `rounded to STEP`, `rounded half up to STEP` or `truncated to STEP`.
  - `table`: rows of marks. A row starts `from` a mark or just `above` it, and runs `to` a mark or
    stops just `below` it. It's worth `points`, or with `points_to` it slopes from `points` at its
    lowest mark to that at its highest. Rows may jump, but have to meet with no gap or overlap. Cover
    the school's whole scale, since true marks are taken to lie inside the table.
  - `bands`, if it uses them: the true marks behind each label, written as a row's ends are. If 89.6
    is a B, then B runs to `"below": 90`, and not `"to": 89`.
  - `ungraded`, if it uses them: the labels of marks to leave out. None may be blank, read as a
    numeric mark, or be one of the scale's bands.

## The sheets
They're CSV in UTF-8, with a header. Either kind may also have a `note` column, which is ignored.

- **Transcripts** have a row for each attempt at a course, with `file`, `course`, `credits`
  (attempted, not earned), `scale` and `mark`. For repeats, add `attempt`. Whatever a course's
  rule, its attempts in a file have to be numbered 1, 2, 3 and so on, with none missing, though the
  rows may come in any order. A `reported` cell overrides the scale's for that row. Write out the
  file and the course on every row, and spell them the same way. A column `school` says whom to ask
  about each row. It may be blank, and otherwise needs a letter or a digit. Schools' names match as
  those of courses do, whatever their case, spacing and style of quote, and are printed as first
  spelled. Under `first` and `latest`, a course is refused if the graded attempt that counts has 0
  credits and another graded attempt has more. Give the credits attempted, or an ungraded label.
- **More precise marks** have `file`, `course`, `mark` and `reported`, and `attempt` unless attempt 1
  is the course's only graded one. Each is combined with what was known, and refused if it
  contradicts that. A request list is such a sheet, and its column `known` is ignored.
  - Two marks for one attempt that are rounded to the same step, half up or not, have to be the same
    number, in the transcripts and in every sheet. Otherwise the later row is refused, so make a
    correction where the earlier mark stands.
  - A row is refused if its `school` doesn't match that of its attempt, even beside a blank or
    `unavailable` mark. There's no check if either is blank, or has no such column.
  - A file, a course or a school that was printed with a protective `'`, such as `'@Home Study`, may
    come back with or without it. The row is refused if that could mean two files, or two of a file's
    courses.

## What staff still have to check
The command can't catch these slips. Each can change a verdict, and the report will look normal.

- **A misspelled repeat that's also numbered 1,** or left blank, counts as another course.
- **A lost last attempt** leaves no gap in the numbers, so the course is judged without it.
- **A sheet that was cut short** is judged as it stands, even if its last mark, 95, was cut to 9.
- **An id typed in another case,** such as `a-1` for `A-1`, is another file, and each part of the
  transcript gets its own verdict. So is an id that's misspelled.
- **An id that a spreadsheet has changed,** such as `1234.0` or `1.23457E+11`, is taken as written.
- **Names that differ in accents,** or in the script of their digits, don't match.
- **A band's label that's a number** is read as a number unless it's reported as `band`.

When you open the output of `--csv` or `--requests` in a spreadsheet, import it as UTF-8, and import
the ids in the column `file` as text. Otherwise it may show 007 as 7, or round a long id. Ask the
schools to do the same.

## What's proved, and what's only tested
The rules below are proved for true marks with any number of digits, in any run that finishes. The
proofs start from rows that are already matched to their files, courses, schools, scales and repeat
rules. They end at the cells of the report, or at the attempts that go on the request list. So
reading the input, matching names and printing are only tested, as the last list says.

**Marks and tables**
- A reported number or band stands for exactly the true marks on its table that could lie behind it.
- An accepted table gives every mark from its lowest to its highest exactly one value, on the line
  that its row describes.
- Combining a mark with a more precise one leaves exactly the true marks that fit both.
- No sheet of marks widens any file's range, even as it's printed.

**Each file**
- Nobody is ruled ineligible while consistent marks would qualify, or eligible while any would fall
  short. That covers conversion, credits and all four repeat rules.
- A file is only unresolved if some consistent marks qualify and others don't. Consistent marks
  reach each end of the exact range, or come as close as you like to one that's left out.
- A repeated course adds only the credits and points that its rule directs.
- A course that has a graded attempt with credits never drops out of an average that's reported.
- Exact marks for the named course narrow the exact range by the amount that's printed, to the
  nearest 0.0001. No marks for any other one course could narrow it more.
- The attempts that are named are enough to settle what their course adds, and each of them could
  change it.

**Passes and withdrawals**
- An accepted row is read as ungraded if its mark is in its own scale's `ungraded` list, and never
  otherwise.
- Two files that only differ in their ungraded attempts, with their graded courses in the same order,
  have the same range and verdicts. It's only tested that this holds if an ungraded row moves its
  course up the order.
- No ungraded attempt goes on the request list.

**The report**
- For a scholarship, there's one row for each file. A row's verdict, range, course and attempts all
  belong to the file that it names, in the tables and in the CSV.
- The printed range is the exact one, rounded outward by less than 0.0001.
- No report is written unless every sheet was read to its end, with no row refused.
- Nobody is judged unless the attempts at every course, graded or not, are numbered 1, 2, 3 and so
  on.

**The request list**
- For each unresolved file, it has every attempt that could change what its course adds and isn't
  `unavailable`, and it has no others.
- Cutting the list down to one school keeps all the rows that were matched to it, and no others.
  It's only tested that `--school` does this, for the school that you named.
- If every row gets an exact mark, a file only stays unresolved if one of its marks that matter is
  `unavailable`, and it's then picked for a warning.
- A blank or `unavailable` answer changes no range and no verdict.
- An answer that names one school changes no attempt that's at another. Which names are the same
  school is only tested.
- The range behind `known` has exactly the true marks that are still possible.

**Warnings**
- The names picked for a warning are exactly those in `repeats_by_course` with no graded attempt in
  any file.
- With `--requests`, the files picked for a warning are exactly those that are unresolved with
  nothing left to ask.
- Each of those warnings is sent to be printed before the report or the list.

**Only tested**

These are mostly tested against a plain model that tries every combination of marks that matters,
for a few small files with random tables and rules:

- Reading the policy, the sheets and the numbers in them. That includes the matching, deciding that
  a row is blank or bad or that a label can't be ungraded, accepting every sound table, counting all
  tables' points in the same unit, and reusing a mark's conversion for later rows with the same mark.
- That each school's answer, whether a number or `unavailable`, is applied to the attempt that it
  names, and that `unavailable` lasts through later sheets.
- Refusing a mark that differs from an earlier one that's rounded to the same step.
- That each step is given what the one before it made, from the sheets to standard output.
- Refusing look-alike ids, which problems a refused sheet lists, and wording and printing each
  warning and refusal.
- That every scholarship gets its table, the headings and their counts, the order of the rows, and
  writing each row out as a line of text.
- The request list's order and cells, that no row or warning comes twice, and that the list is
  accepted when it comes back.

Two things are checked on every run, which stops with no report if one fails: that the common unit
for points suits every row's slope, and that no number to be printed is negative.
