# Transcript Cutoff Bounds

This command is for admissions staff who award scholarships by a credit-weighted average. Schools
round their marks, truncate them or report only a band, so an applicant's true average isn't known.
The command works out the range that it has to lie in, and compares that with each scholarship's
cutoff. An applicant's file is then one of three kinds:

- It's **eligible** if all the marks that are consistent with its transcript qualify.
- It's **ineligible** if none of them do.
- It's **unresolved** if the missing digits could change the answer. The command names the course
  whose exact mark would narrow the range most, and can list what to ask each school.

## An example
You supply two files. The policy, here [examples/policy.json](examples/policy.json), gives the
cutoffs, the rule for repeated courses, and a table that converts each scale's marks to points:

    {
      "cutoffs": {"Regents": 3.75, "Merit": 3.25},
      "repeats": "best",
      "repeats_by_course": {"Orchestra": "all"},
      "scales": {
        "percent": {
          "reported": "rounded half up to 1",
          "ungraded": ["P", "W"],
          "table": [
            {"from": 0, "below": 60, "points": 0},
            {"from": 60, "below": 90, "points": 1, "points_to": 3.5},
            {"from": 90, "to": 100, "points": 4}
          ]
        },
        "german": {
          "reported": "truncated to 0.1",
          "table": [
            {"from": 1, "to": 4, "points": 4, "points_to": 2},
            {"above": 4, "to": 6, "points": 0}
          ]
        },
        "letters": {
          "reported": "band",
          "bands": {
            "A": {"from": 90, "to": 100},
            "B": {"from": 80, "below": 90},
            "C": {"from": 70, "below": 80},
            "D": {"from": 60, "below": 70},
            "F": {"from": 0, "below": 60}
          },
          "table": [
            {"from": 0, "below": 60, "points": 0},
            {"from": 60, "below": 90, "points": 1, "points_to": 4},
            {"from": 90, "to": 100, "points": 4}
          ]
        }
      }
    }

The transcripts, here [examples/transcripts.csv](examples/transcripts.csv), have a row for each
attempt at a course. The column `file` is the applicant's anonymous id:

    file,course,attempt,credits,scale,mark,school
    A-101,Calculus,,4,percent,90,East High
    A-101,English,,3,percent,94,East High
    A-101,History,1,3,percent,88,East High
    A-101,History,2,,percent,W,East High
    A-101,Gym,,1,percent,P,East High
    A-102,Chemistry,1,4,letters,D,East High
    A-102,Chemistry,2,4,letters,B,West High
    A-102,English,,3,letters,A,West High
    A-103,Mathematik,,4,german,1.2,Goethe-Gymnasium
    A-103,Physik,,3,german,1.3,Goethe-Gymnasium
    A-104,Biology,,4,percent,81,East High
    A-104,Orchestra,1,1,percent,97,East High
    A-104,Orchestra,2,1,percent,85,East High

From the top of this project, build the command and run it on them:

    stet build -o tmp/cutoff-bounds
    tmp/cutoff-bounds examples/policy.json examples/transcripts.csv

It prints a table for each scholarship:

    Regents, cutoff 3.75: 1 eligible, 1 ineligible, 2 unresolved
    verdict     file    lowest  highest  narrows by  ask about
    eligible    A-103  >3.7714  <3.8381      0.0381  Mathematik
    ineligible  A-104  >2.9791  <3.0487      0.0556  Biology
    unresolved  A-101  >3.5708  <3.8125      0.2167  Calculus
    unresolved  A-102  >3.4285  <4.0000      0.5714  Chemistry (attempt 2)

    Merit, cutoff 3.25: 3 eligible, 1 ineligible, 0 unresolved
    verdict     file    lowest  highest  narrows by  ask about
    eligible    A-101  >3.5708  <3.8125      0.2167  Calculus
    eligible    A-102  >3.4285  <4.0000      0.5714  Chemistry (attempt 2)
    eligible    A-103  >3.7714  <3.8381      0.0381  Mathematik
    ineligible  A-104  >2.9791  <3.0487      0.0556  Biology

A-101's 90 in Calculus was rounded, so it may really be 89.5, which is below the table's jump at 90.
That leaves the file unresolved for Regents, though it's eligible for Merit either way.

`>` and `<` mean that the average can't equal that end. The arithmetic is exact, and only the
printed range is rounded, outward. "Ask about" is the course whose exact mark would narrow the range
most, and "narrows by" says how much. Add `--csv` to get the same rows for a spreadsheet.

When you learn more precise marks, leave the transcripts alone, and put them in a sheet of their
own, such as [examples/marks.csv](examples/marks.csv):

    file,course,attempt,mark,reported
    A-101,Calculus,,90.2,rounded half up to 0.1
    A-102,Chemistry,2,83.25,exact

With that sheet, A-101 is eligible for Regents, and A-102 is ineligible:

    tmp/cutoff-bounds examples/policy.json examples/transcripts.csv --marks examples/marks.csv

The exit code is 0 for a report or a list. It's 1 for mistakes in the input, and then nobody is
judged. It's 2 for a wrong command line or a file that can't be read, and 3 if output was lost.

## The policy
The policy is a JSON file with these fields.

- `cutoffs` gives the average that each scholarship needs.
- `repeats` says which attempts at a course count: `all`, `first`, `latest` or `best` (the most
  points). `repeats_by_course` may give some courses another rule. Each name there that matches no
  course in any file gets a warning on standard error, which doesn't change the report or the exit
  code. Check its spelling, since the course that was meant got the usual rule. A name whose course
  has only ungraded rows gets a warning too, which says so.
- `scales` describes each scale that the transcripts name.
  - `reported` says how its marks were shortened. It's `exact`, `band`, `rounded to STEP`,
    `rounded half up to STEP` or `truncated to STEP`.
  - `table` converts marks to points. A row starts `from` a mark or just `above` it, and runs `to` a
    mark or stops just `below` it. It's worth `points`, or with `points_to` it slopes from `points`
    at its lowest mark to that at its highest. Rows may jump, but have to meet with no gap or
    overlap. Cover the school's whole scale, since true marks are taken to lie inside the table.
  - `bands` is optional, and gives the true marks behind each label, written as a row's ends are. If
    89.6 is a B, then B runs to `"below": 90`, and not `"to": 89`.
  - `ungraded` is optional, and lists the labels of marks to leave out. None may be blank, read as a
    numeric mark, or be one of the scale's bands.

## The transcripts
The transcripts are CSV in UTF-8, with a header. The last row needn't end with a line break.

- Every row needs `file`, `course`, `credits` (attempted, not earned), `scale` and `mark`. Write out
  the file and the course on every row, and spell them the same way.
- For repeats, add the column `attempt`. Whatever a course's rule, its attempts in a file have to be
  numbered 1, 2, 3 and so on, with none missing, though the rows may come in any order.
- A cell in the optional column `reported` overrides the scale's for that row.
- The optional column `school` says whom to ask about each row. It may be blank, and otherwise needs
  a letter or a digit.
- The optional column `note` is ignored.
- The names of courses and schools match whatever their case, spacing and style of quote, and are
  printed as first spelled.
- Under `first` and `latest`, a course is refused if the graded attempt that counts has 0 credits
  and another graded attempt has more. Give the credits attempted, or an ungraded label.

### Passes and withdrawals
Leave these rows in the transcripts, and list their labels under `ungraded` in the policy's scale. A
row whose mark is exactly one of its own scale's labels is left out of the average. So in the
example, A-101's withdrawal from History and its pass in Gym make no difference.

- The row adds no credits and no points, and is never asked about. Its `credits` and `reported` are
  ignored, and may be blank.
- Number it like any other attempt. The repeat rule only chooses among the graded ones, which keep
  their numbers. The report says which to ask about, unless attempt 1 is the only graded one.
- Its file, course and school take their order and spelling from it, if it's their first row.
- A file with no graded credits that count is refused.
- A sheet of marks is refused if it names such a row, or gives an ungraded label as a mark.

## Sheets of more precise marks
Each sheet that `--marks` names is CSV too. It has the columns `file`, `course`, `mark` and
`reported`, and needs `attempt` unless attempt 1 is the course's only graded one. It may also have
`school`, and `known` and `note`, which are both ignored. So a request list is such a sheet.

- Each mark is combined with what was known, and refused if it contradicts that.
- Two marks for one attempt that are rounded to the same step, half up or not, have to be the same
  number, in the transcripts and in every sheet. Otherwise the later row is refused, so make a
  correction where the earlier mark stands.
- A row is refused if its `school` doesn't match that of its attempt, even beside a blank or
  `unavailable` mark. There's no check if either is blank, or has no such column.
- A file, a course or a school that was printed with a protective `'`, such as `'@Home Study`, may
  come back with or without it. The row is refused if that could mean two files, or two of a file's
  courses.

## Asking the schools, in one round
**1. Print the list.** With `--requests`, CSV takes the report's place. For each file that's
unresolved for any scholarship, it has every attempt whose missing digits could change what its
course adds. `known` gives the true marks that are still possible.

    tmp/cutoff-bounds examples/policy.json examples/transcripts.csv --requests

    school,file,course,attempt,known,mark,reported
    East High,A-101,Calculus,1,from 89.5 below 90.5,,
    East High,A-101,History,1,from 87.5 below 88.5,,
    West High,A-102,Chemistry,2,from 80 below 90,,

Rows go by school and then by file, as each first appears in the transcripts, with a blank school
last. Within a file, the course that would narrow the range most comes first.

**2. Send each school its own rows.** A name that's on no row of the transcripts gives exit code 1.

    tmp/cutoff-bounds examples/policy.json examples/transcripts.csv --requests \
      --school "East High" > east.csv

**3. The school fills in `mark`.** East High sends back
[examples/east-answers.csv](examples/east-answers.csv), and West High sends
[examples/west-answers.csv](examples/west-answers.csv):

    school,file,course,attempt,known,mark,reported
    East High,A-101,Calculus,1,from 89.5 below 90.5,90.2,rounded half up to 0.1
    East High,A-101,History,1,from 87.5 below 88.5,,

    school,file,course,attempt,known,mark,reported
    West High,A-102,Chemistry,2,from 80 below 90,unavailable,

- A number also needs `reported`, such as `exact` or `rounded to 0.1`.
- `unavailable`, in any case, means that there are no more digits. The attempt stays off the list,
  though a number for it in any row or sheet still counts.
- A blank means that there's no answer yet.

**4. Add the sheets that came back.** Leave the transcripts as they are. Nothing is remembered
between runs, so give all of the sheets each time. Here A-101 becomes eligible for Regents.

    tmp/cutoff-bounds examples/policy.json examples/transcripts.csv \
      --marks examples/east-answers.csv --marks examples/west-answers.csv

**5. See what's left,** by adding `--requests` to that command. If a file is still unresolved, its
rows that are unanswered or still in doubt are listed again. If it has none for any school, it gets
a warning on standard error, with or without `--school`, and the exit code stays 0:

    cutoff-bounds: examples/transcripts.csv: warning: the file A-102 is unresolved with nothing left to ask, so decide it by hand

Don't skip this step. A file with an `unavailable` mark isn't warned of while it has other rows, and
exact marks for those may not settle it.

## What staff still have to check
The command can't catch these slips. Each can change a verdict, and the report will look normal.

- **A misspelled repeat that's also numbered 1,** or left blank, counts as another course.
- **A lost last attempt** leaves no gap in the numbers, so the course is judged without it.
- **A sheet that was cut short** is judged as it stands, even if its last mark, 95, was cut to 9.
- **An id typed in another case,** such as `a-1` for `A-1`, is another file, and each part of the
  transcript gets its own verdict. So is an id that's misspelled.
- **An id that a spreadsheet has changed,** such as `1234.0` or `1.23457E+11`, is taken as written.
- **Names that differ in accents,** or in the script of their digits, don't match.
- **A band's label that's a number** is read as a number unless it's reported as `band`.

When you open the output of `--csv` or `--requests` in a spreadsheet, import it as UTF-8, and import
the ids in the column `file` as text. Otherwise it may show 007 as 7, or round a long id. Ask the
schools to do the same.

## What's proved, and what's only tested
The rules below are proved for true marks with any number of digits, in any run that finishes. The
proofs start from rows that are already matched to their files, courses, schools, scales and repeat
rules. They end at the cells of the report, or at the attempts that go on the request list. So
reading the input, matching names and printing are only tested, as the last list says.

**Marks and tables**
- A reported number or band stands for exactly the true marks on its table that could lie behind it.
- An accepted table gives every mark from its lowest to its highest exactly one value, on the line
  that its row describes.
- Combining a mark with a more precise one leaves exactly the true marks that fit both, unless the
  later one is refused as a correction.
- More precise marks never widen a file's range, even as it's printed. That holds for any sheet.

**Each file**
- Nobody is ruled ineligible while consistent marks would qualify, or eligible while any would fall
  short. That covers conversion, credits and all four repeat rules.
- A file is only unresolved if some consistent marks qualify and others don't. Consistent marks
  reach each end of the exact range, or come as close as you like to one that's left out.
- A repeated course adds only the credits and points that its rule directs.
- A course that has a graded attempt with credits never drops out of an average that's reported.
- Exact marks for the named course narrow the exact range by the amount that's printed, to the
  nearest 0.0001. No marks for any other one course could narrow it more.
- The attempts that are named are enough to settle what their course adds, and each of them could
  change it.

**Passes and withdrawals**
- An accepted row is read as ungraded if its mark is in its own scale's `ungraded` list, and never
  otherwise.
- Two files that only differ in their ungraded attempts, with their graded courses in the same
  order, have the same range and verdicts. It's only tested that this holds if an ungraded row moves
  its course up the order.
- No ungraded attempt goes on the request list.

**The report**
- For a scholarship, there's one row for each file. A row's verdict, range, course and attempts all
  belong to the file that it names, in the tables and in the CSV.
- The printed range is the exact one, rounded outward by less than 0.0001.
- No report is written unless every sheet was read to its end, with no row refused.
- Nobody is judged unless the attempts at every course, graded or not, are numbered 1, 2, 3 and so
  on.

**The request list**
- For each unresolved file, it has every attempt that could change what its course adds and isn't
  `unavailable`, and it has no others.
- Cutting the list down to one school keeps all the rows that were matched to it, and no others.
  It's only tested that `--school` does this, for the school that you named.
- If every row gets an exact mark, a file only stays unresolved if one of its marks that matter is
  `unavailable`, and it's then picked for a warning.
- A blank or `unavailable` answer changes no range and no verdict.
- An answer that names one school changes no attempt that's at another. Which names are the same
  school is only tested.
- The range behind `known` has exactly the true marks that are still possible.

**Warnings**
- The names picked for a warning are exactly those in `repeats_by_course` with no graded attempt in
  any file.
- With `--requests`, the files picked for a warning are exactly those that are unresolved with
  nothing left to ask.
- Each of those warnings is sent to be printed before the report or the list.

**Only tested**

The rest is only tested, mostly against a plain model that tries every combination of marks that
matters, for a few small files with random tables and rules. The tests check that:

- The policy, the sheets and the numbers in them are read correctly. That includes matching names,
  deciding that a row is blank or bad or that a label can't be ungraded, accepting every sound
  table, counting all tables' points in the same unit, and reusing a mark's conversion for later
  rows with the same mark.
- Each school's answer, whether a number or `unavailable`, is applied to the attempt that it names,
  and `unavailable` lasts through later sheets.
- A mark is refused as a correction just when it differs from an earlier one that's rounded to the
  same step.
- Each step is given what the one before it made, from the sheets to standard output.
- Look-alike ids are refused, a refused sheet lists the right problems, and each warning and refusal
  is worded and printed correctly.
- Every scholarship gets its table, with the right heading and counts, and its rows are written out
  in order.
- The request list has the right order and cells, no row or warning comes twice, and the list is
  accepted when it comes back.

Two things are checked on every run, which stops with no report if one fails: that the common unit
for points suits every row's slope, and that no number to be printed is negative.

## Time and memory
With the example's policy, 100,000 files of 30 marks each take 3 to 6 seconds, depending on the
machine, and under 1 GB of memory. It can take twice as long to list them all as requests, or if no
two marks are alike, which also needs 2.3 GB. Long tables add little, but many unrelated slopes do:
2,000 tables whose rows end at marks with four decimal places took 24 seconds and 4 GB.

## Working on the code
Start at `judge` in src/main.stet. It reads the policy (policy.stet) and the transcripts
(transcripts.stet), applies the schools' answers (answers.stet), finds each file's range
(finding.stet), and writes the report (report.stet) or the request list (requests.stet).

Claims stand at the top of their functions, and the longer proofs are in src/proofs/. A module's
tests are beside it, and those of the whole command are in src/main.tests and src/command/.
[NOTES.md](NOTES.md) has the rules that must always hold. Check a change with these commands:

    stet prove --thorough
    stet test --thorough --scripts
