# Reviews

## 2027-01-08, at 5ebf986
Two bugs, both in matching names. None was found in the arithmetic, or in passes and withdrawals.

### What was tried
- 2,500 drawn policies and transcripts against a separate model in exact fractions, with jumps,
  falling rows, open ends, all four repeat rules, P and W rows and two rounds of answers. The CSV
  reports, the request lists and the warnings of files with nothing left to ask all agreed.
- 5,219 rows with odd ids, courses and schools went out on a request list, and all came back.
- Doubled columns, policy keys and sheets; odd numbers and labels; byte-order marks, ditto marks and
  control characters; empty and cut sheets; a link; the list piped back in; and a full disk.
- 3 million rows with accented names took 6 to 8 seconds, for the report, the list or 843,000
  answers. All of 50,000 warnings reached a slow reader.

### Bugs
**1. Names that differ only in their style of quote don't always match.** NOTES.md says that course
names match whatever their "style of dash or quote", and README.md that schools' names match as
those do. That holds for `"…"`, `“…”` and `„…“`, but not for the French and Russian `«…»`, the German
`‚…‘` (against `'…'`) or the Japanese `「…」`. Take examples/policy.json with `"repeats": "all"` and
`"repeats_by_course": {"Seminar “Faust”": "best"}`:

    file,course,attempt,credits,scale,mark,school
    A,Seminar “Faust”,1,4,percent,50,
    A,Seminar “Faust”,2,4,percent,95,
    B,Seminar «Faust»,1,4,percent,50,
    B,Seminar «Faust»,2,4,percent,95,

Both files should be eligible at 4.0000. A is, but B is ruled **ineligible** at 2.0000, with exit
code 0 and no warning. It shows in two more ways, with the example's policy:

- One file has `Seminar “Faust”` at 50 and `Seminar «Faust»` at 95, each with 4 credits. Numbered 1
  and 2, it should be eligible, but is refused as having no attempt 1. With `attempt` blank, it should
  be refused as listed twice, but is ruled ineligible at 2.0000.
- Two unresolved files have the schools `Lycée “Hugo”` and `Lycée «Hugo»`. `--requests --school
  'Lycée "Hugo"'` should list both, but leaves out the second, and doesn't say so.

**2. A space between two Arabic or Devanagari digits doesn't count.** This one is minor. NOTES.md
says that "a space between two digits counts". With the example's policy:

    file,course,attempt,credits,scale,mark,school
    A,Algebra ١ ٢,,4,percent,95,
    A,Algebra ١٢,,4,percent,95,

These are two courses, as they are with `1 2` and `12`, so A should be eligible. The program exits
with 1, saying that attempt 1 is listed twice. It's the same with `१ २` and `१२`.

### For the owner to decide
Each of these was seen, with exit code 0. None is counted as a bug, since it's documented or could
be wanted, but each could hurt an applicant.

- **Should a school be able to answer for another school's row?** `school` is ignored in a sheet of
  marks. In the example, the answer `East High,A-102,Chemistry,2,,80,exact` is taken for West High's
  attempt, and rules A-102 out of Regents. It needn't be meant: if a spreadsheet turns the id `1.10`
  into `1.1`, and that file has the same course and a mark that fits, the answer decides that file.
- **Should a neighbouring mark under plain `rounded` be refused?** If the transcript has 89 and the
  school answers 90, both `rounded to 1`, the mark becomes exactly 89.5. The school probably meant a
  correction. With a jump at 90, the file stays ineligible and isn't asked about again.
- **Should a failure still count once it's retaken for a P?** It does under `best` and `latest`, as
  the ticket directs. A 30 and then a P, beside a 95 with the same credits, is ineligible at 2.0000.
- **Are the four slips under "What staff still have to check" acceptable?** A misspelled repeat, a
  lost last attempt, a 95 cut to 9 and `a-1` for `A-1` each gave a plain "ineligible". A warning could
  catch the last two.
- **Should names that people read as the same match in more cases?** The Persian and Arabic ids `۱۲۳`
  and `١٢٣` look alike, but got a verdict each. Courses that differ in those digits don't match either.
  Nor do `Hawai'i` and `Hawaiʻi`, or `Φυσική` and its usual capitals, `ΦΥΣΙΚΗ`.
- **Should a table that starts partway up the scale be warned of?** If it starts at 90, a rounded 90
  is ruled eligible as at least 90, though it may have been 89.5.
- **Should a lost warning give exit code 3?** With standard error on a full disk, `--requests` exits
  with 0, and nobody is told which files to decide by hand.
- **Should `--school` be refused if it's given twice?** Only the last school's rows are listed,
  although a second `--marks` adds to the first.

### What README.md calls proved
Each sentence was read against its claims. Two said more than is proved, and now say which part is
only tested. Nothing proves that a number in a sheet of marks is applied to its attempt: code that
ignored it would meet every claim. And for `--school`, only the filter is proved, and not that it's
run, or which names are one school (see bug 1).

## 2027-01-08, a second review, at 8f066ff
No new bug. The code hasn't changed since the review above, so its bugs and questions still stand.

### What was tried
- About 70 odd policies: numbers at and past their limits, exponents, nulls, misspelled or escaped
  keys in a row or a band, odd steps, and two documents in one file.
- 20,000 copies of the examples with a few bytes damaged. None panicked, and 1,883 damaged sheets
  that were accepted gave the same output once another CSV reader had rewritten them.
- Order at full size. For 2 million shuffled rows from 2,000 schools, the verdicts, their order and
  the order of 847,000 requests agreed with a separate model. Their answers, in 2,001 sheets, took 6
  seconds and settled every file as they should.
- Very long numbers. With 2,000 tables of unrelated slopes, 500 files agreed with exact fractions.
- 1,000 scholarships (all 40 million rows were written), 2 million bad rows, 500,000 courses in one
  file, and 30,000 attempts at one course.
- Each Unicode character in a course's name, against its other cases and forms. Of 21,057 pairs, 12
  didn't match. All have a rare quote, prime or minus, such as `″` against `′′`, as in bug 1 above.
- Slips in the command line, arguments that aren't UTF-8, slow and named pipes, transcripts replaced
  during a run, output that's closed or over its size limit, line numbers with CR LF and cells of
  several lines, and formulas or terminal codes in a scholarship's name.

### For the owner to decide
Each of these was seen. None is counted as a bug, since it's documented or could be wanted. The first
four each ruled a file ineligible, with exit code 0 and no warning.

- **Should an id that a spreadsheet has damaged be refused, as lost zeros are?** Beside `1234`, each
  of `1234.0`, `1,234`, `'1234` and `#N/A` is another file, as is `ditto` or the ditto-like letter
  `ʺ` (U+02BA). A file with a 75 (1 credit) and a 95 (4 credits) qualifies for the example's Merit,
  but is ineligible if the 95 has such an id. And two long ids that both became `1.23457E+11` are
  judged as one applicant, unless they share a course. README.md only tells staff to keep ids as text
  in the output.
- **Should a band's label be allowed to read as a number?** An ungraded label may not. Give the
  example's `percent` the band `"7": {"from": 90, "to": 100}`. A 7 earns 4 points if `reported` is
  `band`, but 0 if that's left blank, since it's read as 7 percent. A band `A` would be refused there.
  On a scale that reports bands, a 7 with `exact` beside it earns 0 too.
- **Should an attempt with 0 credits be able to erase its course?** Under `latest`, take Math at 95
  (4 credits) and Art at 75 (1 credit), which is above 3.64. Add a second attempt at Math, with 98 and
  0 credits, as for an audit or a repeat for no further credit. The file falls below 2.30. The same
  happens under `first` if attempt 1 has 0 credits. `best` refuses such rows.
- **Should a label with a space around it be refused?** `"ungraded": ["W "]` is accepted, but matches
  no cell, not even `W `. Usually the row is then refused. But if the scale has a band of that name,
  as `letters` does for `"F "`, the clash isn't reported, and the row is graded.
- **Do tables with many decimal places have to work at full size?** README.md names this cost, but it
  goes well beyond the 4 GB that it gives. Take 100,000 files of 30 marks, and 2,000 tables of 10
  sloping rows that end at random marks. With two decimal places, that took 7 seconds and 1 GB. With
  six, it took 102 seconds and 12 GB. With eight, it was stopped at 14 GB. Unused tables cost too:
  with eight places and 20 rows each, judging one file took 5.7 GB.
- **Should one run write every school's list?** `--school` reads and judges everything each time. That
  took 6 seconds for the 2 million rows above, so their 2,000 schools would take over three hours.
- **Should the report say that a mark is `unavailable`?** After step 4 in README.md, it still says to
  ask about A-102's Chemistry, which West High has said that it can't give. Only `--requests` tells
  staff to decide that file by hand.
