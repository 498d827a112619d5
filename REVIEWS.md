# Reviews

## 2027-01-08, at 5ebf986
Two bugs, both in matching names. None was found in the arithmetic, or in passes and withdrawals.

### What was tried
- 2,500 drawn policies and transcripts against a separate model in exact fractions, with jumps,
  falling rows, open ends, all four repeat rules, P and W rows and two rounds of answers. The CSV
  reports, the request lists and the warnings of files with nothing left to ask all agreed.
- 5,219 rows with odd ids, courses and schools went out on a request list, and all came back.
- Doubled columns, policy keys and sheets; odd numbers and labels; byte-order marks, ditto marks and
  control characters; empty and cut sheets; a link; the list piped back in; and a full disk.
- 3 million rows with accented names took 6 to 8 seconds, for the report, the list or 843,000
  answers. All of 50,000 warnings reached a slow reader.

### Bugs
**1. Names that differ only in their style of quote don't always match.** NOTES.md says that course
names match whatever their "style of dash or quote", and README.md that schools' names match as
those do. That holds for `"…"`, `“…”` and `„…“`, but not for the French and Russian `«…»`, the German
`‚…‘` (against `'…'`) or the Japanese `「…」`. Take examples/policy.json with `"repeats": "all"` and
`"repeats_by_course": {"Seminar “Faust”": "best"}`:

    file,course,attempt,credits,scale,mark,school
    A,Seminar “Faust”,1,4,percent,50,
    A,Seminar “Faust”,2,4,percent,95,
    B,Seminar «Faust»,1,4,percent,50,
    B,Seminar «Faust»,2,4,percent,95,

Both files should be eligible at 4.0000. A is, but B is ruled **ineligible** at 2.0000, with exit
code 0 and no warning. It shows in two more ways, with the example's policy:

- One file has `Seminar “Faust”` at 50 and `Seminar «Faust»` at 95, each with 4 credits. Numbered 1
  and 2, it should be eligible, but is refused as having no attempt 1. With `attempt` blank, it should
  be refused as listed twice, but is ruled ineligible at 2.0000.
- Two unresolved files have the schools `Lycée “Hugo”` and `Lycée «Hugo»`. `--requests --school
  'Lycée "Hugo"'` should list both, but leaves out the second, and doesn't say so.

**2. A space between two Arabic or Devanagari digits doesn't count.** This one is minor. NOTES.md
says that "a space between two digits counts". With the example's policy:

    file,course,attempt,credits,scale,mark,school
    A,Algebra ١ ٢,,4,percent,95,
    A,Algebra ١٢,,4,percent,95,

These are two courses, as they are with `1 2` and `12`, so A should be eligible. The program exits
with 1, saying that attempt 1 is listed twice. It's the same with `१ २` and `१२`.

### For the owner to decide
Each of these was seen, with exit code 0. None is counted as a bug, since it's documented or could
be wanted, but each could hurt an applicant.

- **Should a school be able to answer for another school's row?** `school` is ignored in a sheet of
  marks. In the example, the answer `East High,A-102,Chemistry,2,,80,exact` is taken for West High's
  attempt, and rules A-102 out of Regents. It needn't be meant: if a spreadsheet turns the id `1.10`
  into `1.1`, and that file has the same course and a mark that fits, the answer decides that file.
- **Should a neighbouring mark under plain `rounded` be refused?** If the transcript has 89 and the
  school answers 90, both `rounded to 1`, the mark becomes exactly 89.5. The school probably meant a
  correction. With a jump at 90, the file stays ineligible and isn't asked about again.
- **Should a failure still count once it's retaken for a P?** It does under `best` and `latest`, as
  the ticket directs. A 30 and then a P, beside a 95 with the same credits, is ineligible at 2.0000.
- **Are the four slips under "What staff still have to check" acceptable?** A misspelled repeat, a
  lost last attempt, a 95 cut to 9 and `a-1` for `A-1` each gave a plain "ineligible". A warning could
  catch the last two.
- **Should names that people read as the same match in more cases?** The Persian and Arabic ids `۱۲۳`
  and `١٢٣` look alike, but got a verdict each. Courses that differ in those digits don't match either.
  Nor do `Hawai'i` and `Hawaiʻi`, or `Φυσική` and its usual capitals, `ΦΥΣΙΚΗ`.
- **Should a table that starts partway up the scale be warned of?** If it starts at 90, a rounded 90
  is ruled eligible as at least 90, though it may have been 89.5.
- **Should a lost warning give exit code 3?** With standard error on a full disk, `--requests` exits
  with 0, and nobody is told which files to decide by hand.
- **Should `--school` be refused if it's given twice?** Only the last school's rows are listed,
  although a second `--marks` adds to the first.

### What README.md calls proved
Each sentence was read against its claims. Two said more than is proved, and now say which part is
only tested. Nothing proves that a number in a sheet of marks is applied to its attempt: code that
ignored it would meet every claim. And for `--school`, only the filter is proved, and not that it's
run, or which names are one school (see bug 1).
