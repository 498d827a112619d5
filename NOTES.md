# Notes

## Rules that must always hold
1. Nobody is ruled ineligible while any marks consistent with their transcript would qualify, or
   eligible while any would fall short.
2. A file is only left unresolved if the missing digits really could change the answer.
3. A repeated course counts only as the policy directs.
4. Supplying a more precise mark never widens the computed range.
5. The course that's named is the one whose exact mark would narrow the range most.
6. Nobody is judged on a transcript that was only partly understood, or while a course's attempts
   have a number missing.
7. No course's rule in the policy goes unused without a warning.
8. If every row of the request list is answered with an exact mark, no file is left unresolved,
   except those that `--requests` then warns of.
9. A blank or `unavailable` answer never changes a range or a verdict.
10. A pass or a withdrawal that the scale calls ungraded never changes a file's range or verdict,
    and no school is asked for its digits.
11. A course that has a graded attempt with credits never drops out of the average.
12. Changing the style of a quote in a course's name never changes a verdict.
13. An answer that names one school is never applied to another school's attempt.

## Other rules

### Names and ids
- The names of courses and schools also match whatever their invisible characters, style of dash,
  and form of a letter or digit, such as a full-width one. But a space between two decimal digits
  counts, in any script or mix of scripts. `二` and `Ⅱ` aren't decimal digits.
- Every quote matches every other, single or double. The quotes are Unicode's quotation marks, `《》`
  and `〈〉` in any form, and ``ʼ ´ ` ′ ″``. A name without its quotes is another name, and two single
  quotes aren't a double one.
- File ids, scale names and band labels have to match exactly, apart from spaces around a cell.
- A file id is refused if it has an invisible character, or if it differs from an earlier one only
  in the ways that names may, other than case. So is an id of only digits, in any script, that
  differs from an earlier one only in leading zeros.
- A file id or a course name needs a letter or a digit, so a ditto mark is refused.
- In CSV output, a name that a spreadsheet would run as a formula gets a protective `'`. A sheet of
  marks may have it only where the command prints one, so `'007` isn't the file 007. A school or a
  course may have any quote in its place, but a file id may not. Nor may a course whose `'` is only
  there because of its spacing, as after a line break. If the transcripts have both `@Home` and
  `'@Home` as schools, an answer from `'@Home` names either one.

### Numbers and marks
- Numbers are 0 or more and below about 9 billion, with at most 9 decimal places, or 8 for a step.
- The digits that are written never set a mark's precision: 89.00 and 89 are the same report. A mark
  that isn't a multiple of its step is refused.
- Plain `rounded` lets a tie go either way: 89 rounded to 1 may be 88.5 or 89.5.
- An average isn't rounded before it meets a cutoff. It qualifies if it's at least the cutoff.
- A more precise mark is a number, and never a band. `reported` can't be `band` in a sheet of marks,
  even beside a blank or `unavailable` mark.

### Attempts and credits
- A blank `attempt` in a transcript is attempt 1. The same attempt can't be listed twice.
- A course whose attempts aren't numbered 1, 2, 3 gets one message, about its first wrong number. It
  comes with those for other bad rows, unless one of them may be the missing attempt.
- Under `first` and `latest`, the attempt that counts brings its own credits. `best` refuses graded
  attempts with different credits.
- A course with 0 credits counts for nothing. One that an attempt's 0 credits would erase is refused
  on that attempt's line, once every sheet has been accepted, and its file isn't also refused for
  having no credits.
- An ungraded row is checked like any other, apart from `credits` and `reported`. A sheet of marks
  can't name it even with a blank or `unavailable` mark.
- An ungraded label is refused if, without the spaces around it, it's blank or a number that could
  be a mark, so a code such as `-1` may be one. If a scale calls `unavailable` ungraded, that exact
  spelling is refused as an answer for its rows.

### Sheets
- An unknown column or policy field is refused.
- A cell with a line break and four commas, or three in a sheet of marks with no column `known`, is
  refused, even in `note`, since two stray quotes may have swallowed the rows between them.

### The report and the request list
- Files with the same verdict stay in the order of the transcripts.
- A repeated course is asked about as a whole, with the attempts that could still matter. Its place
  on the request list goes by all of them, even those that are `unavailable` or at another school.
- If two courses would narrow the range equally, the one that's listed first is named. None is named
  if the average is already exact.
- A school that's in the transcripts, but has nothing to answer, gets a list with just the header.
- Warnings come before the report or the list, and there are none if the input or `--school` is
  refused.
