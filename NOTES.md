# Notes

## Open questions
- If the transcripts have two schools that differ only by a protective `'`, such as `@Home` and
  `'@Home`, should an answer from `'@Home` be refused? Today it names either one, since the request
  list prints the first that way, and has to be accepted when it comes back.

## Rules that must always hold
1. Nobody is ruled ineligible while any marks consistent with their transcript would qualify.
2. Nobody is ruled eligible while any marks consistent with their transcript would fall short.
3. A file is only left unresolved if the missing digits really could change the answer.
4. A repeated course counts only as the policy directs.
5. Supplying a more precise mark never widens the computed range.
6. The course that's named is the one whose exact mark would narrow the range most.
7. Nobody is judged on a transcript that was only partly understood.
8. Nobody is judged while a course's attempts have a number missing.
9. No course's rule in the policy goes unused without a warning.
10. If every row of the request list is answered with an exact mark, no file is left unresolved,
    except those that `--requests` then warns of.
11. A blank or `unavailable` answer never changes a range or a verdict.
12. A pass or a withdrawal that the scale calls ungraded never changes a file's range or verdict.
13. No school is asked for the digits of an ungraded mark.
14. A course that has a graded attempt with credits never drops out of the average.
15. Changing the style of a quote in a course's name never changes a verdict.
16. An answer that names one school is never applied to another school's attempt.

## Other rules
- Course names match whatever their case, spacing, invisible characters, style of dash or quote,
  and form of a letter or digit, such as a full-width one. But a space between two digits counts,
  in any script or mix of scripts. A digit is a decimal one, so `二` and `Ⅱ` aren't.
- Every quote matches every other, single or double. The quotes are Unicode's quotation marks, `《》`
  and `〈〉` in any form, and ``ʼ ´ ` ′ ″``. A name without its quotes is another name, and two single
  quotes aren't a double one.
- File ids, scale names and band labels have to match exactly, apart from spaces around a cell. A
  file id is refused if it has an invisible character, or if it differs from another only in the
  ways that course names may, other than case. Where two ids are made only of digits, in any script,
  and differ only in leading zeros, the later one is refused too. Ids are never merged.
- Ids that differ in case or in alphabet, such as `A-1` and `a-1`, are different files.
- Plain `rounded` lets a tie go either way: 89 rounded to 1 may be 88.5 or 89.5.
- True marks lie inside their table. If it starts at 90, a rounded 90 is never 89.5.
- An average isn't rounded before it meets a cutoff. It qualifies if it's at least the cutoff.
- The digits that are written never set a mark's precision: 89.00 and 89 are the same report.
- A mark that isn't a multiple of its step is refused, as is an unknown column or policy field.
- Numbers are 0 or more and below about 9 billion, with at most 9 decimal places, or 8 for a step.
- A file id or a course name needs a letter or a digit, so a ditto mark is refused.
- A cell with a line break and four commas, or three in a sheet of marks with no column `known`, is
  refused, even in `note`, since two stray quotes may have swallowed the rows between them.
- A sheet needn't end with a line break.
- A blank `attempt` in a transcript is attempt 1. The same attempt can't be listed twice.
- A course whose attempts aren't numbered 1, 2, 3 gets one message, about its first wrong number. It
  comes with those for other bad rows, unless one of them may be the missing attempt.
- Warnings come before the report or the list, and there are none if the input or `--school` is
  refused.
- A course with 0 credits counts for nothing, and a file with no graded credits that count is
  refused.
- `best` refuses graded attempts with different credits.
- Under `first` and `latest`, the attempt that counts brings its own credits.
- A course that 0 credits would erase is refused on the line of the attempt that counts, and only once
  every sheet has been accepted. Its file isn't also refused for having no credits.
- A more precise mark is a number, and never a band. `reported` can't be `band` in a sheet of marks,
  even beside a blank or `unavailable` mark.
- A repeated course is asked about as a whole, with the attempts that could still matter.
- If two courses would narrow the range equally, the one that's listed first is named. None is named
  if the average is already exact.
- Files with the same verdict stay in the order of the transcripts.
- In CSV output, a name that a spreadsheet would run as a formula gets a `'` before it. But `--csv`
  adds nothing to protect an id such as 007.
- A sheet of marks may have that `'` only where the command prints one, so `'007` isn't the file 007.
- A school or a course may have any quote in place of its protective `'`, but a file id may not.
- A course's place on the request list goes by all of its attempts, even those that are
  `unavailable` or at another school.
- A school that's in the transcripts, but has nothing to answer, gets a list with just the header.
- An unresolved file is only warned of once it has no row left on the request list, even if a mark
  that matters is already `unavailable`.
- An ungraded label is refused if, without the spaces around it, it's blank or a number that could be
  a mark. So a code such as `-1` may be a label.
- An ungraded row is checked like any other, apart from `credits` and `reported`. So it needs its own
  attempt number, and counts in its course's 1, 2, 3.
- In a sheet of marks, `attempt` may be blank only if attempt 1 is the course's only graded one.
- A sheet of marks can't name an ungraded row even with a blank or `unavailable` mark.
- If a scale calls `unavailable` ungraded, that exact spelling is refused as an answer for its rows.
