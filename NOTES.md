# Notes

## Open questions
SPEC.md is a brief, so these were decided without the owner.

- **Which way does a school round a tie?** Unless the policy says `half-up`, both ways are allowed
  for: 89 rounded to 1 may be 88.5 or 89.5. That can leave a file unresolved, but never rules it out.
- **Which credits count when `best` meets attempts with different credits?** The rule doesn't say,
  so the transcript is refused until staff give the attempts the same credits.
- **Is an average rounded before it meets a cutoff?** No. It qualifies if it's at least the cutoff,
  exactly.

## Rules that must always hold
1. Nobody is ruled ineligible while any marks consistent with their transcript would qualify.
2. Nobody is ruled eligible while any marks consistent with their transcript would fall short.
3. A file is only left unresolved if the missing digits really could change the answer.
4. A repeated course counts only as the policy directs.
5. Supplying a more precise mark never widens the computed range.
6. The course that's named is the one whose exact mark would narrow the range most.
7. Nobody is judged on a transcript that was only partly understood.
