# Reviews

## 2027-01-07, of b01a710
**No bug was found.**

### What was tried
- 3,000 random logs with every kind of line, against a new model of the rules. The rows of `report`
  and `squares`, the order of suggestions and the refused lines all matched.
- Odd names, times, resets and setups, the largest cell names and `-n`, byte order marks, a log
  that's cut short, doubled or behind a link, the report piped back in, and a full disk.
- README.md's library example, with the present time moved both ways around an imagery date.
- A million cells. A report for 900 volunteers took 13 s, and 5 s with every square approved and due
  for a recheck. A log with 1,000 demotions took 11 s. A square split 2,000 deep took 0.1 s.

### For the owner to decide
Each of these was seen and looks deliberate, but could hurt a user. Rex and Sue are reviewers.

1. **Should a doubled log be noticed?** `mapped A1 by Ann`, `approved A1 by Rex` and newer imagery
   of A1 leave it outdated. With those three lines pasted twice, it's trusted on the new pictures,
   which nobody traced. A doubled mapping, approval and rejection counts as two overturns, and
   demoted Rex. Neither gave a warning.
2. **Should imagery from before the setup's date give a warning?** With first pictures of
   2026-12-28, `imagery A1 taken 2026-01-05T09:00:00Z`, a slip for 2027, is accepted in silence, and
   A1's stale approval stays trusted. Only a slip into the future is caught.
3. **Should names be checked against a list?** After `mapped A1 by Rex and Bo`, `approved A1 by Rex`
   is accepted. So it is after `Rex.`, `@Rex`, or Rex with a Cyrillic е. A log that's cut short
   inside its last name makes a new volunteer too.
4. **Should a reset let an earlier mapper approve?** This is open in NOTES.md. After `mapped B2 by
   Rex`, `reset B2` and `mapped B2 by Bo`, `approved B2 by Rex` is refused with "they mapped that
   square", though `squares` lists only bo. If Rex is the only reviewer, nobody is dealt that review.
   The ticket's "like a square that nobody has worked on" would allow it, and SPEC.md forbids it.
5. **Should an approval of empty ground be beyond overturning?** Ann logs two squares, Rex approves
   both, and both are reset. With `approvals_to_promote` at 2, Ann reviews with no tracing on the
   map, and Rex's record is clean, as the ticket asks. Rex also escapes an overturn by mapping a
   square that he approved before Sue rejects it. That costs him only a rejection.
6. **Should an invisible direction mark in a name stop the report?** `mapped A1 by Rex`, followed by
   U+200E or U+200F, exits with 1: "the name is blank or has a control character". Pasted Arabic or
   Hebrew names can carry these. A test's comment says that they're refused on purpose, but NOTES.md
   says that characters that can't be seen are left out, and gives no exception.
7. **Should `next` say that it reserves nothing?** `next … Sue` and then `next … Uma`, for a third
   reviewer, both gave `recheck A1`, so two people would do one job.
