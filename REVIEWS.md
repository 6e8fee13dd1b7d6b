# Reviews
The owner has answered the questions below. The program has since changed for 2, 6, 9, the names in
8, `Team #2` in 11, and `-n 0` in 14. The rest stay as they were built, and NOTES.md has the rules.

## 2027-01-07, of b01a710
**No bug was found.**

### What was tried
- 3,000 random logs with every kind of line, against a new model of the rules. The rows of `report`
  and `squares`, the order of suggestions and the refused lines all matched.
- Odd names, times, resets and setups, the largest cell names and `-n`, byte order marks, a log
  that's cut short, doubled or behind a link, the report piped back in, and a full disk.
- README.md's library example, with the present time moved both ways around an imagery date.
- A million cells. A report for 900 volunteers took 13 s, and 5 s with every square approved and due
  for a recheck. A log with 1,000 demotions took 11 s. A square split 2,000 deep took 0.1 s.

### For the owner to decide
Each of these was seen and looks deliberate, but could hurt a user. Rex and Sue are reviewers.

1. **Should a doubled log be noticed?** `mapped A1 by Ann`, `approved A1 by Rex` and newer imagery
   of A1 leave it outdated. With those three lines pasted twice, it's trusted on the new pictures,
   which nobody traced. A doubled mapping, approval and rejection counts as two overturns, and
   demoted Rex. Neither gave a warning.
2. **Should imagery from before the setup's date give a warning?** With first pictures of
   2026-12-28, `imagery A1 taken 2026-01-05T09:00:00Z`, a slip for 2027, is accepted in silence, and
   A1's stale approval stays trusted. Only a slip into the future is caught.
3. **Should names be checked against a list?** After `mapped A1 by Rex and Bo`, `approved A1 by Rex`
   is accepted. So it is after `Rex.`, `@Rex`, or Rex with a Cyrillic е. A log that's cut short
   inside its last name makes a new volunteer too.
4. **Should a reset let an earlier mapper approve?** This is open in NOTES.md. After `mapped B2 by
   Rex`, `reset B2` and `mapped B2 by Bo`, `approved B2 by Rex` is refused with "they mapped that
   square", though `squares` lists only bo. If Rex is the only reviewer, nobody is dealt that review.
   The ticket's "like a square that nobody has worked on" would allow it, and SPEC.md forbids it.
5. **Should an approval of empty ground be beyond overturning?** Ann logs two squares, Rex approves
   both, and both are reset. With `approvals_to_promote` at 2, Ann reviews with no tracing on the
   map, and Rex's record is clean, as the ticket asks. Rex also escapes an overturn by mapping a
   square that he approved before Sue rejects it. That costs him only a rejection.
6. **Should an invisible direction mark in a name stop the report?** `mapped A1 by Rex`, followed by
   U+200E or U+200F, exits with 1: "the name is blank or has a control character". Pasted Arabic or
   Hebrew names can carry these. A test's comment says that they're refused on purpose, but NOTES.md
   says that characters that can't be seen are left out, and gives no exception.
7. **Should `next` say that it reserves nothing?** `next … Sue` and then `next … Uma`, for a third
   reviewer, both gave `recheck A1`, so two people would do one job.

## 2027-01-07, a second review, of 984f18b
**No bug was found.**

### What was tried
- 1,000 random logs, each changed in ways whose effect is known: dropping the refused lines,
  shuffling the area, adding time zones, comments and CR LF, splitting or resetting every square,
  cutting a picture into tiles, and asking `next` for everyone in `report`. All gave what they should.
- Leap seconds, offsets and far years, repeated and null fields in the setup, UTF-16, NUL padding, an
  80 MB line, slow and named pipes, and closed streams. A log that's replaced while it's being read
  gives the old log's answer, and one that's emptied then exits with 2.
- A library caller that saves and reloads a setup, edits a copy of a project, and deals to nobody or
  to the same people twice.
- A million cells as one column, listed singly, all rejected, and all waiting for review (see 14).
  336 pictures of that whole area took 32 s. 200,000 mappings of one square took 0.6 s.

### For the owner to decide
Each of these was seen. None breaks a written rule, but each could hurt a user. The numbers go on
from the list above, and Rex, Sue and Uma are reviewers.

8. **Should a name that holds another event stop the report?** If two logs are joined by `cat`, and
   the first has no final newline, a line can read `mapped B1 by Boimagery A1 taken
   2024-01-01T00:00:00Z`. All after `by` becomes a new volunteer, the pictures are lost, and A1 stays
   trusted, with no warning. A final comment swallows the next log's `reset A1` in the same way.
9. **Should pictures that change nothing give a warning?** This is the other side of 2. After
   `imagery A1 taken 2023-09-02T00:00:00Z`, a slip for February 9, A1 is mapped and approved. The real
   pictures of February 21 then leave it trusted, in silence. A slip forward is caught only until
   its date has passed.
10. **Should a refused mapping still bar its mapper?** `mapped A1.nw by Rex` is refused if it's logged
    just before `split A1`. After `mapped A1.nw by Bo`, `approved A1.nw by Rex` is then accepted, on
    ground that the log says he traced. NOTES.md names this gap, and the first refusal is printed.
11. **Should one name from two keyboards be one person?** These are cases of 3 where nobody made a
    slip: `O´Brien` and `O'Brien`, `Ştefan` and `Ștefan`, and Ali in Arabic letters, ending in U+064A
    or the Persian U+06CC. In each pair, the second approved what the first had mapped. Also,
    `first_reviewers` accepts `Team #2`, who is dealt reviews, but `approved A1 by Team #2` stops the
    report.
12. **Should a split be able to save a reviewer from demotion?** With `overturns_to_demote` at 1 and
    `max_overturned_percent` at 25, Rex approves A1 and confirms B1, and Uma rejects A1. He's demoted.
    If B1 is split first and he confirms its quarters, he has 1 of 5 overturned, and keeps his
    standing. Promotion counts pieces of work, so splits can't pad it, but demotion counts lines.
13. **Should the report say when nobody can review a square?** Rex and Sue are the only reviewers, Sue
    is demoted, and Rex mapped every square. All of the area awaits review, nobody can be promoted
    by those squares as they stand, and everyone's `next` is "nothing to do", as if the job were done.
14. **Is 100 s too long for the largest report?** 900 reviewers map a million cells in random order,
    and again after new pictures, and review none. `report` took 102 s and 660 MB, where README.md's
    example takes 26 s. With `-n 0`, which asks for no suggestions, it still took 99 s, though
    `squares` took 3.5 s. It isn't counted as a bug, since such a backlog is unlikely: with 100,000
    cells it took 8 s.
