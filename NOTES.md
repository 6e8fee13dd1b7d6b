# Notes

## Open questions
None.

## Rules that must always hold
1. Nobody approves a square that they mapped, or a part of one that they mapped, however many
   splits, rejections, resets or new pictures came between.
2. The current squares cover the project area exactly once: no gap, no overlap, nothing outside.
3. An approval counts only if its reviewer was qualified when they gave it.
4. An approval stops counting as soon as newer imagery covers any of its square, and not for imagery
   that's no newer.
5. When a reviewer is demoted, none of their approvals or confirmations is left standing.
6. A line of the log that's refused changes nothing.
7. Nobody is sent to a square for work that would be refused.
8. The trusted figure counts just the squares whose approvals stand, and is never rounded up.
9. Nobody is promoted or demoted except by another qualified reviewer's verdict.
10. Nobody's `approved` is more than the number of their pieces of work, however their squares are
    split, reset or mapped again.
11. The library never accepts imagery that's dated later than the present time that it was given.
12. Every confirmed square has the word of two different people, neither of whom mapped it. Each was
    qualified when they gave it and hasn't been demoted since, and both judged its present tracing
    on its present imagery.
13. Nobody is dealt a recheck that they couldn't both confirm and reject.
14. A reset square isn't trusted again until it has been mapped and approved anew.
15. A reset changes no other square, and nobody's standing, `approved`, `rejected` or `overturned`.
16. Imagery is accepted only if it's newer on some spot of the area.
17. A direction mark never makes a second volunteer.
18. Any name that the setup or `next` accepts can be written in the log, and means the same person
    there.

## Other rules
**Squares**
- A square can be split in any state, to any depth. Its quarters inherit its status, approval,
  confirmation and mappers, so a split never changes coverage.
- Mapping is accepted in any state. It sends even an approved square for review again, and the
  latest mapper gets the verdict.
- Mapping a square that has been split maps all of its parts. Reviewing, confirming, splitting or
  resetting it is refused.
- Work on a quarter that no split has made yet is refused. A refused mapping bars nobody.
- A mapper can't reject their own square either. Newer imagery doesn't lift either bar.
- A rejected or outdated square has to be mapped again before it's reviewed. A reopened one doesn't.

**Resets**
- Any current square can be reset. It's unmapped again, with no approval or confirmation, and is
  dealt as `map` and held for nobody. Resetting an unmapped square changes nothing.
- It keeps its imagery dates, and newer imagery leaves it unmapped.
- A reset is neither a rejection nor an overturn, and changes nobody's last square. Earlier credit
  and rejections stay. That credit can still be lost, as by its reviewer's demotion.
- `mapped by` lists just those who have mapped the square since its last reset. Someone who mapped
  it only before then may reject the new tracing. They can't approve or confirm it, so they aren't
  dealt its review or its recheck.
- That bar stays because a reset has no name on it, and reverted tracing can come back. So someone
  who logged a square by mistake can never approve or confirm it.
- Mapping one's own square again after a reset is no new piece of work. Otherwise one square, reset
  and mapped a few times, could promote its mapper.

**Imagery**
- An approval's time is its place in the log. Work is taken to be done on the newest imagery that
  the log has given for that square so far.
- Imagery is newer if, on some spot that it shows, it was taken later than all the pictures so far.
  The parts of an accepted picture that are no newer, or are outside the area, change nothing.
- Imagery that's newer on no spot of the area is refused. If it's in the future or wholly outside
  the area, that's the reason that's given.
- Newer imagery of part of a square outdates all of it, and splitting it afterward doesn't undo that.
- The date that's printed for a square is that of the spot whose newest pictures are oldest.
- Outdated work costs its mapper and its reviewer nothing.
- The present is the time that the library's caller gave last, even if that's earlier than the one
  before. Imagery dated exactly then is accepted, and what was accepted earlier stays.
- The command stops at imagery that's dated in the future, even if it's outside the area.

**Standing**
- Names are the same whatever their case or spacing, and are printed in lower case. Characters that
  can't be seen are left out, and wide letters, ligatures and curly apostrophes are made plain. The
  Turkish ı and İ both count as i, so that IŞIK is Işık. Other accents make a different name.
- The direction marks U+200E, U+200F, U+061C, U+202A to U+202C and U+2066 to U+2069 are left out
  too, wherever a name is read, and a name with nothing else is blank. The overrides U+202D and
  U+202E, which can make one name look like another, are refused. So are other control characters,
  apart from those that count as spacing, such as a tab.
- A name is tested for a `#` or a second event after it's been made plain. A line break in a name
  that's given to the setup, `next` or the library is spacing, so the log has a space there.
- Volunteers aren't registered, and the log is trusted to say who did what. So one person with two
  names is two volunteers, even by a slip, or by a look-alike letter of another alphabet.
- The coordinator names the first reviewers, who keep their standing until they're demoted. Others
  lose it whenever their mapping falls short of the promotion rules, which reopens nothing.
- The ground that a volunteer maps for the first time, in one accepted line, is one piece of their
  work. It stays that piece through splits, rejections, resets, newer imagery, new mapping and a
  demotion. A line makes a piece of just the ground that's new to its mapper, and none if there
  isn't any.
- An approval gives the mapper a credit in the piece that has that square. Their `approved` is the
  number of their pieces with at least one credit, and both promotion rules use it.
- Each rejection counts once for the mapper, whatever the square's size or piece. Rejecting an
  approved square also takes back the credit for its approval.
- One rejection by another qualified reviewer overturns an approval, and there's no appeal. It's
  overturned at most once, however many of its quarters are rejected. Rejecting one's own approval
  isn't an overturn.
- A demotion clears the reviewer's counts, and they can earn their standing again by mapping.
- It also takes back the credits that they gave, so others may lose their standing. What those
  others approved while they were qualified still counts.

**Confirmations**
- A current, trusted square that isn't confirmed yet can be confirmed by anyone who is qualified,
  never mapped it, and didn't give the approval that it has now. Confirming one quarter confirms no
  other.
- A confirmed square is still trusted, and its mapper gains no credit. It becomes the confirmer's
  last square, for ties.
- A confirmation ends whenever its square's approval ends, even by the approver's demotion, and
  never returns. The confirmer's demotion ends it too, and the square stays trusted. Merely losing
  their standing ends nothing.
- It counts as an approval that the confirmer gave, in `overturned` and in both demotion rules.
- Rejecting a confirmed square overturns the approval and the confirmation, so one line may demote
  two people. Each is overturned at most once, and never by the person who gave it, though either of
  the two can overturn the other. The mapper gets one rejection.
- With a `recheck_percent` of 0, nobody is due, but confirming still works. Otherwise an approver is
  due, qualified or not, while less than that percent of the trusted area that they approved is
  confirmed, by exact areas. They're also due while their `overturned` is above 0, even if it was a
  confirmation that was overturned.

**Suggestions**
- A volunteer's own rejected squares come first, and then squares that the fewest others were dealt.
  A rejected square is held for its mapper, which counts as one more deal if they're being dealt to.
- Reviewers are then offered reviews, rechecks, fixes, updates and empty squares, in that order.
  Others are offered empty squares, updates and fixes. Ties go to the square nearest their last one.
- A recheck is of an unconfirmed square whose approver is due, and goes to someone who could confirm
  it. Tasks are dealt one at a time, best first, and for the rest of that deal such a square counts
  as confirmed. So nobody else is dealt it, and its approver may stop being due, even within one
  person's list. That can leave someone with fewer tasks than were asked for, or none.
- `report` deals to everyone in order of name, and `next` to just those named, so the two can
  differ. Neither reserves a square.
- With `-n 0`, a dash stands in place of the suggestions.
