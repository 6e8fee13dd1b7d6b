# Notes

## Rules that must always hold
1. Nobody approves a square that they mapped, or a part of one that they mapped, however many
   splits, rejections, resets or new pictures came between.
2. The current squares cover the project area exactly once: no gap, no overlap, nothing outside.
3. An approval counts only if its reviewer was qualified when they gave it. It stops counting as
   soon as newer imagery covers any of its square, and not for imagery that's no newer.
4. Every confirmed square has the word of two different people, neither of whom mapped it. Each was
   qualified when they gave it, and both judged its present tracing on its present imagery.
5. Nobody is promoted or demoted except by another qualified reviewer's verdict. A demotion leaves
   none of that reviewer's approvals or confirmations standing.
6. Nobody's `approved` is more than the number of their pieces of work.
7. A reset square isn't trusted again until it has been mapped and approved anew. A reset changes no
   other square, and nobody's standing, counts or last square.
8. Imagery is accepted only if it's newer on some spot of the area, and never if it's dated later
   than the present time that the library was given.
9. A line of the log that's refused changes nothing.
10. The trusted figure counts just the squares whose approvals stand, and is never rounded up.
11. Nobody is sent to a square for work that would be refused. For a review or a recheck, either
    verdict would be accepted.
12. Any name that the setup or `next` accepts can be written in the log, and means the same person
    there. A direction mark never makes a second volunteer.

## Other rules
**Squares**
- A square can be split in any state, to any depth. Its quarters inherit its status, approval,
  confirmation and mappers, so a split never changes coverage.
- Mapping is accepted in any state. It sends even an approved square for review again, and the
  latest mapper gets the verdict.
- Mapping a square that has been split maps all of its parts. Reviewing, confirming, splitting or
  resetting it is refused, and so is work on a quarter that no split has made yet.
- Any current square can be reset. It's then held for nobody, and keeps its imagery dates. Resetting
  an unmapped square changes nothing. `mapped by` lists just those who have mapped it since.

**Verdicts**
- Any qualified reviewer who never mapped a square can approve it while it awaits review. Once it's
  trusted, one of them other than its approver can confirm it. Confirming a quarter confirms no
  other.
- A waiting or trusted square can be rejected by any qualified reviewer who hasn't mapped it since
  its last reset. A reset doesn't lift the bar on approving or confirming, even for someone who
  logged the square by mistake, since it has no name on it and reverted tracing can come back.
- A rejected or outdated square has to be mapped again before it's reviewed. A reopened one doesn't.
- A confirmation ends whenever its square's approval ends, and never returns. The confirmer's
  demotion ends it too, and the square stays trusted.
- A verdict that breaks several rules is refused for the first of these: the place, the reviewer's
  own tracing, their standing, the square's state, and their tracing from before a reset.

**Imagery**
- An approval's time is its place in the log.
- Imagery is newer if, on some spot that it shows, it was taken later than all the pictures so far.
  The parts of an accepted picture that are no newer, or are outside the area, change nothing.
- Newer imagery of part of a square outdates all of it, and splitting it afterward doesn't undo that.
  An unmapped square stays unmapped. Outdated work costs its mapper and its reviewer nothing.
- Each spot keeps the date of its newest pictures, and a square's date is that of its oldest spot.
- Imagery that's in the future or wholly outside the area is refused for that, and not for its age.
  The command stops at a future date even if it's outside the area.
- The present is the time that the library's caller gave last, even if that's earlier than the one
  before. Imagery dated exactly then is accepted, and what was accepted earlier stays.

**Names**
- Names are printed in lower case. Wide letters, ligatures and curly apostrophes are made plain. The
  Turkish ı and İ both count as i, so that IŞIK is Işık. Other accents make a different name.
- Characters that can't be seen are left out, and a name with nothing else is blank. Those include
  the direction marks U+200E, U+200F, U+061C, U+202A to U+202C and U+2066 to U+2069. The overrides
  U+202D and U+202E, which can make one name look like another, are refused. So are other control
  characters, apart from those that count as spacing, such as a tab.
- A name is tested for a `#` or a second event after it's been made plain. A line break in a name
  that's given to the setup, `next` or the library is spacing, so the log has a space there.

**Standing**
- The first reviewers keep their standing until they're demoted. Others lose it whenever their
  mapping falls short of the promotion rules, which ends none of their approvals or confirmations.
- A line makes a piece of just the ground that's new to its mapper, and none if there isn't any.
  That ground stays in that piece whatever happens, even a demotion.
- An approval gives the mapper a credit in the piece that has that square, and a confirmation gives
  none. A piece counts as approved while it has at least one credit.
- Each rejection counts once for the mapper, whatever the square's size or piece. Rejecting an
  approved square also takes back the credit for its approval.
- One rejection overturns a square's approval and its confirmation, with no appeal, so it may demote
  two people. Each is overturned at most once, however many of its quarters are rejected, and never
  by the person who gave it, though either of the two can overturn the other.
- A confirmation counts as an approval that the confirmer gave, in both demotion rules.
- A demoted reviewer can earn their standing again by mapping. The credits that they gave are taken
  back, even for squares that have been reset, so others may lose their standing.

**Suggestions**
- A volunteer's own rejected squares come first, and then squares that the fewest others were dealt.
  A rejected square is held for its mapper, which counts as one more deal if they're being dealt to.
- Reviewers are then offered reviews, rechecks, fixes, updates and empty squares, in that order.
  Others are offered empty squares, updates and fixes. Ties go to the square nearest the last one
  that they mapped or gave a verdict on.
- An approver can be due for rechecks whether or not they're still qualified. Their share is judged
  by exact areas, and an overturn makes them due even if it was of a confirmation.
- Tasks are dealt one at a time, best first, and for the rest of that deal a square that's dealt for
  a recheck counts as confirmed. So its approver may stop being due, even within one person's list.
  That can leave someone with fewer tasks than were asked for, or none.
- `report` deals to everyone in order of name, and `next` to just those named, so the two can
  differ.
- With `-n 0`, a dash stands in place of the suggestions.
