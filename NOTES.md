# Notes

## Open questions
SPEC.md is a short brief, so these were decided here. The owner may want another answer.

- **What is "the time" of an approval?** Its place in the log. Lines carry no clock time, and work
  is taken to be done on the newest imagery that the log has given for that square so far.
- **Who reviews first?** Standing is earned through approvals, so the coordinator names the first
  reviewers. They can be demoted like anyone else.
- **What is an overturn?** Another qualified reviewer rejects a square that was approved. One
  rejection is enough, and there's no appeal.
- **Does a demotion spread?** People who were promoted on the demoted reviewer's approvals lose that
  credit, and may lose their standing. What they approved while they were qualified still counts.

## Rules that must always hold
1. Nobody approves a square that they mapped, or a part of one that they mapped, however many
   splits, rejections or new pictures came between.
2. The current squares cover the project area exactly once: no gap, no overlap, nothing outside.
3. An approval counts only if its reviewer was qualified when they gave it.
4. An approval stops counting as soon as newer imagery covers any of its square.
5. When a reviewer is demoted, none of their approvals is left standing.
6. A line of the log that's refused changes nothing.
7. Nobody is sent to a square for work that would be refused.
