# Notes

## Open questions
- **What does the scout's shorthand look like?** SPEC.md gives none, so README.md defines one. A touch's zone is where it sent the ball.
- **How rare is too rare?** A choice needs 10 rallies, unless the coach sets another number.
- **Whose point is "won the point"?** A touch's wins are those of the team that made it, so the other team's best choice is the one that hurts the chosen team most.
- **May an original rally show the scout's own squares?** Its touches and its court are shown from the chosen team's side. The scout's line is quoted under them, unchanged and labeled, so that it can be checked against the file.

## Rules that must always hold
1. The rallies at any step are those that ended there plus those in its branches. None is lost or counted twice, and the same goes for the points won.
2. When I open a choice, I get exactly the rallies that were counted for it.
3. Zones are shown from my team's side, whichever end it played from.
4. A choice that's seen too rarely shows its counts, is never called best or worst, and doesn't change the rank of any other.
5. A filter keeps all of my team's rallies that fit it and no others, with the score read from my team's side.
6. A line of shorthand that can't be right is reported with its file and line. It's never skipped or guessed at.
