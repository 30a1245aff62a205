# Notes

## Open questions
None.

## Rules that must always hold
1. The rallies at any step are those that ended there plus those in its branches. None is lost or counted twice, and the same goes for either team's points. The Won column needn't add up, since each row shows the points of the team that made its touch, and the rest of its rallies are the other team's.
2. When I open a choice, I get exactly the rallies that were counted for it.
3. Zones are shown from my team's side, whichever end it played from.
4. A choice that's seen too rarely shows its counts, is never called best or worst, and doesn't change the rank of any other. A zone to aim at is a choice too.
5. A filter keeps all of my team's rallies that fit it and no others, with the score read from my team's side.
6. A line of shorthand that can't be right is reported with its file and line. It's never skipped or guessed at.
7. A missed serve, which is one that's written `net` or `out`, is never counted as won by its team, and nothing ever follows it.
8. A rally that's written correctly but for a forgotten `near` line is never drawn the wrong way round. It's reported, or it has no square to draw.
9. No two teams that are loaded have the same name.
10. However I skip, each of a step's rallies is in exactly one row under it, even if it has that touch many times.
11. Opening a branch after any skips gives exactly the rallies that were counted for it.
12. A row's counts, its court and what comes next are all about the same touch of each rally.
13. A zone's wins are from just the selected row's rallies whose own touch landed there, and are the same team's as the row's Won.
14. Pressing `w` twice leaves everything as it was.
15. Each of a row's rallies is counted exactly once on its court: in a zone, net, out or blocked. A blocked attack never counts for or against a zone.
16. Adding or leaving out spaces in a name or a title never makes it another team or match.
17. No report prints a file's control or invisible characters as they are, but for a tab.

## Other rules
- The program trusts the `near` lines, and doesn't know when teams change ends. A serve into the server's own half is a mistake in the file, since it's how a forgotten change of ends shows.
- A rally that goes on after a missed serve is reported for that, whoever wins it, and even if what follows is another serve.
- The touch after one that lands on a square has to be by that half's team. Apart from a missed serve, either team may play on from `net` or `out`.
- The number of touches isn't checked, since a referee can miss a fourth. Apart from a missed serve, the winner is taken as written, however unlikely the rally.
- A score may jump forward by any amount where the scout missed rallies, but can't go back. Sets may be of any length.
- The same set of the same match, known by its teams and title, can only be loaded once. A rally is listed with its title as its own `match` line spells it.
- Teams that one file declares are known in the files after it. Codes and keywords may be in either case.
- A `team` line that gives a new code another's name is reported with the code that has the name. The new code stays undeclared, so each `match` line that uses it is reported too.
- Files are UTF-8. One that isn't is reported at the first line that shows it. Other mistakes are only listed once every file can be read.
- A report writes the codes of control and invisible characters and odd spaces in a file's name and in `--team` too. Private-use and unassigned characters count as invisible, and so do the Hangul fillers, though Unicode calls those letters.
- Lines end with LF or CR LF. Any other line break inside a line, such as a lone CR, is a mistake, even in a comment.
- After a wrong or missing heading or an odd line break, only `team` lines are checked until the next `match` line. The lines between are checked once that mistake is mended.
- Rates are rounded, so 199 of 200 is 100%. Ranks compare exact shares, so two choices with the same rounded rate may have different ranks. Equal shares have the same rank. If a side's ranked choices are all equal, or there's only one, the rank is a dash.
- The step's own row, "Ended here" and "Ended without one" have no rank, and no rate if they're too rare. Their wins and courts go by the last open touch. On the first screen, their wins are the chosen team's and their courts show the serves.
- "Ended without one" is shown even with no rallies, and on the first screen too. Its court has the same title as the top row's.
- Each item of the "Skip to" menu counts from the last open touch, whatever skip is in use. The menu opens on that skip, and an item with no rallies can be picked.
- Picking a skip selects the top row, and so does going back from a skipped table to the ordinary one.
- A branch that's opened by player after a skip has the rallies where that player made the first such touch, and not those where he made a later one.
- Under 80 columns, the table of branches takes the court's room, and a line says that the court needs 80 columns. A rally that's opened touch by touch keeps its court.
- An original rally's touches and court are shown from the chosen team's side. The scout's line is quoted under them, unchanged and labeled.
- The court's shades are relative to its busiest zone inside the lines. On a screen that's too short for it, the court is cut off from the bottom, where the counts for blocked, net and out are.
- `w` works on any table of branches, skipped or not, and does nothing in a menu, a list of rallies or an opened rally. Wins by zone start off, and nothing else switches them, not even picking another team.
- Zones are compared by exact shares. Of equal ones, the best or worst is the one where more balls landed, and then the first on the drawn court, read row by row. There's neither if the zones that reach the minimum all have the same share, or there are fewer than two.
- A filter keeps the open touches and all skips, even if no rally is left. Picking another team clears those and the opponent.
- A filter's menu shows how many rallies the open step would have under each item. The team menu shows all of each team's rallies, whatever the filter.
- In the top line and a rally's title, a team goes by its code if its name would push out a filter, the score or the winner. Long text in a table ends in "…", and so does a scout's line that needs over five rows. In the team and opponent menus, a name that's cut short has its code after the "…".
- The program exits with 1 if it can't use its files, its team or the terminal, and with 2 for a wrong command line.
