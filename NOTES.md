# Notes

## Rules that must always hold
1. Each of a step's rallies either ended there or is in exactly one of its branches, after any skips, and even if it has the wanted touch many times. So the rallies add up, and so do each team's points.
2. Opening a branch gives exactly the rallies that were counted for it, after any skips.
3. A filter keeps all of the chosen team's rallies that fit it and no others, with the score read from that team's side.
4. A row's counts, its court and what comes next are all about the same touch of each rally.
5. Zones are shown from the chosen team's side, whichever end it played from. A rally that's right but for a forgotten `near` line is reported, or has no square to draw.
6. Each of a row's rallies is counted exactly once on its court: in a zone, net, out or blocked. A zone's wins are from just the rallies that are counted there, and are the same team's as the row's Won. So a blocked attack never counts for or against a zone.
7. A choice or a zone that's seen too rarely shows its counts, is never called best or worst, and doesn't change the rank of any other.
8. Pressing `w` twice leaves everything as it was.
9. A line of shorthand that can't be right is reported with its file and line. It's never skipped or guessed at.
10. A missed serve is never counted as won by its team, and nothing ever follows it.
11. No two teams that are loaded have the same name, and adding or leaving out spaces in a name or a title never makes it another team or match.
12. No report prints a file's control or invisible characters as they are, but for a tab.

## Other rules

### Reading the files
- Only the `near` lines say when teams change ends. A forgotten one is reported as a serve into the server's own half.
- A rally that goes on after a missed serve is reported for that, whoever wins it, and even if what follows is another serve.
- Apart from a missed serve, either team may play on from `net` or `out`, and the winner is taken as written, however unlikely the rally.
- The number of touches isn't checked, since a referee can miss a fourth.
- A score may jump forward by any amount where the scout missed rallies, but can't go back. Sets may be of any length.
- The same set of the same match, known by its teams and title, can only be loaded once. A rally is listed with its title as its own `match` line spells it.
- Teams that one file declares are known in the files after it. Codes and keywords may be in either case.
- A `team` line that gives a new code another's name is reported with the code that has the name. The new code stays undeclared, so each `match` line that uses it is reported too.
- Files are UTF-8. One that isn't is reported at the first line that shows it. Other mistakes are only listed once every file can be read.
- A report writes the codes of control and invisible characters and odd spaces in a file's name and in `--team` too. Private-use and unassigned characters count as invisible, and so do the Hangul fillers, though Unicode calls those letters.
- Lines end with LF or CR LF. Any other line break inside a line, such as a lone CR, is a mistake, even in a comment.
- After a mistake in any line but a rally, or a rally whose headings are missing, only `team` lines are checked until the next `match` line.
- The program exits with 1 if it can't use its files, its team or the terminal, and with 2 for a wrong command line.

### The table
- Rates are rounded, so 199 of 200 is 100%. Ranks compare exact shares, so two choices with the same rate may have different ranks. Equal shares have the same rank. If a side's ranked choices are all equal, or there's only one, the rank is a dash.
- The top row, "Ended here" and "Ended without one" have no rank, and no rate if they're too rare.
- "Ended without one" is shown even with no rallies, and on the first screen too. Its court has the same title as the top row's.
- Picking a skip selects the top row, and so does going back from a skipped table to the ordinary one.
- A branch that's opened by player after a skip has the rallies where that player made the first such touch, and not those where he made a later one.

### The court
- The shades are relative to the busiest zone inside the lines.
- Under 80 columns, a line says that the table's court needs 80, but an opened rally has its court. On a screen that's too short, the court is cut off from the bottom, where the counts for blocked, net and out are.
- Wins by zone start off, and only `w` switches them, so picking another team doesn't. `w` does nothing in a menu, a list of rallies or an opened rally.
- Zones are compared by exact shares. Of equal ones, the best or worst is the one where more balls landed, and then the first on the drawn court, read row by row.

### The menus
- A filter keeps the open touches and all skips, even if no rally is left. Picking another team clears those and the opponent.
- A filter's menu shows how many rallies the open step would have under each item. The team menu shows all of each team's rallies, whatever the filter.
- Each item of the "Skip to" menu counts from the last open touch, whatever skip is in use. The menu opens on that skip, and an item with no rallies can be picked.

### Rallies and long text
- A row's rallies are listed in the scout's order. An opened rally is shown from the chosen team's side, with the scout's line quoted under it, unchanged and labeled.
- In the top line and a rally's title, a team goes by its code if its name would push out a filter, the score or the winner. Long text in a table ends in "…", and so does a scout's line that needs over five rows. In the team and opponent menus, a name that's cut short has its code after the "…".
