# Rally Pattern Explorer

Opens a sepak takraw tournament's rallies one touch at a time, showing what teams tried next and how often it won the point. It's a full-screen terminal program, written in Stet.

    stet build
    tmp/main sample/cup.txt
    tmp/main --team MAS --min 5 sample/cup.txt

Give it one file or several. It wants a terminal of 80 by 24 or more. Under 80 columns, the table of branches takes the court's room.

## Exploring
```
 Thailand against all opponents · any score · whole sets
 Start › Our instep serve
╭ What came next, most tried first ────────────────────╮    Our instep serve
│Touch                    Rallies    Won Rate Rank     │ ┌───── their end ─────┐
│Our instep serve              76     41  54%          │ │██29███▒▒▒9▒▒▒▒▒12▒▒▒│
│ Ended here                   24     14  58%          │ │▒▒▒8▒▒▒░░░3░░░░░░5░░░│
│ Their foot reception         21     13  62% 1 best   │ │   ·      ·      ·   │
│ Their head reception         12      5  42% 3 worst  │ ╞═════════════════════╡
│ Their thigh reception        11      5  45% 2        │ │   ·      ·      ·   │
│ Their chest reception         8      2      too few  │ │   ·      ·      ·   │
│                                                      │ │   ·      ·      ·   │
│                                                      │ └────── our end ──────┘
│                                                      │      net 8   out 2
│Won is ours here: we won 41, they won 35.             │
│Too few: under 10 rallies. + and - change that.       │
╰──────────────────────────────────────────────────────╯
```
The first row is the step that's open, and the Rallies under it add up to its own. Won and Rate belong to the team that made the touch, so Won needn't add up where the next touch is the other team's. The line under the table says whose they are in the selected row. Here our 41 points are the 14 that ended at the serve, plus the 8, 7, 6 and 6 that they received but didn't win.

Our choices are ranked apart from theirs. Theirs are those of all opponents together, even by player, unless you pick one. A choice that was seen in fewer than 10 rallies has only its counts. The court shows where the selected row's touches landed. Our half is always at the bottom, and left and right are ours in both halves.

### Skipping ahead
Touch by touch, the counts run out before the attacks. So `n` skips to our next reception, set, attack or block, or to theirs. A dig is a reception. On the sample's first screen, pick "Our next attack":
```
 Thailand against all opponents · any score · whole sets
 Start
╭ Our next attack, most tried first ───────────────────╮     Our roll spike
│Touch                    Rallies    Won Rate Rank     │ ┌───── their end ─────┐
│All our rallies              256    130  51%          │ │▓▓▓7▓▓▓▓▓▓6▓▓▓░░░2░░░│
│ Ended without one           142     54  38%          │ │██11███▒▒▒5▒▒▒▓▓▓7▓▓▓│
│ Our roll spike               59     41  69% 2        │ │▓▓▓7▓▓▓   ·      ·   │
│ Our sunback spike            26     19  73% 1 best   │ ╞═════════════════════╡
│ Our tap                      14      9  64% 3 worst  │ │   ·      ·      ·   │
│ Our free ball                 6      0      too few  │ │   ·      ·      ·   │
│ Our header                    5      4      too few  │ │   ·      ·      ·   │
│ Our scissor spike             4      3      too few  │ └────── our end ──────┘
│                                                      │      net 5   out 1
│Won is ours here: we won 41, they won 18.             │        blocked 8
│Too few: under 10 rallies. + and - change that.       │
╰──────────────────────────────────────────────────────╯
```
Each rally goes by the first such touch after the last open one, and those that have none are in "Ended without one". So a rally where we tap and later roll spike is under the tap alone. A rally's later attacks are reached by skipping again: open the tap, and press `n` there.

Opening a branch shows what came straight after that touch, and the trail marks the skip, as in "Start › next attack: Our roll spike". Going back returns to the skipped table, and then to the same step's ordinary one.

### Blocked attacks
An attack is blocked if it's written with a square and the very next touch is the other team's block. Every table's court counts those apart, under net and out, if it has any. They're in no zone's count, shade or wins. An opened rally still shows the square where the blocker met the ball.

### Wins by zone
On any table of branches, `w` shows how often the point was won after the ball landed in each zone, and `w` again switches back. The wins are those of the selected row's Won. The shades, and the counts for net, out and blocked, still go by the number of balls. This is the sample's instep serve:
```
╭ What came next, most tried first ────────────────────╮    Our instep serve
│Touch                    Rallies    Won Rate Rank     │ ┌───── their end ─────┐
│Our instep serve              76     41  54%          │ │██66%██▒▒7/9▒▒▒▒50%▒▒│
│ Ended here                   24     14  58%          │ │▒▒4/8▒▒░░3/3░░░░2/5░░│
│ Their foot reception         21     13  62% 1 best   │ │   ·      ·      ·   │
│ Their head reception         12      5  42% 3 worst  │ ╞═════════════════════╡
│ Their thigh reception        11      5  45% 2        │ │   ·      ·      ·   │
│ Their chest reception         8      2      too few  │ │   ·      ·      ·   │
│                                                      │ │   ·      ·      ·   │
│Best zone: their back left, 19 of 29.                 │ └────── our end ──────┘
│Worst zone: their back right, 6 of 12.                │      net 8   out 2
│Won is ours here: we won 41, they won 35.             │
│Too few: under 10 rallies. + and - change that.       │
╰──────────────────────────────────────────────────────╯
```
Where to aim is a choice too. So a zone with fewer than 10 balls has only its counts, such as 7/9 for 7 won of 9, and is never best or worst. `+` and `-` change that, as they do for the rows. Net, out and blocked are never named, and "All our rallies", "Ended here" and "Ended without one" have no best or worst zone. The two lines are shown under 80 columns too.

### Keys
| Key | What it does |
|-|-|
| Up, Down | selects a row |
| Enter or Right | opens a branch, or the rallies of another row, or one rally touch by touch |
| Left, Esc or Backspace | goes back |
| `n` | skips to a team's next reception, set, attack or block |
| `r` | lists the selected row's rallies |
| `t` | picks the team whose side you take |
| `o` | filters by opponent |
| `s` | filters by score: ahead, level, behind or within 2 points |
| `l` | keeps the late points, from when either team has a number that you pick |
| `b` | sorts from best to worst, or by how often each was tried |
| `p` | splits the branches by player, or joins them again |
| `w` | shows wins by zone, or where the balls landed again |
| `+`, `-` | changes how many rallies a choice or a zone needs to be ranked |
| `q` | quits |

## The scout's shorthand
sample/cup.txt is a whole made-up tournament. A file looks like this:

    team THA Thailand
    team MAS Malaysia

    match THA MAS Final    # The title tells two meetings apart.
    set 1
    near THA               # the team at the scout's end
    0-0 THA1 sl a6 > THA
    1-0 MAS1 sd b3, THA2 rt b3, THA2 fq c3, THA3 ar a5 > THA

A team has one code and one name, and any file may declare it again with both. Giving its name to a second code is a mistake. So two teams of one country need different names, such as Malaysia and Malaysia Women. A team that's written under both another code and another name is taken for another team.

Names or titles are the same if they differ only in case, spaces or invisible characters, as Viet Nam and Vietnam do. The first spelling of a name is shown. A set that's given twice is reported, but a match whose two titles differ in punctuation or wording, such as `Semi final` and `Semi-final`, is counted twice with no warning.

A rally is the score before the serve, in the order of the `match` line, then its touches, then `>` and the winner. A touch is the player (team and shirt number), the kind of touch, and where it sent the ball. Sets are numbered from 1. Write `near` in every set, and again whenever the teams change ends.

| Serves | Receptions and digs | Sets (feeds) | Attacks | Blocks |
|-|-|-|-|-|
| `sl` instep (laces) | `rf` foot | `fh` high | `ar` roll spike | `bl` leg |
| `si` inside | `rt` thigh | `fq` quick | `as` sunback spike | `bb` back |
| `ss` sole | `rc` chest | `fw` wide | `ac` scissor spike | |
| `sd` drop | `rh` head | | `ah` header | |
| | | | `at` tap | |
| | | | `af` free ball | |

The scout sits behind one end, and always names squares as he sees them. A ball can also go to `net` or `out`. A blocked attack gets the square where the blocker met it.

    a6 b6 c6    far end
    a5 b5 c5
    a4 b4 c4
    ========    net
    a3 b3 c3
    a2 b2 c2
    a1 b1 c1    near end, with the scout behind it

A serve that's written `net` or `out` is a missed serve. It has to be its rally's only touch, and the other team has to win. So write a serve that clips the net and crosses with the square where it landed. If the referee gives the server the point after a missed serve, leave that rally out, since a score may jump forward.

A comment begins with `#`. A name, a title, or a comment that follows a rally or a heading on its line, can't hold the end of a rally, such as `sl a6 >`, since that's how lines that were run together show. A line that's only a comment may hold one, so you can strike a rally out by putting `#` before it.

If any line is wrong, the program lists the mistakes with their files and lines, and doesn't start. Where a report repeats a file's text, each control or invisible character, and each space, is written as in `<U+00A0>`, except for a plain space or a tab. A byte order mark, `<U+FEFF>`, may begin a file, but not a later line.

## What's proved
The numbers are those of the rules in NOTES.md. What's said here about rows holds for any team, filter, open touches and skips, by kind or by player, and in either order. It's proved of the figures that the screen is drawn from, and the rows are never out of date. Reading the scout's words, taking the keys and drawing the screen are only tested, as the next section says.

A branch is a row for a touch that came next, and that's the row's touch. In the top row, "Ended here" and "Ended without one", the row's touch is the last open one. On the first screen, where none is open, those rows show the serves and the chosen team's wins.

1. Each of the top row's rallies is in exactly one of the rows under it, so the Rallies column adds up. So do each team's points. The Won column needn't, since it mixes the two teams' wins.
2. Opening a branch gives a top row with the same rallies, the same counts and the same court.
3. Each touch's zone is the one that the chosen team saw from its end in that rally. The same shot from the other end gets the same zone, and different squares never share one. A row's court counts where the row's touch landed in each of its rallies, or that it was blocked.
4. Each row has the wins of the team that made its touch. Our branches are ranked among ours, and the opponents' among theirs. A choice has a rate and a rank exactly when it reaches the minimum, and rarer choices change no other's rank. Best means that no ranked choice of that side won a larger share and some won a smaller one, and worst is the reverse.
5. A row has all of the chosen team's rallies that fit the filter, the open touches and the row itself, in the scout's order, and no others. The score, the winner and the opponent are read from that team's side. Each rally keeps its players, its match, its set, and the file and line that it came from.
6. No line is skipped without a report.
   - The screen only opens if every file was read, and every line was accepted as a blank, a comment, a heading or a rally.
   - Each line that begins with a digit is then loaded as a rally, once and in order, and nothing else is.
   - A line that's found wrong is reported with its own file and number.
   - Every rally that's loaded has one serve, which comes first and doesn't land in the server's half. Nobody plays a ball that landed in the other team's half, and neither team has more than three players.
7. In every rally that's loaded, a missed serve is the last touch, and the other team is the winner.
8. If a rally is written correctly but its `near` line has the teams at the wrong ends, it's refused, unless it has no square to draw.
9. No two teams that are loaded have the same name. That the comparison ignores case, spaces and invisible characters is only tested.
10. Rule 1 holds after any skips too, even if a rally has that touch many times.
11. Rule 2 holds after any skips too.
12. A row's counts, its court and what comes next are all about the same touch of each rally. For a branch, that's the touch straight after the top row's, or with a skip, the first later one that the skip asks for. On the first screen, the search begins at the serve. A rally in "Ended without one" has no such touch.
13. A zone's wins are from just the row's rallies where the row's touch landed there, and are the same team's as the row's Won.
    - Only zones inside the lines that reach the minimum are compared. The best has the largest exact share, and the worst has the smallest.
    - A branch, whether open or not, has a best and a worst zone exactly when two of those shares differ. No other row has them.
    - Of equal shares, the zone with more balls is named. That a further tie goes to the first on the drawn court is only tested.
14. Switching wins by zone leaves the team, the filters, the open touches, the rows and the selection as they were. That pressing `w` twice gives the same screen again, with a long table scrolled as it was, is only tested.
15. Each of a row's rallies is counted exactly once on its court: in a zone, net, out or blocked. It's under blocked exactly when the row's touch is a blocked attack, and is then in no zone's count or wins.
16. That spaces never make another team or match is only tested, on names and titles that have them added or left out at random.
17. But for plain spaces, tabs and the ends of its lines, no report on the files has a control character, a space, or a character that Unicode lists as invisible (default ignorable). What's written in their place, that a few other blank characters get the same, and that letters stay as they are, is only tested.

## What's only tested
- **What the shorthand's words mean.** That covers splitting a line into words, and turning those into a score, a player, a kind, a square and a winner, and the headings into a match, a set and ends. It also covers which kinds of touch count as serves, receptions, sets, attacks and blocks. So the rules above are proved of the rallies as they were read.
- **The rest of rule 6.** That a right line is accepted, and that the other mistakes are found, such as an unknown word, a score that goes back, a set with no `near` line, a set that's loaded twice, a rally that has run into a heading or a comment, or the line that isn't UTF-8. Also which lines go unchecked under a wrong heading, and that every report is printed.
- **The screen.** The keys, going back, what the menus offer, the touch that a rally opens at, that `p` splits the branches by player, the order of the rows and all drawing, including which way up the court is, what's written in its zones and what they're called. Also that the court and the best and worst zones are those of the selected row, under the minimum that's in use. A test explores made-up tournaments by the keys, and compares the table, the court, the best and worst zones, the list of rallies and the skip menu with a plain model's.
- **That it doesn't crash.** A script also runs the built program on 100,000 rallies. No real scout's file has been tried.
