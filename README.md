# Rally Pattern Explorer

Rally Pattern Explorer is for a sepak takraw coach who wants to know which serves, receptions and attacks win points. It reads a scout's notes on a tournament, and lets you open the rallies one touch at a time. At each step, it shows what the teams tried next, where the ball landed and how often it won the point. It's a full-screen terminal program, written in Stet.

## A first look
Make your terminal 80 columns wide and 24 rows high. Then build the program in this folder, and run it on the sample tournament:

    stet build
    tmp/main sample/cup.txt

The first screen shows everyone's serves from Thailand's side:
```
 Thailand against all opponents · any score · whole sets
 Start
╭ What came next, most tried first ────────────────────╮   Both teams' serves
│Touch                    Rallies    Won Rate Rank     │ ┌───── their end ─────┐
│All our rallies              256    130  51%          │ │██30███▒▒13▒▒▒▒▒13▒▒▒│
│ Our instep serve             76     41  54% 1 best   │ │███████▒▒▒▒▒▒▒▒▒▒▒▒▒▒│
│ Our inside serve             28     12  43% 3 worst  │ │▒▒12▒▒▒▒▒14▒▒▒░░░8░░░│
│ Our drop serve               23     10  43% 2        │ │▒▒▒▒▒▒▒▒▒▒▒▒▒▒░░░░░░░│
│ Our sole serve                1      1      too few  │ │░░░4░░░░░░8░░░▒▒14▒▒▒│
│ Their instep serve           57     39  68% 1 best   │ │░░░░░░░░░░░░░░▒▒▒▒▒▒▒│
│ Their inside serve           45     15  33% 2        │ ╞═════════════════════╡
│ Their drop serve             18      4  22% 3 worst  │ │░░░8░░░░░░8░░░░░░1░░░│
│ Their sole serve              8      4      too few  │ │░░░░░░░░░░░░░░░░░░░░░│
│                                                      │ │▓▓20▓▓▓▒▒15▒▒▒▒▒12▒▒▒│
│                                                      │ │▓▓▓▓▓▓▓▒▒▒▒▒▒▒▒▒▒▒▒▒▒│
│                                                      │ │░░░4░░░▓▓19▓▓▓██34███│
│                                                      │ │░░░░░░░▓▓▓▓▓▓▓███████│
│                                                      │ └────── our end ──────┘
│                                                      │     net 15   out 4
│Won is ours here: we won 130, they won 126.           │
│Too few: under 10 rallies. + and - change that.       │
╰──────────────────────────────────────────────────────╯
enter open  left back  r rallies  b best first  p by player  t team  o opponent
s score  l late points  n skip  w wins  q quit
```
Press Down to select "Our instep serve", and Enter to see what came after it:
```
 Thailand against all opponents · any score · whole sets
 Start › Our instep serve
╭ What came next, most tried first ────────────────────╮    Our instep serve
│Touch                    Rallies    Won Rate Rank     │ ┌───── their end ─────┐
│Our instep serve              76     41  54%          │ │██29███▒▒▒9▒▒▒▒▒12▒▒▒│
│ Ended here                   24     14  58%          │ │███████▒▒▒▒▒▒▒▒▒▒▒▒▒▒│
│ Their foot reception         21     13  62% 1 best   │ │▒▒▒8▒▒▒░░░3░░░░░░5░░░│
│ Their head reception         12      5  42% 3 worst  │ │▒▒▒▒▒▒▒░░░░░░░░░░░░░░│
│ Their thigh reception        11      5  45% 2        │ │   ·      ·      ·   │
│ Their chest reception         8      2      too few  │ │                     │
│                                                      │ ╞═════════════════════╡
│                                                      │ │   ·      ·      ·   │
│                                                      │ │                     │
│                                                      │ │   ·      ·      ·   │
│                                                      │ │                     │
│                                                      │ │   ·      ·      ·   │
│                                                      │ │                     │
│                                                      │ └────── our end ──────┘
│                                                      │      net 8   out 2
│Won is ours here: we won 41, they won 35.             │
│Too few: under 10 rallies. + and - change that.       │
╰──────────────────────────────────────────────────────╯
enter open  left back  r rallies  b best first  p by player  t team  o opponent
s score  l late points  n skip  w wins  q quit
```
Press Left to go back, or `q` to quit.

For your own tournament, give the program one or more files in [the scout's shorthand](#the-scouts-shorthand). It takes the side of the first match's first team, and ranks the choices that were seen in 10 rallies or more. These options change that:

    tmp/main --team MAS --min 5 sample/cup.txt

A larger terminal works too. Under 80 columns, the table takes the court's room.

## Exploring
The table's top row is the step that's open, and each row for a touch that came next is a branch. The Rallies under the top row add up to its own. Won and Rate belong to the team that made the touch, so Won needn't add up where the next touch is the other team's. The line under the table says whose they are in the selected row. In the second picture, our 41 points are the 14 that ended at the serve, plus the 8, 7, 6 and 6 that they received but didn't win.

Our choices are ranked apart from theirs. Theirs are those of all opponents together, even by player, unless you pick one. A choice that was seen in fewer than 10 rallies has only its counts. The court shows where the selected row's touches landed. Our half is always at the bottom, and left and right are ours in both halves.

The top row and the row of rallies that ended take their wins and their courts from the last touch that you opened. Until you open one, they show our wins and both teams' serves.

### Skipping ahead
Touch by touch, the counts run out before the attacks. So `n` skips to our next reception, set, attack or block, or to theirs. A dig is a reception. On the sample's first screen, press `n`, Down, Down and Enter to pick "Our next attack". The table then ranks our attacks, and the best is the sunback spike, which won 19 of 26.

Each rally goes by the first such touch after the last open one, and those that have none are in "Ended without one". So a rally where we tap and later roll spike is under the tap alone. A rally's later attacks are reached by skipping again: open the tap, and press `n` there.

Opening a branch shows what came straight after that touch, and the trail marks the skip, as in "Start › next attack: Our roll spike". Going back returns to the skipped table, and then to the same step's ordinary one.

### Blocked attacks
An attack is blocked if it's written with a square and the very next touch is the other team's block. Every table's court counts those apart, under net and out, if it has any. They're in no zone's count, shade or wins. An opened rally still shows the square where the blocker met the ball.

### Wins by zone
On any table of branches, `w` shows how often the point was won after the ball landed in each zone, and `w` again switches back. The wins are those of the selected row's Won. The shades, and the counts for net, out and blocked, still go by the number of balls.

On the sample's first screen, press Down and `w`. Our instep serve did best in their back left, where it won 19 of 29, and worst in their back right, where it won 6 of 12.

Where to aim is a choice too. So a zone with fewer than 10 balls has only its counts, such as 7/9 for 7 won of 9, and is never best or worst. `+` and `-` change that, as they do for the rows. Net, out and blocked are never named, and "All our rallies", "Ended here" and "Ended without one" have no best or worst zone. The two lines are shown under 80 columns too.

### Keys
| Key | What it does |
|-|-|
| Up, Down | selects a row |
| Enter or Right | opens a branch, or the rallies of another row, or one rally touch by touch |
| Left, Esc or Backspace | goes back |
| `n` | skips to a team's next reception, set, attack or block |
| `r` | lists the selected row's rallies |
| `t` | picks the team whose side you take |
| `o` | filters by opponent |
| `s` | filters by score: ahead, level, behind or within 2 points |
| `l` | keeps the late points, from when either team has a number that you pick |
| `b` | sorts from best to worst, or by how often each was tried |
| `p` | splits the branches by player, or joins them again |
| `w` | shows wins by zone, or where the balls landed again |
| `+` or `=`, and `-` | changes how many rallies a choice or a zone needs to be ranked |
| `q` | quits |

In a menu, Enter picks the selected item, and Left, Esc or Backspace closes it without picking.

## The scout's shorthand
sample/cup.txt is a whole made-up tournament. A file looks like this:

    team THA Thailand
    team MAS Malaysia

    match THA MAS Final    # The title tells two meetings apart.
    set 1
    near THA               # the team at the scout's end
    0-0 THA1 sl a6 > THA
    1-0 MAS1 sd b3, THA2 rt b3, THA2 fq c3, THA3 ar a5 > THA

A team has one code and one name, and any file may declare it again with both. Giving its name to a second code is a mistake. So two teams of one country need different names, such as Malaysia and Malaysia Women. A team that's written under both another code and another name is taken for another team.

Names or titles are the same if they differ only in case, spaces or invisible characters, as Viet Nam and Vietnam do. The first spelling of a name is shown. A set that's given twice is reported, but a match whose two titles differ in punctuation or wording, such as `Semi final` and `Semi-final`, is counted twice with no warning.

A rally is the score before the serve, in the order of the `match` line, then its touches, then `>` and the winner. A touch is the player (team and shirt number), the kind of touch, and where it sent the ball. Sets are numbered from 1. Write `near` in every set, and again whenever the teams change ends.

| Serves | Receptions and digs | Sets (feeds) | Attacks | Blocks |
|-|-|-|-|-|
| `sl` instep (laces) | `rf` foot | `fh` high | `ar` roll spike | `bl` leg |
| `si` inside | `rt` thigh | `fq` quick | `as` sunback spike | `bb` back |
| `ss` sole | `rc` chest | `fw` wide | `ac` scissor spike | |
| `sd` drop | `rh` head | | `ah` header | |
| | | | `at` tap | |
| | | | `af` free ball | |

The scout sits behind one end, and always names squares as he sees them. A ball can also go to `net` or `out`. A blocked attack gets the square where the blocker met it.

    a6 b6 c6    far end
    a5 b5 c5
    a4 b4 c4
    ========    net
    a3 b3 c3
    a2 b2 c2
    a1 b1 c1    near end, with the scout behind it

A serve that's written `net` or `out` is a missed serve. It has to be its rally's only touch, and the other team has to win. So write a serve that clips the net and crosses with the square where it landed. If the referee gives the server the point after a missed serve, leave that rally out, since a score may jump forward.

A comment begins with `#`. A name, a title, or a comment that follows a rally or a heading on its line, can't hold the end of a rally, such as `sl a6 >`, since that's how lines that were run together show. A line that's only a comment may hold one, so you can strike a rally out by putting `#` before it.

If any line is wrong, the program lists the mistakes with their files and lines, and doesn't start. Where a report repeats a file's text, each control or invisible character, and each space, is written as in `<U+00A0>`, except for a plain space or a tab. A byte order mark, `<U+FEFF>`, may begin a file, but not a later line.

## What's proved
`stet prove` shows that these hold for every tournament, team, filter and skip. They're about the rallies as the program read them, and the figures that the screen is drawn from.

- **No rally is lost or counted twice.** A row has all of your team's rallies that fit the filters, the open touches and the row itself, and no others. Each of the top row's rallies is in exactly one row under it.
- **A branch opens on what it counted,** with the same rallies, counts and court.
- **Everything is from your team's side.** That goes for the score, the winner and every zone, whichever end the team had. Each rally keeps its players, its match, its set and its line in the scout's file.
- **A row is about one touch of each rally.** Its wins are those of the team that made that touch, and its court and what comes next go by it too. After a skip, it's the first touch that fits.
- **The ranks are right.** A choice has a rate and a rank exactly when it was seen often enough. It's ranked among its own side's choices by the share that it won, and rarer ones change no rank.
- **A court counts each of its row's rallies once,** where the touch landed or else as blocked. A zone's wins come only from the balls that landed there.
- **The best and worst zones won the largest and smallest shares,** of the zones inside the lines that have enough balls. A branch has them exactly when two of those shares differ. Switching to wins by zone changes no filter, row or selection.
- **No line is skipped.** The screen only opens if every line of every file was accepted, and each rally's line is then loaded once. A mistake that's found is recorded with its own file and line.
- **Every rally that's loaded keeps these rules.** It has one serve, which comes first and doesn't land in the server's half. A missed serve ends the rally and loses it. Nobody plays a ball that landed in the other team's half, and neither team has more than three players.
- **A wrong `near` line can't turn a rally round.** A rally that's otherwise right is refused, unless it has no square to draw.
- **No two teams that are loaded have the same name.**
- **A report on the files hides nothing.** Apart from plain spaces, tabs and the ends of its lines, it has no control character, no space and no character that Unicode lists as invisible.

## What's only tested
`stet test --scripts` checks the rest on examples and on made-up tournaments. No real scout's file has been tried.

- **What the shorthand means** is only tested. That covers reading each word and heading, which touches count as serves, receptions, sets, attacks and blocks, and comparing names and titles without their case, spaces and invisible characters.
- **Accepting a right line and finding the other mistakes** are only tested. Those include an unknown word, a score that goes back, a missing `near` line, a set that's given twice, lines that were run together and a line that isn't UTF-8. So are printing the reports, how they spell characters out, and which lines go unchecked under a wrong heading.
- **The keys and the screen** are only tested. That covers the menus, going back, splitting by player, the order of the rows, the touch that a rally opens at, and getting the same screen back by pressing `w` twice. It also covers all drawing, such as which way up the court is, which of two equal zones comes first on it, and that the court and the named zones are the selected row's. One test presses keys at random, and compares the screens with those of a separate, plain model.
- **That the program doesn't crash** is only tested, on up to 100,000 rallies.
