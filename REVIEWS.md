# Reviews
The second review's bug is fixed, and the owner has answered both reviews' questions. README.md and NOTES.md have today's rules.

## 2027-01-08, at 6691b94
**No bug was found.**

### What was tried
All of it was on the built program, in a terminal.
- 3,000 random moves through the sample, mixing teams, filters, skips, players, minimums, `w` and going back. Every table, court and best and worst zone agreed with a separate model's. The best and worst zones in the ticket's seven cases were right too.
- `w` twice in a long table, among scrolling, the mouse wheel, resizing and going back. The screen always came back the same. Also 60 and 40 columns, and clicks behind an open menu.
- Files that were empty, cut short, given twice, joined together, from Windows or in UTF-16. A repeated line, set and match, a `#` in a title, Thai and Korean names, control characters, long codes, huge scores, the largest minimum and a team with no rallies.
- About 100,000 rallies, which loaded in 0.2 s and 140 MB. Each key took under 0.1 s.

### For the owner to decide
README.md or NOTES.md allows each of these, so they aren't counted as bugs. The first four give wrong figures with no warning.
1. **A match under two titles is counted twice.** The same rally under `match THA MAS Final` and `match THA MAS The final` shows as 2 rallies. So does one where a scout has `MAS Malaysia` and another has `MAL Malaysia Men`. Doubling can lift a rare choice into the rankings. Should a set whose rallies are all the same as another's be reported?
2. **An impossible score is accepted in a set's last rally.** After `13-13 THA1 sl a6 > THA`, the slip `14-31` for `14-13` loads, and that rally is counted as "behind" though Thailand led. Should a large jump be reported?
3. **An unlikely rally is taken as written.** `0-0 THA1 sl a6 > MAS`, a serve that landed in and wasn't touched, counts as lost in that zone. Nine touches in a row by one player also load. Should these be reported, though a referee's call could explain some?
4. **A rally that has run into a comment is lost.** `0-0 THA1 sl a6 > THA # ace 1-0 THA1 sl a6 > THA` loads as one rally. Should a second rally on a rally's line be reported?
5. **At the usual minimum, `w` seldom names a zone.** Six of the sample's eight serves say "No best or worst zone." This bears on the open question in NOTES.md.
6. **Two Windows files that are joined are refused with a puzzling message.** If the second begins with a byte order mark, its `team THA Thailand` gets "a line begins with team, match, set, near or a score". Each file loads alone. Should the mark be ignored, or named?

## 2027-01-08, a second review, at 9aad13f
**One bug was found.**

### Bug: a space that's left out makes another team or match, so a match is counted twice
a.txt is:

    team THA Thailand
    team VIE Viet Nam
    match THA VIE Semi final
    set 1
    near THA
    0-0 THA1 sl a6 > THA

b.txt is a copy with the change below. Run `tmp/main a.txt b.txt`.

| b.txt has | The right answer | What the program did |
|-|-|-|
| `team VNM Vietnam`, and VNM in its `match` line | Report b.txt:2, naming VIE, and exit with 1. | It opened with 2 rallies and no warning. The opponent menu has Viet Nam with 1 and Vietnam with 1. |
| the title `Semifinal` | Report b.txt:4 as a set that was already read, and exit with 1. | It opened with 2 rallies and no warning. |
| `team VIE Vietnam`, and the title `Final` | Load both, as one team's two matches. | It refused: "b.txt:2: VIE already stands for Viet Nam". |

README.md says that giving a team's name to a second code is a mistake "whatever the case, spacing or invisible characters". NOTES.md says that those "don't make a title or a team's name a different one". These names differ only in spacing, and so do `Game 1` and `Game1`, and `Timor-Leste` and `Timor - Leste`, which also load as two. A doubled or no-break space is rightly caught. If that's all that the owner means by "spacing", then it's those two sentences that promise too much.

### What was tried
All of it was on the built program, and none of it showed another bug.
- Every rally of the sample, opened touch by touch from both teams' sides, 664 in all. The titles, touches, zones, quoted lines and last touches' courts agreed with a separate reading of the file. Also an empty list of rallies, a line with tabs, and a rally of 241 touches.
- 120 runs of 40 keys, sent one by one and then all at once, which ended on the same screen. 30,000 random keys, clicks, pastes and resizes, from 0 to 500 columns and 0 to 200 rows, with no crash.
- Ctrl-Z and `fg`, Ctrl-C, three signals and `NO_COLOR`. Links, pipes, a folder, odd file names, and a file that was emptied while in use.
- 100,000 rallies in 2,000 files, against 300 teams of 12 players. They loaded in under 0.4 s, and no key took over 0.3 s. Reporting 100,000 wrong lines took 0.1 s.

### For the owner to decide
These aren't counted as bugs. The first review's six are still open.
1. **A blocked attack counts against a zone that it never landed in.** README.md gives it the square where the blocker met it, and `w` judges that as where it was aimed. With `--min 1`, skipping to our next attack gives "Our roll spike" the line "Worst zone: their front center, 0 of 2.", and both were blocked. In that front row, 8 were blocked and won 1, and the other 7 all won. The ticket's case 5 asks for this. Should blocked attacks be counted apart, as net and out are?
2. **199 of 200 shows as 100%,** in the Rate column and on the court, where no count is beside it. Should 100% be kept for a choice that never lost?
3. **A rare zone can lose its wins on a short screen.** At 80 by 20 with `--min 201`, `w` shows a zone that won 199 of 200 as just "200". README.md does ask for 24 rows.
4. **Long titles look alike in the list of rallies.** At 80 columns, "King's Cup 2026 team event, regu 1" and the same with "regu 2" both read "King's Cup 2026 t…". An opened rally gives its file and line, but not its match. Should it name the match?
5. **Two more refusals are puzzling.** A no-break space in a rally gets `"THA1 sl a6" isn't a player, a kind of touch and a zone`, which looks as if it is. `cat sample/cup.txt | tmp/main /dev/stdin` gets "can't use the terminal: the path or the operation is invalid".
