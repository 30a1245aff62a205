# Reviews

## 2027-01-08, at 6691b94
**No bug was found.**

### What was tried
All of it was on the built program, in a terminal.
- 3,000 random moves through the sample, mixing teams, filters, skips, players, minimums, `w` and going back. Every table, court and best and worst zone agreed with a separate model's. The best and worst zones in the ticket's seven cases were right too.
- `w` twice in a long table, among scrolling, the mouse wheel, resizing and going back. The screen always came back the same. Also 60 and 40 columns, and clicks behind an open menu.
- Files that were empty, cut short, given twice, joined together, from Windows or in UTF-16. A repeated line, set and match, a `#` in a title, Thai and Korean names, control characters, long codes, huge scores, the largest minimum and a team with no rallies.
- About 100,000 rallies, which loaded in 0.2 s and 140 MB. Each key took under 0.1 s.

### For the owner to decide
README.md or NOTES.md allows each of these, so they aren't counted as bugs. The first four give wrong figures with no warning.
1. **A match under two titles is counted twice.** The same rally under `match THA MAS Final` and `match THA MAS The final` shows as 2 rallies. So does one where a scout has `MAS Malaysia` and another has `MAL Malaysia Men`. Doubling can lift a rare choice into the rankings. Should a set whose rallies are all the same as another's be reported?
2. **An impossible score is accepted in a set's last rally.** After `13-13 THA1 sl a6 > THA`, the slip `14-31` for `14-13` loads, and that rally is counted as "behind" though Thailand led. Should a large jump be reported?
3. **An unlikely rally is taken as written.** `0-0 THA1 sl a6 > MAS`, a serve that landed in and wasn't touched, counts as lost in that zone. Nine touches in a row by one player also load. Should these be reported, though a referee's call could explain some?
4. **A rally that has run into a comment is lost.** `0-0 THA1 sl a6 > THA # ace 1-0 THA1 sl a6 > THA` loads as one rally. Should a second rally on a rally's line be reported?
5. **At the usual minimum, `w` seldom names a zone.** Six of the sample's eight serves say "No best or worst zone." This bears on the open question in NOTES.md.
6. **Two Windows files that are joined are refused with a puzzling message.** If the second begins with a byte order mark, its `team THA Thailand` gets "a line begins with team, match, set, near or a score". Each file loads alone. Should the mark be ignored, or named?
