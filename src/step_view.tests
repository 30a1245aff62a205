import ./fixtures { opening, sample, two_matches }
import ./keystrokes { backspace, down, enter, escape, left, right }
import ./screens { screen_after }

test "the first screen ranks each side's serves" {
  expect screen_after(sample, []).table() == [
    "All our rallies 256 130 51%",
    "Our instep serve 76 41 54% 1 best",
    "Our inside serve 28 12 43% 3 worst",
    "Our drop serve 23 10 43% 2",
    "Our sole serve 1 1 too few",
    "Their instep serve 57 39 68% 1 best",
    "Their inside serve 45 15 33% 2",
    "Their drop serve 18 4 22% 3 worst",
    "Their sole serve 8 4 too few",
  ]
}

test "under our serve, their receptions show their own wins" {
  expect screen_after(sample, [down, enter]).table() == [
    "Our instep serve 76 41 54%",
    "Ended here 24 14 58%",
    "Their foot reception 21 13 62% 1 best",
    "Their head reception 12 5 42% 3 worst",
    "Their thigh reception 11 5 45% 2",
    "Their chest reception 8 2 too few",
  ]
}

test "a line says whose wins the selected row has" {
  (keys, line) = each(
    ("", "Won is ours here: we won 130, they won 126."),
    ("{down}{enter}", "Won is ours here: we won 41, they won 35."),
    ("{down}{enter}{down}", "Won is ours here: we won 14, they won 10."),
    ("{down}{enter}{down}{down}", "Won is theirs here: they won 13, we won 8."),
  )
  expect screen_after(sample, [keys]).text().contains("│{line} │")
}

test "a rare choice shows its counts, with no rate or rank" {
  expect screen_after(two_matches, []).text().contains("Our instep serve 5 2 too few")
}

test "two rates that round alike may be best and worst, which are green and red" {
  var shorthand = opening
  for points in 0..199 { shorthand += "{points}-0 THA1 sl a6 > THA\n" }
  shorthand += "199-0 THA1 sl net > MAS\n"
  for points in 199..209 { shorthand += "{points}-1 THA1 sd a4 > THA\n" }

  screen = screen_after(shorthand, [])
  expect screen.table()[1..]
    == ["Our instep serve 200 199 100% 2 worst", "Our drop serve 10 10 100% 1 best"]
  expect screen.style_of("Our instep serve").color == :red
  expect screen.style_of("Our drop serve").color == :green
}

test "a missed serve is lost, but later touches may be played on from the net, or go out and win" {
  rallies = """
    0-0 THA1 sl net > MAS
    0-1 MAS1 sd out > THA
    1-1 THA1 sl a6, MAS2 rf net, MAS2 fh b4, MAS3 ar out > MAS
    1-2 THA1 sl a6, MAS1 rf b5, MAS2 fh b4, MAS3 fh b4, MAS2 fh b4, MAS3 ar a1 > MAS
    """
  expect screen_after(opening + rallies, []).table()
    == ["All our rallies 4 1", "Our instep serve 3 0 too few", "Their drop serve 1 0 too few"]
}

test "a serve opens on to receptions, then sets, then attacks" {
  receptions = screen_after(two_matches, [down, enter]).text()
  expect receptions.contains("Start › Our instep serve\n")
  expect receptions.contains("Ended here 2 1") and receptions.contains("Their foot reception 2 1")

  sets = [down, enter, down, down, enter]
  expect screen_after(two_matches, sets).text().contains("Their high set 1 1")
  expect screen_after(two_matches, sets + [down, down, enter])
    .text()
    .contains("Their roll spike 1 1")
}

test "Left goes back to the branch that was open" {
  screen = screen_after(two_matches, [down, down, enter, left])
  expect screen.selection().contains("Their drop serve") and screen.text().contains("Start\n")
}

test "Right opens as Enter does, and Esc and Backspace go back as Left does" {
  expect screen_after(sample, [down, right]).runs() == screen_after(sample, [down, enter]).runs()
  expect screen_after(sample, [down, enter, each(escape, backspace)]).runs()
    == screen_after(sample, [down, enter, left]).runs()
}

test "the court shows where the selected row's touches landed, from either end" {
  serves = screen_after(two_matches, [down]).text()
  expect serves.contains("│███4███ · · │") and serves.contains("net 1 out 0")
  expect screen_after(two_matches, [down, enter]).text().contains("│███4███ · · │")

  ended = screen_after(two_matches, [down, enter, down]).text()
  expect ended.contains("│███1███ · · │") and ended.contains("net 1 out 0")
  expect screen_after(two_matches, [down, enter, down, down]).text().contains("net 0 out 1")
}

test "under 80 columns, the table takes the court's room and its names are whole" {
  width = each(60, 79, 80)
  screen = screen_after(sample, [down, enter], width)
  expect screen.table() == [
    "Our instep serve 76 41 54%",
    "Ended here 24 14 58%",
    "Their foot reception 21 13 62% 1 best",
    "Their head reception 12 5 42% 3 worst",
    "Their thigh reception 11 5 45% 2",
    "Their chest reception 8 2 too few",
  ]

  expect screen.text().contains("their end") == (width == 80)
  expect screen.text().contains("The court needs 80 columns.") == (width < 80)
}

test "b puts each side's best first, and its rare choices last" {
  expect screen_after(sample, ["b"]).table()[1..5] == [
    "Our instep serve 76 41 54% 1 best",
    "Our drop serve 23 10 43% 2",
    "Our inside serve 28 12 43% 3 worst",
    "Our sole serve 1 1 too few",
  ]
  expect screen_after(sample, ["bb"]).text() == screen_after(sample, []).text()
}

test "p tells players apart, and a player's branch can be opened" {
  expect screen_after(two_matches, ["p"]).table()[1..3]
    == ["THA1 instep serve 4 2 too few", "THA4 instep serve 1 0 too few"]
  expect screen_after(two_matches, ["p", down, down, enter, "p"]).table()
    == ["THA4 instep serve 1 0", "Ended here 0 0", "Their head reception 1 1 too few"]
}

test "by player, the opponents' players are ranked together, unless one opponent is picked" {
  expect screen_after(sample, ["p"])
    .text()
    .contains(each("KOR1 instep serve 11 8 73% 1 best ┃", "MAS1 instep serve 36 25 69% 2 ┃"))
  expect screen_after(sample, ["p", "o", down, enter])
    .table()
    .has("MAS1 instep serve 36 25 69% 1 best")
}

test "+ and - move the line for too few, which stops at one rally" {
  expect screen_after(sample, ["--"]).table().has("Their sole serve 8 4 50% 2")
  expect screen_after(sample, ["--+"]).table().has("Their sole serve 8 4 too few")
  expect screen_after(two_matches, ["-".repeat(20)]).text().contains("under 1 rally.")
}

test "= does what + does" {
  screen = screen_after(sample, ["="])
  expect screen.runs() == screen_after(sample, ["+"]).runs()
  expect screen.text().contains("Too few: under 11 rallies. + and - change that.")
}
