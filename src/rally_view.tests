import ./fixtures { opening, two_matches }
import ./keystrokes { down, enter, left }
import ./screens { screen_after }

test "r lists a branch's rallies, with the score from our side" {
  screen = screen_after(two_matches, [down, "r"])
  expect screen.text().contains("Our instep serve: 5 rallies")
  expect screen.table() == [
    "Malaysia Group A 1 0-0 THA1 instep serve ours",
    "Malaysia Group A 1 1-0 MAS3 roll spike theirs",
    "Malaysia Group A 2 9-12 MAS2 foot reception ours",
    "Korea Final 1 8-3 KOR3 tap theirs",
    "Korea Final 1 8-4 THA1 instep serve theirs",
  ]
}

test "Enter lists the rallies of the step, and those that ended there" {
  expect screen_after(two_matches, [down, enter, enter]).table()
    == screen_after(two_matches, [down, "r"]).table()
  expect screen_after(two_matches, [down, enter, down, enter]).table().size == 2
}

test "a rally opens at the row's touch, from our side, above the scout's line" {
  keys = [down, enter, down, down, down, "r", enter]
  screen = screen_after(two_matches, keys)
  expect screen.table() == [
    "1 THA4 instep serve their back left",
    "2 KOR2 head reception their front center",
    "3 KOR3 tap our front center",
  ]
  expect screen.selection().contains("KOR2 head reception")

  expect screen.text().contains("Korea, set 1, at 8-3: their point")
  expect screen.text().contains("cup.txt:18\n3-8 THA4 sl c1, KOR2 rh b3, KOR3 at b4 > KOR\n")
}

test "in a rally, the court follows the selected touch" {
  keys = [down, "r", down, enter, down, down]
  screen = screen_after(two_matches, keys)
  expect screen.selection().contains("MAS2 high set")
  expect screen.text().contains("╮ MAS2 high set\n")
}

test "a very long rally's line is cut to five rows, and its last touch can be selected" {
  long_rally = opening + "0-0 THA1 sl a6{", MAS1 af b2, THA1 af b5".repeat(20)} > THA"
  screen = screen_after(long_rally, ["r", enter, down.repeat(40)])
  expect screen.selection()
    .words()
    .list()
    .join(" ")
    .starts_with("41 THA1 free ball their middle center")

  // The key help comes after the quote.
  lines = screen.text().lines()
  label = lines.find_where(line => line.starts_with("As the scout")) else panic("it's quoted")
  quote = lines[label + 1..lines.size - 1]
  expect quote.size == 5 and quote[0].starts_with("0-0 THA1 sl a6,") and quote[4].ends_with("…")
}

test "going back from a rally finds everything as it was" {
  expect screen_after(two_matches, [down, "r", down, enter, down, left]).runs()
    == screen_after(two_matches, [down, "r", down]).runs()
  expect screen_after(two_matches, [down, "r", down, enter, left, left]).runs()
    == screen_after(two_matches, [down]).runs()
}

test "a row with no rallies has an empty list" {
  expect screen_after(two_matches, [down, down, enter, down, enter, enter])
    .text()
    .contains("Ended here: 0 rallies")
}
