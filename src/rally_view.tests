import ./fixtures { two_matches }
import ./keystrokes { down, enter, left }
import ./screens { screen_after }

test "r lists a branch's rallies, with the score from our side" {
  expect screen_after(two_matches, [down, "r"]).text().contains("Our instep serve: 5 rallies")
  expect screen_after(two_matches, [down, "r"]).table() == [
    "Malaysia Group A 1 0-0 THA1 instep serve ours",
    "Malaysia Group A 1 1-0 MAS3 roll spike theirs",
    "Malaysia Group A 2 9-12 MAS2 foot reception ours",
    "Korea Final 1 8-3 KOR3 tap theirs",
    "Korea Final 1 8-4 THA1 instep serve theirs",
  ]
}

test "Enter lists the rallies of the step, and those that ended there" {
  expect screen_after(two_matches, [down, enter, enter]).table()
    == screen_after(two_matches, [down, "r"]).table()
  expect screen_after(two_matches, [down, enter, down, enter]).table().size == 2
}

test "a rally opens at the row's touch, from our side, above the scout's line" {
  keys = [down, enter, down, down, down, "r", enter]
  expect screen_after(two_matches, keys).table() == [
    "1 THA4 instep serve their back left",
    "2 KOR2 head reception their front center",
    "3 KOR3 tap our front center",
  ]
  expect screen_after(two_matches, keys).selection().contains("KOR2 head reception")

  screen = screen_after(two_matches, keys).text()
  expect screen.contains("Korea, set 1, at 8-3: their point")
  expect screen.contains("cup.txt:18\n3-8 THA4 sl c1, KOR2 rh b3, KOR3 at b4 > KOR\n")
}

test "in a rally, the court follows the selected touch" {
  keys = [down, "r", down, enter, down, down]
  expect screen_after(two_matches, keys).selection().contains("MAS2 high set")
  expect screen_after(two_matches, keys).text().contains("╮ MAS2 high set\n")
}

test "going back from a rally finds everything as it was" {
  expect screen_after(two_matches, [down, "r", down, enter, down, left]).runs()
    == screen_after(two_matches, [down, "r", down]).runs()
  expect screen_after(two_matches, [down, "r", down, enter, left, left]).runs()
    == screen_after(two_matches, [down]).runs()
}

test "a row with no rallies has an empty list" {
  expect screen_after(two_matches, [down, down, enter, down, enter, enter])
    .text()
    .contains("Ended here: 0 rallies")
}
