// Skipping ahead, by the keys.
import ./fixtures { attacks, sample }
import ./keystrokes { down, left, open_row, rank_all, select_row, skip_to }
import ./screens { Court, screen_after }

const to_our_attack = skip_to("Our next attack")
const to_their_attack = skip_to("Their next attack")

// The ways from the first screen to the ranked table of our attacks, and into its roll spike.
const our_attacks = rank_all + to_our_attack
const our_spike = our_attacks + open_row(2)

test "the skip menu counts the step's rallies that have each touch to come, whatever the skip" {
  screen = screen_after(attacks, [each("", our_attacks), "n"])
  expect screen.text().contains("╭ Skip to ")
  expect screen.menu() == [
    "Our next reception 4",
    "Our next set 3",
    "Our next attack 4",
    "Our next block 0",
    "Their next reception 3",
    "Their next set 3",
    "Their next attack 3",
    "Their next block 0",
  ]
  expect screen_after(attacks, [our_spike, "n"])
    .text()
    .contains(each("Our next attack 0", "Their next attack 1"))
}

test "the skip menu opens on the skip that's in use, and closing it changes nothing" {
  expect screen_after(attacks, [our_attacks, "n"]).selection().contains("Our next attack")
  expect screen_after(attacks, [our_attacks, down, "n", down, left]).runs()
    == screen_after(attacks, [our_attacks, down]).runs()
}

test "a skip keeps the top row and selects it, and ranks the first such touches under it" {
  screen = screen_after(attacks, [our_attacks])
  expect screen.table() == [
    "All our rallies 6 3 50%",
    "Ended without one 2 1 50%",
    "Our roll spike 3 2 67% 1 best",
    "Our tap 1 0 0% 2 worst",
  ]
  expect screen.text().contains("Start\n╭ Our next attack, most tried first ")
  expect screen_after(attacks, [our_attacks, "b"]).text().contains("╭ Our next attack, best first ")
  expect screen_after(attacks, [down, our_attacks, each("", down + to_our_attack)])
    .selection()
    .contains("All our rallies")
  expect screen_after(attacks, [our_attacks, "+"]).table()[2..]
    == ["Our roll spike 3 2 67% -", "Our tap 1 0 too few"]
  expect screen_after(attacks, [our_attacks, "p"]).table()[2..] == [
    "THA3 roll spike 2 2 100% 1 best",
    "THA3 tap 1 0 0% 2 worst",
    "THA2 roll spike 1 0 0% 2 worst",
  ]
}

test "after a skip, a row's court and its rallies go by its own touch in each" {
  spikes = our_attacks + select_row(2)
  expect screen_after(attacks, [spikes]).court()
    == Court { title: "Our roll spike", theirs: ["· · 1", "2 · ·", "· · ·"] }

  (at, line, touch) = each((0, 7, 4), (1, 8, 7), (2, 11, 3))
  expect screen_after(attacks, [spikes, "r"]).text().contains("Our roll spike: 3 rallies")
  rally = each(spikes, our_spike) + "r" + open_row(at)
  screen = screen_after(attacks, [rally])
  expect screen.text().contains("cup.txt:{line}\n")
  expect screen.selection().trim().starts_with("{touch} ")
}

test "the rallies that ended without one go by the top row's touch, which isn't called the last" {
  expect screen_after(attacks, [our_attacks, down]).court() == Court {
    title: "Both teams' serves",
    theirs: ["1 · ·", "· · ·", "· · ·"],
    footer: ["net 1 out 0"],
  }

  expect screen_after(attacks, [our_spike, to_their_attack, down]).court()
    == Court { title: "Our roll spike", theirs: ["· · 1", "1 · ·", "· · ·"] }
  expect screen_after(attacks, [our_spike, down]).court()
    == Court { title: "The last touch", theirs: ["· · ·", "1 · ·", "· · ·"] }
}

test "a touch that was skipped to opens on what came straight after, and he can skip again" {
  screen = screen_after(attacks, [our_spike])
  expect screen.text().contains("Start › next attack: Our roll spike\n╭ What came next")
  expect screen.table()
    == ["Our roll spike 3 2 67%", "Ended here 1 1 100%", "Their foot reception 2 1 50% -"]
  expect screen_after(attacks, [our_spike, open_row(2)])
    .text()
    .contains("Start › next attack: Our roll spike › Their foot reception\n")

  // Their sunback spike on line 8 came before ours.
  expect screen_after(attacks, [our_spike, to_their_attack]).table()
    == ["Our roll spike 3 2 67%", "Ended without one 2 2 100%", "Their roll spike 1 1 100% -"]
}

test "going back undoes a skip, then a branch, then the skip before it" {
  deepest = our_spike + to_their_attack
  expect screen_after(attacks, [deepest, left]).text() == screen_after(attacks, [our_spike]).text()
  screen = screen_after(attacks, [deepest, left, left])
  expect screen.text() == screen_after(attacks, [our_attacks, select_row(2)]).text()
  expect screen.selection().contains("Our roll spike")
  expect screen_after(attacks, [deepest, left, left, left]).text()
    == screen_after(attacks, [rank_all]).text()
}

test "a rally's later attack is reached by skipping again" {
  keys = our_attacks + open_row(3) + to_our_attack
  expect screen_after(attacks, [keys]).table()
    == ["Our tap 1 0 0%", "Ended without one 0 0", "Our roll spike 1 0 0% -"]
  expect screen_after(attacks, [keys, select_row(2)]).court()
    == Court { title: "Our roll spike", footer: ["net 0 out 1"] }
}

test "a skip may stop at the very next touch, and another replaces it, even with no rallies" {
  serve = rank_all + open_row(1)
  keys = serve + skip_to("Their next reception")
  expect screen_after(attacks, [keys]).table()
    == ["Our instep serve 3 2 67%", "Ended without one 2 1 50%", "Their foot reception 1 0 0% -"]
  expect screen_after(attacks, [keys, select_row(2)]).court()
    == Court { title: "Their foot reception", theirs: ["· · ·", "· · ·", "· 1 ·"] }
  expect screen_after(attacks, [keys, skip_to("Our next block")]).table()
    == ["Our instep serve 3 2 67%", "Ended without one 3 2 67%"]
  expect screen_after(attacks, [keys, skip_to("Our next block"), left]).text()
    == screen_after(attacks, [serve]).text()
}

test "a filter keeps the skips and counts with them, and another team clears them" {
  expect screen_after(attacks, [our_spike, "l"]).text().contains("from 2 points 2")
  late = our_spike + "l" + open_row(2)
  screen = screen_after(attacks, [late])
  expect screen.table()
    == ["Our roll spike 2 1 50%", "Ended here 0 0", "Their foot reception 2 1 50% -"]
  expect screen.text().contains("Start › next attack: Our roll spike\n")
  expect screen_after(attacks, [our_spike, to_their_attack, "l", open_row(2)]).table()[1..]
    == ["Ended without one 1 1 100%", "Their roll spike 1 1 100% -"]

  malaysia = [late, each("", to_their_attack), "t", open_row(1)].join("")
  expect screen_after(attacks, [malaysia]).text().contains("Start\n╭ What came next")
  expect screen_after(attacks, [malaysia]).table()[1..].all(row => row.contains(" serve "))
}

// This is README.md's example of a skip.
test "skipping to our next attack ranks the sample's attacks" {
  expect screen_after(sample, [to_our_attack]).table() == [
    "All our rallies 256 130 51%",
    "Ended without one 142 54 38%",
    "Our roll spike 59 41 69% 2",
    "Our sunback spike 26 19 73% 1 best",
    "Our tap 14 9 64% 3 worst",
    "Our free ball 6 0 too few",
    "Our header 5 4 too few",
    "Our scissor spike 4 3 too few",
  ]
  expect screen_after(sample, [to_our_attack, select_row(2)])
    .text()
    .contains("Won is ours here: we won 41, they won 18.")
}
