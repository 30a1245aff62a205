// How the screens show blocked attacks.
import ./fixtures { sample }
import ./keystrokes { down, enter, open_row, rank_all, select_row, skip_to }
import ./screens { Court, screen_after }

const three_spikes = fixtures.opening + """
  0-0 MAS1 sl b2, THA2 rf b3, THA3 ar b4, MAS3 bl b3 > MAS
  0-1 MAS1 sl b2, THA2 rf b3, THA3 ar b4, MAS3 rf out > THA
  1-1 MAS1 sl b2, THA2 rf b3, THA3 ar net, MAS3 bl out > THA
  """

const select_our_spike = skip_to("Our next attack") + select_row(2)

test "a zone where every spike was blocked is empty, and isn't called worst" {
  minimum = each(5, 1)
  spike = "-".repeat(10 - minimum) + select_our_spike + each("", enter)
  screen = screen_after(sample, [spike])
  expect screen.table().any(row => row.starts_with("Our roll spike 59 41 "))
  expect screen_after(sample, [spike, "w"]).zone_lines()
    == ["Best zone: their front left, 7 of 7.", "Worst zone: their back left, 5 of 7."]
  expect screen.court() == Court {
    title: "Our roll spike",
    theirs: ["7 6 2", "11 5 7", "7 · ·"],
    footer: ["net 5 out 1", "blocked 8"],
  }

  expect screen_after(sample, [spike, "w"]).court().theirs[2] == "100% · ·"
  expect screen_after(sample, [spike, each("", "w")])
    .text()
    .contains(each(" net 5 out 1\n", " blocked 8\n"))
}

test "a court with no blocked attack has no word of them" {
  screen = screen_after(sample, [skip_to("Our next attack"), select_row(4), each("", "w")]).text()
  expect screen.contains("╮ Our tap\n") and not screen.contains("blocked")
}

test "their attacks that we blocked are counted apart too" {
  against_thailand = "t" + open_row(1) + "o" + open_row(1)
  spike = against_thailand + rank_all + "w" + skip_to("Their next attack") + select_row(2)
  screen = screen_after(sample, [spike])
  expect screen.zone_lines()
    == ["Best zone: our middle right, 6 of 6.", "Worst zone: our back center, 1 of 2."]
  expect screen.court().ours[0] == "· · 100%"
  expect screen.text().contains(each("Their roll spike 28 ", " net 4 out 0\n", " blocked 4\n"))
}

test "a spike isn't blocked if it was dug, or went into the net before the block" {
  screen = screen_after(three_spikes, [rank_all, select_our_spike])
  expect screen.table()[2] == "Our roll spike 3 2 67% -"
  expect screen.court() == Court {
    title: "Our roll spike",
    theirs: ["· · ·", "· · ·", "· 1 ·"],
    footer: ["net 1 out 0", "blocked 1"],
  }
}

test "a block keeps its own zone, and an opened rally shows where it met the ball" {
  expect screen_after(three_spikes, [skip_to("Their next block"), select_row(2)]).court() == Court {
    title: "Their leg block",
    ours: ["· 1 ·", "· · ·", "· · ·"],
    footer: ["net 0 out 1"],
  }

  rally = rank_all + select_our_spike + "r" + enter
  screen = screen_after(three_spikes, [rally])
  expect screen.table()[2] == "3 THA3 roll spike their front center"
  expect screen.court() == Court { title: "THA3 roll spike", theirs: ["· · ·", "· · ·", "· 1 ·"] }
}

test "a spike that ended the attacks is blocked by their block, but not by one of ours" {
  two_spikes = fixtures.opening + """
    0-0 MAS1 sl b2, THA3 ar b4, MAS3 bl b3 > MAS
    0-1 MAS1 sl b2, THA3 ar b3, THA2 bl b4 > THA
    """
  screen = screen_after(two_spikes, [select_our_spike, enter, skip_to("Our next attack"), down])
  expect screen.table()[1] == "Ended without one 2 1"
  expect screen.court() == Court {
    title: "Our roll spike",
    ours: ["· 1 ·", "· · ·", "· · ·"],
    footer: ["net 0 out 0", "blocked 1"],
  }
}
