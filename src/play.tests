import ./fixtures

test "a team has the rallies of its own matches" {
  expect fixtures.line_numbers(fixtures.plays("THA")) == [8, 9, 10, 13, 18, 19]
  expect fixtures.line_numbers(fixtures.plays("KOR")) == [18, 19]
  expect fixtures.plays("JPN").is_empty()
}

test "the same serve has the same zone from either end" {
  serves = fixtures.plays("THA").map(play => play.shots[0].zone.title())
  expect serves[each(0, 1, 3, 4)] == "their back left"
  expect fixtures.plays("MAS")[each(0, 3)].shots[0].zone.title() == "our back right"
}

test "the score and the winner are the team's own, though the match names it second" {
  play = fixtures.plays("THA")[4]
  expect play.opponent == "KOR" and play.winner == :theirs
  expect play.our_points == 8 and play.their_points == 3
  expect play.shots.map(shot => shot.player.title()) == ["THA4", "KOR2", "KOR3"]
  expect play.shots.map(shot => shot.side) == [:ours, :theirs, :theirs]
}
