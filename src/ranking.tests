fn ours(won: Size, seen: Size) -> Tally { Tally { side: :ours, seen, won } }

fn ranks(tallies: [Tally], minimum: Minimum = 10) -> List<Rank> {
  tallies.map(tally => rank(tally, tallies, minimum))
}

test "choices are ranked by their share of points, and not by their number" {
  expect ranks([ours(50, 100), ours(9, 10), ours(60, 200)]) == [:middle(2), :best, :worst(3)]
}

test "a choice is ranked from the minimum on" {
  tallies = [ours(9, 9), ours(6, 10), ours(5, 10), ours(0, 1)]
  expect ranks(tallies) == [:too_rare, :best, :worst(2), :too_rare]
  expect ranks(tallies, minimum: 9) == [:best, :middle(2), :worst(3), :too_rare]
}

test "equal shares have the same place" {
  expect ranks([ours(5, 10), ours(10, 20), ours(1, 10), ours(2, 20)])
    == [:best, :best, :worst(3), :worst(3)]
}

test "nothing is best or worst without something to compare it with" {
  expect ranks([ours(5, 10), ours(0, 3)]) == [:unrivaled, :too_rare]
  expect ranks([ours(5, 10), ours(10, 20)]) == [:unrivaled, :unrivaled]
}

test "each side has its own ranking" {
  theirs = Tally { side: :theirs, seen: 10, won: 10 }
  expect ranks([ours(6, 10), theirs, ours(5, 10)]) == [:best, :unrivaled, :worst(2)]
}

test "a side that has a best choice has a worst" (counts: List<(u8, u8)>) {
  found = ranks(counts.map(((won, lost)) => ours(won, Int(won) + lost)))
  expect found.has(:best) == found.any(each => each is :worst(_))
}

expect ours(2, 3).percent(3) == 67
expect ours(1, 8).percent(1) == 13
expect ours(2, 3).percent(4) is none
expect ours(0, 0).percent(1) is none
