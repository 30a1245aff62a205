import ./rows { Subject }
import ./step { Choice }

const tap = Choice { side: :ours, kind: :tap }

const far_left = Zone.inside(:theirs, :back, :left)
const far_right = Zone.inside(:theirs, :back, :right)
const over_net = Zone.inside(:theirs, :front, :left)
const short = Zone.inside(:ours, :front, :left)

// Each zone comes with its wins and its balls.
fn named(
  counts: [(Zone, Size, Size)],
  minimum: Minimum = 1,
  subject: Subject = :branch(tap),
  path: [Choice] = [tap],
) -> (Zone, Zone)? {
  row = Row { subject, plays: [], path, tally: Tally { side: :ours, seen: 0, won: 0 } }
  landings = Map.of(counts, ((zone, won, seen)) => (zone, Tally { side: :ours, seen, won }))
  best_and_worst(row, landings, minimum).map(found => (found.best.zone, found.worst.zone))
}

test "exact shares are compared, though these both round to 33%" {
  expect named([(far_left, 33, 100), (short, 1, 3)]) == (short, far_left)
}

test "of equal shares, the zone with more balls is named" {
  expect named([(far_left, 1, 1), (far_right, 0, 1), (over_net, 2, 2), (short, 0, 2)])
    == (over_net, short)
}

test "of equal zones, the first on the court is named, whichever was played to first" {
  counts: List<(Zone, Size, Size)> = [
    (far_left, 1, 1),
    (far_right, 1, 1),
    (over_net, 0, 1),
    (short, 0, 1),
  ]
  expect named(each(counts, counts.reversed())) == (far_left, over_net)
}

test "net, out and rare zones are never named, and change nothing" {
  counts: List<(Zone, Size, Size)> = [
    (:net, 0, 50),
    (:out, 50, 50),
    (far_left, 9, 9),
    (far_right, 0, 9),
    (over_net, 6, 10),
    (short, 5, 10),
  ]
  expect named(counts, 9) == (far_left, far_right)
  expect named(counts, 10) == (over_net, short)
  expect named(counts[..5], 10) is none
}

test "there's nothing to choose between no zones, one zone or equal shares" {
  counts: List<(Zone, Size, Size)> = [(:net, 0, 5), (far_left, 1, 2), (short, 2, 4)]
  expect named(counts[..each(0..=3)]) is none
}

test "only a row that's a choice has a best and a worst zone" {
  counts: List<(Zone, Size, Size)> = [(far_left, 1, 1), (short, 0, 1)]
  expect named(counts, subject: :whole_step) == (far_left, short)
  expect named(counts, subject: :whole_step, path: []) is none
  expect named(counts, subject: :ended) is none
}
