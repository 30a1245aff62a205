// Which of a step's choices worked best and worst.
import ./court { Side }

// The fewest rallies that a choice needs before it's judged.
pub type Minimum = Int where it >= 1

// How a choice went for the side that tried it.
pub data Tally { side: Side, seen: Size, won: Size } where won <= seen

// Every rally that one team didn't win, the other did.
pub spec fn Tally.our_points(self) -> Int {
  if @side is :ours { @won } else { @seen - @won }
}

pub fn Tally.is_rare(self, minimum: Minimum) -> Bool { @seen < minimum }

// The share that was won, to the nearest percent. A rare choice only has its counts.
pub fn Tally.percent(self, minimum: Minimum) -> Int? {
  claim (result is none) == (@seen < minimum)
  claim if result is some(percent) { 2 * (percent * @seen - 100 * @won).abs() <= @seen }

  if @is_rare(minimum) { return none }
  Int((i128(@won) * 200 + @seen) / (i128(@seen) * 2))
}

// This compares exact shares, so two that round to the same percent may still differ.
pub fn Tally.beats(self, other: Tally) -> Bool { i128(@won) * other.seen > i128(other.won) * @seen }

// Equal shares have the same place. A choice is `unrivaled` if nothing did better or worse.
pub type Rank = too_rare | unrivaled | best | middle(place: Size) | worst(place: Size)

pub spec fn Rank.is_right_for(self, tally: Tally, among: [Tally], minimum: Int) -> Bool {
  better = among.count(
    other => is_rival(other, tally.side, minimum)
      and other.won * tally.seen > tally.won * other.seen
  )
  worse = among.count(
    other => is_rival(other, tally.side, minimum)
      and other.won * tally.seen < tally.won * other.seen
  )
  (self is :too_rare) == (tally.seen < minimum) and match self {
    :too_rare => true
    :unrivaled => better == 0 and worse == 0
    :best => better == 0 and worse > 0
    :middle(place) => better > 0 and worse > 0 and place == better + 1
    :worst(place) => better > 0 and worse == 0 and place == better + 1
  }
}

// Ranks a choice among a step's. It's only compared with those of its own side, since a team can't
// choose what the other does.
pub fn rank(tally: Tally, among: [Tally], minimum: Minimum) -> Rank {
  claim result.is_right_for(tally, among, minimum)

  if tally.is_rare(minimum) { return :too_rare }
  above = among.count(
    other => other.side == tally.side and not other.is_rare(minimum) and other.beats(tally)
  )
  below = among.count(
    other => other.side == tally.side and not other.is_rare(minimum) and tally.beats(other)
  )
  match (above, below) {
    (0, 0) => :unrivaled
    (0, _) => :best
    (_, 0) => :worst(above + 1)
    else => :middle(above + 1)
  }
}

spec fn is_rival(other: Tally, side: Side, minimum: Int) -> Bool {
  other.side == side and other.seen >= minimum
}

// A lucky one-off can't push a proven choice down, and an unlucky one can't lift it.
pub proof fn rare_choices_change_no_rank(tally: Tally, among: [Tally], minimum: Minimum) {
  claim rank(tally, among, minimum)
    == rank(tally, among.filter(other => other.seen >= minimum), minimum)
}

pub proof fn order_changes_no_rank(a: [Tally], b: [Tally], minimum: Minimum) {
  require is_permutation(a, b)
  claim every given: Rank {
    every tally: Tally {
      given.is_right_for(tally, a, minimum) == given.is_right_for(tally, b, minimum)
    }
  }
}
