// A step as the coach reads it: a row for all of its rallies, one for those that ended there, and
// one for each branch.
import ./court { Side, Zone }
import ./play { Play, Plays }
import ./ranking { Minimum, Rank, Tally }
import ./step { Branch, Choice, Step }

pub type Subject = whole_step | ended | branch(Choice)

// Whether a row is meant to have this rally, of those that reached a step with `depth` open
// touches.
pub spec fn Subject.covers(self, play: Play, depth: Int) -> Bool {
  match self {
    :whole_step => true
    :ended => play.shots.size == depth
    :branch(choice) => step.goes_on_by(play, depth, choice)
  }
}

pub data Row {
  subject: Subject,
  plays: Plays,
  // The position in each play of the touch that this row is about.
  touch_at: Size,
  tally: Tally,
  rank: Rank? = none,
}

// A branch is about its choice, and the other rows are about the last touch that's open.
pub spec fn Row.touch(self, path: [Choice]) -> Choice? {
  if @subject is :branch(choice) { choice } else { path.last() }
}

// The row counts its own rallies, and the wins of the team that made its touch.
pub spec fn Row.has_own_tally(self, path: [Choice]) -> Bool {
  @tally.side == (@touch(path)?.side else :ours)
    and @tally.seen == @plays.size
    and @tally.won == @plays.count(play => play.winner == @tally.side)
}

// Before any touch is opened, the step's own row points at the serves.
pub spec fn Row.points_at_own_touch(self, path: [Choice]) -> Bool {
  @touch_at == if @subject is :branch(_) or path.size == 0 { path.size } else { path.size - 1 }
}

pub spec fn Row.shows_the_same_as(self, other: Row) -> Bool {
  identical(@plays, other.plays) and @tally == other.tally and @touch_at == other.touch_at
}

// Each branch has the rank of its own tally among all of the table's branches, and no other row has
// a rank.
pub spec fn have_own_ranks(rows: [Row], minimum: Minimum) -> Bool {
  tallies = rows.filter(row => row.subject is :branch(_)).map(row => row.tally)
  every row in rows {
    if row.subject is :branch(_) {
      row.rank is some(rank) and rank.is_right_for(row.tally, tallies, minimum)
    } else {
      row.rank is none
    }
  }
}

// How many of the row's touches landed in each zone.
pub fn Row.landings(self) -> Map<Zone, Size> {
  claim every zone: Zone {
    (result.get(zone) else 0) == @plays.count(play => play.shots.get(@touch_at)?.zone == zone)
  }

  var counts = Map<Zone, Size>()
  for play in @plays { counts.get_or_insert(play.shots[@touch_at].zone, 0) += 1 }
  counts
}

pub table Order | title: Str {
  most_tried    | "most tried first"
  best_first    | "best first"
}

pub fn of_step(here: Step, path: [Choice], minimum: Minimum, order: Order) -> List<Row> {
  proved require here.is_split_at(path.size)

  // The first row counts the step's rallies, and the others count its parts.
  claim result.size >= 1 and result[0].tally.seen == here.plays.size
  claim result[1..].sum(row => row.tally.seen)
    == here.ended.size + here.branches.sum(branch => branch.plays.size)
  claim result[1..].sum(row => row.tally.our_points())
    == step.wins(here.ended, :ours) + here.branches.sum(branch => step.wins(branch.plays, :ours))
  claim result[0].subject is :whole_step
  claim every row in result {
    identical(row.plays, here.plays.filter(play => row.subject.covers(play.value, path.size)))
  }

  claim every play in here.plays {
    result[1..].count(row => row.subject.covers(play.value, path.size))
      == here.branches.count(branch => step.goes_on_by(play.value, path.size, branch.choice))
        + if play.shots.size == path.size { 1 } else { 0 }
  }

  claim every row in result { row.has_own_tally(path) and row.points_at_own_touch(path) }
  claim have_own_ranks(result, minimum)

  // Before any touch is opened, the step is about the serves, and its wins are ours.
  side: Side = path.last()?.side else :ours
  touch_at = max(path.size - 1, 0)
  var rows: List<Row> = [
    Row { subject: :whole_step, plays: here.plays, touch_at, tally: tally_of(here.plays, side) },
  ]
  if not path.is_empty() or not here.ended.is_empty() {
    rows.push(Row {
      subject: :ended,
      plays: here.ended,
      touch_at,
      tally: tally_of(here.ended, side),
    })
  }

  rows + branch_rows(here.branches, path.size, minimum, order)
}

spec fn Row.is_for(self, branch: Branch) -> Bool {
  @subject == :branch(branch.choice) and identical(@plays, branch.plays) and @has_own_tally([])
}

fn tally_of(plays: Plays, side: Side) -> Tally {
  claim result.our_points() == step.wins(plays, :ours)

  Tally { side, seen: plays.size, won: step.wins(plays, side) }
}

fn branch_rows(branches: [Branch], touch_at: Size, minimum: Minimum, order: Order) -> List<Row> {
  claim result.sum(row => row.tally.seen) == branches.sum(branch => branch.plays.size)
  claim result.sum(row => row.tally.our_points())
    == branches.sum(branch => step.wins(branch.plays, :ours))
  claim every row in result {
    row.touch_at == touch_at and any branch in branches { row.is_for(branch) }
  }

  claim every play: Play {
    result.count(row => row.subject.covers(play, touch_at))
      == branches.count(branch => step.goes_on_by(play, touch_at, branch.choice))
  }

  claim have_own_ranks(result, minimum)

  var rows = branches.map(branch => Row {
    subject: :branch(branch.choice),
    plays: branch.plays,
    touch_at,
    tally: tally_of(branch.plays, branch.choice.side),
  })

  tallies = rows.map(row => row.tally)
  for edit row in rows { row.rank = ranking.rank(row.tally, tallies, minimum) }
  prove identical(rows.map(row => row.tally), tallies)
  prove every row in rows {
    row.subject is :branch(_)
      and row.rank is some(rank)
      and rank.is_right_for(row.tally, tallies, minimum)
  }

  spec unsorted = rows
  rows.sort_by(
    row => (
      Int(row.tally.side),
      if order is :best_first { sort_place(row.rank) } else { 0 },
      -row.tally.seen,
    )
  )

  proof permutation_map(rows, unsorted, row => row.tally)
  proof filter_all(rows, row => row.subject is :branch(_))
  proof ranking.order_changes_no_rank(rows.map(row => row.tally), tallies, minimum)
  rows
}

// Rare choices come after the ranking, whatever their luck.
fn sort_place(rank: Rank?) -> Int {
  match rank {
    some(:best) | some(:unrivaled) => 1
    some(:middle(place)) | some(:worst(place)) => place
    some(:too_rare) | none => Int.max_value()
  }
}
