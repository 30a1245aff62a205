// A step as the coach reads it: a row for all of its rallies, one for those that ended there, and
// one for each branch.
import ./court { Side, Zone }
import ./play { Play, Plays }
import ./ranking { Minimum, Rank, Tally }
import ./step { Branch, Choice, Skip, Step }

// After a skip, `ended` is for the rallies that ended without such a touch.
pub type Subject = whole_step | ended | branch(Choice)

// Whether a row is meant to have this rally, of those that reached the step at the end of `path`.
pub spec fn Subject.covers(self, play: Play, path: [Choice], skip: Skip?) -> Bool {
  match self {
    :whole_step => true
    :ended => step.next_at(play, path, skip) is none
    :branch(choice) => step.goes_on_by(play, path, choice)
  }
}

pub data Row {
  subject: Subject,
  plays: Plays,
  // The way to the touch that this row is about, whose position may differ from play to play.
  path: List<Choice>,
  tally: Tally,
  rank: Rank? = none,
}

// A branch is about its choice, and the other rows are about the last touch that's open.
pub spec fn Row.touch(self, path: [Choice]) -> Choice? {
  if @subject is :branch(choice) { choice } else { path.last() }
}

// The row counts its own rallies, and the wins of the team that made its touch.
pub spec fn Row.has_own_tally(self, path: [Choice]) -> Bool {
  @tally.side == (@touch(path)?.side else :ours)
    and @tally.seen == @plays.size
    and @tally.won == @plays.count(play => play.winner == @tally.side)
}

pub spec fn Row.points_at_own_touch(self, path: [Choice]) -> Bool {
  @path == if @subject is :branch(choice) { path + [choice] } else { path }
}

// Before any touch is opened, the step's own rows point at the serves.
pub spec fn Row.position_in(self, play: Play) -> Int {
  max((step.depth_after(play, @path) else 0) - 1, 0)
}

// A branch's touch is the first that the skip stops at after the top row's, or the very next if
// there's no skip. A rally that ended has no such touch, and its row is about the top row's.
pub spec fn Row.comes_next(self, top: Row, play: Play, skip: Skip?) -> Bool {
  from = if top.path.size == 0 { 0 } else { top.position_in(play) + 1 }
  own = @position_in(play)
  if @subject is :branch(_) {
    from <= own
      and step.stops_at(play, own, skip)
      and every at in from..own { not step.stops_at(play, at, skip) }
  } else {
    own == top.position_in(play)
      and every at in from..play.shots.size { not step.stops_at(play, at, skip) }
  }
}

pub spec fn Row.shows_the_same_as(self, other: Row) -> Bool {
  identical(@plays, other.plays) and @tally == other.tally and @path == other.path
}

// Each branch has the rank of its own tally among all of the table's branches, and no other row has
// a rank.
pub spec fn have_own_ranks(rows: [Row], minimum: Minimum) -> Bool {
  tallies = rows.filter(row => row.subject is :branch(_)).map(row => row.tally)
  every row in rows {
    if row.subject is :branch(_) {
      row.rank is some(rank) and rank.is_right_for(row.tally, tallies, minimum)
    } else {
      row.rank is none
    }
  }
}

// The position of the row's touch in one of its rallies.
pub fn Row.touch_at(self, play: Play) -> Size {
  claim result == @position_in(play)

  depth = step.find_depth(play, @path) else panic("a row only has rallies that reach its touch")
  max(depth - 1, 0)
}

// Whether the row's touch is an attack that has a square, and the other team's block comes next.
spec fn Row.is_blocked_in(self, play: Play) -> Bool {
  own = play.shots.get(@position_in(play)) else return false
  next = play.shots.get(@position_in(play) + 1) else return false
  (own.kind.phase, own.zone, next.kind.phase) is (:attack, :inside(..), :block)
    and own.side != next.side
}

spec fn Row.landing_in(self, play: Play) -> Zone? {
  if @is_blocked_in(play) { none } else { play.shots.get(@position_in(play))?.zone }
}

// How many of a row's touches landed in each zone and how many of those points were won, and how
// many were blocked instead.
pub data CourtCounts { landings: Map<Zone, Tally>, blocked: Size }

pub fn Row.court_counts(self) -> CourtCounts {
  claim result.blocked == @plays.count(play => @is_blocked_in(play.value))
  claim every zone: Zone {
    (result.landings.get(zone)?.seen else 0)
      == @plays.count(play => @landing_in(play.value) == zone)
  }

  // A zone's wins are from those same rallies, and are the same team's as the row's.
  claim every zone: Zone {
    (result.landings.get(zone)?.won else 0)
      == @plays.count(play => @landing_in(play.value) == zone and play.winner == @tally.side)
  }

  // Each rally is on the court once, and no zone is judged by a ball that never got there.
  claim result.landings.values().sum(tally => tally.seen) + result.blocked == @plays.size
  claim every zone, _ in result.landings {
    if zone is :inside(..) {
      any play in @plays {
        play.shots.get(@position_in(play.value))?.zone == zone and not @is_blocked_in(play.value)
      }
    }
  }

  var landings = Map<Zone, Tally>(), blocked: Size = 0
  for play in @plays {
    at = @touch_at(play.value)
    if play.value.is_blocked(at) {
      blocked += 1
    } else {
      zone = play.shots[at].zone
      edit tally = landings.get_or_insert(zone, Tally { side: @tally.side, seen: 0, won: 0 })
      tally.seen += 1
      if play.winner == @tally.side { tally.won += 1 }
    }
  }

  CourtCounts { landings, blocked }
}

pub table Order | title: Str {
  most_tried    | "most tried first"
  best_first    | "best first"
}

pub fn of_step(
  here: Step,
  path: [Choice],
  skip: Skip?,
  minimum: Minimum,
  order: Order,
) -> List<Row> {
  proved require here.is_split_at(path, skip)

  // The first row counts the step's rallies, and the others count its parts.
  claim result.size >= 1 and result[0].tally.seen == here.plays.size
  claim result[1..].sum(row => row.tally.seen)
    == here.ended.size + here.branches.sum(branch => branch.plays.size)
  claim result[1..].sum(row => row.tally.our_points())
    == step.wins(here.ended, :ours) + here.branches.sum(branch => step.wins(branch.plays, :ours))
  claim result[0].subject is :whole_step
  claim every row in result {
    identical(row.plays, here.plays.filter(play => row.subject.covers(play.value, path, skip)))
  }

  claim every play in here.plays {
    result[1..].count(row => row.subject.covers(play.value, path, skip))
      == here.branches.count(branch => step.goes_on_by(play.value, path, branch.choice))
        + if step.next_at(play.value, path, skip) is none { 1 } else { 0 }
  }

  claim every row in result { row.has_own_tally(path) and row.points_at_own_touch(path) }
  claim every row in result[1..] {
    row.subject is :ended or row.subject is :branch(choice) and choice.skip == skip
  }

  claim have_own_ranks(result, minimum)

  // Before any touch is opened, the step is about the serves, and its wins are ours.
  side: Side = path.last()?.side else :ours
  var rows: List<Row> = [
    Row { subject: :whole_step, plays: here.plays, path, tally: tally_of(here.plays, side) },
  ]
  if has_ended_row(here, path, skip) {
    rows.push(Row { subject: :ended, plays: here.ended, path, tally: tally_of(here.ended, side) })
  }

  prove every row in rows {
    identical(row.plays, here.plays.filter(play => row.subject.covers(play.value, path, skip)))
  }

  branches = branch_rows(here.branches, path, minimum, order)
  prove every row in branches {
    identical(row.plays, here.plays.filter(play => row.subject.covers(play.value, path, skip)))
  } by {
    branch_row_has_its_rallies(here, path, skip, row)
  }

  rows + branches
}

// Every table has this row, even with no rallies, but for the table of serves, since no rally ends
// before its serve. A Play's type does allow one with no touches, and the rows must still add up.
fn has_ended_row(here: Step, path: [Choice], skip: Skip?) -> Bool {
  lists_serves = path.is_empty() and skip is none
  not lists_serves or not here.ended.is_empty()
}

spec fn Row.is_for(self, branch: Branch) -> Bool {
  @subject == :branch(branch.choice) and identical(@plays, branch.plays) and @has_own_tally([])
}

proof fn branch_row_has_its_rallies(here: Step, path: [Choice], skip: Skip?, row: Row) {
  require here.is_split_at(path, skip), any branch in here.branches { row.is_for(branch) }
  claim identical(row.plays, here.plays.filter(play => row.subject.covers(play.value, path, skip)))

  if row.subject is :branch(choice) {
    filter_same(
      here.plays,
      play => row.subject.covers(play.value, path, skip),
      play => step.goes_on_by(play.value, path, choice),
    )
  }
}

pub proof fn covered_comes_next(row: Row, top: Row, play: Play, path: [Choice], skip: Skip?) {
  require top.path == path, row.points_at_own_touch(path)
  require row.subject is :ended or row.subject is :branch(choice) and choice.skip == skip
  require step.reaches(play, path), row.subject.covers(play, path, skip)
  claim row.comes_next(top, play, skip)
}

fn tally_of(plays: Plays, side: Side) -> Tally {
  claim result.our_points() == step.wins(plays, :ours)

  Tally { side, seen: plays.size, won: step.wins(plays, side) }
}

fn branch_rows(branches: [Branch], path: [Choice], minimum: Minimum, order: Order) -> List<Row> {
  claim result.sum(row => row.tally.seen) == branches.sum(branch => branch.plays.size)
  claim result.sum(row => row.tally.our_points())
    == branches.sum(branch => step.wins(branch.plays, :ours))
  claim every row in result {
    row.points_at_own_touch(path) and any branch in branches { row.is_for(branch) }
  }

  claim every play: Play {
    result.count(row => row.subject is :branch(choice) and step.goes_on_by(play, path, choice))
      == branches.count(branch => step.goes_on_by(play, path, branch.choice))
  }

  claim have_own_ranks(result, minimum)

  var rows = branches.map(branch => Row {
    subject: :branch(branch.choice),
    plays: branch.plays,
    path: path + [branch.choice],
    tally: tally_of(branch.plays, branch.choice.side),
  })

  tallies = rows.map(row => row.tally)
  for edit row in rows { row.rank = ranking.rank(row.tally, tallies, minimum) }
  prove identical(rows.map(row => row.tally), tallies)
  prove every row in rows {
    row.subject is :branch(_)
      and row.rank is some(rank)
      and rank.is_right_for(row.tally, tallies, minimum)
  }

  spec unsorted = rows
  rows.sort_by(
    row => (
      Int(row.tally.side),
      if order is :best_first { sort_place(row.rank) } else { 0 },
      -row.tally.seen,
    )
  )

  proof permutation_map(rows, unsorted, row => row.tally)
  proof filter_all(rows, row => row.subject is :branch(_))
  proof ranking.order_changes_no_rank(rows.map(row => row.tally), tallies, minimum)
  rows
}

// Rare choices come after the ranking, whatever their luck.
fn sort_place(rank: Rank?) -> Int {
  match rank {
    some(:best) | some(:unrivaled) => 1
    some(:middle(place)) | some(:worst(place)) => place
    some(:too_rare) | none => Int.max_value()
  }
}
