// Where the coach is among one team's rallies. This module knows nothing about the screen.
import ./filter { Filter }
import ./play { Play, Plays }
import ./ranking { Minimum }
import ./rows { Order, Row, Subject }
import ./step { Choice, Skip, Split, Step }
import ./tournament { Rally }

pub const usual_minimum = 10

// All that decides which rows are shown.
pub data Query {
  filter: Filter = Filter {},
  path: List<Choice> = [],
  // The open step's own skip. Those on the way to it are in `path`.
  skip: Skip? = none,
  split: Split = :by_kind,
  order: Order = :most_tried,
  minimum: Minimum = usual_minimum,
}

// The rallies that fit the filter and reach the open step.
spec fn Query.reached(self, plays: Plays) -> [Frozen<Play>] {
  plays.filter(play => @filter.asks_for(play.value)).filter(play => step.reaches(play.value, @path))
}

// The row has all of the rallies that fit the filter, the open touches and its own subject, and no
// others. Its counts and its court are made from those.
spec fn is_right(row: Row, plays: Plays, query: Query) -> Bool {
  covered =
    query.reached(plays).filter(play => row.subject.covers(play.value, query.path, query.skip))
  identical(row.plays, covered)
    and row.has_own_tally(query.path)
    and row.points_at_own_touch(query.path)
}

fn rows_for(plays: Plays, query: Query) -> List<Row> {
  // The Rallies column adds up, in any order and under any filter.
  claim result.size >= 1 and result[0].tally.seen == result[1..].sum(row => row.tally.seen)

  // The Won column needn't, since its rows may be different teams'. Our points do, and theirs are
  // the rest of the rallies.
  claim result[0].tally.our_points() == result[1..].sum(row => row.tally.our_points())

  claim result[0].subject is :whole_step
  claim every row in result { is_right(row, plays, query) }

  // Each of the step's rallies is in exactly one of the rows under the first.
  claim every play in query.reached(plays) {
    result[1..].count(row => row.subject.covers(play.value, query.path, query.skip)) == 1
  }

  // So a court never shows where some other kind of touch landed, or another team's or player's.
  claim every row in result {
    if row.touch(query.path) is some(choice) {
      every play in row.plays {
        step.is_touch(play.value, row.position_in(play.value), choice)
      }
    }
  }

  // No row goes by a touch from before the top row's, or by a rally's second such touch.
  claim every row in result[1..] {
    every play in row.plays { row.comes_next(result[0], play.value, query.skip) }
  }

  claim rows.have_own_ranks(result, query.minimum)

  // The coach is never steered by a choice that he has hardly seen.
  claim every row in result {
    if row.plays.size < query.minimum { row.rank is none | some(:too_rare) }
  }

  here = Step.at(query.filter.apply(plays), query.path, query.split, query.skip)
  shown = rows.of_step(here, query.path, query.skip, query.minimum, query.order)
  prove every row in shown[1..] {
    every play in row.plays { row.comes_next(shown[0], play.value, query.skip) }
  } by {
    rows.covered_comes_next(row, shown[0], play.value, query.path, query.skip)
  }

  shown
}

pub type Explorer {
  pub readonly team: Text,
  pub readonly plays: Plays,
  pub readonly query: Query,
  pub readonly rows: List<Row>,
  pub readonly selected: Size = 0,
}
  // The rows are kept so that drawing is quick, and they're never out of date.
  claim identical(@rows, rows_for(@plays, @query))
  claim @selected < @rows.size
  claim every method { @team == old @team and identical(@plays, old @plays) }

pub fn Explorer.new(rallies: [Rally], team: Str, take query: Query = Query {}) -> Explorer {
  plays = play.plays_of(rallies, team)
  Explorer { team, rows: rows_for(plays, query), plays, query }
}

pub fn Explorer.selected_row(self) -> read Row { @rows[@selected] }

pub fn Explorer.select(edit self, row: Size) {
  require row < @rows.size

  @selected = row
}

// How many rallies this step would have under another filter.
pub fn Explorer.count_under(self, filter: Filter) -> Size {
  claim result == Query { ..@query, filter }.reached(@plays).size

  @plays.count(play => filter.keeps(play.value) and step.takes_path(play.value, @query.path))
}

// How many of this step's rallies have a touch for the skip to stop at.
pub fn Explorer.count_with(self, skip: Skip) -> Size {
  claim result
    == @query.reached(@plays).count(play => step.next_at(play.value, @query.path, skip) is not none)

  @rows[0].plays.count(play => step.find_next(play.value, @query.path, skip) is not none)
}

// The selection stays on what it was on, if that still has a row.
pub fn Explorer.ask(edit self, take query: Query) { @show(query, @selected_row().subject) }

pub fn Explorer.toggle_split(edit self) {
  @ask(Query { ..@query, split: if @query.split is :by_kind { :by_player } else { :by_kind } })
}

pub fn Explorer.toggle_order(edit self) {
  @ask(Query {
    ..@query,
    order: if @query.order is :most_tried { :best_first } else { :most_tried },
  })
}

pub fn Explorer.change_minimum(edit self, change: i8) {
  changed = @query.minimum.checked_add(change) else return
  if Minimum.of(changed) is some(minimum) { @ask(Query { ..@query, minimum }) }
}

pub fn Explorer.skip_to(edit self, skip: Skip) {
  claim @query == Query { ..old @query, skip } and @selected == 0

  @show(Query { ..@query, skip }, :whole_step)
}

pub fn Explorer.open(edit self, choice: Choice) {
  claim @query.path == old @query.path + [choice] and @query.skip is none and @selected == 0

  // The step that opens has the rallies, the counts and the court that its branch had.
  claim every row in old @rows {
    if row.subject == :branch(choice) { @rows[0].shows_the_same_as(row) }
  }

  @show(Query { ..@query, path: @query.path + [choice], skip: none }, :whole_step)
  prove every row in old @rows {
    if row.subject == :branch(choice) { @rows[0].shows_the_same_as(row) }
  } by {
    opening_shows_the_branch(@plays, old @query, row, choice, @query, @rows[0])
  }
}

proof fn opening_shows_the_branch(
  plays: Plays,
  query: Query,
  row: Row,
  choice: Choice,
  opened: Query,
  top: Row,
) {
  require opened.filter == query.filter, opened.path == query.path + [choice]
  require row.subject == :branch(choice), is_right(row, plays, query)
  require top.subject is :whole_step, is_right(top, plays, opened)
  claim top.shows_the_same_as(row)

  kept = plays.filter(play => query.filter.asks_for(play.value))
  step.opening_keeps_the_branch(kept, query.path, choice, opened.path)
  prove identical(top.plays, opened.reached(plays))
  prove identical(top.plays, row.plays)
}

// Undoes the table's skip, if it has one. Otherwise it goes back to the table before, and selects
// the branch that was open.
pub fn Explorer.go_back(edit self) {
  if @query.skip is not none { return @show(Query { ..@query, skip: none }, :whole_step) }

  var query = copy @query
  left = query.path.pop() else return
  query.skip = left.skip
  @show(query, :branch(left))
}

fn Explorer.show(edit self, take query: Query, subject: Subject) {
  claim @query == query

  @rows = rows_for(@plays, query)
  @query = query
  @selected = @rows.find_where(row => row.subject == subject) else 0
}
