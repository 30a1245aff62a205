// The state of the interface, and what the coach can do to it.
import unicode
import ./explorer { Explorer, Query }
import ./filter { Filter }
import ./menu { Action, Menu }
import ./play
import ./tournament { Tournament }

// The last two show the rallies of the explorer's selected row.
pub type Screen = branches | rallies(selected: Size) | replay(rally: Size, touch: Size)

// How far a table was scrolled while one of its rows was selected.
pub data Scroll { query: Query, selected: Size, first_shown: Size }

pub data App {
  tournament: Tournament,
  explorer: Explorer,
  screen: Screen = :branches,
  menu: Menu? = none,
  shows_zone_wins: Bool = false,
  // Where the table was when wins by zone were last switched on or off.
  scroll_before_switch: Scroll? = none,
}

pub fn App.new(take tournament: Tournament, team: Str, query: Query = Query {}) -> App {
  claim result.explorer.team == team and result.explorer.query == query
  claim not result.shows_zone_wins
  claim identical(result.tournament, tournament)
  claim identical(result.explorer.plays, play.plays_of(tournament.rallies, team))

  App { explorer: Explorer.new(tournament.rallies, team, query), tournament }
}

pub fn App.name_of(self, team: Str) -> Str {
  @tournament.team_names.get(team) else panic("every team is declared")
}

// A team goes by its code where its name won't fit. A name that was cut short might be another's.
pub fn App.name_within(self, team: Str, columns: Int) -> Text {
  name = @name_of(team)
  if unicode.display_width(name) <= columns { name } else { team }
}

// A row that isn't a branch has no next step, so it opens on to its rallies.
pub fn App.open_selected(edit self) {
  spec opened = (old @explorer).selected_row()
  claim @explorer.selected_row().shows_the_same_as(opened)
  claim if opened.subject is :branch(choice) {
    @explorer.query.path == old @explorer.query.path + [choice]
  }

  match @explorer.selected_row().subject {
    :branch(choice) => @explorer.open(choice)
    :whole_step | :ended => @list_rallies()
  }
}

pub fn App.list_rallies(edit self) { @screen = :rallies(0) }

// Switching twice leaves everything as it was. The table may scroll as the lines under it come or
// go, so this takes the first row that's in view, and returns the row to scroll back to. That's
// none if the table or its selection isn't the one that was there at the last switch.
pub fn App.toggle_zone_wins(edit self, first_shown: Size) -> Size? {
  claim identical(self, App {
    ..old self,
    shows_zone_wins: not old @shows_zone_wins,
    scroll_before_switch: Scroll {
      query: @explorer.query,
      selected: @explorer.selected,
      first_shown,
    },
  })

  @shows_zone_wins = not @shows_zone_wins
  now = Scroll { query: @explorer.query, selected: @explorer.selected, first_shown }
  was = try replace(edit @scroll_before_switch, now)
  if was.query == now.query and was.selected == now.selected { was.first_shown } else { none }
}

pub fn App.pick(edit self, action: Action) {
  claim identical(@tournament, old @tournament)
  claim @shows_zone_wins == old @shows_zone_wins

  // A filter changes nothing else about the table.
  claim if action is :apply(filter) {
    @explorer.query == Query { ..old @explorer.query, filter }
      and identical(@explorer.plays, old @explorer.plays)
  }

  // Nor does a skip, which takes the place of any that the table had.
  claim if action is :skip_to(skip) {
    @explorer.query == Query { ..old @explorer.query, skip }
      and identical(@explorer.plays, old @explorer.plays)
  }

  // Nothing is left over from the other team's side, and the score's filters are kept.
  claim if action is :take_side(team) and team != old @explorer.team {
    @explorer.team == team
      and identical(@explorer.plays, play.plays_of(@tournament.rallies, team))
      and @explorer.query == Query {
        ..old @explorer.query,
        filter: Filter { ..old @explorer.query.filter, opponent: none },
        path: [],
        skip: none,
      }
  }

  @menu = none
  match action {
    :apply(filter) => @explorer.ask(Query { ..@explorer.query, filter })
    :skip_to(skip) => @explorer.skip_to(skip)
    :take_side(team) => if team != @explorer.team { @take_side(team) }
  }
}

// The open touches, the skips and the opponent only made sense from the other team's side.
fn App.take_side(edit self, team: Str) {
  filter = Filter { ..@explorer.query.filter, opponent: none }
  query = Query { ..@explorer.query, filter, path: [], skip: none }
  @explorer = Explorer.new(@tournament.rallies, team, query)
}
