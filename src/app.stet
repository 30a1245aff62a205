// The state of the interface, and what the coach can do to it.
import ./explorer { Explorer, Query }
import ./tournament { Tournament }

pub data App { tournament: Tournament, explorer: Explorer }

pub fn App.new(take tournament: Tournament, team: Str, query: Query = Query {}) -> App {
  App { explorer: Explorer.new(tournament.rallies, team, query), tournament }
}

pub fn App.name_of(self, team: Str) -> Str {
  @tournament.team_names.get(team) else panic("every team is declared")
}

pub fn App.open_selected(edit self) {
  if @explorer.selected_row().subject is :branch(choice) { @explorer.open(choice) }
}
