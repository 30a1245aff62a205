// The lists from which the coach picks a team or a filter.
import ./explorer { Explorer }
import ./filter { Filter, Standing }
import ./tournament { Tournament }

pub type Action = take_side(team: Text) | apply(Filter)

// For a filter, `rallies` is how many the step would have under it. For a team, it's all of theirs.
// An item whose title is a team's name has that team's `code`.
pub data Item { title: Text, code: Text? = none, rallies: Size, action: Action }

pub data Menu { title: Text, items: List<Item>, selected: Size }

pub fn teams(tournament: Tournament, current: Str) -> Menu {
  items = tournament.team_names.map((code, name) => Item {
    title: name,
    code,
    rallies: tournament.rallies.count(rally => rally.occasion.fixture.slot_of(code) is not none),
    action: :take_side(code),
  })

  menu_at("Team", items, :take_side(current))
}

pub fn opponents(tournament: Tournament, explorer: Explorer) -> Menu {
  current = explorer.query.filter
  var items: List<Item> = [
    filter_item(explorer, "all opponents", Filter { ..current, opponent: none }),
  ]
  for code, name in tournament.team_names {
    if explorer.plays.any(play => play.opponent == code) {
      items.push(Item { ..filter_item(explorer, name, Filter { ..current, opponent: code }), code })
    }
  }

  menu_at("Opponent", items, :apply(current))
}

pub fn standings(explorer: Explorer) -> Menu {
  current = explorer.query.filter
  items = Standing.all.map(standing => filter_item(explorer, standing.title, Filter {
    ..current,
    standing,
  }))

  menu_at("Our score before the serve", items, :apply(current))
}

// Offers the scores that were reached, so it suits sets of any length.
pub fn starting_points(explorer: Explorer) -> Menu {
  current = explorer.query.filter
  var reached = Set<Size>()
  reached.extend([0, current.from_points])
  for play in explorer.plays { reached.add(max(play.our_points, play.their_points)) }

  items = reached.keys().sorted().map(from_points => {
    filter = Filter { ..current, from_points }
    filter_item(explorer, filter.part_of_set(), filter)
  })

  menu_at("Once either team has", items, :apply(current))
}

fn filter_item(explorer: Explorer, title: Str, filter: Filter) -> Item {
  Item { title, rallies: explorer.count_under(filter), action: :apply(filter) }
}

fn menu_at(title: Str, take items: List<Item>, current: Action) -> Menu {
  selected =
    items.find_where(item => item.action == current) else panic("a menu offers what's in use")
  Menu { title, items, selected }
}
