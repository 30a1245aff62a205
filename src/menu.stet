// The lists from which the coach picks a team, a filter or a skip.
import ./court { Side }
import ./explorer { Explorer }
import ./filter { Filter, Standing }
import ./step { Skip }
import ./tournament { Phase, Tournament }

pub type Action = take_side(team: Text) | apply(Filter) | skip_to(Skip)

// For a filter, `rallies` is how many the step would have under it. For a team, it's all of theirs.
// For a skip, it's those of the step that have such a touch to come.
// An item whose title is a team's name has that team's `code`.
pub data Item { title: Text, code: Text? = none, rallies: Size, action: Action }

pub data Menu { title: Text, items: List<Item>, selected: Size }

pub fn teams(tournament: Tournament, current: Str) -> Menu {
  items = tournament.team_names.map((code, name) => Item {
    title: name,
    code,
    rallies: tournament.rallies.count(rally => rally.occasion.fixture.slot_of(code) is not none),
    action: :take_side(code),
  })

  menu_at("Team", items, :take_side(current))
}

pub fn opponents(tournament: Tournament, explorer: Explorer) -> Menu {
  current = explorer.query.filter
  var items: List<Item> = [
    filter_item(explorer, "all opponents", Filter { ..current, opponent: none }),
  ]
  for code, name in tournament.team_names {
    if explorer.plays.any(play => play.opponent == code) {
      items.push(Item { ..filter_item(explorer, name, Filter { ..current, opponent: code }), code })
    }
  }

  menu_at("Opponent", items, :apply(current))
}

pub fn standings(explorer: Explorer) -> Menu {
  current = explorer.query.filter
  items = Standing.all.map(standing => filter_item(explorer, standing.title, Filter {
    ..current,
    standing,
  }))

  menu_at("Our score before the serve", items, :apply(current))
}

// Offers the scores that were reached, so it suits sets of any length.
pub fn starting_points(explorer: Explorer) -> Menu {
  current = explorer.query.filter
  var reached = Set<Size>()
  reached.extend([0, current.from_points])
  for play in explorer.plays { reached.add(max(play.our_points, play.their_points)) }

  items = reached.keys().sorted().map(from_points => {
    filter = Filter { ..current, from_points }
    filter_item(explorer, filter.part_of_set(), filter)
  })

  menu_at("Once either team has", items, :apply(current))
}

pub fn skips(explorer: Explorer) -> Menu {
  var items = List<Item>()
  for side in Side.all {
    for phase in Phase.all.filter(each => each is not :serve) {
      skip = Skip { side, phase }
      items.push(Item {
        title: skip.title(),
        rallies: explorer.count_with(skip),
        action: :skip_to(skip),
      })
    }
  }

  current: Action = if explorer.query.skip is some(skip) { :skip_to(skip) } else { items[0].action }
  menu_at("Skip to", items, current)
}

fn filter_item(explorer: Explorer, title: Str, filter: Filter) -> Item {
  Item { title, rallies: explorer.count_under(filter), action: :apply(filter) }
}

fn menu_at(title: Str, take items: List<Item>, current: Action) -> Menu {
  selected =
    items.find_where(item => item.action == current) else panic("a menu offers what's in use")
  Menu { title, items, selected }
}
