import ./fixtures

fn kept(filter: Filter, team: Str = "THA") -> List<Size> {
  fixtures.line_numbers(filter.apply(fixtures.plays(team)))
}

expect kept(Filter {}) == [8, 9, 10, 13, 18, 19]
expect kept(Filter { opponent: "KOR" }) == [18, 19]
expect kept(Filter { standing: :ahead }) == [9, 18, 19]
expect kept(Filter { standing: :level }) == [8, 10]
expect kept(Filter { standing: :behind }) == [13]
expect kept(Filter { standing: :behind }, team: "MAS") == [9]
expect kept(Filter { standing: :close }) == [8, 9, 10]
expect kept(Filter { from_points: 8 }) == [13, 18, 19]
expect kept(Filter { from_points: 12 }) == [13]
expect kept(Filter { opponent: "MAS", standing: :ahead, from_points: 1 }) == [9]
