import ./fixtures

const our_serve = Choice { side: :ours, kind: :instep_serve }

fn thailand(query: Query = Query {}) -> Explorer {
  Explorer.new(fixtures.read(fixtures.two_matches).rallies, "THA", query)
}

// Each row's subject, and the points that it won out of its rallies.
fn summary(explorer: Explorer) -> List<Text> {
  explorer.rows.map(row => {
    title: Text = match row.subject {
      :whole_step => "all"
      :ended => "ended"
      :branch(choice) => choice.title()
    }

    "{title} {row.tally.won}/{row.tally.seen}"
  })
}

test "a touch's wins are those of the team that made it" {
  var explorer = thailand()
  expect summary(explorer) == ["all 3/6", "Our instep serve 2/5", "Their drop serve 0/1"]
  explorer.open(our_serve)
  expect summary(explorer)
    == ["all 2/5", "ended 1/2", "Their foot reception 1/2", "Their head reception 1/1"]
  explorer.open(Choice { side: :theirs, kind: :head_reception })
  expect summary(explorer) == ["all 1/1", "ended 0/0", "Their tap 1/1"]
}

test "going back selects the branch that was open, and stops at the start" {
  var explorer = thailand()
  explorer.open(Choice { side: :theirs, kind: :drop_serve })
  expect explorer.selected == 0
  explorer.go_back()
  explorer.go_back()
  expect explorer.query.path.is_empty() and explorer.selected == 2
}

test "a filter keeps the step, and the selection if it can" {
  var explorer = thailand(Query { path: [our_serve] })
  explorer.select(3)
  explorer.ask(Query { ..explorer.query, filter: Filter { opponent: "KOR" } })
  expect summary(explorer) == ["all 0/2", "ended 0/1", "Their head reception 1/1"]
  expect explorer.selected == 2
  explorer.ask(Query { ..explorer.query, filter: Filter { opponent: "MAS" } })
  expect explorer.selected == 0
}

test "best first goes by the ranking, and puts rare choices last even if they always won" {
  ranked = thailand(Query { path: [our_serve], order: :best_first, minimum: 1 })
  expect summary(ranked)[2..] == ["Their head reception 1/1", "Their foot reception 1/2"]
  expect ranked.rows.map(row => row.rank) == [none, none, some(:best), some(:worst(2))]

  with_rare = thailand(Query { ..ranked.query, minimum: 2 })
  expect summary(with_rare)[2..] == ["Their foot reception 1/2", "Their head reception 1/1"]
  expect with_rare.rows[3].rank == :too_rare
}

const our_attack = Skip { side: :ours, phase: :attack }
const roll_spike = Choice { side: :ours, kind: :roll_spike, skip: our_attack }

fn at_our_attacks() -> Explorer {
  var explorer = Explorer.new(fixtures.read(fixtures.attacks).rallies, "THA")
  explorer.skip_to(our_attack)
  explorer
}

test "after a skip, a rally goes by its first such touch, wherever that fell" {
  explorer = at_our_attacks()
  expect summary(explorer) == ["all 3/6", "ended 1/2", "Our roll spike 2/3", "Our tap 0/1"]
  spikes = explorer.rows[2]
  expect fixtures.line_numbers(spikes.plays) == [7, 8, 11]
  expect spikes.plays.map(each => spikes.touch_at(each.value)) == [3, 6, 2]
}

test "a player's later attack isn't in his branch, before or after it's opened" {
  var explorer = at_our_attacks()
  explorer.toggle_split()
  expect fixtures.line_numbers(explorer.rows[2].plays) == [7, 8]
  explorer.open(Choice { ..roll_spike, player: play.Player { team: "THA", shirt: 3 } })
  expect fixtures.line_numbers(explorer.rows[0].plays) == [7, 8]
}

test "a branch opens on what came straight after, and going back undoes one move at a time" {
  var explorer = at_our_attacks()
  explorer.open(roll_spike)
  expect summary(explorer) == ["all 2/3", "ended 1/1", "Their foot reception 1/2"]
  explorer.go_back()
  expect explorer.query == Query { skip: our_attack } and explorer.selected == 2
  explorer.go_back()
  expect explorer.query == Query {} and explorer.selected == 0
}

fn zone_wins(row: Row) -> List<Text> {
  row.court_counts().landings.map((zone, tally) => "{zone.title()} {tally.won}/{tally.seen}")
}

test "a zone has the wins of the row's team, in the rallies where the row's touch landed there" {
  serves = thailand(Query { path: [our_serve] })
  expect zone_wins(serves.rows[0]) == ["their back left 2/4", "the net 0/1"]
  expect zone_wins(serves.rows[2]) == ["their front center 1/1", "out 0/1"]
  expect zone_wins(at_our_attacks().rows[2]) == ["their middle left 1/2", "their back right 1/1"]
}
