import ./fixtures

const our_serve = Choice { side: :ours, kind: :instep_serve }

fn thailand(query: Query = Query {}) -> Explorer {
  Explorer.new(fixtures.read(fixtures.two_matches).rallies, "THA", query)
}

// Each row's subject, and the points that it won out of its rallies.
fn summary(explorer: Explorer) -> List<Text> {
  explorer.rows.map(row => {
    title: Text = match row.subject {
      :whole_step => "all"
      :ended => "ended"
      :branch(choice) => choice.title()
    }

    "{title} {row.tally.won}/{row.tally.seen}"
  })
}

test "a touch's wins are those of the team that made it" {
  var explorer = thailand()
  expect summary(explorer) == ["all 3/6", "Our instep serve 2/5", "Their drop serve 0/1"]
  explorer.open(our_serve)
  expect summary(explorer)
    == ["all 2/5", "ended 1/2", "Their foot reception 1/2", "Their head reception 1/1"]
  explorer.open(Choice { side: :theirs, kind: :head_reception })
  expect summary(explorer) == ["all 1/1", "ended 0/0", "Their tap 1/1"]
}

test "going back selects the branch that was open, and stops at the start" {
  var explorer = thailand()
  explorer.open(Choice { side: :theirs, kind: :drop_serve })
  expect explorer.selected == 0
  explorer.go_back()
  explorer.go_back()
  expect explorer.query.path.is_empty() and explorer.selected == 2
}

test "a filter keeps the step, and the selection if it can" {
  var explorer = thailand(Query { path: [our_serve] })
  explorer.select(3)
  explorer.ask(Query { ..explorer.query, filter: Filter { opponent: "KOR" } })
  expect summary(explorer) == ["all 0/2", "ended 0/1", "Their head reception 1/1"]
  expect explorer.selected == 2
  explorer.ask(Query { ..explorer.query, filter: Filter { opponent: "MAS" } })
  expect explorer.selected == 0
}

test "best first goes by the ranking, and puts rare choices last even if they always won" {
  ranked = thailand(Query { path: [our_serve], order: :best_first, minimum: 1 })
  expect summary(ranked)[2..] == ["Their head reception 1/1", "Their foot reception 1/2"]
  expect ranked.rows.map(row => row.rank) == [none, none, some(:best), some(:worst(2))]

  with_rare = thailand(Query { ..ranked.query, minimum: 2 })
  expect summary(with_rare)[2..] == ["Their foot reception 1/2", "Their head reception 1/1"]
  expect with_rare.rows[3].rank == :too_rare
}
