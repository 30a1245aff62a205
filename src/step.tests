import ./fixtures

const our_serve = Choice { side: :ours, kind: :instep_serve }

fn thailand_at(path: [Choice], split: Split = :by_kind) -> Step {
  Step.at(fixtures.plays("THA"), path, split)
}

fn branch_lines(step: Step) -> List<Text> {
  step.branches.map(branch => "{branch.choice.title()}: {fixtures.line_numbers(branch.plays)}")
}

test "the first step has every rally, split by its serve" {
  step = thailand_at([])
  expect step.plays.size == 6 and step.ended.is_empty() and wins(step.plays, :ours) == 3
  expect branch_lines(step) == ["Our instep serve: [8, 9, 13, 18, 19]", "Their drop serve: [10]"]
}

test "a serve opens on to its receptions, and aces and faults end there" {
  step = thailand_at([our_serve])
  expect fixtures.line_numbers(step.ended) == [8, 19]
  expect branch_lines(step) == ["Their foot reception: [9, 13]", "Their head reception: [18]"]
}

test "players of different teams aren't mixed up by their numbers" {
  expect branch_lines(thailand_at([our_serve], :by_player))
    == ["MAS2 foot reception: [9, 13]", "KOR2 head reception: [18]"]
}

test "a choice that names a player leaves out the others" {
  by_four = Choice { ..our_serve, player: Player { team: "THA", shirt: 4 } }
  expect fixtures.line_numbers(thailand_at([by_four]).plays) == [18]
}

test "a path that nobody took has no rallies" {
  step = thailand_at([our_serve, our_serve])
  expect step.plays.is_empty() and step.ended.is_empty() and step.branches.is_empty()
}

// Checks this step and all those below it, and returns the lines of the rallies that ended in them.
fn walk(plays: Plays, path: List<Choice>, splits: [Split], skips: [Skip?]) -> List<Size> {
  step = Step.at(plays, path, splits.get(path.size) else :by_kind, skips.get(path.size) else none)
  var ended = fixtures.line_numbers(step.ended)
  for branch in step.branches {
    below = walk(plays, path + [branch.choice], splits, skips)
    expect below.sorted() == fixtures.line_numbers(branch.plays)
    ended += below
  }

  ended
}

// With so few kinds and players, rallies often begin alike.
type Few = Int where 0 <= it <= 1
type FewKinds = Int where 0 <= it <= 2

const kinds: [Kind; 3] = [:tap, :roll_spike, :high_set]

fn made_up_play(line_number: Size, touches: [(Side, Few, FewKinds)]) -> Play {
  shots = touches.map(((side, shirt, kind)) => Shot {
    side,
    player: Player { team: side.name, shirt },
    kind: kinds[kind],
    zone: :net,
  })

  model = fixtures.plays("THA")[0].value
  Play { ..model, shots, source: tournament.Source { file: "", line_number, text: "" } }
}

test "opening every branch finds each rally once, with skips or without" (
  rallies: List<List<(Side, Few, FewKinds)>>,
  splits: List<Split>,
  targets: List<(Side, FewKinds)?>,
) {
  var plays: Plays = []
  for index, touches in rallies { plays.push(Frozen.of(made_up_play(index, touches))) }
  skips =
    targets.map(target => target.map(((side, kind)) => Skip { side, phase: kinds[kind].phase }))
  expect walk(plays, [], splits, each(skips, [])).sorted() == fixtures.line_numbers(plays)
}
