// One step into the rallies: those that began with the same touches, split by what came next.
import ./court { Side }
import ./play { Play, Player, Plays, Shot }
import ./tournament { Kind }

// Something that a team tried. Without a player, it's that kind of touch by anyone on the side.
pub data Choice { side: Side, kind: Kind, player: Player? = none }

pub fn Choice.title(self) -> Text {
  if @player is some(player) {
    "{player.title()} {@kind.title}"
  } else {
    "{@side.title} {@kind.title}"
  }
}

// Whether the rally's touch at this position is the choice.
pub spec fn goes_on_by(play: Play, depth: Int, choice: Choice) -> Bool {
  shot = play.shots.get(depth) else return false
  shot.side == choice.side
    and shot.kind == choice.kind
    and (choice.player is none or choice.player == shot.player)
}

pub spec fn begins_with(play: Play, path: [Choice]) -> Bool {
  path.size <= play.shots.size and every depth, choice in path { goes_on_by(play, depth, choice) }
}

fn Choice.describes(self, shot: Shot) -> Bool {
  @side == shot.side and @kind == shot.kind and (@player is none or @player == shot.player)
}

// What tells one branch from another.
pub type Split = by_kind | by_player

fn choice_of(shot: Shot, split: Split) -> Choice {
  Choice {
    side: shot.side,
    kind: shot.kind,
    player: if split is :by_player { shot.player } else { none },
  }
}

// Whether the rally began with these choices.
pub fn follows(play: Play, path: [Choice]) -> Bool {
  claim result == begins_with(play, path)

  if play.shots.size < path.size { return false }
  for at, choice in path {
    if not choice.describes(play.shots[at]) { return false }
  }

  true
}

pub data Branch { choice: Choice, plays: Plays }

// `plays` is every rally that came this far.
pub data Step { plays: Plays, ended: Plays, branches: List<Branch> }

// `ended` has the step's rallies that had no more touches, and a branch has those that went on by
// its choice. Each has all of them, and no others.
pub spec fn Step.is_split_at(self, depth: Int) -> Bool {
  identical(@ended, @plays.filter(play => play.shots.size == depth)) and every branch in @branches {
    identical(branch.plays, @plays.filter(play => goes_on_by(play.value, depth, branch.choice)))
  }
}

pub fn wins(plays: Plays, side: Side) -> Size { plays.count(play => play.winner == side) }

pub fn Step.at(plays: Plays, path: [Choice], split: Split) -> Step {
  claim identical(result.plays, plays.filter(play => begins_with(play.value, path)))
  claim result.is_split_at(path.size)

  // The rallies at a step are those that ended there plus those in its branches, and so are the
  // points that we won.
  claim result.plays.size == result.ended.size + result.branches.sum(branch => branch.plays.size)
  claim wins(result.plays, :ours)
    == wins(result.ended, :ours) + result.branches.sum(branch => wins(branch.plays, :ours))

  // Totals alone would allow one rally to be lost and another to be counted twice.
  claim every play in result.plays {
    result.branches.count(branch => goes_on_by(play.value, path.size, branch.choice))
      == if play.shots.size == path.size { 0 } else { 1 }
  }

  here = plays.filter(play => follows(play.value, path))
  var ended: Plays = [], groups = Map<Choice, Plays>()
  for at, play in here {
    invariant identical(ended, here[..at].filter(each => each.shots.size == path.size))
    invariant at == ended.size + groups.entry_list().sum(entry => entry.value.size)
    invariant here[..at].count(each => each.winner == :ours)
      == wins(ended, :ours) + groups.entry_list().sum(entry => wins(entry.value, :ours))
    invariant every choice, group in groups {
      (choice.player is none) == (split is :by_kind)
        and identical(group, here[..at].filter(each => goes_on_by(each.value, path.size, choice)))
    }

    invariant every each in here[..at] {
      each.shots.size == path.size or groups.has(choice_of(each.shots[path.size], split))
    }

    if play.shots.get(path.size) is some(next) {
      groups.get_or_insert(choice_of(next, split), []).push(play)
    } else {
      ended.push(play)
    }
  }

  branches = groups.entry_list().map(entry => Branch { choice: entry.key, plays: entry.value })
  prove every play in here {
    branches.count(branch => goes_on_by(play.value, path.size, branch.choice))
      == if play.shots.size == path.size { 0 } else { 1 }
  } by {
    takes_one_branch(play.value, path.size, split, groups, branches)
  }

  Step { plays: here, ended, branches }
}

// A Map has each key once, and only one of these keys can describe a touch.
proof fn takes_one_branch(
  play: Play,
  depth: Size,
  split: Split,
  groups: Map<Choice, Plays>,
  branches: [Branch],
) {
  require branches.size == groups.size,
    every at, entry in groups.entry_list() { branches[at].choice == entry.key }
  require every choice, _ in groups { (choice.player is none) == (split is :by_kind) }
  require play.shots.size <= depth or groups.has(choice_of(play.shots[depth], split))
  claim branches.count(branch => goes_on_by(play, depth, branch.choice))
    == Int(play.shots.size > depth)

  if play.shots.get(depth) is some(shot)
      and groups.entry_list().find_where(entry => entry.key == choice_of(shot, split)) is some(at) {
    count_differs_at(branches, at, branch => goes_on_by(play, depth, branch.choice), _ => false)
  }
}

// So opening a branch finds the rallies that were counted for it.
pub proof fn opening_goes_one_touch_on(
  play: Play,
  path: [Choice],
  choice: Choice,
  opened: [Choice],
) {
  require opened == path + [choice]
  claim begins_with(play, opened)
    == (begins_with(play, path) and goes_on_by(play, path.size, choice))
}

pub proof fn opening_keeps_the_branch(
  plays: [Frozen<Play>],
  path: [Choice],
  choice: Choice,
  opened: [Choice],
) {
  require opened == path + [choice]
  claim identical(
    plays.filter(play => begins_with(play.value, opened)),
    plays
      .filter(play => begins_with(play.value, path))
      .filter(play => goes_on_by(play.value, path.size, choice)),
  )

  if plays.last() is some(last) {
    opening_keeps_the_branch(plays[..plays.size - 1], path, choice, opened)
  }
}
