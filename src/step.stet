// One step into the rallies: those that took the same path, split by what came next. A path is the
// choices that the coach has opened, and its skips may pass over touches before or between them.
import ./court { Side }
import ./play { Play, Player, Plays, Shot }
import ./tournament { Kind, Phase }

// Passes over a rally's touches until this side's next one of this phase.
pub data Skip { side: Side, phase: Phase }

pub fn Skip.title(self) -> Text { "{@side.title} next {@phase.name}" }

// Something that a team tried. Without a player, it's that kind of touch by anyone on the side. It
// came straight after the touch before, or else it's the one that `skip` stopped at.
pub data Choice { side: Side, kind: Kind, player: Player? = none, skip: Skip? = none }

pub fn Choice.title(self) -> Text {
  if @player is some(player) {
    "{player.title()} {@kind.title}"
  } else {
    "{@side.title} {@kind.title}"
  }
}

// Whether the rally's touch at this position is the choice.
pub spec fn is_touch(play: Play, at: Int, choice: Choice) -> Bool {
  shot = play.shots.get(at) else return false
  shot.side == choice.side
    and shot.kind == choice.kind
    and (choice.player is none or choice.player == shot.player)
}

// Whether the rally has a touch at this position that the skip stops at. With no skip, any will do.
pub spec fn stops_at(play: Play, at: Int, skip: Skip?) -> Bool {
  shot = play.shots.get(at) else return false
  wanted = skip else return true
  shot.side == wanted.side and shot.kind.phase == wanted.phase
}

// The first such position, from `from` on.
pub spec fn first_stop(play: Play, from: Int, skip: Skip?) -> Int? {
  decreases play.shots.size - from
  claim if result is some(at) { from <= at and stops_at(play, at, skip) }
  claim every at in from..(result else play.shots.size) { not stops_at(play, at, skip) }

  if from >= play.shots.size { return none }
  if stops_at(play, from, skip) { from } else { first_stop(play, from + 1, skip) }
}

// How many of the rally's touches the path goes through, with those that it skips. It's none if the
// rally went another way.
pub spec fn depth_after(play: Play, path: [Choice]) -> Int? {
  claim if result is some(depth) { 0 <= depth <= play.shots.size }

  last = path.last() else return 0
  at = try first_stop(play, try depth_after(play, path[..path.size - 1]), last.skip)
  if is_touch(play, at, last) { at + 1 } else { none }
}

// Whether the rally gets to the step at the end of the path.
pub spec fn reaches(play: Play, path: [Choice]) -> Bool { depth_after(play, path) is not none }

// The position of the touch that a step's table goes by.
pub spec fn next_at(play: Play, path: [Choice], skip: Skip?) -> Int? {
  first_stop(play, try depth_after(play, path), skip)
}

pub spec fn goes_on_by(play: Play, path: [Choice], choice: Choice) -> Bool {
  next_at(play, path, choice.skip) is some(at) and is_touch(play, at, choice)
}

fn Choice.describes(self, shot: Shot) -> Bool {
  @side == shot.side and @kind == shot.kind and (@player is none or @player == shot.player)
}

// What tells one branch from another.
pub type Split = by_kind | by_player

fn choice_of(shot: Shot, split: Split, skip: Skip?) -> Choice {
  Choice {
    side: shot.side,
    kind: shot.kind,
    player: if split is :by_player { shot.player } else { none },
    skip,
  }
}

fn find_stop(play: Play, from: Size, skip: Skip?) -> Size? {
  claim result == first_stop(play, from, skip)

  if from >= play.shots.size { return none }
  wanted = skip else return from
  for at in from..play.shots.size {
    shot = play.shots[at]
    if shot.side == wanted.side and shot.kind.phase == wanted.phase { return at }
  }

  none
}

// Follows the path through the rally, and returns how many touches that took.
pub fn find_depth(play: Play, path: [Choice]) -> Size? {
  claim result == depth_after(play, path)

  var depth: Size = 0
  for done, choice in path {
    invariant depth_after(play, path[..done]) == depth

    at = try find_stop(play, depth, choice.skip)
    if not choice.describes(play.shots[at]) { return none }
    depth = at + 1
  }

  depth
}

// Whether the rally has each of the path's choices in turn, allowing for their skips.
pub fn takes_path(play: Play, path: [Choice]) -> Bool {
  claim result == reaches(play, path)

  find_depth(play, path) is not none
}

pub fn find_next(play: Play, path: [Choice], skip: Skip?) -> Size? {
  claim result == next_at(play, path, skip)

  find_stop(play, try find_depth(play, path), skip)
}

pub data Branch { choice: Choice, plays: Plays }

// `plays` is every rally that came this far.
pub data Step { plays: Plays, ended: Plays, branches: List<Branch> }

// `ended` has the step's rallies that had no touch to go by, and a branch has those that went on by
// its choice. Each has all of them, and no others.
pub spec fn Step.is_split_at(self, path: [Choice], skip: Skip?) -> Bool {
  identical(@ended, @plays.filter(play => next_at(play.value, path, skip) is none))
    and every branch in @branches {
      branch.choice.skip == skip
        and identical(
          branch.plays,
          @plays.filter(play => goes_on_by(play.value, path, branch.choice)),
        )
    }
}

pub fn wins(plays: Plays, side: Side) -> Size { plays.count(play => play.winner == side) }

pub fn Step.at(plays: Plays, path: [Choice], split: Split, skip: Skip? = none) -> Step {
  claim identical(result.plays, plays.filter(play => reaches(play.value, path)))
  claim result.is_split_at(path, skip)

  // The rallies at a step are those that ended there plus those in its branches, and so are the
  // points that we won.
  claim result.plays.size == result.ended.size + result.branches.sum(branch => branch.plays.size)
  claim wins(result.plays, :ours)
    == wins(result.ended, :ours) + result.branches.sum(branch => wins(branch.plays, :ours))

  // Totals alone would allow one rally to be lost and another to be counted twice.
  claim every play in result.plays {
    result.branches.count(branch => goes_on_by(play.value, path, branch.choice))
      == if next_at(play.value, path, skip) is none { 0 } else { 1 }
  }

  here = plays.filter(play => takes_path(play.value, path))
  var ended: Plays = [], groups = Map<Choice, Plays>()
  for at, play in here {
    invariant identical(ended, here[..at].filter(each => next_at(each.value, path, skip) is none))
    invariant at == ended.size + groups.entry_list().sum(entry => entry.value.size)
    invariant here[..at].count(each => each.winner == :ours)
      == wins(ended, :ours) + groups.entry_list().sum(entry => wins(entry.value, :ours))
    invariant every choice, group in groups {
      choice.skip == skip
        and (choice.player is none) == (split is :by_kind)
        and identical(group, here[..at].filter(each => goes_on_by(each.value, path, choice)))
    }

    invariant every each in here[..at] {
      if next_at(each.value, path, skip) is some(next) {
        groups.has(choice_of(each.shots[next], split, skip))
      }
    }

    if find_next(play.value, path, skip) is some(next) {
      groups.get_or_insert(choice_of(play.shots[next], split, skip), []).push(play)
    } else {
      ended.push(play)
    }
  }

  branches = groups.entry_list().map(entry => Branch { choice: entry.key, plays: entry.value })
  prove every play in here {
    branches.count(branch => goes_on_by(play.value, path, branch.choice))
      == if next_at(play.value, path, skip) is none { 0 } else { 1 }
  } by {
    takes_one_branch(play.value, path, split, skip, groups, branches)
  }

  Step { plays: here, ended, branches }
}

// A Map has each key once, and only one of these keys can describe a touch.
proof fn takes_one_branch(
  play: Play,
  path: [Choice],
  split: Split,
  skip: Skip?,
  groups: Map<Choice, Plays>,
  branches: [Branch],
) {
  require branches.size == groups.size,
    every at, entry in groups.entry_list() { branches[at].choice == entry.key }
  require every choice, _ in groups {
    choice.skip == skip and (choice.player is none) == (split is :by_kind)
  }

  require if next_at(play, path, skip) is some(next) {
    groups.has(choice_of(play.shots[next], split, skip))
  }

  claim branches.count(branch => goes_on_by(play, path, branch.choice))
    == Int(next_at(play, path, skip) is not none)

  if next_at(play, path, skip) is some(next)
      and groups.entry_list()
          .find_where(entry => entry.key == choice_of(play.shots[next], split, skip))
        is some(at) {
    count_differs_at(branches, at, branch => goes_on_by(play, path, branch.choice), _ => false)
  }
}

// So opening a branch finds the rallies that were counted for it.
pub proof fn opening_keeps_the_branch(
  plays: [Frozen<Play>],
  path: [Choice],
  choice: Choice,
  opened: [Choice],
) {
  require opened == path + [choice]
  claim identical(
    plays.filter(play => reaches(play.value, opened)),
    plays
      .filter(play => reaches(play.value, path))
      .filter(play => goes_on_by(play.value, path, choice)),
  )

  if plays.last() is some(last) {
    opening_keeps_the_branch(plays[..plays.size - 1], path, choice, opened)
  }
}
