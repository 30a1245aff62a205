// Explores made-up tournaments by the keys, and compares each screen with the model's.
import ./explorer { Query }
import ./keystrokes { left, open_row, select_row }
import ./model { Coach, Cup }
import ./screens { Program }

// Each number picks one of the rows or items that are on offer.
type Move =
  | open(u8)
  | skip(u8)
  | back
  | team(u8)
  | opponent(u8)
  | standing(u8)
  | late(u8)
  | split
  | order
  | zones
  | more
  | fewer

type Moves = List<Move> where it.size <= 12

// Makes the move in the model, and returns the keys that make it in the program.
fn keys_for(move: Move, edit coach: Coach, cup: Cup) -> Text {
  match move {
    :open(pick) => {
      lines = coach.table(cup)
      first_branch = if coach.has_ended_line() { 2 } else { 1 }
      if lines.size == first_branch { return "" }
      at = first_branch + pick % (lines.size - first_branch)
      coach.path.push(model.Opened { title: lines[at].0.title, skip: coach.skip.take() })
      open_row(at)
    }
    :skip(pick) => {
      coach.skip = model.targets[pick % 8]
      "n" + open_row(pick % 8)
    }
    :back => {
      coach.skip = if coach.skip is none { coach.path.pop()?.skip } else { none }
      left
    }
    :team(pick) => {
      team = model.teams[pick % 3]
      if team != coach.team {
        coach = Coach { ..coach, team, opponent: none, path: [], skip: none }
      }

      "t" + open_row(pick % 3)
    }
    :opponent(pick) => {
      coach.opponent = coach.opponents().get(Int(pick % 3) - 1)
      "o" + open_row(pick % 3)
    }
    :standing(pick) => {
      coach.standing = ["any score", "ahead", "level", "behind", "within 2 points"][pick % 5]
      "s" + open_row(pick % 5)
    }
    :late(pick) => {
      scores = coach.scores_reached(cup)
      coach.from_points = scores[pick % scores.size]
      "l" + open_row(pick % scores.size)
    }
    :split => {
      coach.by_player = not coach.by_player
      "p"
    }
    :order => {
      coach.best_first = not coach.best_first
      "b"
    }
    :zones => {
      coach.by_zone = not coach.by_zone
      "w"
    }
    :more => {
      coach.minimum += 1
      "+"
    }
    :fewer => {
      coach.minimum = max(coach.minimum - 1, 1)
      "-"
    }
  }
}

// After each move, this checks the table, one row's court, zones and rallies, and the skip menu.
fn explore(seed: u64, moves: [Move]) {
  cup = model.made_up_cup(seed)
  var coach = Coach {}
  var program = Program.new(cup.shorthand, (80, 42), Query { minimum: coach.minimum })
  for turn, move in moves {
    keys = keys_for(move, edit coach, cup)
    lines = coach.table(cup)
    at = (Int(seed % 8) + turn) % lines.size
    screen = program.press(keys + select_row(at))
    expect screen.table() == lines.map(line => line.1)

    (line, court) = (lines[at].0, screen.court())
    expect court.theirs + court.ours + court.footer == coach.court(line)
    expect screen.zone_lines() == coach.zone_lines(line)
    expect program.press("r").table() == coach.rally_list(line)

    skips = program.press(left + "n")
    expect skips.text().contains("╭ Skip to") and skips.menu() == coach.skip_menu(cup)
    _ = program.press(left)
  }
}

test "the table, the court and the rallies agree with the model's" (seed: u64, moves: Moves) {
  set_time_limit(120s)
  explore(seed, moves)
}

// Generated moves seldom get this deep.
test "they agree all the way to the end of a rally" (seed: u64, split_at: u8) {
  set_time_limit(120s)
  var moves = List.filled(model.max_hits, Move.open(0))
  moves.insert(split_at % (model.max_hits + 1), :split)
  explore(seed, moves)
}

// Nor do they often open a branch between two skips. Each row that's opened is the busiest.
test "they agree through several skips, and back again" (
  seed: u64,
  first: u8,
  second: u8,
  between: Move,
) {
  set_time_limit(120s)
  forward: List<Move> = [:skip(first), :open(0), between, :skip(second), :open(0), :open(0)]
  explore(seed, forward + List.filled(5, Move.back))
}

// These tournaments are small, so few zones are named unless the minimum comes down to 1.
test "they agree on wins by zone" (seed: u64, moves: Moves) {
  set_time_limit(120s)
  start: List<Move> = [:zones, :fewer]
  explore(seed, start + moves)
}

// Each move selects another row, so this reaches every row of both teams' attacks.
test "they agree on which attacks were blocked" (seed: u64, first: Move) {
  set_time_limit(120s)
  start: List<Move> = [:zones, :fewer, first]
  explore(seed, start + List.filled(4, Move.skip(2)) + List.filled(4, Move.skip(6)))
}
