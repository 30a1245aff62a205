// Explores made-up tournaments by the keys, and compares each screen with the model's.
import extra/term_ui as ui
import ./app { App }
import ./explorer { Query }
import ./fixtures
import ./model { Coach, Cup }
import ./view

const down = "\x1b[B"
const left = "\x1b[D"
const home = "\x1b[H"
const enter = "\r"

// Each number picks one of the rows or items that are on offer.
type Move =
  | open(u8)
  | skip(u8)
  | back
  | team(u8)
  | opponent(u8)
  | standing(u8)
  | late(u8)
  | split
  | order
  | zones
  | more
  | fewer

type Moves = List<Move> where it.size <= 12

fn to_row(at: Int) -> Text { home + down.repeat(at) }

// Makes the move in the model, and returns the keys that make it in the program.
fn keys_for(move: Move, edit coach: Coach, cup: Cup) -> Text {
  match move {
    :open(pick) => {
      lines = coach.table(cup)
      first_branch = if coach.has_ended_line() { 2 } else { 1 }
      if lines.size == first_branch { return "" }
      at = first_branch + pick % (lines.size - first_branch)
      coach.path.push(model.Opened { title: lines[at].0.title, skip: coach.skip.take() })
      to_row(at) + enter
    }
    :skip(pick) => {
      coach.skip = model.targets[pick % 8]
      "n{to_row(pick % 8)}{enter}"
    }
    :back => {
      coach.skip = if coach.skip is none { coach.path.pop()?.skip } else { none }
      left
    }
    :team(pick) => {
      team = model.teams[pick % 3]
      if team != coach.team {
        coach = Coach { ..coach, team, opponent: none, path: [], skip: none }
      }

      "t{to_row(pick % 3)}{enter}"
    }
    :opponent(pick) => {
      coach.opponent = coach.opponents().get(Int(pick % 3) - 1)
      "o{to_row(pick % 3)}{enter}"
    }
    :standing(pick) => {
      coach.standing = ["any score", "ahead", "level", "behind", "within 2 points"][pick % 5]
      "s{to_row(pick % 5)}{enter}"
    }
    :late(pick) => {
      scores = coach.scores_reached(cup)
      coach.from_points = scores[pick % scores.size]
      "l{to_row(pick % scores.size)}{enter}"
    }
    :split => {
      coach.by_player = not coach.by_player
      "p"
    }
    :order => {
      coach.best_first = not coach.best_first
      "b"
    }
    :zones => {
      coach.by_zone = not coach.by_zone
      "w"
    }
    :more => {
      coach.minimum += 1
      "+"
    }
    :fewer => {
      coach.minimum = max(coach.minimum - 1, 1)
      "-"
    }
  }
}

data Program { app: App, session: ui.Session }

// Returns the screen's lines.
fn Program.press(edit self, keys: Str) -> List<Text> {
  @session.send_keys(keys)
  frame = @session.render((edit provider) => with ui.View = edit provider { view.show(edit @app) })
  frame.text().lines().map(line => "{line}")
}

// The rows from the first panel's header to its first empty line, with single spaces.
fn table_on(screen: [Text]) -> List<Text> {
  rows = screen[4..]
    .filter(line => line.starts_with("│"))
    .map(line => line.split_text("│").list()[1].words().list().join(" "))
  rows[..(rows.find("") else panic("the table should fit"))]
}

// The counts and rates beside the panel, under the court's title.
fn court_on(screen: [Text]) -> List<Text> {
  var court = screen[3..]
    .filter(line => line.starts_with("│"))
    .map(line => line.split_text("│").list()[2..].join(" "))
    .join(" ")
  for shade in ["░", "▒", "▓", "█"] { court = court.replace(shade, " ") }
  court.replace("·", "0").words().filter(word => word[0].is_digit()).map(word => "{word}")
}

fn zone_lines_on(screen: [Text]) -> List<Text> {
  screen
    .filter(line => line.contains(" zone"))
    .map(line => "{line.split_text("│").list()[1].trim()}")
}

// The items of the menu that's open, which is 40 columns wide and in the middle.
fn menu_on(screen: [Text]) -> List<Text> {
  top = screen.find_where(line => line.contains("╭ Skip to")) else panic("the menu should be open")
  screen[top + 2..top + 10].map(
    line => line.char_list()[21..59].map(c => "{c}").join("").words().list().join(" ")
  )
}

// After each move, this checks the table, one row's court, zones and rallies, and the skip menu.
fn explore(seed: u64, moves: [Move]) {
  cup = model.made_up_cup(seed)
  var coach = Coach {}
  var program = Program {
    app: App.new(fixtures.read(cup.shorthand), coach.team, Query { minimum: coach.minimum }),
    session: ui.Session.new((80, 42)),
  }

  for turn, move in moves {
    keys = keys_for(move, edit coach, cup)
    lines = coach.table(cup)
    at = (Int(seed % 8) + turn) % lines.size
    screen = program.press(keys + to_row(at))
    expect table_on(screen) == lines.map(line => line.1)
    expect court_on(screen) == coach.court(lines[at].0)
    expect zone_lines_on(screen) == coach.zone_lines(lines[at].0)
    expect table_on(program.press("r")) == coach.rally_list(lines[at].0)
    expect menu_on(program.press(left + "n")) == coach.skip_menu(cup)
    _ = program.press(left)
  }
}

test "the table, the court and the rallies agree with the model's" (seed: u64, moves: Moves) {
  set_time_limit(120s)
  explore(seed, moves)
}

// Generated moves seldom get this deep.
test "they agree all the way to the end of a rally" (seed: u64, split_at: u8) {
  set_time_limit(120s)
  var moves = List.filled(model.max_hits, Move.open(0))
  moves.insert(split_at % (model.max_hits + 1), :split)
  explore(seed, moves)
}

// Nor do they often open a branch between two skips. Each row that's opened is the busiest.
test "they agree through several skips, and back again" (
  seed: u64,
  first: u8,
  second: u8,
  between: Move,
) {
  set_time_limit(120s)
  forward: List<Move> = [:skip(first), :open(0), between, :skip(second), :open(0), :open(0)]
  explore(seed, forward + List.filled(5, Move.back))
}

// These tournaments are small, so few zones are named unless the minimum comes down to 1.
test "they agree on wins by zone" (seed: u64, moves: Moves) {
  set_time_limit(120s)
  start: List<Move> = [:zones, :fewer]
  explore(seed, start + moves)
}

// Each move selects another row, so this reaches every row of both teams' attacks.
test "they agree on which attacks were blocked" (seed: u64, first: Move) {
  set_time_limit(120s)
  start: List<Move> = [:zones, :fewer, first]
  explore(seed, start + List.filled(4, Move.skip(2)) + List.filled(4, Move.skip(6)))
}
