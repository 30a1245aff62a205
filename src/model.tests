// A slow, plain version of the program, written from README.md. It shares no code with it.
import random

pub const max_hits = 8
pub const teams: List<Text> = ["THA", "MAS", "KOR"]

// A landing is told from the side of the team whose half it's in, so it has no end. Depths go from
// the net back, and lanes from that team's left.
type Landing = half(team: Text, depth: Int, lane: Int) | net | out

// With so few kinds, rallies often begin alike.
table Code | title: Str       | column: Str {
  sl       | "instep serve"   | "serve"
  sd       | "drop serve"     | "serve"
  rf       | "foot reception" | "reception"
  at       | "tap"            | "attack"
  ar       | "roll spike"     | "attack"
  fh       | "high set"       | "set"
  bl       | "leg block"      | "block"
}

data Hit { team: Text, shirt: Int, code: Code, landing: Landing, was_blocked: Bool = false }

// `score` has each team's points before the serve, in the order of the match line.
pub data Point { score: Map<Text, Int>, set: Int, hits: List<Hit>, winner: Text }

pub data Cup { points: List<Point> = [], shorthand: Text = "" }

pub fn made_up_cup(seed: u64) -> Cup {
  var rng = random.new(seed), cup = Cup {}
  for team in teams { cup.shorthand += "team {team} {team}\n" }
  for pair in [["THA", "MAS"], ["KOR", "THA"], ["MAS", "KOR"]] {
    cup.shorthand += "match {pair[0]} {pair[1]} Cup\n"
    for set in 1..=2 { cup.add_set(edit rng, pair, set) }
  }

  cup
}

// The teams may change ends before any rally, and the scout misses some.
fn Cup.add_set(edit self, edit rng: random.Rng, pair: [Str; 2], set: Int) {
  @shorthand += "set {set}\n"
  var score = Map<Text, Int>()
  for team in pair { score[team] = 0 }
  for _ in 0..=rng.below(8) {
    near = pair[rng.below(2)]
    (hits, winner) = made_up_rally(edit rng, pair)
    written = hits.map(hit => "{hit.team}{hit.shirt} {hit.code.name} {square(hit.landing, near)}")
    @shorthand += "near {near}\n"
    @shorthand += "{score.values()[0]}-{score.values()[1]} {written.join(", ")} > {winner}\n"
    @points.push(Point { score, set, hits, winner })
    score.get_or_insert(winner, 0) += 1 + rng.below(2)
  }
}

// Returns the hits and the winner. A missed serve is the only hit, and the other team wins.
fn made_up_rally(edit rng: random.Rng, pair: [Str; 2]) -> (List<Hit>, Text) {
  var hits = List<Hit>(), by = rng.below(2)
  for number in 0..=rng.below(max_hits) {
    to = if number == 0 { 1 - by } else { rng.below(2) }
    landing: Landing = match rng.below(8) {
      0 => :net
      1 => :out
      else => :half(pair[to], rng.below(3), rng.below(3))
    }

    var code = Code.all[if number == 0 { rng.below(2) } else { 2 + rng.below(2 + rng.below(4)) }]

    // A block may follow any touch by either team, but it most often follows an attack.
    if number > 0 and hits[number - 1].code.column == "attack" {
      if rng.below(3) == 0 { code = :bl }
      edit attack = hits[number - 1]
      attack.was_blocked = code is :bl and attack.team != pair[by] and attack.landing is :half(..)
    }

    hits.push(Hit { team: pair[by], shirt: 1 + rng.below(2), code, landing })
    if number == 0 and landing is :net | :out { return (hits, pair[to]) }
    by = to
  }

  (hits, pair[rng.below(2)])
}

fn square(landing: Landing, near: Str) -> Text {
  match landing {
    :half(team, depth, lane) if team == near => "{["a", "b", "c"][lane]}{3 - depth}"
    :half(_, depth, lane) => "{["c", "b", "a"][lane]}{4 + depth}"
    :net => "net"
    :out => "out"
  }
}

// An item of the "Skip to" menu.
pub data Target { is_ours: Bool, column: Text }

pub const targets = [true, false].flat_map(
  is_ours => ["reception", "set", "attack", "block"].map(column => Target { is_ours, column })
)

// A row that the coach opened, and the skip of the table that it was in.
pub data Opened { title: Text, skip: Target? }

// What the coach has asked for.
pub data Coach {
  team: Text = "THA",
  opponent: Text? = none,
  standing: Text = "any score",
  from_points: Int = 0,
  path: List<Opened> = [],
  skip: Target? = none,
  by_player: Bool = false,
  best_first: Bool = false,
  by_zone: Bool = false,
  minimum: Int = 2,
}

// `hits` has the touch that the line is about in each of its points.
pub data Line { title: Text, points: List<Point>, hits: List<Hit>, is_ours: Bool, won: Int }

// The opponent, our points and theirs.
fn Coach.view_of(self, point: Point) -> (Text, Int, Int)? {
  ours = try point.score.get(@team)
  other = try point.score.entry_list().first_where(entry => entry.key != @team)
  (other.key, ours, other.value)
}

pub fn Coach.opponents(self) -> List<Text> { teams.filter(team => team != @team) }

pub fn Coach.scores_reached(self, cup: Cup) -> List<Int> {
  highest = cup.points.filter_map(point => @view_of(point)).map(((_, a, b)) => max(a, b))
  Set.of(highest).keys().sorted()
}

fn Coach.wants(self, point: Point) -> Bool {
  (opponent, ours, theirs) = @view_of(point) else return false
  fits_standing = match @standing {
    "ahead" => ours > theirs
    "level" => ours == theirs
    "behind" => ours < theirs
    "within 2 points" => -2 <= ours - theirs <= 2
    else => true
  }

  @hits_left(point) is not none
    and fits_standing
    and (@opponent else opponent) == opponent
    and max(ours, theirs) >= @from_points
}

// Drops the hits that a skip passes over.
fn Coach.skipped(self, hits: [Hit], skip: Target?) -> List<Hit> {
  var left = copy hits
  target = skip else return left
  while left.first() is some(hit)
      and target != Target { is_ours: hit.team == @team, column: hit.code.column } {
    _ = left.remove(0)
  }

  left
}

// The last hit that's open, or else the serve, and the hits that aren't open yet.
fn Coach.hits_left(self, point: Point) -> (Hit, List<Hit>)? {
  var last = copy point.hits[0], left = copy point.hits
  for opened in @path {
    left = @skipped(left, opened.skip)
    if left.is_empty() { return none }
    last = left.remove(0)
    if opened.title != @name(last, true) and opened.title != @name(last, false) { return none }
  }

  (last, left)
}

fn Coach.open_hit(self, point: Point) -> Hit {
  (@hits_left(point) else panic("it's at this step")).0
}

fn Coach.next_hit(self, point: Point, skip: Target?) -> Hit? {
  @skipped((try @hits_left(point)).1, skip).first()
}

pub fn Coach.skip_menu(self, cup: Cup) -> List<Text> {
  targets.map(target => {
    count = cup.points.count(point => @wants(point) and @next_hit(point, target) is not none)
    "{if target.is_ours { "Our" } else { "Their" }} next {target.column} {count}"
  })
}

fn Coach.name(self, hit: Hit, by_player: Bool) -> Text {
  if by_player { return "{hit.team}{hit.shirt} {hit.code.title}" }
  if hit.team == @team { "Our {hit.code.title}" } else { "Their {hit.code.title}" }
}

// `touch` is the title of the touch whose team the wins belong to.
fn Coach.line(self, title: Str, touch: Str, points: List<Point>, hit_of: fn(Point) -> Hit) -> Line {
  is_ours = ["All", "Our", @team[..]].any(start => touch.starts_with(start))
  won = points.count(point => (point.winner == @team) == is_ours)
  Line { title, points, hits: points.map(point => hit_of(point)), is_ours, won }
}

fn Coach.branch_hit(self, point: Point) -> Hit { @next_hit(point, @skip) else panic("it goes on") }

fn Coach.branches(self, cup: Cup) -> List<Line> {
  cup.points
    .filter(point => @wants(point) and @next_hit(point, @skip) is not none)
    .group_by(point => @name(@branch_hit(point), @by_player))
    .map((title, points) => @line(title, title, points, point => @branch_hit(point)))
}

// How many of its team's ranked choices did better, and how many did worse.
fn Coach.rivals(self, line: Line, branches: [Line]) -> (Int, Int) {
  shares = branches
    .filter(other => other.is_ours == line.is_ours and other.points.size >= @minimum)
    .map(share)
  (shares.count(other => other > share(line)), shares.count(other => other < share(line)))
}

fn share(line: Line) -> F64 { F64(100 * line.won) / F64(line.points.size) }

fn Coach.rank(self, line: Line, branches: [Line]) -> Text {
  if line.points.size < @minimum { return "too few" }
  (better, worse) = @rivals(line, branches)
  if better == 0 {
    return if worse == 0 { "-" } else { "1 best" }
  }

  if worse == 0 { "{better + 1} worst" } else { "{better + 1}" }
}

fn Coach.counts(self, line: Line) -> Text {
  counts = "{line.title} {line.points.size} {line.won}"
  if line.points.size < @minimum { counts } else { "{counts} {share(line).round()}%" }
}

pub fn Coach.has_ended_line(self) -> Bool { not @path.is_empty() or @skip is not none }

// Each line of the table, with its text.
pub fn Coach.table(self, cup: Cup) -> List<(Line, Text)> {
  here = cup.points.filter(point => @wants(point))
  last = @path.last()?.title else "All our rallies"
  var top: List<Line> = [@line(last, last, here, point => @open_hit(point))]
  if @has_ended_line() {
    title = if @skip is none { "Ended here" } else { "Ended without one" }
    ended = here.filter(point => @next_hit(point, @skip) is none)
    top.push(@line(title, last, ended, point => @open_hit(point)))
  }

  branches = @branches(cup)
  var sorted = branches.sorted_by(line => -line.points.size)
  if @best_first {
    sorted.sort_by(line => if line.points.size < @minimum { 1.0 } else { -share(line) })
  }

  sorted.sort_by(line => not line.is_ours)
  top.map(line => (line, @counts(line)))
    + sorted.map(line => (line, "{@counts(line)} {@rank(line, branches)}"))
}

data Cell { name: Text, balls: Int = 0, won: Int = 0 }

fn Cell.share(self) -> F64 { F64(100 * @won) / F64(@balls) }

const zone_names = [
  "their back", "their middle", "their front", "our front", "our middle", "our back",
].flat_map(row => ["left", "center", "right"].map(lane => "{row} {lane}"))

// The court's 18 zones as they're read, from their back left, and then net, out and blocked.
fn Coach.cells(self, line: Line) -> List<Cell> {
  var cells = (zone_names + ["net", "out", "blocked"]).map(name => Cell { name })
  for at, hit in line.hits {
    cell = match hit.landing {
      :half(..) if hit.was_blocked => 20
      :half(team, depth, lane) if team == @team => 9 + 3 * depth + lane
      :half(_, depth, lane) => 8 - 3 * depth - lane
      :net => 18
      :out => 19
    }

    cells[cell].balls += 1
    if (line.points[at].winner == @team) == line.is_ours { cells[cell].won += 1 }
  }

  cells
}

// What's written in each row of zones, and then under the court.
pub fn Coach.court(self, line: Line) -> List<Text> {
  cells = @cells(line)
  zones = cells[..18].map(cell => @zone_text(cell))
  var written = List.filled_by(6, row => zones[3 * row..3 * row + 3].join(" "))
  written.push("net {cells[18].balls} out {cells[19].balls}")
  if cells[20].balls > 0 { written.push("blocked {cells[20].balls}") }
  written
}

fn Coach.zone_text(self, cell: Cell) -> Text {
  if cell.balls == 0 { return "·" }
  if not @by_zone { return "{cell.balls}" }
  if cell.balls < @minimum { "{cell.won}/{cell.balls}" } else { "{cell.share().round()}%" }
}

pub fn Coach.zone_lines(self, line: Line) -> List<Text> {
  if not @by_zone { return [] }
  zones = @cells(line)[..18].filter(cell => cell.balls >= @minimum).sorted_by(cell => -cell.balls)
  if ["All our rallies", "Ended here", "Ended without one"].has(line.title)
      or zones.all(cell => cell.share() == zones[0].share()) {
    return ["No best or worst zone."]
  }

  best = zones.sorted_by(cell => -cell.share())[0]
  worst = zones.sorted_by(cell => cell.share())[0]
  [
    "Best zone: {best.name}, {best.won} of {best.balls}.",
    "Worst zone: {worst.name}, {worst.won} of {worst.balls}.",
  ]
}

pub fn Coach.rally_list(self, line: Line) -> List<Text> {
  line.points.map(point => {
    (opponent, ours, theirs) = @view_of(point) else panic("a line only has our points")
    last = @name(point.hits[point.hits.size - 1], true)
    winner = if point.winner == @team { "ours" } else { "theirs" }
    "{opponent} Cup {point.set} {ours}-{theirs} {last} {winner}"
  })
}
