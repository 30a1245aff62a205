// A Session runs the view with no terminal.
import ./fixtures { NameSize }

const up = "\x1b[A"
const down = "\x1b[B"
const left = "\x1b[D"
const home = "\x1b[H"
const enter = "\r"

fn render(edit session: ui.Session, edit app: App) -> tui.Frame {
  session.render((edit provider) => with ui.View = edit provider { show(edit app) })
}

fn frame_after(keys: [Str], shorthand: Str = fixtures.two_matches, width: Size = 80) -> tui.Frame {
  var app = App.new(fixtures.read(shorthand), "THA"), session = ui.Session.new((width, 24))
  session.send_keys(keys.join(""))
  render(edit session, edit app)
}

// The text on the screen after these keys, with one space for each run of spaces in a line.
fn screen_after(keys: [Str], shorthand: Str = fixtures.two_matches, width: Size = 80) -> Text {
  frame_after(keys, shorthand, width)
    .text()
    .lines()
    .map(line => line.words().list().join(" "))
    .join("\n")
}

// The rows of the first panel's table, from below its header to its first empty line.
fn table_after(keys: [Str], shorthand: Str = fixtures.two_matches, width: Size = 80) -> List<Text> {
  var rows = List<Text>()
  for line in screen_after(keys, shorthand, width).lines()[4..] {
    row = line.split_text("│").list()[1].trim()
    if row.is_empty() { break }
    rows.push(row)
  }

  rows
}

test "a long trail keeps its latest touches" {
  path = [Choice { side: :ours, kind: :drop_serve }, Choice { side: :theirs, kind: :tap }]
  expect trail(path, 34) == "Start › Our drop serve › Their tap"
  expect trail(path, 33) == "… › Their tap"
}

test "long names don't push a filter off the screen" {
  shorthand = fixtures.two_matches
    .replace("Thailand", "Lao People's Democratic Republic")
    .replace("Korea", "Islamic Republic of Iran")
  keys = ["o", down, down, enter, "s", down, enter, "l", down, down, enter]
  expect screen_after(keys, shorthand).contains("· ahead · from 8 points\n")
}

test "the teams, the filters, the score and the winner show, whatever their length" (
  our_size: NameSize,
  their_size: NameSize,
  points: u8,
) {
  (our_letter, their_letter) = each(("x", "y"), ("韓", "泰"))
  (us, them) = (our_letter.repeat(our_size), their_letter.repeat(their_size))
  score = "{Int(points) + 2}-{points}"
  shorthand =
    "team THA {us}\nteam MAS {them}\nmatch THA MAS\nset 1\nnear THA\n" + "{score} THA1 sl net > MAS"
  filters = ["o", down, enter, "s", down.repeat(4), enter, "l", down, enter].join("")
  expect screen_after([filters, "r"], shorthand).contains(" 1 {score} THA1 instep serve theirs")

  // A team may go by its name or its code.
  screen = screen_after([filters, "r", enter], shorthand).replace("THA ", "{us} ")
  named = screen.replace("MAS", them)
  expect named.starts_with(
    "{us} against {them} · within 2 points · from {Int(points) + 2} points\n"
  )
  expect named.contains("╭ {them}, set 1, at {score}: their point")
}

test "the step's screen lists all of its keys" {
  expect screen_after([])
    .contains(each("n skip", "r rallies", "p by player", "s score", "l late points", "q quit"))
}

test "no key is parted from its help at the end of a line" {
  expect screen_after([], width: each(60, 80))
    .contains(each("t team", "o opponent", "n skip", "w wins", "q quit"))
}

test "whatever is pressed, the rows add up and the screen can be drawn" (
  choices: List<u8>,
  columns: u8,
  rows: u8,
) {
  // A long run may spend thousands of keys in a menu.
  set_time_limit(5m)
  var app = App.new(fixtures.read(fixtures.two_matches), "THA")
  var session = ui.Session.new((Int(columns % 100), Int(rows % 30)))
  _ = render(edit session, edit app)
  for choice in choices {
    events = session.active_events()
    session.send_event(events[choice % events.size])
    _ = render(edit session, edit app)

    shown = app.explorer.rows
    parts = shown[1..].flat_map(row => fixtures.line_numbers(row.plays))
    expect parts.sorted() == fixtures.line_numbers(shown[0].plays)
  }
}

fn row_at(at: Int) -> Text { home + down.repeat(at) }

fn open_row(at: Int) -> Text { row_at(at) + enter }

// The items are our reception, set, attack and block, and then theirs.
fn skip_to(item: Int) -> Text { "n" + open_row(item) }

// The usual minimum comes down to one rally.
const rank_all = "-".repeat(9)

const zone_wins = rank_all + "w"

fn sample_screen(keys: [Str]) -> Text { screen_after(keys, fixtures.sample) }

// What's written in each of the court's six rows, from their back row.
fn zones_after(keys: [Str]) -> List<Text> {
  var screen = sample_screen(keys)
  for shade in ["░", "▒", "▓", "█"] { screen = screen.replace(shade, " ") }
  screen.lines()
    .filter_map(line => line.split_text("│").get(3).map(row => row.words().list().join(" ")))
    .filter(row => not row.is_empty())
}

const empty_half: List<Text> = ["· · ·", "· · ·", "· · ·"]

test "w shows how often each zone won, over the same shades, and w again shows the balls" {
  serve = zone_wins + down
  expect zones_after([serve]) == ["66% 78% 50%", "50% 100% 40%", "· · ·"] + empty_half
  expect sample_screen([serve]).contains(each("│██66%██▒▒78%▒▒▒▒50%▒▒│", "net 8 out 2"))
  expect table_after([serve], fixtures.sample) == table_after([rank_all], fixtures.sample)

  expect zones_after([serve, "w"]) == ["29 9 12", "8 3 5", "· · ·"] + empty_half
  expect ui.highlighted_text(frame_after([serve, "w"], fixtures.sample))
    .contains("Our instep serve")
}

test "a zone's wins are the same team's as the row's Won" {
  expect zones_after([zone_wins, row_at(5)])[5] == "75% 88% 79%"
  expect zones_after([zone_wins, row_at(4)])[1] == "100% · ·"

  both_serves = zones_after([zone_wins])
  expect both_serves[0].starts_with("63% ") and both_serves[5].ends_with(" 29%")
}

test "a zone under the minimum shows its counts, with no rate" {
  expect zones_after(["w", down])[..2] == ["66% 7/9 50%", "4/8 3/3 2/5"]
  expect zones_after(["w", down, "-"])[..2] == ["66% 78% 50%", "4/8 3/3 2/5"]
}

test "an opened rally is the same with wins by zone" {
  (rally, width) = (down + "r" + enter, each(60, 80))
  expect frame_after([zone_wins, rally], fixtures.sample, width).runs()
    == frame_after([rank_all, rally], fixtures.sample, width).runs()
}

test "w does nothing in a menu, a list of rallies or an opened rally" {
  keys = each("tw{left}", "rw{left}", "r{enter}w{left}{left}")
  expect sample_screen([keys]) == sample_screen([])
}

// The lines in the panel that are about the best and the worst zone.
fn advice_after(keys: [Str], width: Size = 80) -> List<Text> {
  screen_after(keys, fixtures.sample, width)
    .split_text("│")
    .map(cell => "{cell.trim()}")
    .filter(cell => cell.contains(" zone"))
}

const no_advice: List<Text> = ["No best or worst zone."]

test "two lines name the best and the worst zone, with a court or without, until w again" {
  width = each(60, 80)
  expect advice_after([zone_wins, down], width)
    == ["Best zone: their middle center, 3 of 3.", "Worst zone: their middle right, 2 of 5."]
  expect screen_after([zone_wins, down], fixtures.sample, width).contains("their end")
    == (width == 80)
  expect advice_after([zone_wins, down, "w"], width).is_empty()
}

test "their best zone is the one where they won most" {
  expect advice_after([zone_wins, row_at(5)])
    == ["Best zone: our back center, 7 of 8.", "Worst zone: our middle center, 0 of 3."]
}

test "a tie goes to the zone with more balls, and then to the first on the court" {
  expect advice_after([zone_wins, row_at(2)])
    == ["Best zone: their back right, 1 of 1.", "Worst zone: their middle right, 0 of 3."]
}

// This is README.md's picture of wins by zone.
test "a zone under the minimum is never named, even if it always won" {
  expect advice_after(["w", down])
    == ["Best zone: their back left, 19 of 29.", "Worst zone: their back right, 6 of 12."]
}

test "a row with one zone has no best or worst, and nor has one that isn't a choice" {
  keys = each(
    row_at(4),
    "",
    skip_to(2),
    open_row(1) + down,
    skip_to(2) + down,
    open_row(1) + skip_to(2) + down,
  )
  expect advice_after([zone_wins, keys]) == no_advice
}

test "after a skip, zones that all lost have no best or worst" {
  free_ball = zone_wins + skip_to(2) + row_at(5)
  expect sample_screen([free_ball]).contains("╮ Our free ball\n")
  expect zones_after([free_ball]).join(" ").words().filter(cell => cell != "·")
    == ["0%", "0%", "0%", "0%"]
  expect advice_after([free_ball]) == no_advice
}

test "the net is never the worst zone, and a branch opens with the same court and lines" {
  spike = zone_wins + skip_to(2) + row_at(2)
  expect advice_after([spike, each("", enter)])
    == ["Best zone: their front left, 7 of 7.", "Worst zone: their back left, 5 of 7."]
  expect zones_after([spike, enter]) == zones_after([spike])
  expect sample_screen([spike, enter]).contains("net 5 out 1")
}

test "wins by zone follow the filter, and stay on from the other team's side" {
  against_malaysia = zone_wins + "o" + open_row(1) + row_at(1)
  expect advice_after([against_malaysia])
    == ["Best zone: their back center, 4 of 4.", "Worst zone: their middle right, 0 of 2."]

  turned = against_malaysia + "t" + open_row(1) + "o" + open_row(1)
  serve = table_after([turned], fixtures.sample)
      .find_where(row => row.starts_with("Their instep serve"))
    else panic("Thailand served that way")
  expect advice_after([turned, row_at(serve)])
    == ["Best zone: our back center, 4 of 4.", "Worst zone: our middle left, 0 of 2."]
}

test "w twice leaves a long table scrolled as it was, and w once keeps the selection in view" {
  var app = App.new(fixtures.read(fixtures.sample), "THA")
  var session = ui.Session.new((each(60, 80), each(16, 24)))
  session.send_keys(each("p", "pw"))
  for key in List.filled(30, down) + List.filled(30, up) {
    session.send_keys(key)
    before = render(edit session, edit app)
    session.send_keys("w")
    expect ui.highlighted_text(render(edit session, edit app)) == ui.highlighted_text(before)
    session.send_keys("w")
    expect render(edit session, edit app).runs() == before.runs()
  }
}

test "w keeps the selection in view after the wheel has turned or the screen has shrunk" {
  var app = App.new(fixtures.read(fixtures.sample), "THA"), session = ui.Session.new((80, 24))
  session.send_keys("p{row_at(12)}w")
  _ = render(edit session, edit app)

  wheel_down = "\x1b[<65;10;8M"
  (turns, height) = each((5, 24), (0, 16))
  session.resize((80, height))
  session.send_keys(wheel_down.repeat(turns))
  before = ui.highlighted_text(render(edit session, edit app))
  expect (app.explorer.selected > 12) == (turns > 0) and before.contains(" serve")
  session.send_keys("w")
  expect ui.highlighted_text(render(edit session, edit app)) == before
}

type Presses = List<u8> where it.size <= 100

test "whatever is pressed, only w switches wins by zone, and w twice changes nothing" (
  choices: Presses,
  columns: u8,
  rows: u8,
) {
  set_time_limit(120s)
  var app = App.new(fixtures.read(fixtures.attacks), "THA")
  var session = ui.Session.new((Int(columns % 100), Int(rows % 30)))
  session.send_keys(each(rank_all, zone_wins))
  _ = render(edit session, edit app)
  for choice in choices {
    events = session.active_events()
    (event, was_on) = (events[choice % events.size], app.shows_zone_wins)
    session.send_event(event)
    before = render(edit session, edit app)
    expect app.shows_zone_wins == was_on or event is :key(:char('w'), :plain)
    session.send_keys("ww")
    expect render(edit session, edit app).runs() == before.runs()
  }
}
