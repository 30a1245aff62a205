// A small court, shaded by where the ball landed. The chosen team's half is always at the bottom.
import extra/term_ui as ui
import extra/tui { Frame, Style }
import ./court { Depth, Lane, Side, Zone }
import ./ranking { Minimum, Tally }
import ./rows { CourtCounts }

const cell_width = 7
const inner_width = 3 * cell_width

// The title, two back lines and the net.
const rows_around_cells = 4

const their_rows: [Depth; 3] = [:back, :middle, :front]
const our_rows: [Depth; 3] = [:front, :middle, :back]

// The shades are characters, so that they show without color too.
const shades: [Str; 5] = [" ", "░", "▒", "▓", "█"]

// What a court's shades and the counts under it go by, whatever is written in its zones.
data Balls { by_zone: Map<Zone, Size>, blocked: Size = 0 }

fn Balls.of(counts: CourtCounts) -> Balls {
  by_zone = Map.of_pairs(counts.landings.map((zone, tally) => (zone, tally.seen)))
  Balls { by_zone, blocked: counts.blocked }
}

fn Balls.in_zone(self, zone: Zone) -> Size { @by_zone.get(zone) else 0 }

pub fn show_one_ball(title: Str, zone: Zone) {
  show(title, Balls { by_zone: Map.of_pairs([(zone, Size(1))]) }, (_, _) => ["1"])
}

pub fn show_balls(title: Str, counts: CourtCounts) {
  balls = Balls.of(counts)
  show(title, balls, (zone, _) => ["{balls.in_zone(zone)}"])
}

pub fn show_zone_wins(title: Str, counts: CourtCounts, minimum: Minimum) {
  show(title, Balls.of(counts), (zone, cell_height) => {
    tally = counts.landings.get(zone) else panic("only a zone that has balls is written in")
    wins_lines(tally, minimum, cell_height)
  })
}

// `lines_in` gives what's written in a zone that has balls, for a cell of this many lines.
fn show(title: Str, balls: Balls, lines_in: fn(Zone, Int) -> List<Text>) {
  ui.canvas(
    width: :fixed(inner_width + 2),
    (edit frame) => draw(edit frame, title, balls, lines_in),
  )
}

fn draw(edit frame: Frame, title: Str, balls: Balls, lines_in: fn(Zone, Int) -> List<Text>) {
  footer = counted_apart(balls)
  cell_height = if frame.rows >= rows_around_cells + footer.size + 12 { 2 } else { 1 }
  net_row = 2 + 3 * cell_height
  bottom_row = net_row + 1 + 3 * cell_height

  frame.put(0, 0, centered(title, inner_width + 2, " "), Style { bold: true })
  frame.put(0, 1, "┌{centered(" their end ", inner_width, "─")}┐", Style {})
  draw_half(edit frame, 2, cell_height, :theirs, balls, lines_in)
  frame.put(0, net_row, "╞{"═".repeat(inner_width)}╡", Style {})
  draw_half(edit frame, net_row + 1, cell_height, :ours, balls, lines_in)
  frame.put(0, bottom_row, "└{centered(" our end ", inner_width, "─")}┘", Style {})

  for at, line in footer {
    frame.put(0, bottom_row + 1 + at, centered(line, inner_width + 2, " "), Style {})
  }
}

// The lines under the court, which is too narrow to have all three counts on one.
fn counted_apart(balls: Balls) -> List<Text> {
  misses = "net {balls.in_zone(:net)}   out {balls.in_zone(:out)}"
  if balls.blocked == 0 { [misses] } else { [misses, "blocked {balls.blocked}"] }
}

fn draw_half(
  edit frame: Frame,
  top: Int,
  cell_height: Int,
  half: Side,
  balls: Balls,
  lines_in: fn(Zone, Int) -> List<Text>,
) {
  most = busiest(balls)
  for depth_at, depth in if half is :ours { our_rows } else { their_rows } {
    for line in 0..cell_height {
      row = top + depth_at * cell_height + line
      frame.put(0, row, "│{" ".repeat(inner_width)}│", Style {})
      for lane_at, lane in Lane.all {
        zone = Zone.inside(half, depth, lane)
        count = balls.in_zone(zone)
        left = 1 + lane_at * cell_width
        frame.put(left, row, shade(count, most).repeat(cell_width), Style { color: :yellow })
        written: List<Text> = if count == 0 { ["·"] } else { lines_in(zone, cell_height) }
        if written.get(line) is some(text) {
          style = Style { bold: count > 0, dim: count == 0 }
          frame.put(left + (cell_width - text.char_count()) / 2, row, text, style)
        }
      }
    }
  }
}

fn wins_lines(tally: Tally, minimum: Minimum, cell_height: Int) -> List<Text> {
  if tally.percent(minimum) is some(percent) { return ["{percent}%"] }

  // Like any rare choice, the zone only has its counts. They mustn't run into the next zone's.
  counts = "{tally.won}/{tally.seen}"
  if counts.size < cell_width { return [counts] }
  if cell_height > 1 { ["{tally.won}/", "{tally.seen}"] } else { ["{tally.seen}"] }
}

// The most balls that landed in any one zone inside the lines.
fn busiest(balls: Balls) -> Size {
  balls.by_zone.filter_map((zone, count) => if zone is :inside(..) { count } else { none }).max()
    else 0
}

// This rounds up, so a zone is only blank if nothing landed there.
fn shade(count: Size, most: Size) -> Str {
  if count == 0 { shades[0] } else { shades[(count * (shades.size - 1)).ceil_div(most)] }
}

fn centered(text: Str, width: Size, fill: Str) -> Text {
  room = max(width - tui.display_width(text), 0)
  "{fill.repeat(room / 2)}{text}{fill.repeat(room - room / 2)}"
}
