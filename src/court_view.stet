// A small court, shaded by where the ball landed. The chosen team's half is always at the bottom.
import extra/term_ui as ui
import extra/tui { Frame, Style }
import ./court { Depth, Lane, Side, Zone }
import ./ranking { Minimum, Tally }
import ./rows { CourtCounts }

const cell_width = 7
const inner_width = 3 * cell_width

// The title, two back lines and the net.
const rows_around_cells = 4

const their_rows: [Depth; 3] = [:back, :middle, :front]
const our_rows: [Depth; 3] = [:front, :middle, :back]

// The shades are characters, so that they show without color too.
const shades: [Str; 5] = [" ", "░", "▒", "▓", "█"]

// What's written in the zones. Their shades go by the number of balls either way.
pub type Figures = balls | wins(Minimum)

pub fn show(title: Str, counts: CourtCounts, figures: Figures) {
  ui.canvas(
    width: :fixed(inner_width + 2),
    (edit frame) => draw(edit frame, title, counts, figures),
  )
}

fn draw(edit frame: Frame, title: Str, counts: CourtCounts, figures: Figures) {
  footer = counted_apart(counts)
  cell_height = if frame.rows >= rows_around_cells + footer.size + 12 { 2 } else { 1 }
  net_row = 2 + 3 * cell_height
  bottom_row = net_row + 1 + 3 * cell_height

  frame.put(0, 0, centered(title, inner_width + 2, " "), Style { bold: true })
  frame.put(0, 1, "┌{centered(" their end ", inner_width, "─")}┐", Style {})
  draw_half(edit frame, 2, cell_height, :theirs, counts.landings, figures)
  frame.put(0, net_row, "╞{"═".repeat(inner_width)}╡", Style {})
  draw_half(edit frame, net_row + 1, cell_height, :ours, counts.landings, figures)
  frame.put(0, bottom_row, "└{centered(" our end ", inner_width, "─")}┘", Style {})

  for at, line in footer {
    frame.put(0, bottom_row + 1 + at, centered(line, inner_width + 2, " "), Style {})
  }
}

// The lines under the court, which is too narrow to have all three counts on one.
fn counted_apart(counts: CourtCounts) -> List<Text> {
  CourtCounts { landings, blocked } = counts
  misses = "net {landings.get(:net)?.seen else 0}   out {landings.get(:out)?.seen else 0}"
  if blocked == 0 { [misses] } else { [misses, "blocked {blocked}"] }
}

fn draw_half(
  edit frame: Frame,
  top: Int,
  cell_height: Int,
  half: Side,
  landings: Map<Zone, Tally>,
  figures: Figures,
) {
  most = busiest(landings)
  for depth_at, depth in if half is :ours { our_rows } else { their_rows } {
    for line in 0..cell_height {
      row = top + depth_at * cell_height + line
      frame.put(0, row, "│{" ".repeat(inner_width)}│", Style {})
      for lane_at, lane in Lane.all {
        tally = landings.get(:inside(half, depth, lane))
        count = tally?.seen else 0
        left = 1 + lane_at * cell_width
        frame.put(left, row, shade(count, most).repeat(cell_width), Style { color: :yellow })
        if cell_lines(tally, figures, cell_height).get(line) is some(text) {
          style = Style { bold: count > 0, dim: count == 0 }
          frame.put(left + (cell_width - text.char_count()) / 2, row, text, style)
        }
      }
    }
  }
}

fn cell_lines(landed: Tally?, figures: Figures, cell_height: Int) -> List<Text> {
  tally = landed else return ["·"]
  :wins(minimum) = figures else return ["{tally.seen}"]
  if tally.percent(minimum) is some(percent) { return ["{percent}%"] }

  // Like any rare choice, the zone only has its counts. They mustn't run into the next zone's.
  counts = "{tally.won}/{tally.seen}"
  if counts.size < cell_width { return [counts] }
  if cell_height > 1 { ["{tally.won}/", "{tally.seen}"] } else { ["{tally.seen}"] }
}

// The most balls that landed in any one zone inside the lines.
fn busiest(landings: Map<Zone, Tally>) -> Size {
  landings.filter_map((zone, tally) => if zone is :inside(..) { tally.seen } else { none }).max()
    else 0
}

// This rounds up, so a zone is only blank if nothing landed there.
fn shade(count: Size, most: Size) -> Str {
  if count == 0 { shades[0] } else { shades[(count * (shades.size - 1)).ceil_div(most)] }
}

fn centered(text: Str, width: Size, fill: Str) -> Text {
  room = max(width - tui.display_width(text), 0)
  "{fill.repeat(room / 2)}{text}{fill.repeat(room - room / 2)}"
}
