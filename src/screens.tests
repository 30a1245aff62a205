// Runs the interface with no terminal, and reads back what it draws.
import extra/term_ui as ui
import extra/tui
import ./app { App }
import ./explorer { Query }
import ./fixtures
import ./view

pub data Program { app: App, session: ui.Session }

// `size` is the columns and the rows.
pub fn Program.new(
  shorthand: Str,
  size: (Int, Int) = (80, 24),
  query: Query = Query {},
  team: Str = "THA",
) -> Program {
  Program { app: App.new(fixtures.read(shorthand), team, query), session: ui.Session.new(size) }
}

pub fn Program.draw(edit self) -> Screen {
  frame = @session.render((edit provider) => with ui.View = edit provider { view.show(edit @app) })
  Screen { frame }
}

pub fn Program.press(edit self, keys: Str) -> Screen {
  @session.send_keys(keys)
  @draw()
}

pub fn screen_after(shorthand: Str, keys: [Str], width: Size = 80) -> Screen {
  var program = Program.new(shorthand, (width, 24))
  program.press(keys.join(""))
}

pub data Screen { frame: tui.Frame }

// Here and below, each run of spaces in a line is read as one.
pub fn Screen.text(self) -> Text { @frame.text().lines().map(single_spaced).join("\n") }

// The text with its styles, for telling whether two screens are exactly alike.
pub fn Screen.runs(self) -> List<List<tui.Run>> { @frame.runs() }

pub fn Screen.selection(self) -> Text { ui.highlighted_text(@frame) }

pub fn Screen.style_of(self, text: Str) -> tui.Style {
  @runs().flat_map(line => line).first_where(run => run.text.contains(text))?.style
    else panic("the screen should have that text")
}

// The panel's table, from under its header to its first empty line.
pub fn Screen.table(self) -> List<Text> {
  lines = @panel_lines()
  lines[1..(lines.find("") else panic("the table should fit"))]
}

// The lines under the table that are about the best and the worst zone.
pub fn Screen.zone_lines(self) -> List<Text> {
  @panel_lines().filter(line => line.contains(" zone"))
}

fn Screen.panel_lines(self) -> List<Text> {
  @frame.text()
    .lines()
    .filter(line => line.starts_with("│"))
    .map(line => single_spaced(line.split_text("│").list()[1]))
}

// The items of the menu that's open, on a screen of 80 columns.
pub fn Screen.menu(self) -> List<Text> {
  lines = @columns(21, 59).map(line => single_spaced(line))
  header = lines.find("Rallies") else panic("a menu should be open")
  key_help = lines.find("enter pick left back") else panic("a menu ends with its keys")
  lines[header + 1..key_help]
}

const empty_half: List<Text> = ["· · ·", "· · ·", "· · ·"]

// What's written on a court. Each half has its three rows of zones, from the top down.
pub data Court {
  title: Text,
  theirs: List<Text> = empty_half,
  ours: List<Text> = empty_half,
  footer: List<Text> = ["net 0 out 0"],
}

// The court beside the panel, on a screen of 80 columns.
pub fn Screen.court(self) -> Court {
  panel_edge = @columns(0, 1)
  top = panel_edge.find("╭") else panic("there should be a panel")
  bottom = panel_edge.find("╰") else panic("there should be a panel")
  var drawn = @columns(57, 80)[top..=bottom].join("\n")
  for mark in ["░", "▒", "▓", "█", "│"] { drawn = drawn.replace(mark, " ") }

  // The back lines and the net are at 1, 5 and 9.
  lines = drawn.lines().map(single_spaced).filter(line => not line.is_empty())
  Court { title: lines[0], theirs: lines[2..5], ours: lines[6..9], footer: lines[10..] }
}

// This part of each line. It takes every character to be one column wide.
fn Screen.columns(self, from: Size, end: Size) -> List<Text> {
  @frame.text()
    .lines()
    .map(line => line.pad_end(end).char_list()[from..end].map(c => "{c}").join(""))
}

fn single_spaced(line: Str) -> Text { line.words().list().join(" ") }
