// The screen for one step: a table of what came next, and its keys.
import extra/term_ui as ui
import extra/tui { Style }
import ./app { App }
import ./court_view
import ./explorer { Explorer, Query }
import ./keys { is_back_pressed, is_open_pressed }
import ./menu_view
import ./ranking { Rank, Tally }
import ./rows { CourtCounts, Row }
import ./zone_wins { ZoneWins }

const columns = [
  ui.TableColumn { title: "Touch" },
  ui.TableColumn { title: "Rallies", width: :fixed(7), align: :right },
  ui.TableColumn { title: "Won", width: :fixed(6), align: :right },
  ui.TableColumn { title: "Rate", width: :fixed(4), align: :right },
  ui.TableColumn { title: "Rank", width: :fixed(8) },
]

// On a narrower screen, the court would leave no room for the touches' names.
const width_for_court = 80

pub fn show(edit app: App) {
  ui.with_size((width, _) => ui.row(height: :fill, gap: 1, () => {
    if width >= width_for_court { table_and_court(edit app) } else { table_alone(edit app) }
  }))

  shortcuts(edit app)
}

// The key help lists these in order, and this order lets its lines break between keys.
fn shortcuts(edit app: App) {
  if is_open_pressed() { app.open_selected() }
  if is_back_pressed() { app.explorer.go_back() }
  if ui.is_pressed(:char('r'), help: "rallies") { app.list_rallies() }
  if ui.is_pressed(:char('b'), help: "best first") { app.explorer.toggle_order() }
  if ui.is_pressed(:char('p'), help: "by player") { app.explorer.toggle_split() }
  if ui.is_pressed(:char('+')) or ui.is_pressed(:char('=')) { app.explorer.change_minimum(1) }
  if ui.is_pressed(:char('-')) { app.explorer.change_minimum(-1) }
  menu_view.shortcuts(edit app)
  if ui.is_pressed(:char('w'), help: "wins") {
    (first_shown, _) = ui.visible_items("rows")
    if app.toggle_zone_wins(first_shown) is some(row) { ui.scroll_to("rows", row) }
  }
}

fn table_and_court(edit app: App) {
  // Counting goes through all of the row's rallies, so the lines and the court share one count. If
  // the table moves the selection, the view runs again before anything is painted.
  counts = app.explorer.selected_row().court_counts()
  ui.panel(table_title(app.explorer.query), width: :fill, height: :fill, () => {
    branch_table(edit app.explorer)
    if app.shows_zone_wins { zone_wins_lines(app.explorer, counts) }
    column_notes(app.explorer)
  })

  court(app, counts)
}

fn table_alone(edit app: App) {
  ui.panel(table_title(app.explorer.query), width: :fill, height: :fill, () => {
    branch_table(edit app.explorer)
    if app.shows_zone_wins {
      zone_wins_lines(app.explorer, app.explorer.selected_row().court_counts())
    }

    column_notes(app.explorer)
    note("The court needs {width_for_court} columns.")
  })
}

fn table_title(query: Query) -> Text {
  heading = query.skip?.title() else "What came next"
  "{heading}, {query.order.title}"
}

fn court(app: App, counts: CourtCounts) {
  title = court_title(app.explorer.selected_row(), app.explorer.query)
  if app.shows_zone_wins {
    court_view.show_zone_wins(title, counts, app.explorer.query.minimum)
  } else {
    court_view.show_balls(title, counts)
  }
}

fn column_notes(explorer: Explorer) {
  note(whose_wins(explorer.selected_row().tally))
  minimum = explorer.query.minimum.with_noun("rally", "rallies")
  note("Too few: under {minimum}. + and - change that.")
}

fn note(text: Str) { ui.label(text, style: ui.theme().muted) }

// These always take two rows, so that the table keeps its height as the selection moves.
fn zone_wins_lines(explorer: Explorer, counts: CourtCounts) {
  row = explorer.selected_row()
  if zone_wins.best_and_worst(row, counts.landings, explorer.query.minimum) is some(named) {
    ui.label("Best zone: {zone_wins_text(named.best)}.")
    ui.label("Worst zone: {zone_wins_text(named.worst)}.")
  } else {
    ui.label("")
    ui.label("No best or worst zone.")
  }
}

fn zone_wins_text(named: ZoneWins) -> Text {
  "{named.zone.title()}, {named.tally.won} of {named.tally.seen}"
}

fn branch_table(edit explorer: Explorer) {
  selected = ui.table_list("rows", columns, explorer.rows.size, explorer.selected, (at, column) => {
    row = explorer.rows[at]
    ui.label(
      cell_text(row, column, explorer.query),
      style: row_style(row),
      align: columns[column].align,
    )
  })

  explorer.select(selected)
}

fn cell_text(row: Row, column: Size, query: Query) -> Text {
  match column {
    // The parts are indented under the step that they add up to.
    0 => if row.subject is :whole_step { row_title(row, query) } else { " {row_title(row, query)}" }
    1 => "{row.tally.seen}"
    2 => "{row.tally.won}"
    3 => if row.tally.percent(query.minimum) is some(percent) { "{percent}%" } else { "" }
    else => if row.rank is some(rank) { rank_text(rank) } else { "" }
  }
}

pub fn row_title(row: Row, query: Query) -> Text {
  match row.subject {
    :whole_step => if query.path.last() is some(choice) {
      choice.title()
    } else {
      "All our rallies"
    }
    :ended => if query.skip is none { "Ended here" } else { "Ended without one" }
    :branch(choice) => choice.title()
  }
}

// The rallies that ended at a step have no next touch, so their court shows the step's own. After
// a skip, that needn't be their last.
fn court_title(row: Row, query: Query) -> Text {
  if row.subject is :ended and query.skip is none { return "The last touch" }
  row.path.last()?.title() else "Both teams' serves"
}

// The Won column changes teams from row to row.
fn whose_wins(tally: Tally) -> Text {
  lost = tally.seen - tally.won
  match tally.side {
    :ours => "Won is ours here: we won {tally.won}, they won {lost}."
    :theirs => "Won is theirs here: they won {tally.won}, we won {lost}."
  }
}

fn rank_text(rank: Rank) -> Text {
  match rank {
    :too_rare => "too few"
    :unrivaled => "-"
    :best => "1 best"
    :middle(place) => "{place}"
    :worst(place) => "{place} worst"
  }
}

fn row_style(row: Row) -> Style {
  match row.rank {
    none => Style { bold: row.subject is :whole_step }
    some(:too_rare) => Style { dim: true }
    some(:best) => Style { color: :green }
    some(:worst(_)) => Style { color: :red }
    some(:unrivaled) | some(:middle(_)) => Style {}
  }
}
