// The original rallies behind a row: a list of them, and one of them touch by touch. Each function
// draws its screen, and returns the screen to show next.
import extra/term_ui as ui
import extra/tui
import ./app { App, Screen }
import ./court_view
import ./keys { is_back_pressed, is_open_pressed }
import ./play { Play, Shot }
import ./step_view

const rally_columns = [
  ui.TableColumn { title: "Opponent" },
  ui.TableColumn { title: "Match" },
  ui.TableColumn { title: "Set", width: :fixed(3) },
  ui.TableColumn { title: "Score", width: :fit },
  ui.TableColumn { title: "Last touch", width: :fixed(22) },
  ui.TableColumn { title: "Point", width: :fixed(6) },
]

const touch_columns = [
  ui.TableColumn { title: "#", width: :fixed(3) },
  ui.TableColumn { title: "Touch" },
  ui.TableColumn { title: "Ball went to", width: :fixed(20) },
]

// So that a very long rally's line leaves room for its touches.
const max_quoted_rows = 5

// A panel's title has a corner and a space on each side.
const title_margins = 4

pub fn list(app: App, was_selected: Size) -> Screen {
  row = app.explorer.selected_row()
  title =
    "{step_view.row_title(row, app.explorer.query)}: {row.plays.size.with_noun("rally", "rallies")}"
  var selected = was_selected
  ui.panel(title, height: :fill, () => {
    selected = ui.table_list(
      "rallies",
      rally_columns,
      row.plays.size,
      was_selected,
      (at, column) => { ui.label(rally_cell(app, row.plays[at].value, column)) },
    )
  })

  if not row.plays.is_empty() and is_open_pressed() {
    return :replay(selected, row.touch_at(row.plays[selected].value))
  }

  if is_back_pressed() { :branches } else { :rallies(selected) }
}

fn rally_cell(app: App, play: Play, column: Size) -> Text {
  match column {
    0 => app.name_of(play.opponent)
    1 => play.match_title
    2 => "{play.set_number}"
    3 => score(play)
    4 => shot_title(play.shots[play.shots.size - 1])
    else => play.winner.name
  }
}

pub fn replay(app: App, rally: Size, was_selected: Size) -> Screen {
  play = app.explorer.selected_row().plays[rally].value
  var selected = was_selected
  ui.row(height: :fill, gap: 1, () => {
    ui.with_size((columns, _) => {
      ui.panel(replay_title(app, play, columns - title_margins), height: :fill, () => {
        selected = ui.table_list(
          "touches",
          touch_columns,
          play.shots.size,
          was_selected,
          (at, column) => { ui.label(touch_cell(play.shots[at], at, column)) },
        )
      })
    })

    shot = play.shots[selected]
    court_view.show_one_ball(shot_title(shot), shot.zone)
  })

  source = play.source
  ui.text(
    "As the scout wrote it from his seat, at {source.file}:{source.line_number}",
    style: ui.theme().muted,
  )
  ui.column(height: :at_most(max_quoted_rows), () => ui.text(source.text))
  if is_back_pressed() { :rallies(rally) } else { :replay(rally, selected) }
}

fn replay_title(app: App, play: Play, columns: Int) -> Text {
  rest = ", set {play.set_number}, at {score(play)}: {play.winner.word} point"
  app.name_within(play.opponent, columns - tui.display_width(rest)) + rest
}

fn touch_cell(shot: Shot, at: Size, column: Size) -> Text {
  match column {
    0 => "{at + 1}"
    1 => shot_title(shot)
    else => shot.zone.title()
  }
}

fn score(play: Play) -> Text { "{play.our_points}-{play.their_points}" }

fn shot_title(shot: Shot) -> Text { "{shot.player.title()} {shot.kind.title}" }
