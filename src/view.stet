// The whole screen: where the coach is, what's there, and the keys.
import extra/term_ui as ui
import extra/tui { Style }
import ./app { App }
import ./menu_view
import ./rally_view
import ./step { Choice }
import ./step_view

pub fn show(edit app: App) {
  ui.with_size(height: :fixed(2), (columns, _) => {
    ui.label(" {scope(app, columns - 1)}", style: Style { bold: true })
    ui.label(" {trail(app.explorer.query.path, columns - 1)}")
  })

  match app.screen {
    :branches => step_view.show(edit app)
    :rallies(selected) => app.screen = rally_view.list(app, selected)
    :replay(rally, touch) => app.screen = rally_view.replay(app, rally, touch)
  }

  if ui.is_pressed(:char('q'), help: "quit") { ui.quit() }
  ui.key_help()
  menu_view.show(edit app)
}

// This is the only place that shows the filters, so the names get the room that those leave.
fn scope(app: App, columns: Int) -> Text {
  (team, filter) = (app.explorer.team, app.explorer.query.filter)
  scores = "{filter.standing.title} · {filter.part_of_set()}"
  opponent: Text = if filter.opponent is some(code) {
    app.name_within(code, columns - tui.display_width("{team} against  · {scores}"))
  } else {
    "all opponents"
  }

  rest = " against {opponent} · {scores}"
  app.name_within(team, columns - tui.display_width(rest)) + rest
}

// The touches that are open. If they don't fit, the earliest are left out.
fn trail(path: [Choice], columns: Int) -> Text {
  var text = ""
  for choice in reverse path {
    mark: Text = if choice.skip is some(skip) { "next {skip.phase.name}: " } else { "" }
    longer = " › {mark}{choice.title()}{text}"
    if tui.display_width("Start{longer}") > columns { return "…{text}" }
    text = longer
  }

  "Start{text}"
}
