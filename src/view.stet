// The whole screen: where the coach is, what's there, and the keys.
import extra/term_ui as ui
import extra/tui { Style }
import ./app { App }
import ./menu_view
import ./rally_view
import ./step { Choice }
import ./step_view

pub fn show(edit app: App) {
  ui.label(" {scope(app)}", style: Style { bold: true })
  ui.with_size(height: :fixed(1), (columns, _) => {
    ui.label(" {trail(app.explorer.query.path, columns - 1)}")
  })

  match app.screen {
    :branches => {
      step_view.show(edit app)
      menu_view.shortcuts(edit app)
    }
    :rallies(selected) => app.screen = rally_view.list(app, selected)
    :replay(rally, touch) => app.screen = rally_view.replay(app, rally, touch)
  }

  if ui.is_pressed(:char('q'), help: "quit") { ui.quit() }
  ui.key_help()
  menu_view.show(edit app)
}

fn scope(app: App) -> Text {
  filter = app.explorer.query.filter
  opponent = if filter.opponent is some(code) { app.name_of(code) } else { "all opponents" }
  teams = "{app.name_of(app.explorer.team)} against {opponent}"
  "{teams} · {filter.standing.title} · {filter.part_of_set()}"
}

// The touches that are open. If they don't fit, the earliest are left out.
fn trail(path: [Choice], columns: Int) -> Text {
  var text = ""
  for choice in reverse path {
    longer = " › {choice.title()}{text}"
    if tui.display_width("Start{longer}") > columns { return "…{text}" }
    text = longer
  }

  "Start{text}"
}
