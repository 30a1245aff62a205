// The keys that open the menus, and the menu that's open.
import extra/term_ui as ui
import extra/tui
import ./app { App }
import ./keys { is_back_pressed }
import ./menu { Item, Menu }

const columns = [
  ui.TableColumn { title: "" },
  ui.TableColumn { title: "Rallies", width: :fixed(7), align: :right },
]

const max_rows = 14

pub fn shortcuts(edit app: App) {
  if ui.is_pressed(:char('t'), help: "team") {
    app.menu = menu.teams(app.tournament, app.explorer.team)
  }

  if ui.is_pressed(:char('o'), help: "opponent") {
    app.menu = menu.opponents(app.tournament, app.explorer)
  }

  if ui.is_pressed(:char('s'), help: "score") { app.menu = menu.standings(app.explorer) }
  if ui.is_pressed(:char('l'), help: "late points") {
    app.menu = menu.starting_points(app.explorer)
  }

  if ui.is_pressed(:char('n'), help: "skip") { app.menu = menu.skips(app.explorer) }
}

pub fn show(edit app: App) {
  open = app.menu else return
  ui.dialog("menu", open.title, width: :fixed(40), () => {
    selected = item_table(open)
    app.menu = Menu { ..open, selected }

    if ui.is_pressed(:enter, help: "pick") { app.pick(open.items[selected].action) }
    if is_back_pressed() { app.menu = none }
    if ui.is_pressed(:char('q')) { ui.quit() }
    ui.key_help()
  })
}

fn item_table(open: Menu) -> Size {
  height: ui.Length = :fixed(min(open.items.size, max_rows) + 1)
  ui.table_list("items", columns, open.items.size, open.selected, height: height, (at, column) => {
    item = open.items[at]
    if column == 0 {
      ui.with_size(height: :fixed(1), (width, _) => ui.label(title_within(item, width)))
    } else {
      ui.label("{item.rallies}", align: :right)
    }
  })
}

// Two names may be cut short to the same text, so a code tells them apart.
fn title_within(item: Item, width: Size) -> Text {
  code = item.code else return item.title
  if tui.display_width(item.title) <= width { return item.title }
  "{tui.truncate(item.title, max(width - code.size - 1, 1))} {code}"
}
