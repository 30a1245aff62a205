// The keys that mean the same on every screen.
import extra/term_ui as ui

pub fn is_open_pressed() -> Bool { ui.is_pressed(:enter, help: "open") or ui.is_pressed(:right) }

pub fn is_back_pressed() -> Bool {
  ui.is_pressed(:left, help: "back") or ui.is_pressed(:escape) or ui.is_pressed(:backspace)
}
