// What a terminal sends for each key, and the keys for a coach's usual moves.

pub const up = "\x1b[A"
pub const down = "\x1b[B"
pub const left = "\x1b[D"
pub const right = "\x1b[C"
pub const enter = "\r"
pub const escape = "\x1b"
pub const backspace = "\x7f"
pub const wheel_down = "\x1b[<65;10;8M"
const home = "\x1b[H"

// The rows of a table or a menu are counted from 0.
pub fn select_row(at: Int) -> Text { home + down.repeat(at) }

pub fn open_row(at: Int) -> Text { select_row(at) + enter }

const skip_menu = ["Our", "Their"].flat_map(
  side => ["reception", "set", "attack", "block"].map(phase => "{side} next {phase}")
)

// Picks an item of the skip menu, such as "Our next attack".
pub fn skip_to(item: Str) -> Text {
  "n" + open_row(skip_menu.find(item) else panic("the skip menu has no such item"))
}

// The usual minimum comes down to one rally.
pub const rank_all = "-".repeat(9)
