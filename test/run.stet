// Types into the built program, PROGRAM, on a terminal of its own, and checks what it draws. It
// loads about 100,000 rallies, which is far more than any tournament has.
import exec
import io
import net
import settings
import tasks
import extra/tui

const sample: Str = embed "../sample/cup.txt"
const copies = 300

const down = "\x1b[B"
const left = "\x1b[D"
const enter = "\r"

// Each copy's matches get titles of their own, so that they aren't refused as repeats.
fn many_cups() -> Text {
  var text = ""
  for number in 1..=copies {
    for line in sample.lines() {
      text.add(if line.starts_with("match ") { "{line} {number}\n" } else { "{line}\n" })
    }
  }

  text
}

fn shows(screen: tui.Pane, text: Str) -> Bool {
  screen.frame(0).text().words().list().join(" ").contains(text)
}

// Plays the program's output on `screen`, which is a terminal emulator, until that shows `text`.
fn wait_for(terminal: net.Conn, edit screen: tui.Pane, text: Str) {
  while not shows(screen, text) {
    output = tasks.limit_waits(30s, () => terminal.next()) catch _ { none }
    _ = screen.push(output else panic("it didn't show {text}, but {screen.frame(0).text()}"))
  }
}

fn main() {
  program = settings.program("PROGRAM") else panic("PROGRAM isn't set")
  options = exec.Start {
    input: :terminal,
    output: :terminal,
    rows: 24,
    columns: 80,
    input_permit: exec.any_input(),
  }

  io.save("cups.txt", many_cups())
  :started(child) = exec.start("{program} cups.txt", options) else panic("it didn't start")
  terminal = Exec.stream(child, :input) else panic("it has no terminal")
  var screen = tui.Pane.new(80, 24, 0)

  // The keys to type, and what the screen should then show.
  steps: List<(Text, Text)> = [
    ("", "All our rallies {256 * copies} {130 * copies} 51%"),
    ("n", "Our next attack {114 * copies}"),
    (down + down + enter, "Our sunback spike {26 * copies} {19 * copies} 73% 3"),
    (down + down, "blocked {8 * copies}"),
    (enter, "Start › next attack: Our roll spike"),
    (left + left, "Our instep serve {76 * copies} {41 * copies} 54%"),
    (down + enter, "Their foot reception {21 * copies} {13 * copies} 62% 1 best"),
    ("w", "Worst zone: their middle right, {2 * copies} of {5 * copies}."),
    ("l", "whole sets {76 * copies}"),
    (enter + "p", "MAS1 foot reception {7 * copies} {4 * copies} 57%"),
    ("r", "Our instep serve: {(76 * copies).with_commas()} rallies"),
    (enter, "As the scout wrote it"),
  ]
  for (keys, text) in steps {
    terminal.add(keys.bytes)
    wait_for(terminal, edit screen, text)
  }

  // Read to the end, since it can't end while the terminal's buffer is full.
  terminal.add("q".bytes)
  while tasks.limit_waits(30s, () => terminal.next()) is not none {}
  if not exec.wait_for_end(child) is :exited(0) { panic("it didn't end cleanly") }
}
