import ./fixtures { NameSize, sample, two_matches }
import ./keystrokes { down, enter }
import ./screens { Program, screen_after }

const readme: Str = embed "../README.md"

test "README.md's pictures are the screens that its keys give" {
  drawn = screen_after(sample, [each("", down + enter)]).frame.text()
  expect readme.contains("```\n{drawn.trim_end()}\n```")
}

test "a long trail keeps its latest touches" {
  path = [Choice { side: :ours, kind: :drop_serve }, Choice { side: :theirs, kind: :tap }]
  expect trail(path, 34) == "Start › Our drop serve › Their tap"
  expect trail(path, 33) == "… › Their tap"
}

test "long names don't push a filter off the screen" {
  shorthand = two_matches
    .replace("Thailand", "Lao People's Democratic Republic")
    .replace("Korea", "Islamic Republic of Iran")
  keys = ["o", down, down, enter, "s", down, enter, "l", down, down, enter]
  expect screen_after(shorthand, keys).text().contains("· ahead · from 8 points\n")
}

test "the teams, the filters, the score and the winner show, whatever their length" (
  our_size: NameSize,
  their_size: NameSize,
  points: u8,
) {
  (our_letter, their_letter) = each(("x", "y"), ("韓", "泰"))
  (us, them) = (our_letter.repeat(our_size), their_letter.repeat(their_size))
  score = "{Int(points) + 2}-{points}"
  shorthand =
    "team THA {us}\nteam MAS {them}\nmatch THA MAS\nset 1\nnear THA\n" + "{score} THA1 sl net > MAS"
  filters = ["o", down, enter, "s", down.repeat(4), enter, "l", down, enter].join("")
  expect screen_after(shorthand, [filters, "r"])
    .text()
    .contains(" 1 {score} THA1 instep serve theirs")

  // A team may go by its name or its code.
  screen = screen_after(shorthand, [filters, "r", enter]).text().replace("THA ", "{us} ")
  named = screen.replace("MAS", them)
  expect named.starts_with(
    "{us} against {them} · within 2 points · from {Int(points) + 2} points\n"
  )
  expect named.contains("╭ {them}, set 1, at {score}: their point")
}

test "the step's screen lists all of its keys" {
  expect screen_after(two_matches, [])
    .text()
    .contains(each("n skip", "r rallies", "p by player", "s score", "l late points", "q quit"))
}

test "no key is parted from its help at the end of a line" {
  expect screen_after(two_matches, [], width: each(60, 80))
    .text()
    .contains(each("t team", "o opponent", "n skip", "w wins", "q quit"))
}

test "whatever is pressed, the rows add up and the screen can be drawn" (
  choices: List<u8>,
  columns: u8,
  rows: u8,
) {
  // A long run may spend thousands of keys in a menu.
  set_time_limit(5m)
  var program = Program.new(two_matches, (Int(columns % 100), Int(rows % 30)))
  _ = program.draw()
  for choice in choices {
    events = program.session.active_events()
    program.session.send_event(events[choice % events.size])
    _ = program.draw()

    shown = program.app.explorer.rows
    parts = shown[1..].flat_map(row => fixtures.line_numbers(row.plays))
    expect parts.sorted() == fixtures.line_numbers(shown[0].plays)
  }
}
