// With a minimum, it shows wins by zone. Half of each zone's points were won, rounding down.
fn drawn(
  balls: Map<Zone, Size>,
  rows: Int,
  minimum: Minimum? = none,
  blocked: Size = 0,
) -> List<Text> {
  landings = balls.map((zone, seen) => (zone, Tally { side: :ours, seen, won: seen / 2 }))
  counts = CourtCounts { landings: Map.of_pairs(landings), blocked }
  var session = ui.Session.new((23, rows))
  frame = session.render((edit provider) => with ui.View = edit provider {
    match minimum {
      some(fewest) => show_zone_wins("Our tap", counts, fewest)
      none => show_balls("Our tap", counts)
    }
  })

  frame.text().lines().map(line => "{line.trim_end()}")
}

test "our half is at the bottom, and the busiest zone inside the lines is the darkest" {
  pairs: List<(Zone, Size)> = [
    (:inside(:theirs, :back, :left), 100),
    (:inside(:theirs, :front, :right), 1),
    (:inside(:ours, :front, :center), 50),
    (:inside(:ours, :back, :right), 51),
    (:net, 400),
    (:out, 2),
  ]
  expect drawn(Map.of_pairs(pairs), 11) == [
    "        Our tap",
    "┌───── their end ─────┐",
    "│██100██   ·      ·   │",
    "│   ·      ·      ·   │",
    "│   ·      ·   ░░░1░░░│",
    "╞═════════════════════╡",
    "│   ·   ▒▒50▒▒▒   ·   │",
    "│   ·      ·      ·   │",
    "│   ·      ·   ▓▓51▓▓▓│",
    "└────── our end ──────┘",
    "    net 400   out 2",
  ]
}

test "the whole court shows, whether or not there's room for tall zones" {
  expect drawn(Map(), each(11..25)).has("     net 0   out 0")
}

test "blocked attacks have a line of their own, which always shows, and they change no shade" {
  pairs: List<(Zone, Size)> = [(:inside(:theirs, :back, :left), 1)]
  minimum: Minimum? = each(none, 1)
  court = drawn(Map.of_pairs(pairs), each(12..25), minimum, blocked: 100_000)
  expect court.join("\n").contains("\n     net 0   out 0\n    blocked 100000")
  expect court[2].starts_with("│██")
}

fn their_back_row(counts: [Size; 3]) -> Map<Zone, Size> {
  Map.of(Lane.all, lane => (Zone.inside(:theirs, :back, lane), counts[Int(lane)]))
}

test "a zone has a rate from the minimum on, and its counts below that" {
  expect drawn(their_back_row([21, 10, 9]), 11, minimum: 10)[2] == "│██48%██▒▒50%▒▒▒▒4/9▒▒│"
}

test "long counts take two lines, and a low zone has just its balls" {
  counts = their_back_row([400, 200, 198])
  expect drawn(counts, 17, minimum: 500)[2..4]
    == ["│█200/██▒100/▒▒99/198▒│", "│██400██▒▒200▒▒▒▒▒▒▒▒▒│"]
  expect drawn(counts, 11, minimum: 500)[2] == "│██400██▒▒200▒▒99/198▒│"
}

test "each zone is drawn at its place in the reading order" {
  zone = Zone.inside(each(Side.all), each(Depth.all), each(Lane.all))
  court = drawn(Map.of_pairs([(zone, Size(1))]), 11).join("")
  expect court.char_list().filter(c => c is '1' | '·').find('1') == zone.place()
}
