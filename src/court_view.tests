fn drawn(counts: Map<Zone, Size>, rows: Int) -> List<Text> {
  var frame = Frame.new((23, rows))
  landings = counts.map((zone, seen) => (zone, Tally { side: :ours, seen, won: seen / 2 }))
  draw(edit frame, "Our tap", Map.of_pairs(landings))
  frame.text().lines().map(line => "{line.trim_end()}")
}

test "our half is at the bottom, and the busiest zone inside the lines is the darkest" {
  pairs: List<(Zone, Size)> = [
    (:inside(:theirs, :back, :left), 100),
    (:inside(:theirs, :front, :right), 1),
    (:inside(:ours, :front, :center), 50),
    (:inside(:ours, :back, :right), 51),
    (:net, 400),
    (:out, 2),
  ]
  expect drawn(Map.of_pairs(pairs), 11) == [
    "        Our tap",
    "┌───── their end ─────┐",
    "│██100██   ·      ·   │",
    "│   ·      ·      ·   │",
    "│   ·      ·   ░░░1░░░│",
    "╞═════════════════════╡",
    "│   ·   ▒▒50▒▒▒   ·   │",
    "│   ·      ·      ·   │",
    "│   ·      ·   ▓▓51▓▓▓│",
    "└────── our end ──────┘",
    "    net 400   out 2",
  ]
}

test "the whole court shows, whether or not there's room for tall zones" {
  expect drawn(Map(), each(11..25)).has("     net 0   out 0")
}
