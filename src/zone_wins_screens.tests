// Wins by zone, by the keys.
import ./fixtures { attacks, sample }
import ./keystrokes { down, enter, left, open_row, rank_all, select_row, skip_to, up, wheel_down }
import ./screens { Court, Program, screen_after }

// Switches wins by zone on, with every zone ranked.
const rank_all_zones = rank_all + "w"

const no_best_or_worst: List<Text> = ["No best or worst zone."]

type Presses = List<u8> where it.size <= 100

test "w shows how often each zone won, over the same shades, and w again shows the balls" {
  serve = rank_all_zones + down
  balls = Court {
    title: "Our instep serve",
    theirs: ["29 9 12", "8 3 5", "· · ·"],
    footer: ["net 8 out 2"],
  }

  screen = screen_after(sample, [serve])
  expect screen.court() == Court { ..balls, theirs: ["66% 78% 50%", "50% 100% 40%", "· · ·"] }
  expect screen.text().contains(each("│██66%██▒▒78%▒▒▒▒50%▒▒│", "net 8 out 2"))
  expect screen.table() == screen_after(sample, [rank_all]).table()

  expect screen_after(sample, [serve, "w"]).court() == balls
  expect screen_after(sample, [serve, "w"]).selection().contains("Our instep serve")
}

test "a zone's wins are the same team's as the row's Won" {
  expect screen_after(sample, [rank_all_zones, select_row(5)]).court().ours[2] == "75% 88% 79%"
  expect screen_after(sample, [rank_all_zones, select_row(4)]).court().theirs[1] == "100% · ·"

  both_serves = screen_after(sample, [rank_all_zones]).court()
  expect both_serves.theirs[0].starts_with("63% ") and both_serves.ours[2].ends_with(" 29%")
}

test "a zone under the minimum shows its counts, with no rate" {
  expect screen_after(sample, ["w", down]).court().theirs[..2] == ["66% 7/9 50%", "4/8 3/3 2/5"]
  expect screen_after(sample, ["w", down, "-"]).court().theirs[..2]
    == ["66% 78% 50%", "4/8 3/3 2/5"]
}

test "an opened rally is the same with wins by zone" {
  (rally, width) = (down + "r" + enter, each(60, 80))
  expect screen_after(sample, [rank_all_zones, rally], width).runs()
    == screen_after(sample, [rank_all, rally], width).runs()
}

test "w does nothing in a menu, a list of rallies or an opened rally" {
  keys = each("tw{left}", "rw{left}", "r{enter}w{left}{left}")
  expect screen_after(sample, [keys]).text() == screen_after(sample, []).text()
}

test "two lines name the best and the worst zone, with a court or without, until w again" {
  width = each(60, 80)
  screen = screen_after(sample, [rank_all_zones, down], width)
  expect screen.zone_lines()
    == ["Best zone: their middle center, 3 of 3.", "Worst zone: their middle right, 2 of 5."]
  expect screen.text().contains("their end") == (width == 80)
  expect screen_after(sample, [rank_all_zones, down, "w"], width).zone_lines().is_empty()
}

test "their best zone is the one where they won most" {
  expect screen_after(sample, [rank_all_zones, select_row(5)]).zone_lines()
    == ["Best zone: our back center, 7 of 8.", "Worst zone: our middle center, 0 of 3."]
}

test "a tie goes to the zone with more balls, and then to the first on the court" {
  expect screen_after(sample, [rank_all_zones, select_row(2)]).zone_lines()
    == ["Best zone: their back right, 1 of 1.", "Worst zone: their middle right, 0 of 3."]
}

// This is README.md's example of wins by zone.
test "a zone under the minimum is never named, even if it always won" {
  expect screen_after(sample, ["w", down]).zone_lines()
    == ["Best zone: their back left, 19 of 29.", "Worst zone: their back right, 6 of 12."]
}

test "a row with one zone has no best or worst, and nor has one that isn't a choice" {
  keys = each(
    select_row(4),
    "",
    skip_to("Our next attack"),
    open_row(1) + down,
    skip_to("Our next attack") + down,
    open_row(1) + skip_to("Our next attack") + down,
  )
  expect screen_after(sample, [rank_all_zones, keys]).zone_lines() == no_best_or_worst
}

test "after a skip, zones that all lost have no best or worst" {
  free_ball = rank_all_zones + skip_to("Our next attack") + select_row(5)
  screen = screen_after(sample, [free_ball])
  expect screen.text().contains("╮ Our free ball\n")
  court = screen.court()
  expect (court.theirs + court.ours).join(" ").words().filter(cell => cell != "·")
    == ["0%", "0%", "0%", "0%"]
  expect screen.zone_lines() == no_best_or_worst
}

test "the net is never the worst zone, and a branch opens with the same court and lines" {
  spike = rank_all_zones + skip_to("Our next attack") + select_row(2)
  expect screen_after(sample, [spike, each("", enter)]).zone_lines()
    == ["Best zone: their front left, 7 of 7.", "Worst zone: their back left, 5 of 7."]
  screen = screen_after(sample, [spike, enter])
  expect screen.court() == screen_after(sample, [spike]).court()
  expect screen.text().contains("net 5 out 1")
}

test "wins by zone follow the filter, and stay on from the other team's side" {
  against_malaysia = rank_all_zones + "o" + open_row(1) + select_row(1)
  expect screen_after(sample, [against_malaysia]).zone_lines()
    == ["Best zone: their back center, 4 of 4.", "Worst zone: their middle right, 0 of 2."]

  turned = against_malaysia + "t" + open_row(1) + "o" + open_row(1)
  serve = screen_after(sample, [turned])
      .table()
      .find_where(row => row.starts_with("Their instep serve"))
    else panic("Thailand served that way")
  expect screen_after(sample, [turned, select_row(serve)]).zone_lines()
    == ["Best zone: our back center, 4 of 4.", "Worst zone: our middle left, 0 of 2."]
}

test "w twice leaves a long table scrolled as it was, and w once keeps the selection in view" {
  var program = Program.new(sample, (each(60, 80), each(16, 24)))
  program.session.send_keys(each("p", "pw"))
  for key in List.filled(30, down) + List.filled(30, up) {
    before = program.press(key)
    expect program.press("w").selection() == before.selection()
    expect program.press("w").runs() == before.runs()
  }
}

test "w keeps the selection in view after the wheel has turned or the screen has shrunk" {
  var program = Program.new(sample, (80, 24))
  _ = program.press("p{select_row(12)}w")

  (turns, height) = each((5, 24), (0, 16))
  program.session.resize((80, height))
  before = program.press(wheel_down.repeat(turns)).selection()
  expect (program.app.explorer.selected > 12) == (turns > 0) and before.contains(" serve")
  expect program.press("w").selection() == before
}

test "whatever is pressed, only w switches wins by zone, and w twice changes nothing" (
  choices: Presses,
  columns: u8,
  rows: u8,
) {
  set_time_limit(120s)
  var program = Program.new(attacks, (Int(columns % 100), Int(rows % 30)))
  _ = program.press(each(rank_all, rank_all_zones))
  for choice in choices {
    events = program.session.active_events()
    (event, was_on) = (events[choice % events.size], program.app.shows_zone_wins)
    program.session.send_event(event)
    before = program.draw()
    expect program.app.shows_zone_wins == was_on or event is :key(:char('w'), :plain)
    expect program.press("ww").runs() == before.runs()
  }
}
