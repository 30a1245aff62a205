import ./fixtures { NameSize, one_ace, sample, semi_final, two_matches }
import ./keystrokes { backspace, down, enter, escape, left, open_row, right, skip_to }
import ./screens { Program, screen_after }

const menu_keys: [Str; 5] = ["t", "o", "s", "l", "n"]

test "the opponents on offer are those that the team met, with their rallies at this step" {
  menu = screen_after(two_matches, [down, enter, "o"]).text()
  expect menu.contains("all opponents 5")
  expect menu.contains("Malaysia 3") and menu.contains("Korea 2")
  expect not screen_after(two_matches, ["t", down, enter, "o"]).text().contains("Korea")
}

test "two teams of one country are told apart by their names" {
  women = one_ace.replace("MAS", "MYS").replace("Malaysia", "Malaysia Women")
  expect screen_after(one_ace + women, ["o"])
    .text()
    .contains(each("all opponents 2", "Malaysia 1", "Malaysia Women 1"))
}

test "a team that's declared again without its space keeps its first spelling" {
  later = semi_final.replace("Viet Nam", "Vietnam").replace("Semi final", "Final")
  expect screen_after("{semi_final}\n{later}", ["o"]).text().contains("│ Viet Nam 2 │")
}

test "in the team and opponent menus, a name that's cut short ends with its code" {
  laos = "Lao People's Democratic Republic"
  shorthand = two_matches
    .replace("MAS", "LAO")
    .replace("Malaysia", laos)
    .replace("KOR", "LAW")
    .replace("Korea", "{laos} Women")
  expect screen_after(shorthand, [each("t", "o")])
    .text()
    .contains(each("│ Lao People's Democrati… LAO 4 │", "│ Lao People's Democrati… LAW 2 │"))
}

// A narrow screen and a scroll bar each leave less room for the names.
test "a team's name is whole in the menu, or else it ends with its code" (size: NameSize) {
  name = each("x", "韓").repeat(size)
  others = List.filled_by(each(0, 20), at => "team {"Z".repeat(at + 1)} Team {at}\n").join("")
  shorthand = one_ace.replace("Malaysia", name) + others
  screen = screen_after(shorthand, ["t"], each(30, 80)).text().replace("┃", " ")
  expect screen.contains("│ {name} 1 ") or screen.contains("… MAS 1 ")
  expect screen.contains("│ Thailand 1 ")
}

test "an opponent filters the step that's open" {
  keys = [down, enter, "o", down, down, enter]
  screen = screen_after(two_matches, keys)
  expect screen.text().starts_with("Thailand against Korea · any score · whole sets\n")
  expect screen.table()
    == ["Our instep serve 2 0", "Ended here 1 0", "Their head reception 1 1 too few"]
}

test "the score filters add to each other" {
  ahead = ["s", down, enter]
  expect screen_after(two_matches, ahead).table()[0] == "All our rallies 3 0"

  late = ahead[..] + ["l", down, down, enter]
  screen = screen_after(two_matches, late)
  expect screen.text().contains("· ahead · from 8 points\n")
  expect screen.table()[0] == "All our rallies 2 0"
}

test "a filter's menu counts under the other filters, but the team menu counts everything" {
  ahead = ["s", down, enter]
  expect screen_after(two_matches, ahead[..] + ["o"])
    .text()
    .contains(each("all opponents 3", "Malaysia 1", "Korea 2"))
  expect screen_after(two_matches, ahead[..] + ["t"])
    .text()
    .contains(each("Thailand 6", "Malaysia 4", "Korea 2"))
}

test "a filter that leaves nothing shows an empty step" {
  expect screen_after(two_matches, [down, down, enter, "o", down, down, enter]).table()
    == ["Their drop serve 0 0", "Ended here 0 0"]
}

test "leaving a menu changes nothing" {
  keys = [down, enter, each(menu_keys), down, each(left, escape, backspace)]
  shorthand = each(two_matches, sample)
  expect screen_after(shorthand, keys).runs() == screen_after(shorthand, [down, enter]).runs()
}

test "Right does nothing in a menu" {
  in_menu = each(menu_keys) + down
  expect screen_after(sample, [in_menu, right]).runs() == screen_after(sample, [in_menu]).runs()
}

test "picking the same team again keeps the opponent and the trail" {
  spike = "o" + open_row(1) + skip_to("Our next attack") + open_row(2)
  screen = screen_after(sample, [spike])
  expect screen.text().starts_with("Thailand against Malaysia ")
  expect screen.table()[0] == "Our roll spike 28 18 64%"
  expect screen_after(sample, [spike, "t", enter]).runs() == screen.runs()
}

test "a team that has no rallies has an empty table, an empty list and no opponent" {
  var program = Program.new(one_ace + "team KOR Korea", team: "KOR")
  first = program.draw()
  expect first.text().starts_with("Korea against all opponents ")
  expect first.table() == ["All our rallies 0 0"]
  expect program.press(enter).text().contains("All our rallies: 0 rallies")
  expect program.press(left + "o").menu() == ["all opponents 0"]
  expect program.press(left + "t").menu() == ["Thailand 1", "Malaysia 1", "Korea 0"]
}

test "another team starts again from the serves, with the court turned round" {
  keys = [down, enter, "o", down, enter, "t", down, enter]
  screen = screen_after(two_matches, keys)
  expect screen.text().starts_with("Malaysia against all opponents")
  expect screen.table()
    == ["All our rallies 4 1", "Our drop serve 1 0 too few", "Their instep serve 3 2 too few"]
  expect screen_after(two_matches, keys + [down, down]).text().contains("│ · · ███3███│")
}
