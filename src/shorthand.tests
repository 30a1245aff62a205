import ./fixtures { opening, teams }
import ./model

const ace = "THA1 sl b5 > THA\n"

fn read_files(files: [Str]) -> Reader {
  var reader = Reader.new()
  for index, contents in files { reader.add_file("file{index + 1}", contents) }
  reader
}

fn problems_in(files: [Str]) -> List<Text> {
  read_files(files).problems.map(problem => problem.describe())
}

test "each rally gets its match, its set, its ends and its line" {
  reader = read_files([
    opening
      + "0-0 {ace}\n# They change ends.\nnear MAS\n1-0 THA1 sl b2 > MAS\n"
      + "SET 2\nNear mas\n0-0 MAS1 sd a4 > MAS",
  ])
  expect reader.problems.is_empty()
  expect reader.tournament.team_names == Map.of_pairs([("THA", "Thailand"), ("MAS", "Malaysia")])

  rallies = reader.tournament.rallies
  expect rallies.map(rally => rally.source.line_number) == [6, 10, 13]
  expect rallies.map(rally => rally.occasion.set_number) == [1, 1, 2]
  expect rallies.map(rally => rally.occasion.near) == [:first, :second, :second]
  expect rallies[0].occasion.fixture == Fixture { first: "THA", second: "MAS", title: "Final" }
}

test "a file from Windows can be read" {
  reader = read_files(["\u{feff}" + (opening + "0-0 {ace}").replace("\n", "\r\n")])
  expect reader.problems.is_empty() and reader.tournament.rallies.size == 1
}

test "no rally is hidden in a comment or a name by an odd line break" {
  odd = each("\r", "\x0b", "\x0c", "\u{85}", "\u{2028}", "\u{2029}")
  message = "there's an odd line break in this line. End each line with LF or CR LF"
  start = each("# Day two", "team KOR Korea", "match MAS THA Group A", "0-0 THA1 sl b5 > THA # ace")
  expect problems_in([opening + "{start}{odd}1-0 {ace}"]) == ["file1:6: {message}"]

  whole_file = fixtures.two_matches.replace("\n", odd)
  expect problems_in([opening + "0-0 {ace}", whole_file]) == ["file2:1: {message}"]
}

test "a match that was run together on one line isn't taken for a title" {
  day_two = "match MAS THA Group A set 1 near THA 0-0 THA1 sl b5 > THA 1-0 {ace}"
  expect problems_in([opening + "0-0 {ace}", day_two])
    == ["file2:1: there's a rally in this heading. Give each heading and rally a line of its own"]
}

test "whichever lines are run together, every rally is loaded or there's a problem" {
  comment = each("", "#", " # ace", " # no. #1, speed > 70")
  lines =
    fixtures.two_matches.lines().map(line => line + if line.is_empty() { "" } else { comment })
  gap = each("", " ", "\t")
  for start in 0..lines.size {
    for end in start + 1..=lines.size {
      joined = lines[start..end].join(gap)
      reader = read_files(["{lines[..start].join("\n")}\n{joined}\n{lines[end..].join("\n")}"])
      if reader.problems.is_empty() { expect reader.tournament.rallies.size == 6 }
    }
  }
}

test "a title can have a score, a square or an arrow" {
  title = each("Final 2-1", "A1 > B2", "Group A > Final", "Court at B3", "> THA")
  expect problems_in([teams + "match THA MAS {title}"]).is_empty()
}

test "a comment can have an arrow, and one on its own line can strike a rally out" {
  reader =
    read_files([opening + "0-0 THA1 sl a6 > THA # ace, speed > 70\n  # 1-0 THA1 sl a6 > THA"])
  expect reader.problems.is_empty() and reader.tournament.rallies.size == 1
}

test "a rally in the comment on any line is the one problem, unless nothing comes before it" {
  var lines = fixtures.two_matches.lines().map(line => "{line}")
  at = each(0..lines.size)
  expected: List<Size> = if lines[at].is_empty() { [] } else { [at + 1] }
  lines[at] += each(" # ace 1-0 THA1 sl a6 > THA", "#SL NET>", " # one # sl a6 > THA # two")
  expect read_files([lines.join("\n")]).problems.map(problem => problem.source.line_number)
    == expected
}

test "a heading's own mistake comes before a rally in its comment, but a rally's comes after" {
  comment = " # 1-0 {ace}"
  expect problems_in([opening + "set 0" + comment]) == ["file1:6: sets are numbered from 1"]
  expect problems_in([opening + "0-0 THA1" + comment])
    == ["file1:6: there's a rally in the comment. Give it a line of its own"]
}

test "the lines after an odd line break are only checked if it's in a rally" {
  (start, problems) = each(("0-0 THA1", 2), ("# Day", 1), ("near", 1))
  expect problems_in([opening + "{start}\rtwo\n1-0 THA1"]).size == problems
}

test "a spare CR or a page break hides nothing at either end of a line" {
  reader = read_files([opening + "\x0c\n\r0-0 THA1 sl b5 > THA\r\r\n"])
  expect reader.problems.is_empty() and reader.tournament.rallies.size == 1
}

test "a later file knows the teams, but doesn't carry on the match" {
  expect problems_in([opening, "match MAS THA Group A\nset 1\nnear THA\n0-0 {ace}"]).is_empty()
  expect problems_in([opening, teams]).is_empty()
  expect problems_in([opening, "0-0 {ace}"])
    == ["file2:1: a rally needs a match line, a set line and then a near line above it"]
}

test "a wrong heading says why" {
  (line, message) = each(
    ("team KOR", "a team has a code of letters and a name, as in team THA Thailand"),
    ("team U21 Juniors", "a team has a code of letters and a name, as in team THA Thailand"),
    ("team THA Taiwan", "THA already stands for Thailand"),
    ("match THA", "a match has two different teams, as in match THA MAS Final"),
    ("match THA tha", "a match has two different teams, as in match THA MAS Final"),
    ("match THA KOR", "no team line declares KOR"),
    ("set two", "a set has a number, as in set 1"),
    ("near KOR", `expected THA or MAS, but found "KOR"`),
    ("Mach THA MAS", `a line begins with team, match, set, near or a score, but found "Mach"`),
  )
  expect problems_in([opening + line]) == ["file1:6: {message}"]
}

expect problems_in(["set 1"]) == ["file1:1: set comes after a match line"]
expect problems_in(["near THA"]) == ["file1:1: near comes after a match line"]

test "each set has to say who is near, and forgetting it is one problem" {
  expect problems_in([opening + "set 2\n0-0 {ace}1-0 {ace}"])
    == ["file1:7: a rally needs a match line, a set line and then a near line above it"]
}

test "with its changes of ends forgotten, a rally is reported or has no square" (seed: u64) {
  lines = model.made_up_cup(seed).shorthand.lines().map(line => "{line}")
  var forgetful = copy lines
  for at, line in lines {
    if line.starts_with("near") and not lines[at - 1].starts_with("set") { forgetful[at] = "" }
  }

  played = fixtures.read(lines.join("\n")).rallies
  reader = read_files([forgetful.join("\n")])
  expect reader.tournament.rallies.size + reader.problems.size == played.size
  for rally in reader.tournament.rallies {
    right = played.first_where(each => each.source.line_number == rally.source.line_number)
    if right?.occasion != rally.occasion {
      expect rally.touches.all(touch => touch.mark is :net | :out)
    }
  }
}

test "every wrong rally is reported, and so are the matches after a wrong heading" {
  text = opening + "0-0 THA1\n1-0 {ace}2-0 THA1\nset x\n0-0 {ace}match THA MAS\nset y"
  expect read_files([text]).problems.map(problem => problem.source.line_number) == [6, 8, 9, 12]
}

test "after a wrong heading, only team lines are checked until the next match" {
  text = opening + "set x\nteam KOR Korea\nnear JPN\nteam JPN\n0-0 THA1\nmatch THA KOR\nnear JPN"
  expect read_files([text]).problems.map(problem => problem.source.line_number) == [6, 9, 12]
}

test "a set can't be counted twice" {
  again = each(opening, "match MAS THA final\nset 1")
  [problem] = read_files([opening, again]).problems else panic("expected one problem")
  expect problem.message.starts_with("this set was already read at file1:4.")
}

test "a spare space in its title doesn't make it another match" {
  played = "\nset 1\nnear THA\n0-0 {ace}"
  reader = read_files([teams + "match THA MAS Group A" + played, "match THA MAS Group  A" + played])
  expect reader.problems.size == 1 and reader.tournament.rallies.size == 1
}

// Ways to type a name that a reader would take for the same one.
table Gap        | text: Str {
  space          | " "
  tab            | "\t"
  no_break       | "\u{a0}"
  ideographic    | "\u{3000}"
  and_zero_width | " \u{200b}"
}

// Each gap goes in at its own place, which may be inside a word, or before a split accent.
data Typing { drops_spaces: Bool, gaps: List<(u8, Gap)>, in_capitals: Bool, splits_accents: Bool }

fn Typing.of(self, name: Str) -> Text {
  bare = name.replace(" ", if @drops_spaces { "" } else { " " })
  cased = if @in_capitals { unicode.upper(bare) } else { bare }
  spelled = if @splits_accents { unicode.nfd(cased) } else { cased }
  var pieces = spelled.char_list().map(c => "{c}")
  for (place, gap) in @gaps { pieces.insert(place % (pieces.size + 1), gap.text) }
  pieces.join("")
}

test "a set is a repeat exactly when its title is the same, however it's typed" (
  one: Typing,
  other: Typing,
) {
  titles = ["Équipe A regu 1", "Équipe A regu 2", "Equipe A regu 1", "Day 1 2", "Day 1-2"]
  for first in titles {
    for second in titles {
      problems = read_files([
        teams + "match THA MAS {one.of(first)}\nset 1",
        "match MAS THA {other.of(second)}\nset 1",
      ]).problems
      expect problems.map(problem => problem.message.starts_with("this set was already read"))
        == List.filled(Int(first == second), true)
    }
  }
}

test "a team can be declared again, however its name is typed" (one: Typing, other: Typing) {
  name = "Côte d'Ivoire"
  expect problems_in(["team CIV {one.of(name)}", "team CIV {other.of(name)}"]).is_empty()
}

test "a team line is refused exactly when its code or its name is another team's" (
  picks: List<(u8, u8, Typing)>,
) {
  codes = ["CIV", "IVC", "CI"]
  names = ["Côte d'Ivoire", "Cote d'Ivoire", "Côte d'Ivoire Women"]
  var lines = List<Text>(), declared = List<(Str, Str)>(), expected = List<Text>()
  for (code_pick, name_pick, typing) in picks {
    (code, name) = (codes[code_pick % 3], names[name_pick % 3])
    lines.push("team {code} {typing.of(name)}")
    if declared.any(team => team.0 == code and team.1 != name) {
      expected.push("{code} already stands for")
    } else if declared.first_where(team => team.0 != code and team.1 == name) is some(owner) {
      expected.push("{owner.0} already has this name")
    } else {
      declared.push((code, name))
    }
  }

  // The lines are all in one file, or each in its own.
  files: List<Text> = each([lines.join("\n")], lines)
  reader = read_files(files.map(file => file[..]))
  expect reader.tournament.team_names.keys() == Set.of(declared.map(team => "{team.0}")).keys()
  expect reader.problems.size == expected.size
  for at, start in expected { expect reader.problems[at].message.starts_with(start) }
}

test "the score may skip rallies that the scout missed, but can't go back" {
  expect problems_in([opening + "0-0 {ace}4-2 {ace}"]).is_empty()
  expect problems_in([opening + "3-1 {ace}{each("3-1", "1-4", "5-0")} {ace}"])
    == ["file1:7: the score goes back: the rally before made it 4-1"]
  expect problems_in([opening + "0-0 THA1 sl net > MAS\n1-0 {ace}"])
    == ["file1:7: the score goes back: the rally before made it 0-1"]
}

const line_choices: List<Text> = [
  "match THA MAS",
  "match THA",
  "set 1",
  "set 2",
  "near THA",
  "near MAS",
  "0-0 THA1 sl net > MAS",
  "5-5 THA1 sl b5 > THA",
  "# note",
]

test "no rally is left out without a problem being reported" (choices: List<u8>) {
  lines = choices.map(choice => line_choices[choice % line_choices.size])
  reader = read_files([opening + lines.join("\n")])
  if reader.problems.is_empty() {
    expect reader.tournament.rallies.size == lines.count(line => line.contains(">"))
  }
}

test "a rally with any word lost, doubled or garbled is the one problem, at its own line" {
  lines = fixtures.two_matches.lines()
  line_number = each(8, 9, 10, 13, 18, 19)
  words = lines[line_number - 1].words().list()
  for at, word in words {
    for slip in ["", "{word} {word}", "{word}x", "x{word}"] {
      line = "{words[..at].join(" ")} {slip} {words[at + 1..].join(" ")}"
      text = "{lines[..line_number - 1].join("\n")}\n{line}\n{lines[line_number..].join("\n")}"
      expect read_files([text]).problems.map(problem => problem.source)
        == [Source { file: "file1", line_number, text: line }]
    }
  }
}

test "the sample tournament reads without a problem" {
  expect fixtures.read(fixtures.sample).rallies.size == 332
}
