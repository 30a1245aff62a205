// Reads a scout's files, whose headings say who played each rally, when, and from which end.
//
//     team THA Thailand
//     team MAS Malaysia
//     match THA MAS Final
//     set 1
//     near THA
//     0-0 THA1 sl b5, MAS2 rf out > THA
import unicode
import ./rally_line { Mistake, first_word }
import ./tournament { Fixture, Occasion, Rally, Slot, Source, Tournament }

pub data Problem { source: Source, message: Text }

pub fn Problem.describe(self) -> Text { "{@source.file}:{@source.line_number}: {@message}" }

// A set, whichever way round its match names the teams.
data SetKey { teams: List<Text>, title: Text, number: Size }

// What the headings have said since the last `match`.
data Heading {
  fixture: Fixture,
  set_number: Size? = none,
  near: Slot? = none,
  // The lowest score that the set's next rally can have. It's higher if the scout missed some.
  least_score: (Int, Int) = (0, 0),
}

// The tournament is only complete if there are no problems.
pub type Reader {
  pub readonly tournament: Tournament = Tournament {},
  pub readonly problems: List<Problem> = [],
  sets: Map<SetKey, Source> = Map(),
  heading: Heading? = none,
}

pub fn Reader.new() -> Reader { Reader {} }

pub fn Reader.add_file(edit self, file: Str, contents: Str) {
  @heading = none

  // Under a wrong or missing heading, every line would repeat the same problem.
  var is_lost = false
  for index, text in contents.trim_prefix("\u{feff}").lines() {
    source = Source { file, line_number: index + 1, text }
    if has_odd_break(text) {
      message = "there's an odd line break in this line. End each line with LF or CR LF"
      @problems.push(Problem { source, message })
      is_lost = true
      continue
    }

    (keyword, rest) = first_word(rally_line.without_comment(text))
    word = keyword.lower_ascii()
    if word == "match" { is_lost = false }
    if word.is_empty() or (is_lost and word != "team") { continue }

    is_rally = word[0].is_digit()
    is_placed = @occasion() is not none
    (if is_rally { @add_rally(source) } else { @add_heading(word, rest, source) }) catch mistake {
      @problems.push(Problem { source, message: mistake.message })
      if not (is_rally and is_placed) { is_lost = true }
    }
  }
}

// An editor may show these as the end of a line. If they were let through, the rallies after one
// would vanish into a comment, a team's name or a match's title.
const odd_breaks: [Str; 6] = ["\r", "\x0b", "\x0c", "\u{85}", "\u{2028}", "\u{2029}"]

fn has_odd_break(line: Str) -> Bool {
  trimmed = line.trim()
  odd_breaks.any(odd => trimmed.contains(odd))
}

fn Reader.add_heading(edit self, keyword: Str, rest: Str, source: Source) {
  match keyword {
    "team" => @add_team(rest)
    "match" => @start_match(rest)
    "set" => @start_set(rest, source)
    "near" => {
      edit heading = @heading else fail Mistake { message: "near comes after a match line" }
      heading.near = rally_line.parse_team(rest, heading.fixture)
    }
    else => fail Mistake { message: "a line begins with team, match, set, near or a score" }
  }
}

fn Reader.add_team(edit self, rest: Str) {
  (word, name) = first_word(rest)
  if name.is_empty() or not word.bytes.all(byte => byte.is_letter()) {
    fail Mistake { message: "a team has a code of letters and a name, as in team THA Thailand" }
  }

  code = word.upper_ascii()
  if @tournament.team_names.get(code) is some(earlier)
      and unicode.name_key(earlier) != unicode.name_key(name) {
    fail Mistake { message: "{code} already stands for {earlier}" }
  }

  _ = @tournament.team_names.get_or_insert(code, name)
}

fn Reader.start_match(edit self, rest: Str) {
  (first_code, after_first) = first_word(rest)
  (second_code, title) = first_word(after_first)
  (first, second) = (first_code.upper_ascii(), second_code.upper_ascii())
  if second.is_empty() or first == second {
    fail Mistake { message: "a match has two different teams, as in match THA MAS Final" }
  }

  for code in [first, second] {
    if not @tournament.team_names.has(code) {
      fail Mistake { message: "no team line declares {code}" }
    }
  }

  @heading = Heading { fixture: Fixture { first, second, title } }
}

// The teams change ends between sets, so each set has to say again who is near.
fn Reader.start_set(edit self, rest: Str, source: Source) {
  edit heading = @heading else fail Mistake { message: "set comes after a match line" }
  number = rally_line.parse_number(rest)
    else fail Mistake { message: "a set has a number, as in set 1" }

  fixture = heading.fixture
  teams = [fixture.first, fixture.second].sorted()
  key = SetKey { teams, title: unicode.name_key(fixture.title), number }
  if @sets.get(key) is some(earlier) {
    fail Mistake {
      message: "this set was already read at {earlier.file}:{earlier.line_number}. "
        + "If it's another match, give it another title",
    }
  }

  @sets[key] = source
  heading = Heading { fixture, set_number: number }
}

fn Reader.occasion(self) -> Occasion? {
  heading = try @heading
  Occasion { fixture: heading.fixture, set_number: try heading.set_number, near: try heading.near }
}

fn Reader.add_rally(edit self, source: Source) {
  occasion = @occasion() else fail Mistake {
    message: "a rally needs a match line, a set line and then a near line above it",
  }

  rally = rally_line.parse(source, occasion)
  edit heading = @heading else panic("an occasion comes from a heading")
  (first, second) = replace(edit heading.least_score, score_after(rally))
  if rally.score.first < first or rally.score.second < second {
    fail Mistake { message: "the score goes back: the rally before made it {first}-{second}" }
  }

  @tournament.rallies.push(rally)
}

fn score_after(rally: Rally) -> (Int, Int) {
  match rally.winner {
    :first => (rally.score.first + 1, rally.score.second)
    :second => (rally.score.first, rally.score.second + 1)
  }
}
