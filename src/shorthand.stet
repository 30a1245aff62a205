// Reads a scout's files, whose headings say who played each rally, when, and from which end.
//
//     team THA Thailand
//     team MAS Malaysia
//     match THA MAS Final
//     set 1
//     near THA
//     0-0 THA1 sl b5, MAS2 rf out > THA
import unicode
import ./rally_line
import ./scout_line { Line, Mistake, first_word, parse_number, parse_team }
import ./tournament { Fixture, Occasion, Rally, SetNumber, Slot, Source, Tournament }

pub data Problem { source: Source, message: Text }

pub fn Problem.describe(self) -> Text { "{@source.file}:{@source.line_number}: {@message}" }

// A set, whichever way round its match names the teams.
data SetKey { teams: List<Text>, title: Text, number: SetNumber }

// What the headings have said since the last `match`.
data Heading {
  fixture: Fixture,
  set_number: SetNumber? = none,
  near: Slot? = none,
  // The lowest score that the set's next rally can have. It's higher if the scout missed some.
  least_score: (Int, Int) = (0, 0),
}

// The tournament is only complete if there are no problems.
pub type Reader {
  pub readonly tournament: Tournament = Tournament {},
  pub readonly problems: List<Problem> = [],
  codes_by_name_key: Map<Text, Text> = Map(),
  sets: Map<SetKey, Source> = Map(),
  heading: Heading? = none,
}
  claim every rally in @tournament.rallies { rally_line.any_missed_serve_loses(rally) }
  claim names_differ(@tournament.team_names)
  claim every code, name in @tournament.team_names {
    @codes_by_name_key.get(name_key(name)) == code
  }

pub fn Reader.new() -> Reader { Reader {} }

pub fn Reader.add_file(edit self, file: Str, contents: Str) {
  spec lines = contents.lines()
  claim @adds_to(old self, file, lines)

  // Each mistake that's found is reported at its own line.
  claim every Reader.add_line(_, line) failed mistake {
    @problems.has(Problem { source: line.source(), message: mistake.message })
  }

  // If nothing is reported, every line was read without a mistake, and each of the file's rallies
  // was loaded once, in order.
  claim if @problems.size == old @problems.size {
    every at, line in lines { was_accepted(at + 1, line) }
  }

  claim if @problems.size == old @problems.size {
    @line_numbers() == (old self).line_numbers() + rally_line_numbers(lines, lines.size)
  }

  @heading = none

  // Under a wrong or missing heading, the rest of the match would repeat the same problem.
  var waits_for_match = false
  for index, text in contents.lines() {
    invariant if @problems.size == old @problems.size {
      not waits_for_match
        and @line_numbers() == (old self).line_numbers() + rally_line_numbers(lines, index)
    }

    invariant if @problems.size == old @problems.size {
      every at in 0..index { was_accepted(at + 1, lines[at]) }
    }

    line = Line.new(file, index + 1, text)
    if line.kind is :match_heading(_) { waits_for_match = false }
    if waits_for_match and line.kind is not :team_heading(_) { continue }

    @add_line(line) catch mistake {
      @problems.push(Problem { source: line.source(), message: mistake.message })
      if @leaves_headings_in_doubt(line) { waits_for_match = true }
    }
  }
}

// A wrong rally only spoils its own line, unless what's wrong is that a heading is missing.
fn Reader.leaves_headings_in_doubt(self, wrong: Line) -> Bool {
  wrong.kind is not :rally or @occasion() is none
}

fn Reader.add_line(edit self, line: Line) {
  claim @problems == old @problems

  // Only a blank line, a comment, one of the four headings or a rally is accepted.
  claim if succeeds and content(line.text).size > 0 and not is_rally_line(line.text) {
    is_heading_line(line.text)
  }

  claim if succeeds { not line.text.trim().has('\r') }

  // A rally's line adds just that rally, under the headings in force, and no other line adds any.
  claim if succeeds and is_rally_line(line.text) {
    @tournament.rallies.last() is some(rally)
      and @tournament.rallies == old @tournament.rallies + [rally]
      and rally.source == line.source()
      and rally.occasion == (old self).occasion()
      and rally_line.could_be_played(rally.touches, rally.occasion.near)
  } else {
    @tournament.rallies == old @tournament.rallies
  }

  if line.run_together() is some(sign) {
    // The heading before the comment is still read, so that a team's matches aren't reported for
    // lack of its team line.
    if sign is :rally_in_comment and line.kind is not :rally { @add_content(line) }
    fail Mistake { message: sign.message }
  }

  @add_content(line)
}

fn Reader.add_content(edit self, line: Line) {
  match line.kind {
    :blank => {}
    :rally => @add_rally(line)
    :team_heading(rest) => @add_team(rest)
    :match_heading(rest) => @start_match(rest)
    :set_heading(rest) => @start_set(rest, line.source())
    :near_heading(rest) => @set_near(rest)
    :unknown(word) => fail Mistake {
      message: "a line begins with team, match, set, near or a score, but found \"{word}\"",
    }
  }
}

// Two names or titles are the same if they only differ in case, spaces or invisible characters.
fn name_key(name: Str) -> Text {
  visible = unicode.split_where(name, unicode.is_default_ignorable).join("")
  unicode.name_key(unicode.words(visible).join(""))
}

pub spec fn names_differ(team_names: Map<Text, Text>) -> Bool {
  every code, name in team_names {
    every other_code, other_name in team_names {
      code == other_code or name_key(name) != name_key(other_name)
    }
  }
}

fn Reader.add_team(edit self, rest: Str) {
  (word, name) = first_word(rest)
  if name.is_empty() or not word.bytes.all(byte => byte.is_letter()) {
    fail Mistake { message: "a team has a code of letters and a name, as in team THA Thailand" }
  }

  (code, key) = (word.upper_ascii(), name_key(name))
  if @tournament.team_names.get(code) is some(earlier) and name_key(earlier) != key {
    fail Mistake { message: "{code} already stands for {earlier}" }
  }

  if @codes_by_name_key.get(key) is some(owner) and owner != code {
    fail Mistake {
      message: "{owner} already has this name. If it's another team, give it another name",
    }
  }

  @codes_by_name_key[key] = code
  _ = @tournament.team_names.get_or_insert(code, name)
}

fn Reader.start_match(edit self, rest: Str) {
  (first_code, after_first) = first_word(rest)
  (second_code, title) = first_word(after_first)
  (first, second) = (first_code.upper_ascii(), second_code.upper_ascii())
  if second.is_empty() or first == second {
    fail Mistake { message: "a match has two different teams, as in match THA MAS Final" }
  }

  for code in [first, second] {
    if not @tournament.team_names.has(code) {
      fail Mistake { message: "no team line declares {code}" }
    }
  }

  @heading = Heading { fixture: Fixture { first, second, title } }
}

// The teams change ends between sets, so each set has to say again who is near.
fn Reader.start_set(edit self, rest: Str, source: Source) {
  edit heading = @heading else fail Mistake { message: "set comes after a match line" }
  written = parse_number(rest) else fail Mistake { message: "a set has a number, as in set 1" }
  number = SetNumber.of(written) else fail Mistake { message: "sets are numbered from 1" }

  fixture = heading.fixture
  teams = [fixture.first, fixture.second].sorted()
  key = SetKey { teams, title: name_key(fixture.title), number }
  if @sets.get(key) is some(earlier) {
    fail Mistake {
      message: "this set was already read at {earlier.file}:{earlier.line_number}. "
        + "If it's another match, give it another title",
    }
  }

  @sets[key] = source
  heading = Heading { fixture, set_number: number }
}

fn Reader.set_near(edit self, code: Str) {
  edit heading = @heading else fail Mistake { message: "near comes after a match line" }
  heading.near = parse_team(code, heading.fixture)
}

fn Reader.occasion(self) -> Occasion? {
  heading = try @heading
  Occasion { fixture: heading.fixture, set_number: try heading.set_number, near: try heading.near }
}

fn Reader.add_rally(edit self, line: Line) {
  occasion = @occasion() else fail Mistake {
    message: "a rally needs a match line, a set line and then a near line above it",
  }

  rally = rally_line.parse(line, occasion)
  edit heading = @heading else panic("an occasion comes from a heading")
  (first, second) = replace(edit heading.least_score, score_after(rally))
  if rally.score.first < first or rally.score.second < second {
    fail Mistake { message: "the score goes back: the rally before made it {first}-{second}" }
  }

  @tournament.rallies.push(rally)
}

fn score_after(rally: Rally) -> (Int, Int) {
  match rally.winner {
    :first => (rally.score.first + 1, rally.score.second)
    :second => (rally.score.first, rally.score.second + 1)
  }
}

// The rest are terms for the claims above. They share only first_word with what they check.

spec fn content(line: Str) -> Str { line.cut('#').0.trim() }

spec fn is_rally_line(line: Str) -> Bool { content(line).first() is some('0'..='9') }

spec fn is_heading_line(line: Str) -> Bool {
  first_word(content(line)).0.lower_ascii() is "team" | "match" | "set" | "near"
}

spec fn quotes(source: Source, file: Str, lines: [Str]) -> Bool {
  source.file == file
    and 1 <= source.line_number <= lines.size
    and source.text == lines[source.line_number - 1]
}

// What was read or reported before is still there, and all that's new names its own file and line.
spec fn Reader.adds_to(self, before: Reader, file: Str, lines: [Str]) -> Bool {
  rallies = @tournament.rallies
  before.problems.is_prefix_of(@problems)
    and before.tournament.rallies.is_prefix_of(rallies)
    and (every problem in @problems[before.problems.size..] { quotes(problem.source, file, lines) })
    and every rally in rallies[before.tournament.rallies.size..] {
      quotes(rally.source, file, lines)
    }
}

spec fn Reader.line_numbers(self) -> [Int] {
  @tournament.rallies.map(rally => Int(rally.source.line_number))
}

// The numbers of the lines that begin as a rally does, among the first `count`.
spec fn rally_line_numbers(lines: [Str], count: Int) -> [Int] {
  range_list(1, count + 1)
    .filter(number => lines.get(number - 1) is some(line) and is_rally_line(line))
}

spec fn was_accepted(line_number: Int, text: Str) -> Bool {
  any Reader.add_line(_, line) returned _ { line.number == line_number and line.text == text }
}
