// Reads one rally in the scout's shorthand: the score, the touches and the winner.
//
//     3-2 THA1 sl b5, MAS2 rf b4, MAS2 fh a4, MAS3 ar c2 > MAS
import ./court { Mark }
import ./scout_line { Line, Mistake, first_word, parse_number, parse_team }
import ./tournament { Fixture, Kind, Occasion, Rally, Score, Slot, Touch }

const team_size = 3

const letters = ascii_set_where(c => c is 'a'..='z' | 'A'..='Z')

// There's one serve, which comes first and doesn't land in the server's half, nobody plays a ball
// that landed in the other team's half, and each team has three players at most.
pub spec fn could_be_played(touches: [Touch], near: Slot) -> Bool {
  touches.size > 0
    and not lands_in_half_of(touches[0].mark, touches[0].by == near)
    and (every at, touch in touches { touch.kind.is_serve() == (at == 0) })
    and players_of(:first, touches) <= 3
    and players_of(:second, touches) <= 3
    and every at in 1..touches.size {
      not lands_in_half_of(touches[at - 1].mark, touches[at].by != near)
    }
}

// A serve that went into the net or out is the last touch, and its team didn't win.
pub spec fn any_missed_serve_loses(rally: Rally) -> Bool {
  every at, touch in rally.touches {
    if touch.kind.is_serve() and touch.mark is :net | :out {
      at == rally.touches.size - 1 and rally.winner != touch.by
    }
  }
}

spec fn players_of(team: Slot, touches: [Touch]) -> Int {
  Set.of(touches.filter(touch => touch.by == team).map(touch => touch.shirt)).size
}

spec fn lands_in_half_of(mark: Mark, is_near_team: Bool) -> Bool {
  mark is :square(square) and (square.row <= 3) == is_near_team
}

pub fn parse(line: Line, occasion: Occasion) -> Rally {
  claim if succeeds {
    result.source == line.source() and result.occasion == occasion
  }

  claim if succeeds { could_be_played(result.touches, occasion.near) }
  claim if succeeds { any_missed_serve_loses(result) }

  // No touch between the commas is passed over.
  spec written = first_word(line.content.cut('>').0).1
  claim if succeeds { result.touches.size == written.parts(',').size }

  // How the touches are read doesn't depend on the teams' ends.
  claim if succeeds { result.touches == parse_touches(written, occasion.fixture) }

  (play, some(winner_code)) = line.content.cut('>')
    else fail Mistake { message: "a rally ends with its winner, as in > {occasion.fixture.first}" }

  (score_word, touch_list) = first_word(play)
  score = parse_score(score_word)
  touches = parse_touches(touch_list, occasion.fixture)
  winner = parse_team(winner_code.trim(), occasion.fixture)

  check_missed_serve(touches, winner, occasion.fixture)
  check_serve(touches, occasion)
  check_halves(touches, occasion)
  check_players(touches, :first, occasion.fixture)
  check_players(touches, :second, occasion.fixture)
  Rally { occasion, score, touches, winner, source: line.source() }
}

// A forgotten `near` line can't turn a rally round. If a line is accepted with the teams at their
// right ends, and also with them at the wrong ones, it has no square to draw.
pub fn wrong_ends_draw_no_square(line: Line, right: Occasion) -> Bool {
  claim if succeeds { result }

  _ = parse(line, right)
  turned = parse(line, Occasion { ..right, near: right.near.other() })
  turned.touches.all(touch => touch.mark is :net | :out)
}

fn parse_score(word: Str) -> Score {
  if word.cut('-') is (left, some(right))
      and parse_number(left) is some(first)
      and parse_number(right) is some(second) {
    return Score { first, second }
  }

  fail Mistake { message: "\"{word}\" isn't a score, such as 3-2" }
}

fn parse_touches(touch_list: Str, fixture: Fixture) -> List<Touch> {
  claim if succeeds { result.size == touch_list.parts(',').size }

  var touches = List<Touch>()
  for text in touch_list.split(',') { touches.push(parse_touch(text, fixture)) }
  touches
}

fn parse_touch(text: Str, fixture: Fixture) -> Touch {
  [player, code, place] = text.words().list()
    else fail Mistake { message: "\"{text.trim()}\" isn't a player, a kind of touch and a zone" }

  shirt_at = player.skip(0, letters)
  shirt = parse_number(player[shirt_at..])
    else fail Mistake { message: "\"{player}\" isn't a player, such as {fixture.first}1" }

  kind = Kind.from_code(code) else fail Mistake { message: "\"{code}\" isn't a kind of touch" }
  mark = Mark.parse(place)
    else fail Mistake { message: "\"{place}\" isn't a zone: write a1 to c6, net or out" }

  Touch { by: parse_team(player[..shirt_at], fixture), shirt, kind, mark }
}

// A serve that's written net or out ends the rally, and the other team wins it.
fn check_missed_serve(touches: [Touch], winner: Slot, fixture: Fixture) {
  serve = touches[0]
  if not serve.kind.is_serve() or serve.mark is :square(_) { return }
  if touches.size > 1 {
    fail Mistake { message: "play goes on after the missed serve" }
  }

  if winner == serve.by {
    team = fixture.team(serve.by)
    fail Mistake { message: "{team} is given the point after its own missed serve" }
  }
}

// A change of ends that the scout forgot to note would mirror every zone after it. It shows up as a
// serve into the server's own half.
fn check_serve(touches: [Touch], occasion: Occasion) {
  serve = touches[0]
  if not serve.kind.is_serve() { fail Mistake { message: "a rally begins with a serve" } }
  if touches[1..].any(touch => touch.kind.is_serve()) {
    fail Mistake { message: "only the first touch can be a serve" }
  }

  if serve.mark is :square(square) and square.end() == occasion.end_of(serve.by) {
    team = occasion.fixture.team(serve.by)
    fail Mistake { message: "{team} serves into its own half. Did the teams change ends?" }
  }
}

// Either team may play a ball that came off the net or went outside the lines.
fn check_halves(touches: [Touch], occasion: Occasion) {
  claim succeeds == every at in 1..touches.size {
    not lands_in_half_of(touches[at - 1].mark, touches[at].by != occasion.near)
  }

  for at in 1..touches.size {
    by = touches[at].by
    if touches[at - 1].mark is :square(square) and square.end() != occasion.end_of(by) {
      team = occasion.fixture.team(by)
      fail Mistake { message: "touch {at + 1} is by {team}, but the ball is in the other half" }
    }
  }
}

// Substitutes only come on between rallies.
fn check_players(touches: [Touch], team: Slot, fixture: Fixture) {
  claim fails == (players_of(team, touches) > 3)

  shirts = Set.of(touches.filter(touch => touch.by == team).map(touch => touch.shirt))
  if shirts.size > team_size {
    fail Mistake {
      message: "{fixture.team(team)} has more than {team_size} players in this rally: "
        + shirts.map(shirt => "{shirt}").join(", "),
    }
  }
}
