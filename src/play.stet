// A rally from the chosen team's side. Everything that the coach sees is made from Plays, which
// have no ends and none of the scout's squares.
import ./court { Side, Zone }
import ./tournament { Kind, Rally, SetNumber, Slot, Source, Touch }

pub data Player { team: Text, shirt: Size }

pub fn Player.title(self) -> Text { "{@team}{@shirt}" }

// A touch, from the chosen team's side.
pub data Shot { side: Side, player: Player, kind: Kind, zone: Zone }

// The points are those before the serve.
pub data Play {
  opponent: Text,
  match_title: Text,
  set_number: SetNumber,
  our_points: Size,
  their_points: Size,
  shots: List<Shot>,
  winner: Side,
  source: Source,
}

// Returns none if the team wasn't in the rally's match.
pub fn Play.of(rally: Rally, team: Str) -> Play? {
  spec teams = rally.occasion.fixture
  claim (result is not none) == (team == teams.first or team == teams.second)

  // The opponent, the score and the winner don't depend on which team the match names first.
  claim if result is some(play) {
    (play.opponent, play.our_points, play.their_points)
      == if team == teams.first {
        (teams.second, rally.score.first, rally.score.second)
      } else {
        (teams.first, rally.score.second, rally.score.first)
      }
  }

  claim if result is some(play) { (play.winner is :ours) == (teams.team(rally.winner) == team) }

  // It leads back to the original rally.
  claim if result is some(play) {
    play.match_title == teams.title
      and play.set_number == rally.occasion.set_number
      and play.source == rally.source
  }

  // Every touch is kept, with its player, and its zone as the team saw it from the end that it had
  // in this rally.
  claim if result is some(play) {
    play.shots.size == rally.touches.size and every at, touch in rally.touches {
      play.shots[at].kind == touch.kind
        and play.shots[at].player.team == teams.team(touch.by)
        and play.shots[at].player.shirt == touch.shirt
        and (play.shots[at].side is :ours) == (teams.team(touch.by) == team)
        and play.shots[at].zone == touch.mark.seen_from(
          if teams.team(rally.occasion.near) == team { :near } else { :far }
        )
    }
  }

  fixture = rally.occasion.fixture
  us = try fixture.slot_of(team)
  Play {
    opponent: fixture.team(us.other()),
    match_title: fixture.title,
    set_number: rally.occasion.set_number,
    our_points: rally.score.of(us),
    their_points: rally.score.of(us.other()),
    shots: rally.touches.map(touch => shot_of(touch, rally, us)),
    winner: side_of(rally.winner, us),
    source: rally.source,
  }
}

fn side_of(slot: Slot, us: Slot) -> Side {
  if slot == us { :ours } else { :theirs }
}

fn shot_of(touch: Touch, rally: Rally, us: Slot) -> Shot {
  Shot {
    side: side_of(touch.by, us),
    player: Player { team: rally.occasion.fixture.team(touch.by), shirt: touch.shirt },
    kind: touch.kind,
    zone: touch.mark.seen_from(rally.occasion.end_of(us)),
  }
}

// Whether the touch at this position is an attack that the other team blocked. Its zone is then
// where the blocker met the ball, which never landed there.
pub fn Play.is_blocked(self, at: Size) -> Bool {
  shot = @shots[at]
  meets_block =
    @shots.get(at + 1) is some(next) and next.kind.phase is :block and next.side != shot.side
  meets_block and shot.kind.phase is :attack and shot.zone is :inside(..)
}

// A play is in many lists at once, so the lists share it.
pub type Plays = List<Frozen<Play>>

pub fn plays_of(rallies: [Rally], team: Str) -> Plays {
  // Each rally of the team's matches is there once, in the scout's order, and no other is.
  spec played = rallies.filter(
    rally => team == rally.occasion.fixture.first or team == rally.occasion.fixture.second
  )
  claim result.size == played.size
  claim every at, rally in played { Play.of(rally, team) == result[at].value }

  rallies.filter_map(rally => Play.of(rally, team)).map(play => Frozen.of(play))
}
