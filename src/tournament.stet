// A tournament as the scout recorded it, before any team is chosen.
import ./court { End, Mark }

// The columns of README.md's table of touches. A dig is a reception.
pub type Phase = serve | reception | set | attack | block

pub table Kind    | code: Str | title: Str        | phase: Phase {
  instep_serve    | "sl"      | "instep serve"    | :serve
  inside_serve    | "si"      | "inside serve"    | :serve
  sole_serve      | "ss"      | "sole serve"      | :serve
  drop_serve      | "sd"      | "drop serve"      | :serve
  foot_reception  | "rf"      | "foot reception"  | :reception
  thigh_reception | "rt"      | "thigh reception" | :reception
  chest_reception | "rc"      | "chest reception" | :reception
  head_reception  | "rh"      | "head reception"  | :reception
  high_set        | "fh"      | "high set"        | :set
  quick_set       | "fq"      | "quick set"       | :set
  wide_set        | "fw"      | "wide set"        | :set
  roll_spike      | "ar"      | "roll spike"      | :attack
  sunback_spike   | "as"      | "sunback spike"   | :attack
  scissor_spike   | "ac"      | "scissor spike"   | :attack
  header          | "ah"      | "header"          | :attack
  tap             | "at"      | "tap"             | :attack
  free_ball       | "af"      | "free ball"       | :attack
  leg_block       | "bl"      | "leg block"       | :block
  back_block      | "bb"      | "back block"      | :block
}

pub fn Kind.is_serve(self) -> Bool { @phase is :serve }

pub fn Kind.from_code(code: Str) -> Kind? {
  for kind in Kind.all {
    if kind.code.equals_no_case_ascii(code) { return kind }
  }

  none
}

// One of a match's two teams, by the order in which the match names them.
pub type Slot = first | second

pub fn Slot.other(self) -> Slot {
  if self is :first { :second } else { :first }
}

// A match. `first` and `second` are teams' codes, in capitals.
pub data Fixture { first: Text, second: Text, title: Text } where first != second

pub fn Fixture.team(self, slot: Slot) -> Str {
  // Other claims name teams by this, so it mustn't mix them up.
  claim (result == @first) == (slot is :first) and (result == @second) == (slot is :second)

  if slot is :first { @first } else { @second }
}

pub fn Fixture.slot_of(self, code: Str) -> Slot? {
  if code == @first { :first } else if code == @second { :second } else { none }
}

pub data Score { first: Size, second: Size }

pub fn Score.of(self, slot: Slot) -> Size {
  if slot is :first { @first } else { @second }
}

pub type SetNumber = Size where it >= 1

// When a rally was played, and which team had the near end.
pub data Occasion { fixture: Fixture, set_number: SetNumber, near: Slot }

pub fn Occasion.end_of(self, slot: Slot) -> End {
  if slot == @near { :near } else { :far }
}

pub data Touch { by: Slot, shirt: Size, kind: Kind, mark: Mark }

// A line of a scout's file.
pub data Source { file: Text, line_number: Size, text: Text }

// `score` is the score before the serve.
pub data Rally {
  occasion: Occasion,
  score: Score,
  touches: List<Touch>,
  winner: Slot,
  source: Source,
}

// `team_names` has every team that the files declare, by its code.
pub data Tournament { team_names: Map<Text, Text> = Map(), rallies: List<Rally> = [] }
