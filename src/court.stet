// The court as the scout sees it, and as a team sees it.
//
// The scout stays behind one end all match and writes a Mark. The coach is only shown a Zone, and
// `Mark.seen_from` is the way from one to the other.

// An end of the court. The scout sits behind the near one.
pub type End = near | far

pub fn End.opposite(self) -> End {
  if self is :near { :far } else { :near }
}

pub type SquareColumn = Int where 1 <= it <= 3  // from the scout's left to his right
pub type SquareRow = Int where 1 <= it <= 6     // from the near back line to the far one

pub data Square { column: SquareColumn, row: SquareRow }

// The net is between rows 3 and 4.
pub fn Square.end(self) -> End {
  if @row <= 3 { :near } else { :far }
}

// Where a touch sent the ball, in the scout's terms.
pub type Mark = square(Square) | net | out

// Reads "net", "out" or a square from "a1" to "c6".
pub fn Mark.parse(word: Str) -> Mark? {
  lower = word.lower_ascii()
  if lower == "net" { return :net }
  if lower == "out" { return :out }
  [letter, digit] = lower.bytes else return none
  column = try SquareColumn.of(Int(letter) - Int('a') + 1)
  row = try SquareRow.of(Int(digit) - Int('0'))
  :square(Square { column, row })
}

// The chosen team, or its opponent.
pub table Side | word: Str | title: Str {
  ours         | "our"     | "Our"
  theirs       | "their"   | "Their"
}

pub type Depth = front | middle | back  // The front is at the net.
pub type Lane = left | center | right   // In both halves, as the chosen team faces the net.

// Where a touch sent the ball, from the chosen team's side.
pub type Zone = inside(Side, Depth, Lane) | net | out

pub fn Zone.title(self) -> Text {
  match self {
    :inside(half, depth, lane) => "{half.word} {depth.name} {lane.name}"
    :net => "the net"
    :out => "out"
  }
}

// The zone's position as the drawn court is read, row by row from its top left.
pub fn Zone.place(self) -> Int {
  match self {
    :inside(:theirs, depth, lane) => 3 * (2 - Int(depth)) + Int(lane)
    :inside(:ours, depth, lane) => 3 * (3 + Int(depth)) + Int(lane)
    :net => 18
    :out => 19
  }
}

table depth_of(row: SquareRow) -> Depth {
  3 or 4 => :front
  2 or 5 => :middle
  else   => :back
}

table lane_of(column: SquareColumn, our_end: End) -> Lane {
  2 | _     => :center
  1 | :near => :left
  3 | :far  => :left
  _ | _     => :right
}

pub fn Mark.seen_from(self, our_end: End) -> Zone {
  claim (result is :net) == (self is :net) and (result is :out) == (self is :out)

  // A team at the near end faces the way that the scout does, so it sees what he sees.
  claim if our_end is :near and self is :square(square) and result is :inside(half, depth, lane) {
    (half is :ours) == (square.row <= 3)
      and (depth is :front) == (3 <= square.row <= 4)
      and (depth is :back) == (square.row == 1 or square.row == 6)
      and (lane is :left) == (square.column == 1)
      and (lane is :right) == (square.column == 3)
  }

  match self {
    :square(square) => {
      half: Side = if square.end() == our_end { :ours } else { :theirs }
      :inside(half, depth_of(square.row), lane_of(square.column, our_end))
    }
    :net => :net
    :out => :out
  }
}

// When the teams change ends, the same shot lands on the square that's half a turn away. The coach
// must not see a difference.
pub proof fn changing_ends_moves_no_shot(before: Square, after: Square, end: End) {
  require after.column == 4 - before.column and after.row == 7 - before.row
  claim Mark.square(before).seen_from(end) == Mark.square(after).seen_from(end.opposite())
}

pub proof fn different_places_stay_apart(a: Mark, b: Mark, end: End) {
  claim (a.seen_from(end) == b.seen_from(end)) == (a == b)
}
