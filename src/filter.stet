// Which of the chosen team's rallies the coach is looking at.
import ./play { Play, Plays }

// How the chosen team stood in the set, before the serve.
pub table Standing | title: Str {
  any_score        | "any score"
  ahead            | "ahead"
  level            | "level"
  behind           | "behind"
  close            | "within 2 points"
}

fn Standing.fits(self, lead: Int) -> Bool {
  match self {
    :any_score => true
    :ahead => lead > 0
    :level => lead == 0
    :behind => lead < 0
    :close => lead.abs() <= 2
  }
}

pub data Filter {
  opponent: Text? = none,
  standing: Standing = :any_score,
  // Leaves out the start of each set, until either team has this many points.
  from_points: Size = 0,
}

// What the coach means by a filter.
pub spec fn Filter.asks_for(self, play: Play) -> Bool {
  (ours, theirs) = (play.our_points, play.their_points)
  (@opponent is none or @opponent == play.opponent)
    and (ours >= @from_points or theirs >= @from_points)
    and (@standing is not :ahead or ours > theirs)
    and (@standing is not :level or ours == theirs)
    and (@standing is not :behind or ours < theirs)
    and (@standing is not :close or (ours <= theirs + 2 and theirs <= ours + 2))
}

pub fn Filter.keeps(self, play: Play) -> Bool {
  claim result == @asks_for(play)

  if @opponent is some(code) and code != play.opponent { return false }
  max(play.our_points, play.their_points) >= @from_points
    and @standing.fits(play.our_points - play.their_points)
}

pub fn Filter.part_of_set(self) -> Text {
  if @from_points == 0 { "whole sets" } else { "from {@from_points.with_noun("point", "points")}" }
}

pub fn Filter.apply(self, plays: Plays) -> Plays {
  claim identical(result, plays.filter(play => @asks_for(play.value)))

  plays.filter(play => @keeps(play.value))
}

pub proof fn no_filter_hides_nothing(play: Play) { claim Filter {}.keeps(play) }
