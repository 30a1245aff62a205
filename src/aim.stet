// Which of a row's zones paid best and worst. Where to aim is a choice like any other, so a zone
// that has too few balls is never named.
import ./court { Zone }
import ./ranking { Minimum, Tally }
import ./rows { Row }

// A zone, and how the balls that landed there went.
pub data Aim { zone: Zone, tally: Tally }

pub data Advice { best: Aim, worst: Aim }

spec fn is_ranked(zone: Zone, tally: Tally, minimum: Int) -> Bool {
  zone is :inside(..) and tally.seen >= minimum
}

// This is positive if `a` won the larger share, and 0 if the shares are equal.
spec fn lead(a: Tally, b: Tally) -> Int { a.won * b.seen - b.won * a.seen }

spec fn Aim.wins_tie(self, zone: Zone, tally: Tally) -> Bool {
  @tally.seen > tally.seen or @tally.seen == tally.seen and @zone.place() <= zone.place()
}

// `landings` are the row's, which the caller counts just once for this and for the court.
pub fn advice(row: Row, landings: Map<Zone, Tally>, minimum: Minimum) -> Advice? {
  spec is_a_choice = row.path.size > 0 and row.subject is not :ended

  // There's advice whenever there's something to choose between.
  claim if is_a_choice and result is none {
    every zone, tally in landings {
      every other_zone, other in landings {
        if is_ranked(zone, tally, minimum) and is_ranked(other_zone, other, minimum) {
          lead(tally, other) == 0
        }
      }
    }
  }

  // The coach is never steered by net, out or blocked, or by a zone that he has hardly seen.
  claim if result is some(Advice { best, worst }) {
    is_a_choice
      and is_ranked(best.zone, best.tally, minimum)
      and is_ranked(worst.zone, worst.tally, minimum)
      and landings.get(best.zone) == best.tally
      and landings.get(worst.zone) == worst.tally
      and lead(best.tally, worst.tally) > 0
  }

  claim if result is some(Advice { best, worst }) {
    every zone, tally in landings {
      if is_ranked(zone, tally, minimum) {
        (lead(best.tally, tally) > 0 or lead(best.tally, tally) == 0 and best.wins_tie(zone, tally))
          and (lead(worst.tally, tally) < 0
            or lead(worst.tally, tally) == 0 and worst.wins_tie(zone, tally))
      }
    }
  }

  // The first screen's top row mixes both teams' serves, and nobody chooses how a rally ends.
  if row.path.is_empty() or row.subject is :ended { return none }

  aims = landings.entry_list()
    .map(entry => Aim { zone: entry.key, tally: entry.value })
    .filter(aim => aim.zone is :inside(..) and not aim.tally.is_rare(minimum))
  best = try pick(aims, :best)
  worst = try pick(aims, :worst)
  if best.tally.beats(worst.tally) { Advice { best, worst } } else { none }
}

type Extreme = best | worst

fn pick(aims: [Aim], wanted: Extreme) -> Aim? {
  proved require every aim in aims { aim.tally.seen > 0 }
  claim (result is none) == aims.is_empty()
  claim if result is some(chosen) {
    aims.has(chosen) and every aim in aims { not aim.goes_before(chosen, wanted) }
  }

  var chosen = try aims.first()
  for aim in aims {
    if aim.goes_before(chosen, wanted) { chosen = aim }
  }

  chosen
}

fn Aim.goes_before(self, other: Aim, wanted: Extreme) -> Bool {
  if @tally.beats(other.tally) { return wanted is :best }
  if other.tally.beats(@tally) { return wanted is :worst }
  if @tally.seen != other.tally.seen { return @tally.seen > other.tally.seen }
  @zone.place() < other.zone.place()
}
