// Wins by zone: which of a row's zones paid best and worst. Where to send the ball is a choice like
// any other, so a zone that has too few balls is never named.
import ./court { Zone }
import ./ranking { Minimum, Tally }
import ./rows { Row }

// A zone, and how the balls that landed there went.
pub data ZoneWins { zone: Zone, tally: Tally }

pub data BestAndWorst { best: ZoneWins, worst: ZoneWins }

spec fn is_ranked(zone: Zone, tally: Tally, minimum: Int) -> Bool {
  zone is :inside(..) and tally.seen >= minimum
}

// This is positive if `a` won the larger share, and 0 if the shares are equal.
spec fn lead(a: Tally, b: Tally) -> Int { a.won * b.seen - b.won * a.seen }

spec fn ZoneWins.wins_tie(self, zone: Zone, tally: Tally) -> Bool {
  @tally.seen > tally.seen or @tally.seen == tally.seen and @zone.place() <= zone.place()
}

// `landings` are the row's, which the caller counts just once for this and for the court.
pub fn best_and_worst(row: Row, landings: Map<Zone, Tally>, minimum: Minimum) -> BestAndWorst? {
  spec is_a_choice = row.path.size > 0 and row.subject is not :ended

  // Two zones are named whenever there's something to choose between.
  claim if is_a_choice and result is none {
    every zone, tally in landings {
      every other_zone, other in landings {
        if is_ranked(zone, tally, minimum) and is_ranked(other_zone, other, minimum) {
          lead(tally, other) == 0
        }
      }
    }
  }

  // The coach is never steered by net or out, or by a zone that he has hardly seen.
  claim if result is some(BestAndWorst { best, worst }) {
    is_a_choice
      and is_ranked(best.zone, best.tally, minimum)
      and is_ranked(worst.zone, worst.tally, minimum)
      and landings.get(best.zone) == best.tally
      and landings.get(worst.zone) == worst.tally
      and lead(best.tally, worst.tally) > 0
  }

  claim if result is some(BestAndWorst { best, worst }) {
    every zone, tally in landings {
      if is_ranked(zone, tally, minimum) {
        (lead(best.tally, tally) > 0 or lead(best.tally, tally) == 0 and best.wins_tie(zone, tally))
          and (lead(worst.tally, tally) < 0
            or lead(worst.tally, tally) == 0 and worst.wins_tie(zone, tally))
      }
    }
  }

  // The first screen's top row mixes both teams' serves, and nobody chooses how a rally ends.
  if row.path.is_empty() or row.subject is :ended { return none }

  ranked = landings.entry_list()
    .map(entry => ZoneWins { zone: entry.key, tally: entry.value })
    .filter(each => each.zone is :inside(..) and not each.tally.is_rare(minimum))
  best = try pick(ranked, :best)
  worst = try pick(ranked, :worst)
  if best.tally.beats(worst.tally) { BestAndWorst { best, worst } } else { none }
}

type Extreme = best | worst

fn pick(ranked: [ZoneWins], wanted: Extreme) -> ZoneWins? {
  proved require every each in ranked { each.tally.seen > 0 }
  claim (result is none) == ranked.is_empty()
  claim if result is some(chosen) {
    ranked.has(chosen) and every each in ranked { not each.goes_before(chosen, wanted) }
  }

  var chosen = try ranked.first()
  for each in ranked {
    if each.goes_before(chosen, wanted) { chosen = each }
  }

  chosen
}

fn ZoneWins.goes_before(self, other: ZoneWins, wanted: Extreme) -> Bool {
  if @tally.beats(other.tally) { return wanted is :best }
  if other.tally.beats(@tally) { return wanted is :worst }
  if @tally.seen != other.tally.seen { return @tally.seen > other.tally.seen }
  @zone.place() < other.zone.place()
}
