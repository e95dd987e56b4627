// Assesses a template on its riskiest day, and finds the shortest length within a budget.
import ./chance { Chance }
import ./odds { Live, Odds }
import ./sounds { Place, Sounds }
import ./volumes { Day, Lifetime, Volumes }
import ./work { Allowance }

// A template's random places. Longer versions of it repeat the last one.
pub type Places = List<Place> where it.size > 0

// How a template with `length` random places does on the riskiest day.
pub data Assessment { length: Int, sounds: Sounds, odds: Odds }

pub type Advice =
  | shortest(Assessment)
  | zero_budget   // Two codes may always turn out the same, however long they are.
  | single_sound  // The last place has only one sound, so repeating it doesn't help.

// The parts that are too large for exact work are none.
pub data Plan { day: Day, given: Assessment?, advice: Advice? }

// The search and the given template each get the whole allowance, so that either can be answered
// without the other.
pub fn plan(
  places: Places,
  daily: Volumes,
  lifetime: Lifetime,
  budget: Chance,
  allowance: Allowance = Allowance {},
) -> Plan {
  day = volumes.riskiest_day(daily, lifetime)
  advice: Advice? = advise(places, day.live, budget, allowance) catch work.TooLarge(_) { none }
  if advice is some(:shortest(found)) and found.length == places.size {
    return Plan { day, given: found, advice }
  }

  given: Assessment? = assess(places, day.live, allowance) catch work.TooLarge(_) { none }
  Plan { day, given, advice }
}

fn assess(places: Places, live: Live, allowed: Allowance) -> Assessment {
  var heard = Sounds(), allowance = allowed
  for place in places {
    allowance.spend(work.of_adding(heard, place))
    heard.add_place(place)
  }

  allowance.check(work.of_odds(heard, live))
  Assessment { length: places.size, sounds: heard, odds: odds.of(heard, live) }
}

fn advise(places: Places, live: Live, budget: Chance, allowed: Allowance) -> Advice {
  if budget.is_zero() and live >= 2 { return :zero_budget }

  var heard = Sounds(), allowance = allowed, length = 0
  loop {
    place = places[min(length, places.size - 1)]
    if length >= places.size and place.size == 1 { return :single_sound }
    allowance.spend(work.of_adding(heard, place))
    heard.add_place(place)
    length += 1

    // Longer codes only take more work, so there's no use in going on past one that's too large.
    allowance.check(work.of_odds(heard, live))
    if odds_within(heard, live, budget, edit allowance) is some(found) {
      return :shortest(Assessment { length, sounds: heard, odds: found })
    }
  }
}

// Returns the odds, or none if the collision chance is over the budget.
fn odds_within(heard: Sounds, live: Live, budget: Chance, edit allowance: Allowance) -> Odds? {
  // A third of the codes take a ninth of the work, and are enough to rule out most lengths.
  if live >= 3 and not heard.are_outnumbered_by(live) {
    _ = try odds_within(heard, live / 3, budget, edit allowance)
  }

  allowance.spend(work.of_odds(heard, live))
  found = odds.of(heard, live)
  if found.collision.is_at_most(budget) { found } else { none }
}
