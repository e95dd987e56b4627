// Assesses a template on its riskiest day, and finds the shortest length within a budget.
import ./chance { Chance }
import ./odds { Live, Odds }
import ./sounds { Place, Sounds }
import ./volumes { Day, Lifetime, Volumes }

// A template's random places. Longer versions of it repeat the last one.
pub type Places = List<Place> where it.size > 0

// How a template with `length` random places does on the riskiest day.
pub data Assessment { length: Int, sounds: Sounds, odds: Odds }

pub type Advice =
  | shortest(Assessment)
  | zero_budget   // Two codes may always turn out the same, however long they are.
  | single_sound  // The last place has only one sound, so repeating it doesn't help.

pub data Plan { day: Day, given: Assessment, advice: Advice }

pub fn plan(places: Places, daily: Volumes, lifetime: Lifetime, budget: Chance) -> Plan {
  day = volumes.riskiest_day(daily, lifetime)
  advice = advise(places, day.live, budget)
  given = if advice is :shortest(found) and found.length == places.size {
    found
  } else {
    assess(places, day.live)
  }

  Plan { day, given, advice }
}

fn assess(places: Places, live: Live) -> Assessment {
  var heard = Sounds()
  for place in places { heard.add_place(place) }
  Assessment { length: places.size, sounds: heard, odds: odds.of(heard, live) }
}

fn advise(places: Places, live: Live, budget: Chance) -> Advice {
  if budget.is_zero() and live >= 2 { return :zero_budget }

  var heard = Sounds(), length = 0
  loop {
    place = places[min(length, places.size - 1)]
    if length >= places.size and place.size == 1 { return :single_sound }
    heard.add_place(place)
    length += 1
    if odds_within(heard, live, budget) is some(found) {
      return :shortest(Assessment { length, sounds: heard, odds: found })
    }
  }
}

// Returns the odds, or none if the collision chance is over the budget.
fn odds_within(heard: Sounds, live: Live, budget: Chance) -> Odds? {
  // A third of the codes take a ninth of the work, and are enough to rule out most lengths.
  if live >= 3 and odds_within(heard, live / 3, budget) is none { return none }
  found = odds.of(heard, live)
  if found.collision.is_at_most(budget) { found } else { none }
}
