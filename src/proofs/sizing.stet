// Why the riskiest day speaks for every day, and why a search may stop.
part of sizing

proof fn resized_to_fit(places: Places, length: Int) {
  require 0 <= length <= places.size
  claim resized(places, length) == places[..length]
}

proof fn within_on_every_day(
  places: [Place],
  daily: Volumes,
  lifetime: Int,
  most: Int,
  limit: Chance,
) {
  require every day: Int { live_on(day, daily, lifetime) <= most }
  require is_within(places, most, limit)
  claim every day: Int { is_within(places, live_on(day, daily, lifetime), limit) } by {
    odds.fewer_codes_are_safer(places, live_on(day, daily, lifetime), most, limit)
  }
}

proof fn no_day_is_riskier(
  found: Assessment,
  places: [Place],
  daily: Volumes,
  lifetime: Int,
  most: Int,
) {
  require every day: Int { live_on(day, daily, lifetime) <= most }
  require found.is_true_of(places, most)
  claim every day: Int {
    is_within(places, live_on(day, daily, lifetime), found.risk.highest())
  }

  within_on_every_day(places, daily, lifetime, most, found.risk.highest())
}

proof fn zero_is_out_of_reach(places: Places, longest: Int, live: Int, budget: Chance) {
  require live >= 2, budget.cases.value() == 0
  claim none_within(places, longest, live, budget)
  prove every length in 1..=longest { not is_within(resized(places, length), live, budget) } by {
    odds.two_codes_may_collide(resized(places, length), live, budget)
  }
}

proof fn repeating_never_helps(places: Places, longest: Int, live: Int, budget: Chance) {
  require live >= 0,
    places[places.size - 1].size == 1,
    none_within(places, places.size, live, budget)
  claim none_within(places, longest, live, budget)

  if longest > places.size {
    repeating_never_helps(places, longest - 1, live, budget)
    odds.single_sound_adds_nothing(
      resized(places, longest - 1),
      places[places.size - 1],
      live,
      budget,
    )
  }
}

proof fn no_length_is_left(places: Places, length: Int, live: Int, budget: Chance) {
  require live >= 0, length >= places.size, places[places.size - 1].size == 1
  require none_within(places, length, live, budget)
  claim every longest: Int { none_within(places, longest, live, budget) } by {
    repeating_never_helps(places, longest, live, budget)
  }
}

spec fn Advice.is_right(self, places: Places, live: Int, budget: Chance) -> Bool {
  match self {
    :shortest(found) => found.length >= 1
      and is_within(resized(places, found.length), live, budget)
      and none_within(places, found.length - 1, live, budget)
    :safe(_) => true
    :zero_budget | :single_sound => every length: Int { none_within(places, length, live, budget) }
  }
}

proof fn advice_agrees(advice: Advice, other: Advice, places: Places, live: Int, budget: Chance) {
  require advice.is_right(places, live, budget), other.is_right(places, live, budget)
  claim if advice is :shortest(found) and other is not :safe(_) {
    other is :shortest(same) and same.length == found.length
  }

  claim if advice is :zero_budget | :single_sound { other is not :shortest(_) }

  if advice is :shortest(found) { prove not none_within(places, found.length, live, budget) }
  if other is :shortest(found) { prove not none_within(places, found.length, live, budget) }
}

proof fn more_places_more_sounds(places: [Place], length: Int) {
  require 0 <= length <= places.size
  claim weights_of(places[..length]).size <= weights_of(places).size

  if length < places.size {
    earlier = places[..places.size - 1]
    more_places_more_sounds(earlier, length)
  }
}

proof fn work_of_length(places: Places, heard: Sounds, live: Live) {
  require have_weights(places, [1, 2, 5]), heard.places.size <= 12
  require every i, place in heard.places { place == places[min(i, places.size - 1)] }
  claim work.is_small(heard, 91) and every place in places { place.size <= 36 }
  claim if is_in_reach(places, live, 150_000) { odds_estimate(heard, live) <= 11_300_000_000 }
  claim if is_in_reach(places, live, 40_000) { odds_estimate(heard, live) <= 810_000_000 }

  // With that, each estimate is at most (live / 2 + 51) * groups * live.
  work.ordinary_is_small(heard)
}
