// Why multiplying the weights of each position gives the weights of whole codes.
part of codes

// Lists each sound that the codes have.
spec fn all_sounds(choices: [[Char]], confusables: Confusables) -> [[Char]] {
  last = choices.last() else return [[]]
  extended(
    all_sounds(choices[..choices.size - 1], confusables),
    distinct(confusables.sounds_of(last)),
  )
}

// Whether `weights` says how many of the codes have each sound.
pub spec fn are_weights(weights: [Int], choices: [[Char]], confusables: Confusables) -> Bool {
  opaque
  is_tally(all_sounds(choices, confusables), weights, heard(all_codes(choices), confusables))
}

proof fn count_with_ending(starts: [[Char]], last: Char, start: [Char], end: Char) {
  claim starts.map(each => each + [last]).count_of(start + [end])
    == if end == last { starts.count_of(start) } else { 0 }

  if starts.size > 0 {
    count_with_ending(starts[..starts.size - 1], last, start, end)
  }
}

proof fn count_in_extended(starts: [[Char]], ends: [Char], start: [Char], end: Char) {
  claim extended(starts, ends).count_of(start + [end])
    == starts.count_of(start) * ends.count_of(end)

  if ends.last() is some(last) {
    count_in_extended(starts, ends[..ends.size - 1], start, end)
    count_with_ending(starts, last, start, end)
  }
}

proof fn parts_of_extended(starts: [[Char]], ends: [Char]) {
  claim every whole in extended(starts, ends) {
    whole.size > 0 and starts.has(whole[..whole.size - 1]) and ends.has(whole[whole.size - 1])
  }

  if ends.size > 0 { parts_of_extended(starts, ends[..ends.size - 1]) }
}

proof fn heard_with_ending(starts: [[Char]], last: Char, confusables: Confusables) {
  claim heard(starts.map(start => start + [last]), confusables)
    == heard(starts, confusables).map(start => start + [confusables.sound(last)])

  if starts.size > 0 {
    heard_with_ending(starts[..starts.size - 1], last, confusables)
  }
}

proof fn heard_extended(starts: [[Char]], ends: [Char], confusables: Confusables) {
  claim heard(extended(starts, ends), confusables)
    == extended(heard(starts, confusables), confusables.sounds_of(ends))

  if ends.last() is some(last) {
    heard_extended(starts, ends[..ends.size - 1], confusables)
    heard_with_ending(starts, last, confusables)
  }
}

proof fn weights_with_ending(sounds: [[Char]], pool: [[Char]], ends: [Char], end: Char) {
  claim sounds.map(start => start + [end]).map(sound => extended(pool, ends).count_of(sound))
    == scaled(sounds.map(sound => pool.count_of(sound)), ends.count_of(end))

  if sounds.last() is some(last) {
    weights_with_ending(sounds[..sounds.size - 1], pool, ends, end)
    count_in_extended(pool, ends, last, end)
  }
}

proof fn weights_multiply(
  sounds: [[Char]],
  pool: [[Char]],
  listed: [Char],
  ends: [Char],
  place: [Weight],
) {
  require place.size == listed.size,
    every i in 0..place.size { place[i] == ends.count_of(listed[i]) }
  claim extended(sounds, listed).map(sound => extended(pool, ends).count_of(sound))
    == products(sounds.map(sound => pool.count_of(sound)), place)

  if listed.last() is some(last) {
    weights_multiply(sounds, pool, listed[..listed.size - 1], ends, place[..place.size - 1])
    weights_with_ending(sounds, pool, ends, last)
  }
}

proof fn is_listed_once(
  sounds: [[Char]],
  weights: [Int],
  pool: [[Char]],
  ends: [Char],
  sound: [Char],
) {
  require is_tally(sounds, weights, pool)
  require extended(sounds, distinct(ends)).has(sound) or extended(pool, ends).has(sound)
  claim extended(sounds, distinct(ends)).count_of(sound) == 1
  claim extended(pool, ends).count_of(sound) >= 1

  parts_of_extended(sounds, distinct(ends))
  parts_of_extended(pool, ends)
  start = sound[..sound.size - 1]
  end = sound[sound.size - 1]
  prove sound == start + [end]
  prove sounds.count_of(start) == 1 and pool.count_of(start) >= 1
  prove distinct(ends).count_of(end) == 1 and ends.count_of(end) >= 1
  count_in_extended(sounds, distinct(ends), start, end)
  count_in_extended(pool, ends, start, end)
}

proof fn tallies_multiply(
  sounds: [[Char]],
  weights: [Int],
  pool: [[Char]],
  ends: [Char],
  place: Place,
) {
  require is_tally(sounds, weights, pool), place == distinct(ends).map(end => ends.count_of(end))
  claim is_tally(extended(sounds, distinct(ends)), products(weights, place), extended(pool, ends))

  longer_sounds = extended(sounds, distinct(ends))
  longer_pool = extended(pool, ends)
  weights_multiply(sounds, pool, distinct(ends), ends, place)
  prove every sound in longer_sounds {
    longer_sounds.count_of(sound) == 1 and longer_pool.has(sound)
  } by {
    is_listed_once(sounds, weights, pool, ends, sound)
  }

  prove every sound in longer_pool { longer_sounds.has(sound) } by {
    is_listed_once(sounds, weights, pool, ends, sound)
  }
}

pub proof fn empty_code_has_weights(confusables: Confusables) {
  claim are_weights([1], [], confusables)
}

pub proof fn one_more_position(
  weights: [Int],
  choices: [[Char]],
  chars: [Char],
  place: Place,
  confusables: Confusables,
) {
  require are_weights(weights, choices, confusables), place == confusables.weights(chars)
  claim are_weights(products(weights, place), choices + [chars], confusables)

  heard_extended(all_codes(choices), chars, confusables)
  tallies_multiply(
    all_sounds(choices, confusables),
    weights,
    heard(all_codes(choices), confusables),
    confusables.sounds_of(chars),
    place,
  )
}

pub proof fn weights_count_codes(weights: [Int], choices: [[Char]], confusables: Confusables) {
  require are_weights(weights, choices, confusables)
  claim all_codes(choices).size == weights.sum()
  claim distinguishable(all_codes(choices), confusables) == weights.size

  sounds = all_sounds(choices, confusables)
  pool = heard(all_codes(choices), confusables)
  tally_counts_draws(sounds, weights, pool, 0)
  prove is_permutation(sounds, distinct(pool))
}

pub proof fn weights_decide_the_budget(
  places: [Place],
  choices: [[Char]],
  confusables: Confusables,
  live: Int,
  limit: Chance,
) {
  require are_weights(weights_of(places), choices, confusables), live >= 0
  claim is_within(all_codes(choices), confusables, live, limit)
    == odds.is_within(places, live, limit)

  tally_counts_collisions(
    all_sounds(choices, confusables),
    weights_of(places),
    all_codes(choices),
    confusables,
    live,
  )
}

proof fn count_of_tries(starts: [[[Char]]], lasts: [[Char]], confusables: Confusables) {
  claim extended(starts, lasts).count(draw => reaches_last(draw, confusables))
    == starts.count(draw => not has_collision(draw, confusables)) * lasts.size

  if lasts.last() is some(last) { count_of_tries(starts, lasts[..lasts.size - 1], confusables) }
}

proof fn count_of_retries(listed: [[[Char]]], confusables: Confusables) {
  spec tries = listed.filter(draw => reaches_last(draw, confusables))
  claim tries.count(draw => has_collision(draw, confusables))
    == tries.size - listed.count(draw => not has_collision(draw, confusables))

  if listed.last() is some(last) { count_of_retries(listed[..listed.size - 1], confusables) }
}

pub proof fn weights_decide_the_odds(
  found: Odds,
  places: [Place],
  choices: [[Char]],
  confusables: Confusables,
  live: Int,
) {
  require are_weights(weights_of(places), choices, confusables),
    live >= 0,
    found.are_exact(weights_of(places), live)
  claim are_exact(found, all_codes(choices), confusables, live)

  weights = weights_of(places)
  listed = all_codes(choices)
  weights_count_codes(weights, choices, confusables)
  tally_counts_collisions(all_sounds(choices, confusables), weights, listed, confusables, live)
  count_of_retries(draws(listed, live), confusables)
  if live > 0 {
    tally_counts_collisions(
      all_sounds(choices, confusables),
      weights,
      listed,
      confusables,
      live - 1,
    )
    count_of_tries(draws(listed, live - 1), listed, confusables)
    odds.weights_are_positive(places)
    odds.clean_until_outnumbered(weights, live)
    odds.clean_until_outnumbered(weights, live - 1)
  }
}

pub proof fn weights_decide_the_bounds(
  found: Bounds,
  places: [Place],
  choices: [[Char]],
  confusables: Confusables,
  live: Int,
) {
  require are_weights(weights_of(places), choices, confusables),
    found.hold(weights_of(places), live)
  claim are_bounded(found, all_codes(choices), confusables, live)

  weights = weights_of(places)
  listed = all_codes(choices)
  weights_count_codes(weights, choices, confusables)
  tally_counts_collisions(all_sounds(choices, confusables), weights, listed, confusables, live)
  tally_counts_collisions(all_sounds(choices, confusables), weights, listed, confusables, live - 1)
  count_of_retries(draws(listed, live), confusables)
  count_of_tries(draws(listed, live - 1), listed, confusables)
  odds.weights_are_positive(places)
  odds.clean_until_outnumbered(weights, live)
}
