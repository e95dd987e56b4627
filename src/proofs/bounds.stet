// Why the exact odds lie within the bounds.
//
// It follows a draw one code at a time. The chance that the next code *clashes* with a clean draw
// is bounded on both sides, and adding up those steps bounds the collision chance.
part of bounds

proof fn scaled_tallies(weights: [Int], factor: Int) {
  claim alike_pairs(scaled(weights, factor)) == alike_pairs(weights) * (factor * factor)
  claim alike_triples(scaled(weights, factor))
    == alike_triples(weights) * (factor * factor * factor)

  if weights.size > 0 { scaled_tallies(weights[..weights.size - 1], factor) }
}

proof fn products_tallies(weights: [Int], place: [Weight]) {
  claim alike_pairs(products(weights, place))
    == alike_pairs(weights) * place.sum(weight => weight * weight)
  claim alike_triples(products(weights, place))
    == alike_triples(weights) * place.sum(weight => weight * weight * weight)

  if place.last() is some(last) {
    products_tallies(weights, place[..place.size - 1])
    scaled_tallies(weights, last)
  }
}

// The draws of `live + 1` codes that are clean until their last code, which is a retry.
spec fn clashes(weights: [Int], live: Int) -> Int {
  clean_draws(weights, live) * weights.sum() - clean_draws(weights, live + 1)
}

// The ways to follow a clean draw of `live` codes with two that share a new sound from `endings`.
spec fn twice_ending_in(endings: [Int], weights: [Int], live: Int) -> Int {
  last = endings.last() else return 0
  twice_ending_in(endings[..endings.size - 1], weights, live)
    + last * last * draws_avoiding(weights, last, live)
}

spec fn are_among(endings: [Int], weights: [Int]) -> Bool {
  every weight in endings { weights.has(weight) }
}

proof fn clashes_by_sound(endings: [Int], weights: [Int], live: Int) {
  require live >= 0
  claim draws_ending_in(endings, weights, live + 1)
    == clean_draws(weights, live + 1) * endings.sum()
      - (live + 1) * twice_ending_in(endings, weights, live)

  if endings.size > 0 { clashes_by_sound(endings[..endings.size - 1], weights, live) }
}

// The last code may clash with any of the earlier ones.
proof fn count_clashes(weights: [Int], live: Int) {
  require live >= 1
  claim clashes(weights, live) == live * twice_ending_in(weights, weights, live - 1)

  clashes_by_sound(weights, weights, live - 1)
  odds.longer_draws(weights, live)
}

proof fn opposite_orders(weight: Int, other: Int, avoiding: Int, other_avoiding: Int) {
  require weight >= 1
  require (weight <= other and other_avoiding <= avoiding)
    or (other <= weight and avoiding <= other_avoiding)
  claim weight * weight * avoiding + other * other_avoiding * weight
    <= other * (weight * avoiding) + other_avoiding * (weight * weight)
}

proof fn against_one_sound(endings: [Int], weights: [Int], other: Int, live: Int) {
  require are_positive(weights), are_among(endings, weights), weights.has(other), live >= 0

  spec avoiding = draws_avoiding(weights, other, live)
  claim twice_ending_in(endings, weights, live) + other * avoiding * endings.sum()
    <= other * draws_ending_in(endings, weights, live) + avoiding * alike_pairs(endings)

  if endings.last() is some(last) {
    against_one_sound(endings[..endings.size - 1], weights, other, live)
    odds.heavier_is_avoided_less(weights, min(last, other), max(last, other), live)
    opposite_orders(last, other, draws_avoiding(weights, last, live), avoiding)
  }
}

// Chebyshev's sum inequality: a clean draw has no more than its share of the heavy sounds.
proof fn clean_draws_are_light(endings: [Int], weights: [Int], live: Int) {
  require are_positive(weights), are_among(endings, weights), live >= 0
  claim twice_ending_in(endings, weights, live) * endings.sum()
    <= draws_ending_in(endings, weights, live) * alike_pairs(endings)

  if endings.last() is some(last) {
    rest = endings[..endings.size - 1]
    clean_draws_are_light(rest, weights, live)
    against_one_sound(rest, weights, last, live)
    light_step(
      twice_ending_in(rest, weights, live),
      draws_ending_in(rest, weights, live),
      rest.sum(),
      alike_pairs(rest),
      last,
      draws_avoiding(weights, last, live),
    )
  }
}

proof fn light_step(twice: Int, once: Int, codes: Int, pairs: Int, last: Int, avoiding: Int) {
  require last >= 1, twice * codes <= once * pairs
  require twice + last * avoiding * codes <= last * once + avoiding * pairs
  claim (twice + last * last * avoiding) * (codes + last)
    <= (once + last * avoiding) * (pairs + last * last)
}

proof fn scale(low: Int, high: Int, factor: Int) {
  require low <= high, factor >= 0
  claim low * factor <= high * factor
}

proof fn cancel(low: Int, high: Int, factor: Int) {
  require low * factor <= high * factor, factor > 0
  claim low <= high
}

// The upper bound on the retry chance.
proof fn most_clashes(weights: [Int], live: Int) {
  require are_positive(weights), live >= 0
  claim clashes(weights, live) * weights.sum()
    <= live * alike_pairs(weights) * clean_draws(weights, live)

  if live == 0 {
    odds.one_code_is_clean(weights)
  } else {
    count_clashes(weights, live)
    clean_draws_are_light(weights, weights, live - 1)
    odds.longer_draws(weights, live - 1)
  }
}

// The upper bound on the collision chance.
proof fn most_collisions(weights: [Int], live: Int) {
  require are_positive(weights), weights.sum() >= 1, live >= 0

  spec all = all_draws(weights, live)
  claim 2 * (all - clean_draws(weights, live)) * weights.sum() * weights.sum()
    <= live * (live - 1) * alike_pairs(weights) * all

  if live > 0 {
    most_collisions(weights, live - 1)
    most_clashes(weights, live - 1)
    odds.collides_from_two(weights, live - 1)
    upper_step(
      all_draws(weights, live - 1),
      clean_draws(weights, live - 1),
      clean_draws(weights, live),
      weights.sum(),
      alike_pairs(weights),
      live - 1,
    )
  }
}

proof fn upper_step(all: Int, clean: Int, longer: Int, codes: Int, pairs: Int, live: Int) {
  require codes >= 1, pairs >= 0, live >= 0, clean <= all
  require 2 * (all - clean) * codes * codes <= live * (live - 1) * pairs * all
  require (clean * codes - longer) * codes <= live * pairs * clean
  claim 2 * (codes * all - longer) * codes * codes <= (live + 1) * live * pairs * (codes * all)
}

proof fn squares_are_positive(weights: [Int], x: Int, y: Int) {
  require are_positive(weights)
  claim 2 * x * y * alike_pairs(weights) <= x * x * weights.sum() + y * y * alike_triples(weights)

  if weights.last() is some(last) {
    squares_are_positive(weights[..weights.size - 1], x, y)
    scale(0, (x - y * last) * (x - y * last), last)
  }
}

proof fn tallies_in_order(weights: [Int]) {
  require are_positive(weights)
  claim 0 <= weights.sum() <= alike_pairs(weights) <= alike_triples(weights)
  claim alike_pairs(weights) <= weights.sum() * weights.sum()

  if weights.last() is some(last) {
    rest = weights[..weights.size - 1]
    tallies_in_order(rest)
  }
}

proof fn tangent(avoiding: Int, reach: Int, clean: Int, x: Int, y: Int) {
  require avoiding >= 0, clean >= 0, clean <= avoiding * reach

  spec line = 2 * x * y - y * y * reach
  claim clean * line <= avoiding * x * x

  if line > 0 { scale(0, (x - y * reach) * (x - y * reach), avoiding) }
}

// The Cauchy-Schwarz inequality, in a form that can be added up one sound at a time.
proof fn tangents_add_up(endings: [Int], weights: [Int], live: Int, x: Int, y: Int) {
  require are_positive(weights), are_among(endings, weights), live >= 0

  spec clean = clean_draws(weights, live + 1)
  spec pairs = alike_pairs(endings)
  claim clean
      * (2 * x * y * pairs - y * y * (weights.sum() * pairs + live * alike_triples(endings)))
    <= twice_ending_in(endings, weights, live) * x * x

  if endings.last() is some(last) {
    avoiding = draws_avoiding(weights, last, live)
    reach = weights.sum() + live * last
    tangents_add_up(endings[..endings.size - 1], weights, live, x, y)
    odds.one_more_avoiding(weights, last, live)
    odds.clean_until_outnumbered(weights, live + 1)
    tangent(avoiding, reach, clean, x, y)
    scale(clean * (2 * x * y - y * y * reach), avoiding * x * x, last * last)
  }
}

// A lower bound on the retry chance.
proof fn least_clashes(weights: [Int], live: Int) {
  require are_positive(weights), weights.sum() >= 1, live >= 1

  spec pairs = alike_pairs(weights)
  spec reach = weights.sum() * pairs + (live - 1) * alike_triples(weights)
  claim live * clean_draws(weights, live) * pairs * pairs <= clashes(weights, live) * reach
  claim clashes(weights, live) >= 0

  twice = twice_ending_in(weights, weights, live - 1)
  tallies_in_order(weights)
  tangents_add_up(weights, weights, live - 1, reach, pairs)
  cancel(clean_draws(weights, live) * pairs * pairs, twice * reach, reach)
  count_clashes(weights, live)
  odds.clean_until_outnumbered(weights, live)
}

// The variance of the count of pairs that sound alike, on the scale of `least_collision`, but
// without its factor of 2.
spec fn variance(codes: Int, pairs: Int, triples: Int, live: Int) -> Int {
  pairs * (codes * codes - pairs) + 2 * (live - 2) * (codes * triples - pairs * pairs)
}

// The lower bound on the collision chance, when `drawn` reaches `live`.
proof fn least_collisions(weights: [Int], drawn: Int, live: Int) {
  require are_positive(weights), weights.sum() >= 1, 1 <= drawn <= live

  spec codes = weights.sum()
  spec pairs = alike_pairs(weights)
  spec spread = variance(codes, pairs, alike_triples(weights), live)
  spec clean = clean_draws(weights, drawn)
  claim drawn * (drawn - 1) * pairs * pairs * clean
    <= 2 * (all_draws(weights, drawn) - clean) * spread

  if drawn == 1 {
    odds.collides_from_two(weights, 1)
  } else {
    least_collisions(weights, drawn - 1, live)
    least_clashes(weights, drawn - 1)
    squares_are_positive(weights, pairs, codes)
    cancel(pairs * pairs, codes * alike_triples(weights), codes)
    lower_step(
      all_draws(weights, drawn - 1),
      clean_draws(weights, drawn - 1),
      clean,
      codes,
      pairs * pairs,
      codes * pairs + (drawn - 2) * alike_triples(weights),
      spread,
      drawn - 1,
    )
  }
}

proof fn lower_step(
  all: Int,
  clean: Int,
  longer: Int,
  codes: Int,
  both: Int,
  reach: Int,
  spread: Int,
  live: Int,
) {
  spec clashing = clean * codes - longer

  require codes >= 1, both >= 0, live >= 1, clashing >= 0, codes * reach - live * both <= spread
  require live * clean * both <= clashing * reach
  require live * (live - 1) * both * clean <= 2 * (all - clean) * spread

  claim (live + 1) * live * both * longer <= 2 * (codes * all - longer) * spread

  scale(live * clean * both, clashing * reach, codes)

  // The new code's clashes make up for the `live` pairs that it adds.
  prove live * both * longer <= clashing * spread
  scale(live * (live - 1) * both * clean, 2 * (all - clean) * spread, codes)
}

proof fn odds_at_the_ends(places: [Place], live: Int) {
  require live >= 0

  spec weights = weights_of(places)
  claim weights.size >= 1 and all_draws(weights, live) > 0
  claim if live < 2 { clean_draws(weights, live) == all_draws(weights, live) }
  claim if live == 1 { clean_draws(weights, live) == weights.sum() }
  claim clean_draws(weights, live) >= 0
    and (clean_draws(weights, live) == 0) == (live > weights.size)

  odds.weights_are_positive(places)
  odds.clean_until_outnumbered(weights, live)
  odds.collides_from_two(weights, live)
}

proof fn retry_is_bounded(places: [Place], live: Int) {
  require live >= 1

  spec weights = weights_of(places)
  spec tries = clean_draws(weights, live - 1) * weights.sum()
  claim clean_draws(weights, live) >= 0
  claim (tries - clean_draws(weights, live)) * (weights.sum() * weights.sum())
    <= alike_pairs(weights) * (live - 1) * tries

  odds.weights_are_positive(places)
  most_clashes(weights, live - 1)
}

proof fn collision_is_bounded(places: [Place], live: Int) {
  require live >= 0

  spec weights = weights_of(places)
  spec all = all_draws(weights, live)
  claim clean_draws(weights, live) >= 0
  claim (all - clean_draws(weights, live)) * (weights.sum() * weights.sum() * 2)
    <= alike_pairs(weights) * live * (live - 1) * all

  odds.weights_are_positive(places)
  most_collisions(weights, live)
}

proof fn least_is_bounded(places: [Place], live: Int, cases: Int, total: Int) {
  spec weights = weights_of(places)
  spec pairs = alike_pairs(weights)
  spec spread = variance(weights.sum(), pairs, alike_triples(weights), live)
  spec all = all_draws(weights, live)

  require live >= 2, cases == pairs * pairs * live * (live - 1), total == cases + 2 * spread

  claim cases * all <= (all - clean_draws(weights, live)) * total

  odds.weights_are_positive(places)
  least_collisions(weights, live, live)
}

// Bounds settle a budget only as the exact chance would.
pub proof fn side_is_sure(risk: Risk, places: [Place], live: Int, budget: Chance) {
  require risk.holds(weights_of(places), live), live >= 0
  claim odds.is_within(places, live, risk.highest())
  claim risk.is_open(budget)
    or risk.highest().exceeds(budget) != odds.is_within(places, live, budget)

  odds_at_the_ends(places, live)
}
