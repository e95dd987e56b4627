// Why the recurrence counts clean draws, and how that count behaves.
part of odds

// The clean draws that leave out one sound, whose weight is `weight`.
pub spec fn draws_avoiding(weights: [Int], weight: Int, live: Int) -> Int {
  if live <= 0 { return 1 }
  clean_draws(weights, live) - live * weight * draws_avoiding(weights, weight, live - 1)
}

// The clean draws of `live + 1` codes whose last code has one of the sounds in `endings`.
pub spec fn draws_ending_in(endings: [Int], weights: [Int], live: Int) -> Int {
  endings.sum(weight => weight * draws_avoiding(weights, weight, live))
}

spec fn group_total(groups: [Group], avoiding: [Integer], count: Int) -> Int {
  if count <= 0 or count > groups.size or count > avoiding.size { return 0 }
  last = groups[count - 1]
  group_total(groups, avoiding, count - 1)
    + avoiding[count - 1].value() * (last.weight.value() * last.count.value())
}

proof fn avoiding_the_last(others: [Int], last: Int, live: Int) {
  require live >= 0
  claim draws_avoiding(others + [last], last, live) == clean_draws(others, live)

  if live > 0 { avoiding_the_last(others, last, live - 1) }
}

proof fn avoiding_another(others: [Int], last: Int, weight: Int, live: Int) {
  require live >= 0
  claim draws_avoiding(others + [last], weight, live)
    == draws_avoiding(others, weight, live) + live * last * draws_avoiding(others, weight, live - 1)

  if live > 0 { avoiding_another(others, last, weight, live - 1) }
}

proof fn ending_in_others(endings: [Int], others: [Int], last: Int, live: Int) {
  require live >= 0
  claim draws_ending_in(endings, others + [last], live)
    == draws_ending_in(endings, others, live)
      + live * last * draws_ending_in(endings, others, live - 1)

  if endings.last() is some(weight) {
    ending_in_others(endings[..endings.size - 1], others, last, live)
    avoiding_another(others, last, weight, live)
  }
}

// The heart of the recurrence: each longer clean draw ends in exactly one sound.
pub proof fn longer_draws(weights: [Int], live: Int) {
  require live >= 0
  claim draws_ending_in(weights, weights, live) == clean_draws(weights, live + 1)

  if weights.last() is some(last) {
    others = weights[..weights.size - 1]
    longer_draws(others, live)
    if live > 0 { longer_draws(others, live - 1) }
    ending_in_others(others, others, last, live)
    avoiding_the_last(others, last, live)
  }
}

proof fn ending_in_copies(weight: Int, count: Int, weights: [Int], live: Int) {
  require count >= 0
  claim draws_ending_in(copies(weight, count), weights, live)
    == draws_avoiding(weights, weight, live) * (weight * count)

  if count > 0 { ending_in_copies(weight, count - 1, weights, live) }
}

proof fn ending_in_groups(
  weights: [Int],
  groups: [Group],
  avoiding: [Integer],
  live: Int,
  count: Int,
) {
  require 0 <= count <= groups.size, avoiding.size == groups.size
  require every i in 0..groups.size {
    avoiding[i].value() == draws_avoiding(weights, groups[i].weight.value(), live)
  }

  claim group_total(groups, avoiding, count)
    == draws_ending_in(ungrouped(groups[..count]), weights, live)

  if count > 0 {
    last = groups[count - 1]
    ending_in_groups(weights, groups, avoiding, live, count - 1)
    ending_in_copies(last.weight.value(), last.count.value(), weights, live)
  }
}

proof fn longer_draws_by_group(weights: [Int], groups: [Group], avoiding: [Integer], live: Int) {
  require live >= 0, is_permutation(ungrouped(groups), weights), avoiding.size == groups.size
  require every i in 0..groups.size {
    avoiding[i].value() == draws_avoiding(weights, groups[i].weight.value(), live)
  }

  claim group_total(groups, avoiding, groups.size) == clean_draws(weights, live + 1)

  ending_in_groups(weights, groups, avoiding, live, groups.size)

  // The groups list the sounds in another order, which doesn't change a sum over them.
  permutation_sum(
    ungrouped(groups),
    weights,
    weight => weight * draws_avoiding(weights, weight, live),
  )
  longer_draws(weights, live)
}

pub spec fn are_positive(weights: [Int]) -> Bool {
  every weight in weights { weight >= 1 }
}

proof fn products_are_positive(weights: [Int], place: [Weight]) {
  require are_positive(weights)
  claim are_positive(sounds.products(weights, place))
  claim sounds.products(weights, place).size >= if place.size > 0 { weights.size } else { 0 }

  if place.size > 0 { products_are_positive(weights, place[..place.size - 1]) }
}

pub proof fn weights_are_positive(places: [Place]) {
  claim are_positive(weights_of(places))
  claim weights_of(places).size >= 1 and weights_of(places).sum() >= 1

  if places.last() is some(last) {
    weights_are_positive(places[..places.size - 1])
    products_are_positive(weights_of(places[..places.size - 1]), last)
  }
}

// The pigeonhole principle, and its converse.
pub proof fn clean_until_outnumbered(weights: [Int], live: Int) {
  require are_positive(weights)
  claim if live <= weights.size {
    clean_draws(weights, live) > 0
  } else {
    clean_draws(weights, live) == 0
  }

  if weights.size > 0 and live > 0 {
    clean_until_outnumbered(weights[..weights.size - 1], live)
    clean_until_outnumbered(weights[..weights.size - 1], live - 1)
  }
}

// The last code of a clean draw can't be any of the earlier ones.
pub proof fn one_more_code(weights: [Int], live: Int) {
  require are_positive(weights), live >= 0
  claim clean_draws(weights, live + 1) <= (weights.sum() - live) * clean_draws(weights, live)

  if weights.last() is some(last) {
    others = weights[..weights.size - 1]
    one_more_code(others, live)
    if live > 0 { one_more_code(others, live - 1) }
    clean_until_outnumbered(others, live - 1)
    growth_step(
      clean_draws(others, live - 1),
      clean_draws(others, live),
      clean_draws(others, live + 1),
      others.sum(),
      last,
      live,
    )
  }
}

proof fn growth_step(shorter: Int, same: Int, longer: Int, total: Int, last: Int, live: Int) {
  require shorter >= 0, last >= 1, live >= 0
  require longer <= (total - live) * same, live == 0 or same <= (total - live + 1) * shorter
  claim longer + (live + 1) * last * same <= (total + last - live) * (same + live * last * shorter)
}

pub proof fn one_code_is_clean(weights: [Int]) { claim clean_draws(weights, 1) == weights.sum() }

pub proof fn collides_from_two(weights: [Int], live: Int) {
  require are_positive(weights), weights.sum() >= 1, live >= 0
  claim if live < 2 {
    clean_draws(weights, live) == all_draws(weights, live)
  } else {
    clean_draws(weights, live) < all_draws(weights, live)
  }

  one_code_is_clean(weights)
  if live >= 2 {
    collides_from_two(weights, live - 1)
    one_more_code(weights, live - 1)
    clean_until_outnumbered(weights, live - 1)
  }
}

// Leaves out one sound that has this weight.
spec fn without(weights: [Int], weight: Int) -> [Int] {
  last = weights.last() else return []
  others = weights[..weights.size - 1]
  if last == weight { others } else { without(others, weight) + [last] }
}

proof fn avoiding_leaves_out(weights: [Int], weight: Int, live: Int) {
  require are_positive(weights), weights.has(weight), live >= 0
  decreases weights.size

  spec rest = without(weights, weight)
  claim are_positive(rest) and rest.sum() == weights.sum() - weight
  claim draws_avoiding(weights, weight, live) == clean_draws(rest, live)

  others = weights[..weights.size - 1]
  last = weights[weights.size - 1]
  if last == weight {
    avoiding_the_last(others, last, live)
  } else {
    avoiding_leaves_out(others, weight, live)
    if live > 0 { avoiding_leaves_out(others, weight, live - 1) }
    avoiding_another(others, last, weight, live)
  }
}

pub proof fn one_more_avoiding(weights: [Int], weight: Int, live: Int) {
  require are_positive(weights), weights.has(weight), live >= 0

  spec avoiding = draws_avoiding(weights, weight, live)
  claim avoiding >= 0
    and clean_draws(weights, live + 1) <= avoiding * (weights.sum() + live * weight)

  avoiding_leaves_out(weights, weight, live)
  avoiding_leaves_out(weights, weight, live + 1)
  one_more_code(without(weights, weight), live)
  clean_until_outnumbered(without(weights, weight), live)
}

pub proof fn heavier_is_avoided_less(weights: [Int], light: Int, heavy: Int, live: Int) {
  require are_positive(weights), weights.has(light), weights.has(heavy), light <= heavy, live >= 0
  decreases weights.size
  claim draws_avoiding(weights, heavy, live) <= draws_avoiding(weights, light, live)

  if light < heavy and live > 0 {
    others = weights[..weights.size - 1]
    last = weights[weights.size - 1]
    avoiding_another(others, last, light, live)
    avoiding_another(others, last, heavy, live)
    if last == light or last == heavy {
      avoiding_the_last(others, last, live)
      one_more_avoiding(others, if last == light { heavy } else { light }, live - 1)
    } else {
      heavier_is_avoided_less(others, light, heavy, live)
      heavier_is_avoided_less(others, light, heavy, live - 1)
    }
  }
}

proof fn safer_step(all: Int, clean: Int, longer: Int, codes: Int, cases: Int, total: Int) {
  require codes >= 1, total > 0, longer <= codes * clean
  require (codes * all - longer) * total <= cases * (codes * all)
  claim (all - clean) * total <= cases * all
}

pub proof fn fewer_codes_are_safer(places: [Place], fewer: Int, live: Int, limit: Chance) {
  require 0 <= fewer <= live
  claim if is_within(places, live, limit) { is_within(places, fewer, limit) }

  if fewer < live and is_within(places, live, limit) {
    weights = weights_of(places)
    weights_are_positive(places)
    one_more_code(weights, live - 1)
    clean_until_outnumbered(weights, live - 1)
    safer_step(
      all_draws(weights, live - 1),
      clean_draws(weights, live - 1),
      clean_draws(weights, live),
      weights.sum(),
      limit.cases.value(),
      limit.total.value(),
    )
    fewer_codes_are_safer(places, fewer, live - 1, limit)
  }
}

pub proof fn two_codes_may_collide(places: [Place], live: Int, limit: Chance) {
  require live >= 2, limit.cases.value() == 0
  claim not is_within(places, live, limit)

  weights_are_positive(places)
  collides_from_two(weights_of(places), live)
}

proof fn scaled_draws(weights: [Int], factor: Int, live: Int) {
  require live >= 0
  claim clean_draws(scaled(weights, factor), live)
    == big.power(factor, live) * clean_draws(weights, live)

  if live > 0 and weights.last() is some(last) {
    others = weights[..weights.size - 1]
    scaled_draws(others, factor, live)
    scaled_draws(others, factor, live - 1)
  }
}

proof fn power_of_product(a: Int, b: Int, n: Int) {
  claim big.power(a * b, n) == big.power(a, n) * big.power(b, n)

  if n > 0 { power_of_product(a, b, n - 1) }
}

pub proof fn single_sound_adds_nothing(places: [Place], place: Place, live: Int, limit: Chance) {
  require place.size == 1, live >= 0
  claim is_within(places + [place], live, limit) == is_within(places, live, limit)

  weights = weights_of(places)
  longer = weights_of(places + [place])
  prove longer == scaled(weights, place[0])
  sounds.scaled_total(weights, place[0])
  scaled_draws(weights, place[0], live)
  power_of_product(weights.sum(), place[0], live)
}

pub proof fn exact_odds_at_the_ends(found: Odds, places: [Place], live: Int) {
  require found.are_exact(weights_of(places), live), live >= 0
  claim found.collision.equals(1, 1) == (live > weights_of(places).size)
  claim found.collision.equals(0, 1) == (live < 2)

  weights_are_positive(places)
  clean_until_outnumbered(weights_of(places), live)
  collides_from_two(weights_of(places), live)
}
