// Why an ordinary template takes a bounded amount of work.
part of work

// The weights of `count` factors, each of which is 2 or 5.
spec fn with_factors(count: Int) -> [Int] {
  claim result.size == max(count, 0) + 1

  if count <= 0 { [1] } else { scaled(with_factors(count - 1), 2) + [big.power(5, count)] }
}

spec fn with_factors_up_to(count: Int) -> [Int] {
  claim count < 0 or 2 * result.size == (count + 1) * (count + 2)

  if count <= 0 { [1] } else { with_factors_up_to(count - 1) + with_factors(count) }
}

proof fn one_more_factor(count: Int, weight: Int) {
  require count >= 0, with_factors(count).has(weight)
  claim with_factors(count + 1).has(weight * 2) and with_factors(count + 1).has(weight * 5)

  if count > 0 and weight != big.power(5, count) { one_more_factor(count - 1, weight / 2) }
}

proof fn at_most_one_more_factor(count: Int, weight: Int, factor: Int) {
  require count >= 0, with_factors_up_to(count).has(weight), factor is 1 | 2 | 5
  claim with_factors_up_to(count + 1).has(weight * factor)

  if with_factors(count).has(weight) {
    one_more_factor(count, weight)
  } else {
    at_most_one_more_factor(count - 1, weight, factor)
  }
}

proof fn products_gain_a_factor(weights: [Int], place: [Weight], count: Int) {
  require count >= 0, every weight in weights { with_factors_up_to(count).has(weight) }
  require every factor in place { factor is 1 | 2 | 5 }
  claim every weight in products(weights, place) { with_factors_up_to(count + 1).has(weight) }

  if place.last() is some(factor) {
    products_gain_a_factor(weights, place[..place.size - 1], count)
    prove every weight in weights { with_factors_up_to(count + 1).has(weight * factor) } by {
      at_most_one_more_factor(count, weight, factor)
    }
  }
}

proof fn products_of_ones(weights: [Int], place: [Weight]) {
  require every weight in weights { weight == 1 }
  require every factor in place { factor == 1 }
  claim every weight in products(weights, place) { weight == 1 }

  if place.size > 0 { products_of_ones(weights, place[..place.size - 1]) }
}

proof fn few_weights(places: [Place]) {
  require have_weights(places, [1, 2, 5])
  claim every weight in weights_of(places) { with_factors_up_to(places.size).has(weight) }
  claim if have_weights(places, [1]) {
    every weight in weights_of(places) { weight == 1 }
  }

  claim 0 <= weights_of(places).sum() <= big.power(36, places.size)

  if places.last() is some(last) {
    earlier = places[..places.size - 1]
    few_weights(earlier)
    products_gain_a_factor(weights_of(earlier), last, earlier.size)
    if have_weights(places, [1]) { products_of_ones(weights_of(earlier), last) }
    sounds.products_totals(weights_of(earlier), last)
  }
}

proof fn each_group_is_listed(groups: [sounds.Group]) {
  claim every group in groups { ungrouped(groups).has(group.weight.value()) }

  if groups.size > 0 { each_group_is_listed(groups[..groups.size - 1]) }
}

proof fn few_groups(heard: Sounds, allowed: [Int]) {
  require every weight in weights_of(heard.places) { allowed.has(weight) }
  claim heard.groups.size <= allowed.size

  each_group_is_listed(heard.groups)
  pigeonhole(heard.groups, group => group.weight.value(), allowed)
}

proof fn few_bits(number: Int, bits: Int) {
  require bits >= 0, number < big.power(2, bits)
  claim big.bit_size(number) <= bits

  if number > 0 { few_bits(number / 2, bits - 1) }
}

// Twelve places give at most 91 weights, and fewer than 2^64 codes.
pub proof fn ordinary_is_small(heard: Sounds) {
  require heard.places.size <= 12, have_weights(heard.places, [1, 2, 5])
  claim is_small(heard, if have_weights(heard.places, [1]) { 1 } else { 91 })

  length = heard.places.size
  few_weights(heard.places)
  few_groups(heard, with_factors_up_to(length))
  if have_weights(heard.places, [1]) { few_groups(heard, [1]) }
  few_bits(heard.code_count.value(), 64)
}

proof fn codes_by_length(places: [Place]) {
  require every place in places { place.sum() <= max_chars }
  claim 0
    <= weights_of(places).sum()
    < big.power(2, 21 * places.size) + if places.size == 0 { 1 } else { 0 }

  if places.last() is some(last) {
    earlier = places[..places.size - 1]
    codes_by_length(earlier)
    sounds.products_totals(weights_of(earlier), last)
    power_of_sum(21 * earlier.size, 21)
  }
}

proof fn power_of_sum(a: Int, b: Int) {
  require a >= 0, b >= 0
  claim big.power(2, a + b) == big.power(2, a) * big.power(2, b)

  if b > 0 { power_of_sum(a, b - 1) }
}

pub proof fn a_hundred_places_are_short(tally: Tally) {
  require tally.places.size <= 100, every place in tally.places { place.sum() <= max_chars }
  claim is_short(tally)

  codes_by_length(tally.places)
  few_bits(tally.code_count.value(), max(21 * tally.places.size, 1))
}

pub proof fn a_third_of_the_codes(heard: Sounds, live: Int) {
  require live >= 0
  claim 0 <= 3 * odds_estimate(heard, live / 3) <= odds_estimate(heard, live)

  bits = big.bit_size(heard.code_count.value())
  rate = bits * (bits.ceil_div(64) + 1)
  prove 0 <= (live / 3 + 2) * rate / 256 <= (live + 2) * rate / 256
}
