// Sure bounds on the odds, which take no more work for many live codes than for two.
//
// They come from counting the pairs of live codes that sound alike.
part proofs/bounds

import big { Integer }
import ./chance { Chance }
import ./odds { Live, Odds, all_draws, are_positive, clean_draws, draws_avoiding, draws_ending_in }
import ./sounds { Place, Weight, products, scaled, weights_of }

// An upper bound that would be more than 1 is 1.
pub data Bounds { least_collision: Chance, most_collision: Chance, most_retry: Chance }

// Whether the exact chances lie within these bounds, and neither is certain.
pub spec fn Bounds.hold(self, weights: [Int], live: Int) -> Bool {
  all = all_draws(weights, live)
  clean = clean_draws(weights, live)
  clean_until_last = clean_draws(weights, live - 1) * weights.sum()
  2 <= live <= weights.size
    and not @least_collision.is_above(all - clean, all)
    and not @most_collision.is_below(all - clean, all)
    and not @most_retry.is_below(clean_until_last - clean, clean_until_last)
}

// What's known of a template's odds.
pub type Risk = exact(Odds) | bounded(Bounds)

pub spec fn Risk.holds(self, weights: [Int], live: Int) -> Bool {
  match self {
    :exact(found) => found.are_exact(weights, live)
    :bounded(bounds) => bounds.hold(weights, live)
  }
}

// The most that the collision chance may be.
pub spec fn Risk.highest(self) -> Chance {
  match self {
    :exact(found) => found.collision
    :bounded(bounds) => bounds.most_collision
  }
}

// Whether bounds can't tell which side of the budget the collision chance is on.
pub spec fn Risk.is_open(self, budget: Chance) -> Bool {
  self is :bounded(bounds)
    and bounds.most_collision.exceeds(budget)
    and not bounds.least_collision.exceeds(budget)
}

pub type Side = within | over | open

pub fn Risk.side(self, budget: Chance) -> Side {
  claim (result is :open) == @is_open(budget)
  claim (result is :within) == not @highest().exceeds(budget)

  match self {
    :exact(found) => if found.collision.is_at_most(budget) { :within } else { :over }
    :bounded(bounds) if bounds.most_collision.is_at_most(budget) => :within
    :bounded(bounds) => if bounds.least_collision.is_at_most(budget) { :open } else { :over }
  }
}

// The ways to draw two codes that sound alike, and three.
spec fn alike_pairs(weights: [Int]) -> Int { weights.sum(weight => weight * weight) }
spec fn alike_triples(weights: [Int]) -> Int { weights.sum(weight => weight * weight * weight) }

// All that the bounds need to know of a template's sounds. Unlike `Sounds`, it has just four
// numbers, however many different weights there are.
pub type Tally {
  pub readonly places: List<Place>,
  pub readonly code_count: Integer,
  pub readonly sound_count: Integer,
  pair_count: Integer,
  triple_count: Integer,
}
  claim 1 <= @code_count.value() == weights_of(@places).sum()
  claim @sound_count.value() == weights_of(@places).size
  claim @pair_count.value() == alike_pairs(weights_of(@places))
  claim @triple_count.value() == alike_triples(weights_of(@places))

// Returns the tally of a template with no random places, which has a single code.
pub fn Tally.new() -> Tally {
  claim result.places.is_empty()

  one = Integer.from_int(1)
  Tally { places: [], code_count: one, sound_count: one, pair_count: one, triple_count: one }
}

// Adds a random place to the end of every code.
pub fn Tally.add_place(edit self, place: Place) {
  claim @places == old @places + [place]

  proof sounds.products_totals(weights_of(@places), place)
  proof products_tallies(weights_of(@places), place)
  @code_count = @code_count.mul_int(place.sum())
  @sound_count = @sound_count.mul_int(place.size)
  @pair_count = @pair_count.mul_int(place.sum(weight => weight * weight))
  @triple_count = @triple_count.mul_int(place.sum(weight => weight * weight * weight))
  @places.push(place)
}

pub fn Tally.is_outnumbered_by(self, live: Int) -> Bool {
  claim result == (live > weights_of(@places).size)

  Integer.from_int(live).compare(@sound_count) > 0
}

// Returns bounds, or the exact odds if a collision is impossible or certain.
pub fn of(tally: Tally, live: Live) -> Risk {
  claim result.holds(weights_of(tally.places), live)
  claim (result is :bounded(_)) == (2 <= live <= weights_of(tally.places).size)

  proof odds_at_the_ends(tally.places, live)
  if live < 2 {
    return :exact(Odds { collision: Chance.zero(), retry: Chance.zero() })
  }

  if tally.is_outnumbered_by(live) {
    return :exact(Odds { collision: Chance.one(), retry: Chance.one() })
  }

  :bounded(Bounds {
    least_collision: least_collision(tally, live),
    most_collision: most_collision(tally, live),
    most_retry: most_retry(tally, live),
  })
}

// The number of other codes, times the chance that two given ones sound alike.
fn most_retry(tally: Tally, live: Live) -> Chance {
  require live >= 2
  spec weights = weights_of(tally.places)
  spec clean_until_last = clean_draws(weights, live - 1) * weights.sum()
  claim not result.is_below(clean_until_last - clean_draws(weights, live), clean_until_last)

  proof retry_is_bounded(tally.places, live)
  at_most_certain(tally.pair_count.mul_int(live - 1), tally.code_count.mul(tally.code_count))
}

// The mean of the count of pairs that sound alike.
fn most_collision(tally: Tally, live: Live) -> Chance {
  require live >= 2
  spec all = all_draws(weights_of(tally.places), live)
  claim not result.is_below(all - clean_draws(weights_of(tally.places), live), all)

  proof collision_is_bounded(tally.places, live)
  at_most_certain(
    tally.pair_count.mul_int(live).mul_int(live - 1),
    tally.code_count.mul(tally.code_count).mul_int(2),
  )
}

// The square of the count's mean, divided by the mean of its square. That square counts the ways to
// pick a pair that sounds alike, and then another: the same pair, one that shares a code with it,
// or one that's apart. Both halves are divided by the number of first pairs, and freed of
// fractions.
fn least_collision(tally: Tally, live: Live) -> Chance {
  require live >= 2
  spec all = all_draws(weights_of(tally.places), live)
  claim not result.is_above(all - clean_draws(weights_of(tally.places), live), all)

  Tally { code_count, pair_count, triple_count, .. } = tally
  both_alike = pair_count.mul(pair_count)
  same = pair_count.mul(code_count.mul(code_count)).mul_int(2)
  sharing = triple_count.mul(code_count).mul_int(live - 2).mul_int(4)
  apart = both_alike.mul_int(live - 2).mul_int(live - 3)
  cases = both_alike.mul_int(live).mul_int(live - 1)
  total = same.add(sharing).add(apart)
  proof {
    // The mean of a square is the square of the mean, plus the variance.
    prove total.value()
      == cases.value()
        + 2 * variance(code_count.value(), pair_count.value(), triple_count.value(), live)
    least_is_bounded(tally.places, live, cases.value(), total.value())
  }

  Chance { cases, total }
}

fn at_most_certain(take cases: Integer, take total: Integer) -> Chance {
  if cases.compare(total) < 0 { Chance { cases, total } } else { Chance.one() }
}
