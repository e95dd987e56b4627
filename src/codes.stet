// What the odds mean, in terms of the codes themselves. These are definitions for claims, which
// list every code and every draw, and know nothing of weights or of how the odds are worked out.
part proofs/codes, proofs/weights

import big
import ./bounds { Bounds }
import ./chance { Chance }
import ./confusables { Confusables, distinct }
import ./odds { Odds, all_draws, clean_draws }
import ./sounds { Place, Weight, products, scaled, weights_of }

// Lists every way to put one of `items` after one of `starts`.
pub spec fn extended<T: Exact>(starts: [[T]], items: [T]) -> [[T]] {
  last = items.last() else return []
  extended(starts, items[..items.size - 1]) + starts.map(start => start + [last])
}

// Lists every code that has one of `choices[i]` in each position `i`.
pub spec fn all_codes(choices: [[Char]]) -> [[Char]] {
  last = choices.last() else return [[]]
  extended(all_codes(choices[..choices.size - 1]), last)
}

// Lists every way to draw `live` codes in turn. They're all equally likely.
pub spec fn draws(codes: [[Char]], live: Int) -> [[[Char]]] {
  claim every draw in result { draw.size == max(live, 0) }

  if live <= 0 { [[]] } else { extended(draws(codes, live - 1), codes) }
}

// Whether two codes are the same, or differ only in confusable characters.
pub spec fn sound_alike(a: [Char], b: [Char], confusables: Confusables) -> Bool {
  a.size == b.size and every i in 0..a.size { confusables.confuses(a[i], b[i]) }
}

pub spec fn has_collision(draw: [[Char]], confusables: Confusables) -> Bool {
  any later in 0..draw.size {
    any earlier in 0..later { sound_alike(draw[earlier], draw[later], confusables) }
  }
}

pub spec fn collisions(codes: [[Char]], confusables: Confusables, live: Int) -> Int {
  draws(codes, live).count(draw => has_collision(draw, confusables))
}

// Whether the chance that two of `live` codes sound alike is at most `limit`.
pub spec fn is_within(codes: [[Char]], confusables: Confusables, live: Int, limit: Chance) -> Bool {
  collisions(codes, confusables, live) * limit.total.value()
    <= limit.cases.value() * draws(codes, live).size
}

// Whether the last code of a draw gets its turn, because the earlier ones all sound different.
pub spec fn reaches_last(draw: [[Char]], confusables: Confusables) -> Bool {
  not has_collision(draw[..max(draw.size - 1, 0)], confusables)
}

// If no draw gets as far as its last code, the retry chance is taken to be one.
pub spec fn are_exact(found: Odds, codes: [[Char]], confusables: Confusables, live: Int) -> Bool {
  tries = draws(codes, live).filter(draw => reaches_last(draw, confusables))
  retries = tries.count(draw => has_collision(draw, confusables))
  found.collision.equals(collisions(codes, confusables, live), draws(codes, live).size)
    and if tries.size == 0 {
      found.retry.equals(1, 1)
    } else {
      found.retry.equals(retries, tries.size)
    }
}

// Whether the chances that `are_exact` asks for lie within the bounds, and neither is certain.
pub spec fn are_bounded(
  found: Bounds,
  codes: [[Char]],
  confusables: Confusables,
  live: Int,
) -> Bool {
  all = draws(codes, live).size
  colliding = collisions(codes, confusables, live)
  tries = draws(codes, live).filter(draw => reaches_last(draw, confusables))
  retries = tries.count(draw => has_collision(draw, confusables))
  colliding < all
    and retries < tries.size
    and not found.least_collision.is_above(colliding, all)
    and not found.most_collision.is_below(colliding, all)
    and not found.most_retry.is_below(retries, tries.size)
}

// The number of codes that can be told apart.
pub spec fn distinguishable(codes: [[Char]], confusables: Confusables) -> Int {
  distinct(codes.map(code => confusables.sounds_of(code))).size
}
