// The exact odds for some live codes, each drawn at random from all of a template's codes.
part proofs/odds

import big { Integer }
import ./chance { Chance }
import ./sounds { Group, Place, Sounds, Weight, copies, scaled, ungrouped, weights_of }

pub type Live = Int where it >= 0

pub data Odds {
  // The chance that at least two of the live codes sound alike.
  collision: Chance,
  // The chance that the last one sounds like an earlier one, if those all sound different.
  retry: Chance,
}

// A *draw* is a sequence of `live` codes, and all draws are equally likely.
pub spec fn all_draws(weights: [Int], live: Int) -> Int { big.power(weights.sum(), live) }

// A draw is *clean* if its codes all sound different. Either it leaves out the last sound, or it
// has it once: in any position, as any of that sound's codes, among a clean draw of the others.
pub spec fn clean_draws(weights: [Int], live: Int) -> Int {
  if live <= 0 { return 1 }
  last = weights.last() else return 0
  others = weights[..weights.size - 1]
  clean_draws(others, live) + live * last * clean_draws(others, live - 1)
}

pub spec fn Odds.are_exact(self, weights: [Int], live: Int) -> Bool {
  all = all_draws(weights, live)
  clean = clean_draws(weights, live)
  clean_until_last = clean_draws(weights, live - 1) * weights.sum()
  @collision.equals(all - clean, all)
    and if live == 0 {
      @retry.equals(0, 1)
    } else if live > weights.size {
      @retry.equals(1, 1)
    } else {
      @retry.equals(clean_until_last - clean, clean_until_last)
    }
}

// Whether the chance that two of `live` codes sound alike is at most `limit`.
pub spec fn is_within(places: [Place], live: Int, limit: Chance) -> Bool {
  all = all_draws(weights_of(places), live)
  colliding = all - clean_draws(weights_of(places), live)
  colliding * limit.total.value() <= limit.cases.value() * all
}

pub fn of(sounds: Sounds, live: Live) -> Odds {
  claim result.are_exact(weights_of(sounds.places), live)
  claim result.collision.is_one() == (live > weights_of(sounds.places).size)
  claim result.collision.is_zero() == (live < 2)

  spec weights = weights_of(sounds.places)
  proof weights_are_positive(sounds.places)
  proof clean_until_outnumbered(weights, live)
  proof collides_from_two(weights, live)
  if live == 0 {
    return Odds { collision: Chance.zero(), retry: Chance.zero() }
  }

  if sounds.is_outnumbered_by(live) { return Odds { collision: Chance.one(), retry: Chance.one() } }

  (before_last, clean) = count_clean_draws(sounds, live)
  Odds {
    collision: Chance { cases: clean, total: sounds.code_count.pow(live) }.opposite(),
    retry: Chance { cases: clean, total: before_last.mul(sounds.code_count) }.opposite(),
  }
}

// Returns how many clean draws there are of `live - 1` codes, and of `live` codes.
//
// For each group, `avoiding` counts the clean draws that leave out one given sound of that group.
// - A longer clean draw is any code, after a clean draw that leaves out its sound.
// - A clean draw that has the sound has it once: in any position, as any of its codes, and among a
//   shorter clean draw that leaves it out. All the others avoid it.
fn count_clean_draws(sounds: Sounds, live: Live) -> (Integer, Integer) {
  claim live == 0 or result.0.value() == clean_draws(weights_of(sounds.places), live - 1)
  claim result.1.value() == clean_draws(weights_of(sounds.places), live)

  spec weights = weights_of(sounds.places)
  groups = sounds.groups
  var shorter = Integer.from_int(0), clean = Integer.from_int(1)
  var avoiding = List.filled(groups.size, clean)
  for drawn in 0..live {
    invariant drawn == 0 or shorter.value() == clean_draws(weights, drawn - 1)
    invariant clean.value() == clean_draws(weights, drawn)
    invariant every i in 0..groups.size {
      avoiding[i].value() == draws_avoiding(weights, groups[i].weight.value(), drawn)
    }

    proof longer_draws_by_group(weights, groups, avoiding, drawn)
    shorter = replace(edit clean, count_longer_draws(groups, avoiding))
    for at, group in groups {
      invariant every i in 0..groups.size {
        avoiding[i].value() == draws_avoiding(
          weights,
          groups[i].weight.value(),
          if i < at { drawn + 1 } else { drawn },
        )
      }

      avoiding[at] = clean.sub(avoiding[at].mul(group.weight.mul_int(drawn + 1)))
    }
  }

  (shorter, clean)
}

fn count_longer_draws(groups: [Group], avoiding: [Integer]) -> Integer {
  require avoiding.size == groups.size
  claim result.value() == group_total(groups, avoiding, groups.size)

  var total = Integer.from_int(0)
  for at, group in groups {
    total = total.add(avoiding[at].mul(group.weight.mul(group.count)))
  }

  total
}
