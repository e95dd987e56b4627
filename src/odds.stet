// The exact odds for some live codes, each drawn at random from all of a template's codes.
import big { Integer }
import ./chance { Chance }
import ./sounds { Group, Sounds }

pub type Live = Int where it >= 0

pub data Odds {
  // The chance that at least two of the live codes sound alike.
  collision: Chance,
  // The chance that the last one sounds like an earlier one, if those all sound different.
  retry: Chance,
}

pub fn of(sounds: Sounds, live: Live) -> Odds {
  if live == 0 {
    return Odds { collision: Chance.zero(), retry: Chance.zero() }
  }

  if sounds.are_outnumbered_by(live) {
    return Odds { collision: Chance.one(), retry: Chance.one() }
  }

  (before_last, clean) = count_clean_draws(sounds.groups, live)
  Odds {
    collision: Chance { cases: clean, total: sounds.code_count.pow(live) }.opposite(),
    retry: Chance { cases: clean, total: before_last.mul(sounds.code_count) }.opposite(),
  }
}

// A *clean draw* is a sequence of codes that all sound different. Returns how many there are of
// `live - 1` codes, and of `live` codes.
//
// For each group, `avoiding` counts the clean draws that leave out one given sound of that group.
// - A longer clean draw is any code, after a clean draw that leaves out its sound.
// - A clean draw that has the sound has it once: in any position, as any of its codes, and among a
//   shorter clean draw that leaves it out. All the others avoid it.
fn count_clean_draws(groups: [Group], live: Live) -> (Integer, Integer) {
  var shorter = Integer.from_int(0), clean = Integer.from_int(1)
  var avoiding = List.filled(groups.size, clean)
  for drawn in 0..live {
    shorter = replace(edit clean, count_longer_draws(groups, avoiding))
    for at, group in groups {
      avoiding[at] = clean.sub(avoiding[at].mul(group.weight.mul_int(drawn + 1)))
    }
  }

  (shorter, clean)
}

fn count_longer_draws(groups: [Group], avoiding: [Integer]) -> Integer {
  var total = Integer.from_int(0)
  for at, group in groups {
    total = total.add(avoiding[at].mul(group.weight.mul(group.count)))
  }

  total
}
