// What a template's codes sound like to a listener.
//
// Codes that differ only in confusable characters have the same *sound*. A sound's *weight* is the
// number of codes that have it, so a heavier sound is drawn more often.
part proofs/sounds

import big { Integer }

pub type Weight = Int where it >= 1

// The weights of an alphabet's sounds. The digits, if 5 and 9 are confused, have
// [1, 1, 1, 1, 1, 2, 1, 1, 1].
pub type Weights = List<Weight> where it.size > 0

// One random position in a code. It's shared, since a template may use a large alphabet many times.
pub type Place = Frozen<Weights>

// Lists the weight of every sound. A code's sound is one sound from each of its places.
pub spec fn weights_of(places: [Place]) -> [Int] {
  last = places.last() else return [1]
  products(weights_of(places[..places.size - 1]), last)
}

// Multiplies each of `weights` by each weight of `place`.
pub spec fn products(weights: [Int], place: [Weight]) -> [Int] {
  last = place.last() else return []
  products(weights, place[..place.size - 1]) + scaled(weights, last)
}

pub spec fn scaled(weights: [Int], factor: Int) -> [Int] { weights.map(weight => weight * factor) }

// `count` sounds that have the same weight.
pub data Group { weight: Integer, count: Integer } where count.sign() > 0

// Lists the weight of each sound in each group.
pub spec fn ungrouped(groups: [Group]) -> [Int] {
  last = groups.last() else return []
  ungrouped(groups[..groups.size - 1]) + copies(last.weight.value(), last.count.value())
}

pub spec fn copies(weight: Int, count: Int) -> [Int] {
  if count <= 0 { [] } else { copies(weight, count - 1) + [weight] }
}

pub spec fn have_different_weights(groups: [Group]) -> Bool {
  groups.all_distinct(group => group.weight.value())
}

// There are far too many sounds to list, but they have few different weights, and the odds depend
// on nothing else.
pub type Sounds {
  pub readonly places: List<Place>,
  pub readonly groups: List<Group>,
  pub readonly code_count: Integer,
  pub readonly sound_count: Integer,
}
  claim is_permutation(ungrouped(@groups), weights_of(@places))
  claim @groups.size >= 1 and have_different_weights(@groups)
  claim 1 <= @code_count.value() == weights_of(@places).sum()
  claim @sound_count.value() == weights_of(@places).size

// Returns the sounds of a template with no random places, which has a single code.
pub fn Sounds.new() -> Sounds {
  claim result.places.is_empty()

  one = Integer.from_int(1)
  Sounds {
    places: [],
    groups: [Group { weight: one, count: one }],
    code_count: one,
    sound_count: one,
  }
}

// Adds a random place to the end of every code.
pub fn Sounds.add_place(edit self, place: Place) {
  claim @places == old @places + [place]

  proof products_of_permutation(ungrouped(@groups), weights_of(@places), place)
  proof products_totals(weights_of(@places), place)
  @groups = multiply(@groups, place)
  @code_count = @code_count.mul_int(place.sum())
  @sound_count = @sound_count.mul_int(place.size)
  @places.push(place)
}

fn multiply(groups: [Group], place: Place) -> List<Group> {
  claim is_permutation(ungrouped(result), products(ungrouped(groups), place))
  claim have_different_weights(result)

  var merged = List<Group>()
  for done, factor in place {
    invariant have_different_weights(merged)
    invariant is_permutation(ungrouped(merged), products(ungrouped(groups), place[..done]))

    spec earlier = products(ungrouped(groups), place[..done])
    for at, group in groups {
      invariant have_different_weights(merged)
      invariant is_permutation(ungrouped(merged), earlier + scaled(ungrouped(groups[..at]), factor))

      spec added = copies(group.weight.value() * factor, group.count.value())
      merge(edit merged, Group { weight: group.weight.mul_int(factor), count: group.count })
      proof scaled_copies(group.weight.value(), group.count.value(), factor)
      prove scaled(ungrouped(groups[..at + 1]), factor)
        == scaled(ungrouped(groups[..at]), factor) + added
    }
  }

  merged
}

fn merge(edit groups: List<Group>, take added: Group) {
  claim is_permutation(
    ungrouped(groups),
    ungrouped(old groups) + copies(old added.weight.value(), old added.count.value()),
  )

  claim if have_different_weights(old groups) { have_different_weights(groups) }

  spec before = groups
  match groups.find_where(group => group.weight.compare(added.weight) == 0) {
    some(at) => {
      groups[at].count = groups[at].count.add(added.count)
      proof merging_keeps_weights(before, groups, at, added)
    }
    none => groups.push(added)
  }
}

// Returns true if there are more live codes than sounds, so that two of them have to sound alike.
pub fn Sounds.is_outnumbered_by(self, live: Int) -> Bool {
  claim result == (live > weights_of(@places).size)

  Integer.from_int(live).compare(@sound_count) > 0
}
