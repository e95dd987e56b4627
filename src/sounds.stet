// What a template's codes sound like to a listener.
//
// Codes that differ only in confusable characters have the same *sound*. A sound's *weight* is the
// number of codes that have it, so a heavier sound is drawn more often.
import big { Integer }

pub type Weight = Int where it >= 1

// One random position in a code, as the weights of its sounds. A digit whose 5 and 9 are confused
// is [1, 1, 1, 1, 1, 2, 1, 1, 1].
pub type Place = List<Weight> where it.size > 0

// `count` sounds that have the same weight.
pub data Group { weight: Integer, count: Integer }

// There are far too many sounds to list, but they have few different weights, and the odds depend
// on nothing else.
pub type Sounds {
  pub readonly groups: List<Group>,
  pub readonly code_count: Integer,
  pub readonly sound_count: Integer,
}

// Returns the sounds of a template with no random places, which has a single code.
pub fn Sounds.new() -> Sounds {
  one = Integer.from_int(1)
  Sounds { groups: [Group { weight: one, count: one }], code_count: one, sound_count: one }
}

// Adds a random place to the end of every code.
pub fn Sounds.add_place(edit self, place: Place) {
  var groups = List<Group>()
  for weight in place {
    for group in @groups {
      merge(edit groups, group.weight.mul_int(weight), group.count)
    }
  }

  @groups = groups
  @code_count = @code_count.mul_int(place.sum())
  @sound_count = @sound_count.mul_int(place.size)
}

fn merge(edit groups: List<Group>, weight: Integer, count: Integer) {
  match groups.find_where(group => group.weight == weight) {
    some(at) => groups[at].count = groups[at].count.add(count)
    none => groups.push(Group { weight, count })
  }
}

// Returns true if there are more live codes than sounds, so that two of them have to sound alike.
pub fn Sounds.are_outnumbered_by(self, live: Int) -> Bool {
  Integer.from_int(live).compare(@sound_count) > 0
}
