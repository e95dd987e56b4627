// The characters that listeners confuse, and the sounds that they make of an alphabet.
part proofs/confusables

import ./alphabet { Alphabet }
import ./characters { is_ascii_alphanumeric, name_of }
import ./sounds { Weight, Weights }

pub type Problem = lone_confusable(Char) | stray_confusable(Char)

pub fn Problem.message(self) -> Text {
  match self {
    :lone_confusable(char) => "{char} has nothing to be confused with: write groups, as in 0O,1IL"
    :stray_confusable(char) =>
      "a confusable group has {name_of(char)}, which your template can't draw: "
        + "write each group in full, with commas between groups, as in BCDE,MN"
  }
}

// Groups of characters that sound alike.
pub type Confusables { pub readonly groups: List<List<Char>> }
  // No character is in two groups.
  claim are_apart(@groups)

spec fn are_apart(groups: [List<Char>]) -> Bool {
  every i in 0..groups.size {
    every j in 0..i {
      every char in groups[i] { not groups[j].has(char) }
    }
  }
}

// Whether a listener may hear one of these characters as the other.
pub spec fn Confusables.confuses(self, a: Char, b: Char) -> Bool {
  a == b or any group in @groups { group.has(a) and group.has(b) }
}

// Whether a chain of the written groups leads from `a` to `b`. Either it does without the last
// group, or both characters are linked to that one.
pub spec fn are_linked(written: [List<Char>], a: Char, b: Char) -> Bool {
  claim if result and a != b {
    any group in written { group.has(a) }
  }

  last = written.last() else return a == b
  earlier = written[..written.size - 1]
  are_linked(earlier, a, b)
    or ((any char in last { are_linked(earlier, a, char) })
      and (any char in last { are_linked(earlier, b, char) }))
}

// Reads groups that are separated by commas or spaces, as in "0O,1IL". Groups that share a
// character are merged. `drawn` has the characters that the template can draw.
pub fn Confusables.parse(text: Str, drawn: Set<Char>) -> Confusables {
  // Whatever the user lists together is confused, and nothing is confused without a reason.
  claim if succeeds {
    every group in written_groups(text) {
      every a in group {
        every b in group { result.confuses(a, b) }
      }
    }
  }

  claim if succeeds {
    every a: Char {
      every b: Char {
        result.confuses(a, b) == are_linked(written_groups(text), a, b)
      }
    }
  }

  // A group only ever has ASCII letters, ASCII digits and characters that are drawn.
  claim if succeeds {
    every group in written_groups(text) {
      every char in group { is_ascii_alphanumeric(char) or drawn.has(char) }
    }
  }

  written = written_groups(text)
  check_groups(written, drawn)
  var confusables = Confusables { groups: [] }
  for at, group in written {
    invariant every a: Char {
      every b: Char {
        confusables.confuses(a, b) == are_linked(written[..at], a, b)
      }
    }

    invariant every done in written[..at] {
      every a in done {
        every b in done { confusables.confuses(a, b) }
      }
    }

    if Set.of(group).keys() is [char] { fail Problem.lone_confusable(char) }
    confusables.add(group)
  }

  confusables
}

pub fn written_groups(text: Str) -> List<List<Char>> {
  text.replace(",", " ").words().map(word => word.char_list())
}

// Refuses groups with anything but ASCII letters, ASCII digits and characters that are drawn. It
// was likely meant as a separator or a range, as in "B/D,M/N" or "B-E".
fn check_groups(written: [List<Char>], drawn: Set<Char>) {
  claim succeeds == every group in written {
    every char in group { is_ascii_alphanumeric(char) or drawn.has(char) }
  }

  for group in written {
    for char in group {
      if not is_ascii_alphanumeric(char) and not drawn.has(char) {
        fail Problem.stray_confusable(char)
      }
    }
  }
}

// Adds a group, and merges it with each one that it shares a character with.
fn Confusables.add(edit self, added: [Char]) {
  claim every a: Char {
    every b: Char {
      @confuses(a, b)
        == ((old self).confuses(a, b)
          or ((any char in added { (old self).confuses(a, char) })
            and (any char in added { (old self).confuses(b, char) })))
    }
  }

  listed = Set.of(added)
  var merged = copy listed, apart = List<List<Char>>()
  for at, group in @groups {
    invariant are_apart(apart)
    invariant every kept in apart { @groups[..at].has(kept) and not overlap(kept, added) }
    invariant every seen in @groups[..at] { overlap(seen, added) or apart.has(seen) }
    invariant every char: Char {
      merged.has(char)
        == (added.has(char)
          or any seen in @groups[..at] { seen.has(char) and overlap(seen, added) })
    }

    if group.any(char => listed.has(char)) { merged.extend(group) } else { apart.push(group) }
  }

  @groups = apart + [merged.keys().sorted()]
}

spec fn overlap(a: [Char], b: [Char]) -> Bool {
  any char in a { b.has(char) }
}

// Returns what a place that's drawn from `alphabet` sounds like.
pub fn Confusables.merge(self, alphabet: Alphabet) -> Weights {
  claim result == @weights(alphabet.chars)

  var weights = Map<Char, Int>()
  for at, char in alphabet.chars {
    invariant weights.keys() == distinct(@sounds_of(alphabet.chars[..at]))
    invariant every sound: Char {
      (weights.get(sound) else 0) == @sounds_of(alphabet.chars[..at]).count_of(sound)
    }

    weights.increment(@sound_of(char))
  }

  weights.values().map(count => Weight(count))
}

// How many of `chars` have each sound.
pub spec fn Confusables.weights(self, chars: [Char]) -> [Int] {
  heard = @sounds_of(chars)
  distinct(heard).map(sound => heard.count_of(sound))
}

// Leaves out each item that repeats an earlier one.
pub spec fn distinct<T: Exact + Equal>(items: [T]) -> [T] {
  claim result.size <= items.size
  claim every item in items { result.has(item) }
  claim every item in result { items.has(item) and result.count_of(item) == 1 }

  last = items.last() else return []
  earlier = distinct(items[..items.size - 1])
  if earlier.has(last) { earlier } else { earlier + [last] }
}

pub spec fn Confusables.sounds_of(self, chars: [Char]) -> [Char] { chars.map(char => @sound(char)) }

pub spec fn Confusables.sound(self, char: Char) -> Char {
  if @groups.find_where(group => group.has(char)) is some(at) { @groups[at][0] } else { char }
}

// A sound is named by the first character of its group.
pub fn Confusables.sound_of(self, char: Char) -> Char {
  claim result == @sound(char)

  if @groups.first_where(group => group.has(char)) is some(group) { group[0] } else { char }
}
