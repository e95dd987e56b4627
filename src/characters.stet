// The characters that codes are drawn from, and those that listeners confuse.
import unicode
import ./sounds { Weight, Weights }

pub type Problem =
  | empty_alphabet
  | brackets
  | unreadable
  | incomplete(Char)
  | comma
  | repeated(Char)
  | bad_range(first: Char, last: Char)
  | stray_dash
  | lone_confusable(Char)
  | stray_confusable(Char)

pub fn Problem.message(self) -> Text {
  match self {
    :empty_alphabet => "the alphabet is empty"
    :brackets => "the alphabet can't have [ or ]: leave out the brackets, as in A-Z0-9"
    :unreadable => "the alphabet can't have spaces or control characters"
    :incomplete(char) => "{code_point(char)} is invisible or only a part of a character, "
      + "so it can't be drawn or confused"
    :comma => "the alphabet can't have a comma: write it with no separators, as in A-Z0-9"
    :repeated(char) => "the alphabet has {char} twice"
    :bad_range(first, last) => "{first}-{last} isn't a rising range within 0-9, A-Z or a-z"
    :stray_dash => "a dash in the alphabet has to be in a range, or come first or last"
    :lone_confusable(char) => "{char} has nothing to be confused with: write groups, as in 0O,1IL"
    :stray_confusable(char) =>
      "a confusable group has {name_of(char)}, which your template can't draw: "
        + "write each group in full, with commas between groups, as in BCDE,MN"
  }
}

fn code_point(char: Char) -> Text { "U+{Int(char).hex(4).upper_ascii()}" }

fn name_of(char: Char) -> Text {
  if char.is_unsafe_to_print() { return "{code_point(char)} (a control character)" }
  if is_complete(char) { return "{char}" }
  "{code_point(char)} (invisible or only a part of a character)"
}

// Whether a person sees this code point as one character, wherever it stands. One that can join a
// neighbor, such as an accent or a half of a flag, also joins a copy of itself.
fn is_complete(char: Char) -> Bool {
  unicode.char_width(char) > 0
    and not (char.is_space() or unicode.is_default_ignorable(char))
    and unicode.grapheme_count("{char}{char}") == 2
}

fn check_complete(chars: [Char]) {
  for char in chars {
    if not is_complete(char) { fail Problem.incomplete(char) }
  }
}

pub fn is_ascii_alphanumeric(char: Char) -> Bool { char is '0'..='9' | 'A'..='Z' | 'a'..='z' }

// Whether this is a visible ASCII character other than a letter or a digit.
pub fn is_punctuation(char: Char) -> Bool { char is '!'..='~' and not is_ascii_alphanumeric(char) }

pub fn is_outside_ascii(char: Char) -> Bool { char > '\u{7f}' }

// The characters that one random place is drawn from. Each is as likely as any other.
pub type Alphabet { pub readonly chars: List<Char> } where chars.size > 0
  claim @chars.all_distinct(char => char)

const digit_chars = "0123456789"
const capital_chars = "ABCDEFGHIJKLMNOPQRSTUVWXYZ"
const range_runs: List<Text> = [digit_chars, capital_chars, capital_chars.lower_ascii()]

pub fn Alphabet.digits() -> Alphabet { Alphabet { chars: digit_chars.char_list() } }
pub fn Alphabet.capitals() -> Alphabet { Alphabet { chars: capital_chars.char_list() } }

// Reads characters and ranges, as in "2-9A-HJKM". A dash at either end stands for itself.
pub fn Alphabet.parse(text: Str) -> Alphabet {
  written = text.char_list()
  if written.is_empty() { fail Problem.empty_alphabet }
  if written.any(char => char is '[' | ']') { fail Problem.brackets }
  if written.any(char => char.is_space() or char.is_unsafe_to_print()) { fail Problem.unreadable }
  check_complete(written)

  // Commas separate confusable groups, so one that's drawn couldn't be listed in a group.
  if written.has(',') { fail Problem.comma }

  var chars = Set<Char>(), at = 0
  while at < written.size {
    (next, width) = match written[at..] {
      [first, '-', last, ..] => (char_range(first, last), 3)
      ['-', _, ..] if at > 0 => fail Problem.stray_dash
      else => (copy written[at..at + 1], 1)
    }

    for char in next {
      if chars.has(char) { fail Problem.repeated(char) }
      chars.add(char)
    }

    at += width
  }

  Alphabet { chars: chars.keys() }
}

fn char_range(first: Char, last: Char) -> List<Char> {
  for run in range_runs {
    chars = run.char_list()
    if chars.find(first) is some(start) and chars.find(last) is some(end) and start <= end {
      return copy chars[start..end + 1]
    }
  }

  fail Problem.bad_range(first, last)
}

// Groups of characters that sound alike.
pub type Confusables { pub readonly groups: List<List<Char>> }
  // No character is in two groups.
  claim are_apart(@groups)

spec fn are_apart(groups: [List<Char>]) -> Bool {
  every i in 0..groups.size {
    every j in 0..i {
      every char in groups[i] { not groups[j].has(char) }
    }
  }
}

// Whether a listener may hear one of these characters as the other.
pub spec fn Confusables.confuses(self, a: Char, b: Char) -> Bool {
  a == b or any group in @groups { group.has(a) and group.has(b) }
}

// Whether a chain of the written groups leads from `a` to `b`. Either it does without the last
// group, or both characters are linked to that one.
pub spec fn are_linked(written: [List<Char>], a: Char, b: Char) -> Bool {
  claim if result and a != b {
    any group in written { group.has(a) }
  }

  last = written.last() else return a == b
  earlier = written[..written.size - 1]
  are_linked(earlier, a, b)
    or ((any char in last { are_linked(earlier, a, char) })
      and (any char in last { are_linked(earlier, b, char) }))
}

// Reads groups that are separated by commas or spaces, as in "0O,1IL". Groups that share a
// character are merged.
pub fn Confusables.parse(text: Str) -> Confusables {
  // Whatever the user lists together is confused, and nothing is confused without a reason.
  claim if succeeds {
    every group in written_groups(text) {
      every a in group {
        every b in group { result.confuses(a, b) }
      }
    }
  }

  claim if succeeds {
    every a: Char {
      every b: Char {
        result.confuses(a, b) == are_linked(written_groups(text), a, b)
      }
    }
  }

  written = written_groups(text)
  var confusables = Confusables { groups: [] }
  for at, group in written {
    invariant every a: Char {
      every b: Char {
        confusables.confuses(a, b) == are_linked(written[..at], a, b)
      }
    }

    invariant every done in written[..at] {
      every a in done {
        every b in done { confusables.confuses(a, b) }
      }
    }

    if Set.of(group).keys() is [char] { fail Problem.lone_confusable(char) }
    confusables.add(group)
  }

  confusables
}

pub fn written_groups(text: Str) -> List<List<Char>> {
  text.replace(",", " ").words().map(word => word.char_list())
}

// Refuses groups with anything but ASCII letters, ASCII digits and characters that are drawn. It
// was likely meant as a separator or a range, as in "B/D,M/N" or "B-E".
pub fn check_groups(text: Str, drawn: Set<Char>) {
  claim succeeds == every group in written_groups(text) {
    every char in group { is_ascii_alphanumeric(char) or drawn.has(char) }
  }

  for group in written_groups(text) {
    for char in group {
      if not is_ascii_alphanumeric(char) and not drawn.has(char) {
        fail Problem.stray_confusable(char)
      }
    }
  }
}

// Adds a group, and merges it with each one that it shares a character with.
fn Confusables.add(edit self, added: [Char]) {
  claim every a: Char {
    every b: Char {
      @confuses(a, b)
        == ((old self).confuses(a, b)
          or ((any char in added { (old self).confuses(a, char) })
            and (any char in added { (old self).confuses(b, char) })))
    }
  }

  listed = Set.of(added)
  var merged = copy listed, apart = List<List<Char>>()
  for at, group in @groups {
    invariant are_apart(apart)
    invariant every kept in apart { @groups[..at].has(kept) and not overlap(kept, added) }
    invariant every seen in @groups[..at] { overlap(seen, added) or apart.has(seen) }
    invariant every char: Char {
      merged.has(char)
        == (added.has(char)
          or any seen in @groups[..at] { seen.has(char) and overlap(seen, added) })
    }

    if group.any(char => listed.has(char)) { merged.extend(group) } else { apart.push(group) }
  }

  @groups = apart + [merged.keys().sorted()]
}

spec fn overlap(a: [Char], b: [Char]) -> Bool {
  any char in a { b.has(char) }
}

// Returns what a place that's drawn from `alphabet` sounds like.
pub fn Confusables.merge(self, alphabet: Alphabet) -> Weights {
  claim result == @weights(alphabet.chars)

  var weights = Map<Char, Int>()
  for at, char in alphabet.chars {
    invariant weights.keys() == distinct(@sounds_of(alphabet.chars[..at]))
    invariant every sound: Char {
      (weights.get(sound) else 0) == @sounds_of(alphabet.chars[..at]).count_of(sound)
    }

    weights.increment(@sound_of(char))
  }

  weights.values().map(count => Weight(count))
}

// How many of `chars` have each sound.
pub spec fn Confusables.weights(self, chars: [Char]) -> [Int] {
  heard = @sounds_of(chars)
  distinct(heard).map(sound => heard.count_of(sound))
}

// Leaves out each item that repeats an earlier one.
pub spec fn distinct<T: Exact + Equal>(items: [T]) -> [T] {
  claim result.size <= items.size
  claim every item in items { result.has(item) }
  claim every item in result { items.has(item) and result.count_of(item) == 1 }

  last = items.last() else return []
  earlier = distinct(items[..items.size - 1])
  if earlier.has(last) { earlier } else { earlier + [last] }
}

pub spec fn Confusables.sounds_of(self, chars: [Char]) -> [Char] { chars.map(char => @sound(char)) }

pub spec fn Confusables.sound(self, char: Char) -> Char {
  if @groups.find_where(group => group.has(char)) is some(at) { @groups[at][0] } else { char }
}

// So two codes sound alike just when they have the same sounds.
pub proof fn confused_means_one_sound(confusables: Confusables, a: Char, b: Char) {
  claim confusables.confuses(a, b) == (confusables.sound(a) == confusables.sound(b))
}

pub proof fn unconfused_weights(confusables: Confusables, alphabet: Alphabet) {
  require confusables.groups.is_empty()
  claim every weight in confusables.weights(alphabet.chars) { weight == 1 }
  claim confusables.weights(alphabet.chars).sum() <= alphabet.chars.size
}

pub proof fn weights_fit_unicode(confusables: Confusables, alphabet: Alphabet) {
  claim confusables.weights(alphabet.chars).sum() <= 0x110000

  heard = confusables.sounds_of(alphabet.chars)
  counts_add_up(distinct(heard), heard)
  pigeonhole_in_range(alphabet.chars, char => Int(char), 0, 0x110000)
}

proof fn counts_add_up(listed: [Char], heard: [Char]) {
  require every sound in listed { listed.count_of(sound) == 1 }
  claim listed.map(sound => heard.count_of(sound)).sum() == heard.count(sound => listed.has(sound))

  if listed.size > 0 { counts_add_up(listed[..listed.size - 1], heard) }
}

// A sound is named by the first character of its group.
pub fn Confusables.sound_of(self, char: Char) -> Char {
  claim result == @sound(char)

  if @groups.first_where(group => group.has(char)) is some(group) { group[0] } else { char }
}
