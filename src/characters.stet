// The characters that codes are drawn from, and those that listeners confuse.
import ./sounds { Place, Weight }

pub type Problem =
  | empty_alphabet
  | unreadable
  | unreadable_confusable
  | repeated(Char)
  | bad_range(first: Char, last: Char)
  | stray_dash
  | lone_confusable(Char)

pub fn Problem.message(self) -> Text {
  match self {
    :empty_alphabet => "the alphabet is empty"
    :unreadable => "the alphabet can't have spaces or control characters"
    :unreadable_confusable => "a control character can't be confusable"
    :repeated(char) => "the alphabet has {char} twice"
    :bad_range(first, last) => "{first}-{last} isn't a rising range within 0-9, A-Z or a-z"
    :stray_dash => "a dash in the alphabet has to be in a range, or come first or last"
    :lone_confusable(char) => "{char} has nothing to be confused with: write groups, as in 0O,1IL"
  }
}

// The characters that one random place is drawn from. Each is as likely as any other.
pub type Alphabet { pub readonly chars: List<Char> } where chars.size > 0

const digit_chars = "0123456789"
const capital_chars = "ABCDEFGHIJKLMNOPQRSTUVWXYZ"
const range_runs: List<Text> = [digit_chars, capital_chars, capital_chars.lower_ascii()]

pub fn Alphabet.digits() -> Alphabet { Alphabet { chars: digit_chars.char_list() } }
pub fn Alphabet.capitals() -> Alphabet { Alphabet { chars: capital_chars.char_list() } }

// Reads characters and ranges, as in "2-9A-HJKM". A dash at either end stands for itself.
pub fn Alphabet.parse(text: Str) -> Alphabet {
  written = text.char_list()
  if written.is_empty() { fail Problem.empty_alphabet }
  if written.any(char => char.is_space() or char.is_unsafe_to_print()) { fail Problem.unreadable }

  var chars = Set<Char>(), at = 0
  while at < written.size {
    (next, width) = match written[at..] {
      [first, '-', last, ..] => (char_range(first, last), 3)
      ['-', _, ..] if at > 0 => fail Problem.stray_dash
      else => (copy written[at..at + 1], 1)
    }

    for char in next {
      if chars.has(char) { fail Problem.repeated(char) }
      chars.add(char)
    }

    at += width
  }

  Alphabet { chars: chars.keys() }
}

fn char_range(first: Char, last: Char) -> List<Char> {
  for run in range_runs {
    chars = run.char_list()
    if chars.find(first) is some(start) and chars.find(last) is some(end) and start <= end {
      return copy chars[start..end + 1]
    }
  }

  fail Problem.bad_range(first, last)
}

// Groups of characters that sound alike. No character is in two groups.
pub type Confusables { pub readonly groups: List<List<Char>> }

// Reads groups that are separated by commas or spaces, as in "0O,1IL". Groups that share a
// character are merged.
pub fn Confusables.parse(text: Str) -> Confusables {
  var groups = List<List<Char>>()
  for word in text.replace(",", " ").words() {
    if word.chars.any(char => char.is_unsafe_to_print()) { fail Problem.unreadable_confusable }
    var group = Set.of(word.char_list())
    if group.keys() is [char] { fail Problem.lone_confusable(char) }

    var apart = List<List<Char>>()
    for earlier in groups {
      if earlier.any(char => group.has(char)) { group.extend(earlier) } else { apart.push(earlier) }
    }

    groups = apart + [group.keys().sorted()]
  }

  Confusables { groups }
}

// Returns what a place that's drawn from `alphabet` sounds like.
pub fn Confusables.merge(self, alphabet: Alphabet) -> Place {
  var weights = Map<Char, Int>()
  for char in alphabet.chars { weights.increment(@sound_of(char)) }
  weights.values().map(count => Weight(count))
}

// A sound is named by the first character of its group.
fn Confusables.sound_of(self, char: Char) -> Char {
  if @groups.first_where(group => group.has(char)) is some(group) { group[0] } else { char }
}
