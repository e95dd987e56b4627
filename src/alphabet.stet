// What codes are drawn from, and how --alphabet is read.
import ./characters { code_point, is_complete }

pub type Problem =
  | empty_alphabet
  | brackets
  | unreadable
  | incomplete(Char)
  | comma
  | repeated(Char)
  | bad_range(first: Char, last: Char)
  | stray_dash

pub fn Problem.message(self) -> Text {
  match self {
    :empty_alphabet => "the alphabet is empty"
    :brackets => "the alphabet can't have [ or ]: leave out the brackets, as in A-Z0-9"
    :unreadable => "the alphabet can't have spaces or control characters"
    :incomplete(char) => "{code_point(char)} is invisible or only a part of a character, "
      + "so it can't be drawn or confused"
    :comma => "the alphabet can't have a comma: write it with no separators, as in A-Z0-9"
    :repeated(char) => "the alphabet has {char} twice"
    :bad_range(first, last) => "{first}-{last} isn't a rising range within 0-9, A-Z or a-z"
    :stray_dash => "a dash in the alphabet has to be in a range, or come first or last"
  }
}

// The characters that one random place is drawn from. Each is as likely as any other.
pub type Alphabet { pub readonly chars: List<Char> } where chars.size > 0
  claim @chars.all_distinct(char => char)

const digit_chars = "0123456789"
const capital_chars = "ABCDEFGHIJKLMNOPQRSTUVWXYZ"
const range_runs: List<Text> = [digit_chars, capital_chars, capital_chars.lower_ascii()]

pub fn Alphabet.digits() -> Alphabet { Alphabet { chars: digit_chars.char_list() } }
pub fn Alphabet.capitals() -> Alphabet { Alphabet { chars: capital_chars.char_list() } }

// Reads characters and ranges, as in "2-9A-HJKM". A dash at either end stands for itself.
pub fn Alphabet.parse(text: Str) -> Alphabet {
  written = text.char_list()
  if written.is_empty() { fail Problem.empty_alphabet }
  if written.any(char => char is '[' | ']') { fail Problem.brackets }
  if written.any(char => char.is_space() or char.is_unsafe_to_print()) { fail Problem.unreadable }
  if written.first_where(char => not is_complete(char)) is some(char) {
    fail Problem.incomplete(char)
  }

  // Commas separate confusable groups, so one that's drawn couldn't be listed in a group.
  if written.has(',') { fail Problem.comma }

  var chars = Set<Char>(), at = 0
  while at < written.size {
    (next, width) = match written[at..] {
      [first, '-', last, ..] => (char_range(first, last), 3)
      ['-', _, ..] if at > 0 => fail Problem.stray_dash
      else => (copy written[at..at + 1], 1)
    }

    for char in next {
      if chars.has(char) { fail Problem.repeated(char) }
      chars.add(char)
    }

    at += width
  }

  Alphabet { chars: chars.keys() }
}

fn char_range(first: Char, last: Char) -> List<Char> {
  for run in range_runs {
    chars = run.char_list()
    if chars.find(first) is some(start) and chars.find(last) is some(end) and start <= end {
      return copy chars[start..end + 1]
    }
  }

  fail Problem.bad_range(first, last)
}
