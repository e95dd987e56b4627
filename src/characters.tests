import unicode

fn spelled(alphabet: Str) -> Text {
  Alphabet.parse(alphabet).chars.map(char => "{char}").join("")
}

fn weights(alphabet: Str, confusable: Str) -> Weights {
  Confusables.parse(confusable).merge(Alphabet.parse(alphabet))
}

test "an alphabet has characters and ranges" {
  expect spelled("2-5A-CXa-b") == "2345ABCXab"
  expect spelled("-ÄÖ") == "-ÄÖ"
  expect spelled("A-A_-") == "A_-"
}

test "an alphabet that's likely a mistake is refused" {
  expect spelled("") fails :empty_alphabet
  expect spelled(each("A B", "A\u{1b}")) fails :unreadable
  expect spelled("A-FC") fails :repeated('C')
  expect spelled("Z-A") fails :bad_range('Z', 'A')
  expect spelled("0-Z") fails :bad_range('0', 'Z')
  expect spelled("A-C-E") fails :stray_dash
}

test "confusable characters make one heavier sound" {
  expect weights("0-3IO", "") == [1, 1, 1, 1, 1, 1]
  expect weights("0-3IO", each("0O,1I", "0O 1I", "O0, I1I,")) == [2, 2, 1, 1]
}

test "only the characters that a place can have add to a sound's weight" {
  expect weights("0-2", "0O,1IL") == [1, 1, 1]
  expect weights("0Oo", "0O") == [2, 1]
}

test "groups that share a character are merged, even if the alphabet lacks it" {
  expect weights("BDPTX", "BD,PT,DP") == [4, 1]
  expect weights("0QX", "0O,OQ") == [2, 1]
}

// Reads groups as main does, for a template that draws these characters.
fn read_groups(text: Str, drawn: [Char]) -> Confusables {
  check_groups(text, Set.of(drawn))
  Confusables.parse(text)
}

test "a group of one character, or with a control character, is refused" {
  expect read_groups("A\u{1b}", ['A']) fails :stray_confusable('\u{1b}')
  expect Confusables.parse(each("0,O", "00")) fails :lone_confusable('0')
}

fn chars_where(is_wanted: fn(Char) -> Bool) -> List<Char> {
  var chars = List<Char>()
  for code in 0..=0x10ffff {
    if Char.of(u32(code)) is some(char) and is_wanted(char) { chars.push(char) }
  }

  chars
}

const marks = `!"#$%&'()*+,-./:;<=>?@[\]^_` + "`\{|}~"

expect chars_where(is_punctuation) == marks.char_list()

test "of the characters that aren't drawn, a group can have only ASCII letters and digits" {
  accepted = chars_where(char => {
    confusables = read_groups("€{char}€", ['€']) catch _ { return false }
    confusables.groups.any(group => group.has(char))
  })

  expect accepted == Alphabet.parse("0-9A-Za-z").chars
}

test "every character that an alphabet can have can be listed as confusable" {
  never_merged = chars_where(char => {
    alphabet = Alphabet.parse("A{char}") catch _ { return false }
    confusables = read_groups("A{char}", alphabet.chars) catch _ { return true }
    confusables.merge(alphabet) != [2]
  })

  expect never_merged == []
}

// How many characters a person sees in the text.
fn seen_count(text: Str) -> Int {
  parts = unicode.graphemes(text).list()
  parts.count(part => unicode.display_width(part) > 0 and unicode.trim(part) != "")
}

test "an alphabet or a group has just the characters that a person sees in it" {
  set_time_limit(120s)
  miscounted = chars_where(char => {
    // Besides a letter, these are a half of a flag, an emoji and the start of a Korean syllable.
    ["A{char}", "{char}A", "\u{1f1e6}{char}", "\u{1f44d}{char}", "\u{1100}{char}"].any(text => {
      alphabet: Alphabet? = Alphabet.parse(text) catch _ { none }
      drawn: List<Char> = alphabet?.chars else []
      groups: List<List<Char>> = read_groups(text, drawn).groups catch _ { [] }
      seen = seen_count(text)
      (alphabet is some(read) and read.chars.size != seen)
        or groups.any(group => group.size != seen)
    })
  })

  expect miscounted.first_items(5) == []
}

test "an alphabet can have the letters and digits of any script, and symbols" {
  refused = chars_where(char => {
    if not (unicode.is_upper(char) or unicode.is_lower(char) or unicode.is_digit(char)) {
      return false
    }

    // One accent counts as lowercase.
    if unicode.category(char) is :nonspacing_mark { return false }
    _ = Alphabet.parse("{char}") catch _ { return true }
    false
  })

  expect refused == []
  expect spelled("中あ가بก€+👍") == "中あ가بก€+👍"
}

type Letter = a | b | c | d | e | f

test "two characters have one sound just if a chain of pairs links them" (
  pairs: List<(Letter, Letter)>,
) {
  links = pairs.filter(((left, right)) => left != right)
  confusables = Confusables.parse(links.map(((left, right)) => left.name + right.name).join(","))
  for start in Letter.all {
    var linked = Set.of([start])
    for _ in Letter.all {
      for (left, right) in links {
        if linked.has(left) or linked.has(right) { linked.extend([left, right]) }
      }
    }

    for other in Letter.all.filter(letter => letter != start) {
      place = confusables.merge(Alphabet.parse(start.name + other.name))
      expect place == if linked.has(other) { [2] } else { [1, 1] }
    }
  }
}
