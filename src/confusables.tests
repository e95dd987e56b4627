import unicode
import ./characters { chars_where }

fn weights(alphabet: Str, confusable: Str) -> Weights {
  Confusables.parse(confusable, Set()).merge(Alphabet.parse(alphabet))
}

test "confusable characters make one heavier sound" {
  expect weights("0-3IO", "") == [1, 1, 1, 1, 1, 1]
  expect weights("0-3IO", each("0O,1I", "0O 1I", "O0, I1I,")) == [2, 2, 1, 1]
}

test "only the characters that a place can have add to a sound's weight" {
  expect weights("0-2", "0O,1IL") == [1, 1, 1]
  expect weights("0Oo", "0O") == [2, 1]
}

test "groups that share a character are merged, even if the alphabet lacks it" {
  expect weights("BDPTX", "BD,PT,DP") == [4, 1]
  expect weights("0QX", "0O,OQ") == [2, 1]
}

test "a group of one character, or with a control character, is refused" {
  expect Confusables.parse("A\u{1b}", Set.of(['A'])) fails :stray_confusable('\u{1b}')
  expect Confusables.parse(each("0,O", "00"), Set()) fails :lone_confusable('0')

  // A character that no group may have is the first complaint, wherever it stands.
  expect Confusables.parse("0,B/D", Set()) fails :stray_confusable('/')
}

test "of the characters that aren't drawn, a group can have only ASCII letters and digits" {
  drawn = Set.of(['€'])
  accepted = chars_where(char => {
    confusables = Confusables.parse("€{char}€", drawn) catch _ { return false }
    confusables.groups.any(group => group.has(char))
  })

  expect accepted == Alphabet.parse("0-9A-Za-z").chars
}

test "every character that an alphabet can have can be listed as confusable" {
  never_merged = chars_where(char => {
    alphabet = Alphabet.parse("A{char}") catch _ { return false }
    confusables = Confusables.parse("A{char}", Set.of(alphabet.chars)) catch _ { return true }
    confusables.merge(alphabet) != [2]
  })

  expect never_merged == []
}

// How many characters a person sees in the text.
fn seen_count(text: Str) -> Int {
  parts = unicode.graphemes(text).list()
  parts.count(part => unicode.display_width(part) > 0 and unicode.trim(part) != "")
}

test "an alphabet or a group has just the characters that a person sees in it" {
  set_time_limit(120s)
  miscounted = chars_where(char => {
    // Besides a letter, these are a half of a flag, an emoji and the start of a Korean syllable.
    ["A{char}", "{char}A", "\u{1f1e6}{char}", "\u{1f44d}{char}", "\u{1100}{char}"].any(text => {
      alphabet: Alphabet? = Alphabet.parse(text) catch _ { none }
      drawn: List<Char> = alphabet?.chars else []
      groups: List<List<Char>> = Confusables.parse(text, Set.of(drawn)).groups catch _ { [] }
      seen = seen_count(text)
      (alphabet is some(read) and read.chars.size != seen)
        or groups.any(group => group.size != seen)
    })
  })

  expect miscounted.first_items(5) == []
}

type Letter = a | b | c | d | e | f

test "two characters have one sound just if a chain of pairs links them" (
  pairs: List<(Letter, Letter)>,
) {
  links = pairs.filter(((left, right)) => left != right)
  groups = links.map(((left, right)) => left.name + right.name)
  confusables = Confusables.parse(groups.join(","), Set())
  for start in Letter.all {
    var linked = Set.of([start])
    for _ in Letter.all {
      for (left, right) in links {
        if linked.has(left) or linked.has(right) { linked.extend([left, right]) }
      }
    }

    for other in Letter.all.filter(letter => letter != start) {
      place = confusables.merge(Alphabet.parse(start.name + other.name))
      expect place == if linked.has(other) { [2] } else { [1, 1] }
    }
  }
}
