// A code template, such as BK-??####, which mixes fixed characters with random ones.
part proofs/template

import ./alphabet { Alphabet }
import ./bounds { Bounds }
import ./chance { Chance }
import ./codes
import ./confusables { Confusables, weights_fit_unicode, weights_without_groups }
import ./odds { Odds }
import ./sounds { Place, weights_of }
import ./work

pub table Problem | message: Str {
  no_wildcard     | "the template has no random character: write # for a digit, ? for a capital or * for one from the alphabet"
  unreadable      | "the template can't have control characters"
  bad_escape      | `a \ in the template has to come before #, ?, * or \`
}

table Wildcard | symbol: Char {
  digit        | '#'
  capital      | '?'
  custom       | '*'
}

type Piece = fixed(Char) | random(Wildcard)

pub type Template { pieces: List<Piece>, pub readonly alphabet: Alphabet }
  claim wildcards(@pieces).size >= 1
  claim are_printable(@pieces)

spec fn are_printable(pieces: [Piece]) -> Bool {
  every piece in pieces {
    if piece is :fixed(char) { not char.is_unsafe_to_print() }
  }
}

// Lists every code that the template can make, with its fixed characters.
pub spec fn Template.codes(self) -> [[Char]] { codes.all_codes(choices(@pieces, @alphabet)) }

spec fn choices(pieces: [Piece], alphabet: Alphabet) -> [[Char]] {
  pieces.map(piece => match piece {
    :fixed(char) => [char]
    :random(wildcard) => wildcard.chars(alphabet)
  })
}

spec fn Wildcard.chars(self, alphabet: Alphabet) -> [Char] {
  match self {
    :digit => Alphabet.digits().chars
    :capital => Alphabet.capitals().chars
    :custom => alphabet.chars
  }
}

spec fn wildcards(pieces: [Piece]) -> [Wildcard] {
  claim result.size == pieces.count(piece => piece is :random(_))

  last = pieces.last() else return []
  wildcards(pieces[..pieces.size - 1]) + if last is :random(wildcard) { [wildcard] } else { [] }
}

// Whether some random place may have this character.
pub spec fn Template.can_draw(self, char: Char) -> Bool {
  any wildcard in Wildcard.all {
    @pieces.has(:random(wildcard)) and wildcard.chars(@alphabet).has(char)
  }
}

// Whether the template has a random *, and that may be this character.
pub spec fn Template.star_can_draw(self, char: Char) -> Bool {
  @pieces.has(:random(:custom)) and @alphabet.chars.has(char)
}

// Whether `places` has the weights of the template's random characters.
pub spec fn Template.has_places(self, places: [Place], confusables: Confusables) -> Bool {
  are_places(places, wildcards(@pieces), @alphabet, confusables)
}

// Whether each random character has at most 36 choices, and each of its sounds is shared by one of
// the `allowed` numbers of them.
pub spec fn Template.has_weights(self, allowed: [Int], confusables: Confusables) -> Bool {
  every wildcard in wildcards(@pieces) {
    weights = confusables.weights(wildcard.chars(@alphabet))
    weights.sum() <= 36 and every weight in weights { allowed.has(weight) }
  }
}

spec fn are_places(
  places: [Place],
  random: [Wildcard],
  alphabet: Alphabet,
  confusables: Confusables,
) -> Bool {
  places.size == random.size
    and every i in 0..random.size { places[i] == confusables.weights(random[i].chars(alphabet)) }
}

fn wildcard_for(char: Char) -> Wildcard? {
  Wildcard.all.first_where(wildcard => wildcard.symbol == char)
}

fn needs_escape(char: Char) -> Bool { char == '\\' or wildcard_for(char) is not none }

// Whether `text` is the way to write this template.
pub spec fn Template.is_spelled(self, text: Str) -> Bool { text.char_list() == spelled(@pieces) }

spec fn spelled(pieces: [Piece]) -> [Char] { pieces.flat_map(piece => piece.spelling()) }

spec fn Piece.spelling(self) -> [Char] {
  match self {
    :fixed(char) => if char is '#' | '?' | '*' | '\\' { ['\\', char] } else { [char] }
    :random(:digit) => ['#']
    :random(:capital) => ['?']
    :random(:custom) => ['*']
  }
}

// `alphabet` is what a * is drawn from.
pub fn Template.parse(text: Str, take alphabet: Alphabet) -> Template {
  claim if succeeds { result.is_spelled(text) and result.alphabet == alphabet }

  claim every written: Template {
    if written.is_spelled(text) { succeeds and result.pieces == written.pieces }
  }

  chars = text.char_list()
  var pieces = List<Piece>(), is_escaped = false
  for at, char in chars {
    invariant are_printable(pieces)
    invariant chars[..at] == spelled(pieces) + if is_escaped { ['\\'] } else { [] }

    proof every_reading_agrees(chars, pieces)
    if char.is_unsafe_to_print() { fail Problem.unreadable }
    if is_escaped {
      if not needs_escape(char) { fail Problem.bad_escape }
      pieces.push(:fixed(char))
      is_escaped = false
    } else if char == '\\' {
      is_escaped = true
    } else if wildcard_for(char) is some(wildcard) {
      pieces.push(:random(wildcard))
    } else {
      pieces.push(:fixed(char))
    }
  }

  proof every_reading_agrees(chars, pieces)
  if is_escaped { fail Problem.bad_escape }
  if not pieces.any(piece => piece is :random(_)) { fail Problem.no_wildcard }
  Template { pieces, alphabet }
}

// Returns the template as `parse` reads it.
pub fn Template.text(self) -> Text {
  claim @is_spelled(result)

  var text = ""
  for at, piece in @pieces {
    invariant text.char_list() == spelled(@pieces[..at])

    match piece {
      :fixed(char) => text.add(if needs_escape(char) { "\\{char}" } else { "{char}" })
      :random(wildcard) => text.push_char(wildcard.symbol)
    }
  }

  text
}

// A template that's copied from the report is read as the same template.
pub proof fn reads_back(template: Template) {
  claim Template.parse(template.text(), template.alphabet) == template
}

// The number of characters in a code, and how many of those are random.
pub fn Template.length(self) -> Int { @pieces.size }
pub fn Template.random_length(self) -> Int { @pieces.count(piece => piece is :random(_)) }

// Returns what each random character sounds like. Fixed characters are the same in every code, so
// they don't help to tell codes apart.
pub fn Template.places(self, confusables: Confusables) -> List<Place> {
  claim @has_places(result, confusables)

  by_wildcard = Wildcard.all.map(wildcard => Frozen.of(confusables.merge(@alphabet_of(wildcard))))
  var places = List<Place>()
  for at, piece in @pieces {
    invariant are_places(places, wildcards(@pieces[..at]), @alphabet, confusables)

    if piece is :random(wildcard) { places.push(by_wildcard[Int(wildcard)]) }
  }

  places
}

// Returns every character that some random place may have.
pub fn Template.drawn_chars(self) -> Set<Char> {
  claim every char: Char { result.has(char) == @can_draw(char) }

  used = Wildcard.all.filter(wildcard => @pieces.has(:random(wildcard)))
  Set.of(used.flat_map(wildcard => @alphabet_of(wildcard).chars))
}

// Whether the template has a random *, and so draws from its alphabet.
pub fn Template.has_star(self) -> Bool { @pieces.has(:random(:custom)) }

fn Template.alphabet_of(self, wildcard: Wildcard) -> Alphabet {
  match wildcard {
    :digit => Alphabet.digits()
    :capital => Alphabet.capitals()
    :custom => @alphabet
  }
}

// Whether this is `given` at some length. It has the same fixed characters, and its random ones are
// the first of `given`'s, or all of those and then repeats of the last.
pub spec fn Template.is_resized(self, given: Template) -> Bool {
  random = wildcards(given.pieces)
  @alphabet == given.alphabet
    and @pieces.filter(piece => piece is :fixed(_))
      == given.pieces.filter(piece => piece is :fixed(_))
    and every i, wildcard in wildcards(@pieces) { wildcard == random[min(i, random.size - 1)] }
}

// Returns the template with `random_length` random characters. It drops them from the end, or
// repeats the last one. Every fixed character stays.
pub fn Template.resized(self, random_length: Int) -> Template {
  require random_length >= 1
  claim result.is_resized(self) and result.random_length() == random_length
  claim if random_length == @random_length() { result == self }

  last = @random_length() - 1
  var pieces = List<Piece>(), seen = 0
  for at, piece in @pieces {
    invariant seen == wildcards(@pieces[..at]).size and are_printable(pieces)
    invariant wildcards(pieces).size
      == if seen > last { random_length } else { min(seen, random_length) }

    // Every fixed character so far has been kept.
    invariant pieces.filter(each => each is :fixed(_))
      == @pieces[..at].filter(each => each is :fixed(_))
    invariant if random_length == last + 1 { pieces == @pieces[..at] }

    proof wildcard_in_turn(@pieces, at)
    if piece is :fixed(_) {
      pieces.push(piece)
    } else {
      if seen < random_length {
        spec before = pieces
        pieces.grow_by(if seen == last { random_length - seen } else { 1 }, piece)
        proof if piece is :random(wildcard) { repeated_wildcard(before, pieces, wildcard) }
      }

      seen += 1
    }
  }

  Template { pieces, alphabet: @alphabet }
}
