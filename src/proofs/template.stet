// Why a template's places say all that matters about its codes.
part of template

proof fn fixed_characters_add_nothing(
  pieces: [Piece],
  alphabet: Alphabet,
  places: [Place],
  confusables: Confusables,
) {
  require are_places(places, wildcards(pieces), alphabet, confusables)
  claim codes.are_weights(weights_of(places), choices(pieces, alphabet), confusables)

  match pieces.last() {
    none => codes.empty_code_has_weights(confusables)
    some(:fixed(char)) => {
      earlier = pieces[..pieces.size - 1]
      fixed_characters_add_nothing(earlier, alphabet, places, confusables)
      codes.one_more_position(
        weights_of(places),
        choices(earlier, alphabet),
        [char],
        [1],
        confusables,
      )
    }
    some(:random(wildcard)) => {
      earlier = pieces[..pieces.size - 1]
      rest = places[..places.size - 1]
      fixed_characters_add_nothing(earlier, alphabet, rest, confusables)
      codes.one_more_position(
        weights_of(rest),
        choices(earlier, alphabet),
        wildcard.chars(alphabet),
        places[places.size - 1],
        confusables,
      )
    }
  }
}

pub proof fn places_count_codes(template: Template, places: [Place], confusables: Confusables) {
  require template.has_places(places, confusables)
  claim template.codes().size == weights_of(places).sum()
  claim codes.distinguishable(template.codes(), confusables) == weights_of(places).size

  fixed_characters_add_nothing(template.pieces, template.alphabet, places, confusables)
  codes.weights_count_codes(
    weights_of(places),
    choices(template.pieces, template.alphabet),
    confusables,
  )
}

pub proof fn places_decide_the_budget(
  template: Template,
  places: [Place],
  confusables: Confusables,
  live: Int,
  limit: Chance,
) {
  require template.has_places(places, confusables), live >= 0
  claim codes.is_within(template.codes(), confusables, live, limit)
    == odds.is_within(places, live, limit)

  fixed_characters_add_nothing(template.pieces, template.alphabet, places, confusables)
  codes.weights_decide_the_budget(
    places,
    choices(template.pieces, template.alphabet),
    confusables,
    live,
    limit,
  )
}

pub proof fn places_decide_the_odds(
  template: Template,
  places: [Place],
  confusables: Confusables,
  live: Int,
  found: Odds,
) {
  require template.has_places(places, confusables),
    live >= 0,
    found.are_exact(weights_of(places), live)
  claim codes.are_exact(found, template.codes(), confusables, live)

  fixed_characters_add_nothing(template.pieces, template.alphabet, places, confusables)
  codes.weights_decide_the_odds(
    found,
    places,
    choices(template.pieces, template.alphabet),
    confusables,
    live,
  )
}

pub proof fn places_decide_the_bounds(
  template: Template,
  places: [Place],
  confusables: Confusables,
  live: Int,
  found: Bounds,
) {
  require template.has_places(places, confusables), found.hold(weights_of(places), live)
  claim codes.are_bounded(found, template.codes(), confusables, live)

  fixed_characters_add_nothing(template.pieces, template.alphabet, places, confusables)
  codes.weights_decide_the_bounds(
    found,
    places,
    choices(template.pieces, template.alphabet),
    confusables,
    live,
  )
}

proof fn wildcard_in_turn(pieces: [Piece], at: Int) {
  require 0 <= at < pieces.size
  claim wildcards(pieces[..at + 1]).is_prefix_of(wildcards(pieces))

  if at + 1 < pieces.size { wildcard_in_turn(pieces[..pieces.size - 1], at) }
}

proof fn repeated_wildcard(before: [Piece], after: [Piece], wildcard: Wildcard) {
  require before.size <= after.size, after[..before.size] == before
  require every i in before.size..after.size { after[i] == :random(wildcard) }
  claim wildcards(after).size == wildcards(before).size + after.size - before.size
  claim every i, each in wildcards(after) {
    each == if i < wildcards(before).size { wildcards(before)[i] } else { wildcard }
  }

  claim after.filter(piece => piece is :fixed(_)) == before.filter(piece => piece is :fixed(_))

  if after.size > before.size { repeated_wildcard(before, after[..after.size - 1], wildcard) }
}

// No piece's spelling begins another's, so there's only one way to read a text.
proof fn one_reading(start: [Piece], whole: [Piece]) {
  require spelled(start).is_prefix_of(spelled(whole))
  claim start.size <= whole.size and whole[..start.size] == start
  claim spelled(whole) == spelled(start) + spelled(whole[start.size..])
  claim if start.size < whole.size {
    spelled(whole)
      == spelled(start) + whole[start.size].spelling() + spelled(whole[start.size + 1..])
  }

  if start.size > 0 { one_reading(start[..start.size - 1], whole) }
}

proof fn every_reading_agrees(chars: [Char], start: [Piece]) {
  require spelled(start).is_prefix_of(chars)
  claim every written: Template {
    if spelled(written.pieces) == chars {
      if start.size < written.pieces.size {
        appears_in(chars, written.pieces[start.size].spelling(), spelled(start).size)
      } else {
        written.pieces == start
      }
    }
  } by {
    one_reading(start, written.pieces)
  }
}

spec fn appears_in(chars: [Char], part: [Char], at: Int) -> Bool {
  0 <= at and at + part.size <= chars.size and chars[at..at + part.size] == part
}

pub proof fn places_have_weights(
  template: Template,
  places: [Place],
  allowed: [Int],
  confusables: Confusables,
) {
  require template.has_places(places, confusables), template.has_weights(allowed, confusables)
  claim work.have_weights(places, allowed)
}

pub proof fn unconfused_weights(template: Template, confusables: Confusables) {
  require confusables.groups.is_empty(), template.alphabet.chars.size <= 36
  claim template.has_weights([1], confusables)

  weights_without_groups(confusables, Alphabet.digits())
  weights_without_groups(confusables, Alphabet.capitals())
  weights_without_groups(confusables, template.alphabet)
}

pub proof fn places_fit_unicode(template: Template, places: [Place], confusables: Confusables) {
  require template.has_places(places, confusables)
  claim every place in places { place.sum() <= work.max_chars }

  weights_fit_unicode(confusables, Alphabet.digits())
  weights_fit_unicode(confusables, Alphabet.capitals())
  weights_fit_unicode(confusables, template.alphabet)
}
