// Why a plan that's right about places is right about the codes of a template.
part of request

proof fn busiest_day_decides(
  request: Request,
  shown: Template,
  places: [Place],
  busiest: Day,
  limit: Chance,
) {
  require shown.has_places(places, request.confusables), request.is_busiest(busiest)
  claim request.stays_within(shown, limit) == odds.is_within(places, busiest.live, limit)

  template.places_decide_the_budget(shown, places, request.confusables, busiest.live, limit)
  prove every day: Int {
    if odds.is_within(places, busiest.live, limit) {
      codes.is_within(
        shown.codes(),
        request.confusables,
        live_on(day, request.daily, request.lifetime),
        limit,
      )
    }
  } by {
    live = live_on(day, request.daily, request.lifetime)
    odds.fewer_codes_are_safer(places, live, busiest.live, limit)
  }
}

proof fn assessed_by_places(
  request: Request,
  shown: Template,
  places: [Place],
  found: Assessment,
  busiest: Day,
) {
  require shown.has_places(places, request.confusables), request.is_busiest(busiest)
  require found.is_true_of(places, busiest.live)
  claim request.is_assessed(shown, found, busiest.live)

  template.places_count_codes(shown, places, request.confusables)
  match found.risk {
    :exact(exact) => {
      template.places_decide_the_odds(shown, places, request.confusables, busiest.live, exact)
      odds.exact_odds_at_the_ends(exact, places, busiest.live)
    }
    :bounded(limits) =>
      template.places_decide_the_bounds(shown, places, request.confusables, busiest.live, limits)
  }

  bounds.side_is_sure(found.risk, places, busiest.live, request.budget)
  busiest_day_decides(request, shown, places, busiest, request.budget)
}

proof fn resized_by_places(request: Request, places: Places, other: Template, busiest: Day) {
  require request.template.has_places(places, request.confusables), request.is_busiest(busiest)
  require other.is_resized(request.template)

  spec others = resized(places, other.random_length())
  claim other.has_places(others, request.confusables) and other.random_length() >= 1
  claim request.stays_within(other, request.budget)
    == odds.is_within(others, busiest.live, request.budget)

  busiest_day_decides(request, other, others, busiest, request.budget)
}

proof fn shorter_by_places(request: Request, places: Places, longest: Int, busiest: Day) {
  require request.template.has_places(places, request.confusables), request.is_busiest(busiest)
  require none_within(places, longest, busiest.live, request.budget)
  claim every other: Template {
    if other.is_resized(request.template) and other.random_length() <= longest {
      not request.stays_within(other, request.budget)
    }
  } by {
    resized_by_places(request, places, other, busiest)
  }
}

proof fn safe_by_places(request: Request, places: Places, found: Assessment, busiest: Day) {
  require request.template.has_places(places, request.confusables), request.is_busiest(busiest)
  require found.is_recommendable(places, busiest.live, request.budget)
  claim every shown: Template {
    if shown.is_resized(request.template) and shown.random_length() == found.length {
      request.stays_within(shown, request.budget)
        and request.is_assessed(shown, found, busiest.live)
    }
  } by {
    assessed_by_places(request, shown, resized(places, found.length), found, busiest)
  }
}

proof fn shortest_by_places(request: Request, places: Places, found: Assessment, busiest: Day) {
  require request.template.has_places(places, request.confusables), request.is_busiest(busiest)
  require found.is_true_of(resized(places, found.length), busiest.live)
  require odds.is_within(resized(places, found.length), busiest.live, request.budget)
  require none_within(places, found.length - 1, busiest.live, request.budget)
  claim every shown: Template {
    if shown.is_resized(request.template) and shown.random_length() == found.length {
      request.has_shortest(shown) and request.is_assessed(shown, found, busiest.live)
    }
  } by {
    assessed_by_places(request, shown, resized(places, found.length), found, busiest)
    shorter_by_places(request, places, found.length - 1, busiest)
  }
}

proof fn no_length_by_places(request: Request, places: Places, busiest: Day) {
  require request.template.has_places(places, request.confusables), request.is_busiest(busiest)
  require every length: Int { none_within(places, length, busiest.live, request.budget) }
  claim request.has_no_length()

  prove every other: Template {
    if other.is_resized(request.template) { not request.stays_within(other, request.budget) }
  } by {
    shorter_by_places(request, places, other.random_length(), busiest)
  }
}

proof fn promised_by_places(request: Request, places: Places, busiest: Day) {
  require request.template.has_places(places, request.confusables), request.is_busiest(busiest)
  claim places.size == request.template.random_length()
  claim codes.distinguishable(request.template.codes(), request.confusables)
    == weights_of(places).size
  claim if request.is_plain() {
    have_weights(places, [1]) and have_weights(places, [1, 2, 5])
  }

  claim if request.is_ordinary() { have_weights(places, [1, 2, 5]) }
  claim every other: Template {
    if other.is_resized(request.template)
        and other.random_length() <= 12
        and request.stays_within(other, request.budget) {
      not none_within(places, 12, busiest.live, request.budget)
    }
  } by {
    resized_by_places(request, places, other, busiest)
  }

  template.places_count_codes(request.template, places, request.confusables)
  if request.is_ordinary() {
    template.places_have_weights(request.template, places, [1, 2, 5], request.confusables)
  }

  if request.is_plain() {
    template.unconfused_weights(request.template, request.confusables)
  }
}
