// Assesses a template on its riskiest day, and finds the shortest length within a budget, by exact
// work or by bounds.
part proofs/sizing

import big { Integer }
import ./bounds { Risk, Tally }
import ./chance { Chance }
import ./odds { Live, Odds, is_within }
import ./sounds { Place, Sounds, weights_of }
import ./volumes { Day, Lifetime, Volumes, live_on }
import ./work { Allowance, have_weights, odds_estimate }

// A template's random places.
pub type Places = List<Place> where it.size > 0

// A shorter template has the first places, and a longer one repeats the last.
pub spec fn resized(places: Places, length: Int) -> [Place] {
  claim result.size == max(length, 0)
  claim every i, place in result { place == places[min(i, places.size - 1)] }

  if length <= 0 { return [] }
  resized(places, length - 1) + [places[min(length, places.size) - 1]]
}

// How a template with `length` random characters does on the riskiest day.
pub data Assessment { length: Int, code_count: Integer, sound_count: Integer, risk: Risk }

fn Assessment.exactly(heard: Sounds, take found: Odds) -> Assessment {
  Assessment {
    length: heard.places.size,
    code_count: heard.code_count,
    sound_count: heard.sound_count,
    risk: :exact(found),
  }
}

fn Assessment.by_bounds(tally: Tally, live: Live) -> Assessment {
  Assessment {
    length: tally.places.size,
    code_count: tally.code_count,
    sound_count: tally.sound_count,
    risk: bounds.of(tally, live),
  }
}

pub spec fn Assessment.is_true_of(self, places: [Place], live: Int) -> Bool {
  @length == places.size
    and @code_count.value() == weights_of(places).sum()
    and @sound_count.value() == weights_of(places).size
    and @risk.holds(weights_of(places), live)
}

pub spec fn Assessment.is_exact(self, places: [Place], live: Int) -> Bool {
  @is_true_of(places, live) and @risk is :exact(_)
}

// Whether it's true of the template at its length, which meets the budget.
pub spec fn Assessment.is_recommendable(self, places: Places, live: Int, budget: Chance) -> Bool {
  @length >= 1
    and @is_true_of(resized(places, @length), live)
    and not @risk.highest().exceeds(budget)
    and is_within(resized(places, @length), live, budget)
}

pub type Advice =
  | shortest(Assessment)
  | safe(Assessment)  // Bounds show that it's within the budget, but a shorter one may be too.
  | zero_budget       // Two codes may always turn out the same, however long they are.
  | single_sound      // The last place has only one sound, so repeating it doesn't help.

// With bounds, only the parts that they leave open are worked out exactly.
pub type Method = exact | bounds

// A part that's too large for exact work has what the bounds say of it, or else is none.
pub data Plan { day: Day, given: Assessment?, advice: Advice? }

// Whether nothing in it comes from bounds.
pub spec fn Plan.is_exact(self) -> Bool {
  (if @given is some(given) { given.risk is :exact(_) })
    and (if @advice is some(:shortest(found)) { found.risk is :exact(_) })
    and @advice is not some(:safe(_))
}

// Whether it says that the given template is within the budget, or that it's over. Claims use
// this, and `has_verdict` is proved to agree with it.
pub spec fn Plan.has_verdict_spec(self, budget: Chance) -> Bool {
  @given is some(given) and not given.risk.is_open(budget)
}

pub fn Plan.has_verdict(self, budget: Chance) -> Bool {
  claim result == @has_verdict_spec(budget)

  @given is some(given) and given.risk.side(budget) is not :open
}

// Whether it has the shortest length, or knows that there's none.
pub fn Plan.has_final_advice(self) -> Bool { @advice is some(advice) and advice is not :safe(_) }

// Whether every length from 1 to `longest` is over the budget.
pub spec fn none_within(places: Places, longest: Int, live: Int, budget: Chance) -> Bool {
  every length in 1..=longest { not is_within(resized(places, length), live, budget) }
}

// Whether there are at most `most` live codes with no confusable characters, or a tenth as many
// with confusable groups of two and five.
spec fn is_in_reach(places: Places, live: Int, most: Int) -> Bool {
  have_weights(places, [1, 2, 5])
    and (10 * live <= most or (have_weights(places, [1]) and live <= most))
}

// The jobs that are never refused. Many larger ones aren't either.
pub spec fn are_odds_promised(places: Places, live: Int) -> Bool {
  places.size <= 12
    and have_weights(places, [1, 2, 5])
    and (is_in_reach(places, live, 150_000) or live > weights_of(places).size)
}

pub spec fn is_advice_promised(places: Places, live: Int, budget: Chance) -> Bool {
  is_in_reach(places, live, 40_000) and not none_within(places, 12, live, budget)
}

pub spec fn are_bounds_promised(places: Places) -> Bool {
  places.size <= 100 and every place in places { place.sum() <= work.max_chars }
}

// The work that's enough for those jobs. An Allowance starts with the same number. It's repeated so
// that the promises don't follow the limit that they judge: if that limit is ever lowered, the
// claims of `Request.plan` stop holding.
const ample_work = 15_000_000_000

pub spec fn is_ample(allowance: Allowance) -> Bool { allowance.left >= ample_work }

// A promised search tries at most 12 lengths, so each may take this much. That covers adding its
// place, and one and a half times the estimate for its odds in `work_of_length`.
const most_per_length = ample_work / 12

// The search and the given template each get the whole allowance, so that either can be answered
// without the other. Bounds don't take from it, so they never cost an answer.
pub fn plan(
  places: Places,
  daily: Volumes,
  lifetime: Lifetime,
  budget: Chance,
  allowance: Allowance = Allowance {},
  method: Method = :exact,
) -> Plan {
  claim result.day.live == live_on(result.day.number, daily, lifetime)
  claim every day: Int { live_on(day, daily, lifetime) <= result.day.live }

  // Nothing is bounded unless that's asked for.
  claim if method is :exact { result.is_exact() }

  // The given template's odds are right, and no day is riskier than the one that's reported.
  claim if result.given is some(given) { given.is_true_of(places, result.day.live) }
  claim if result.given is some(given) {
    every day: Int {
      is_within(places, live_on(day, daily, lifetime), given.risk.highest())
    }
  }

  claim if result.given is some(given) and not given.risk.is_open(budget) {
    given.risk.highest().exceeds(budget) != is_within(places, result.day.live, budget)
  }

  // A recommended length meets the budget on every day, and is only called the shortest if it is.
  claim if result.advice is some(:shortest(found) | :safe(found)) {
    found.is_recommendable(places, result.day.live, budget)
  }

  claim if result.advice is some(:shortest(found) | :safe(found)) {
    every day: Int {
      is_within(resized(places, found.length), live_on(day, daily, lifetime), budget)
    }
  }

  claim if result.advice is some(:shortest(found)) {
    none_within(places, found.length - 1, result.day.live, budget)
  }

  // It only says that no length will do if that's so.
  claim if result.advice is some(:zero_budget | :single_sound) {
    every length: Int { none_within(places, length, result.day.live, budget) }
  }

  // A part that bounds settle keeps them.
  claim if assess_by_bounds(places, result.day.live, allowance) returns given {
    if method is :bounds and not given.risk.is_open(budget) { result.given == given }
  }

  claim if advise_by_bounds(places, result.day.live, budget, allowance) returns settled {
    if method is :bounds and settled is some(:shortest(_)) { result.advice == settled }
  }

  // Whatever exact work can answer is answered, and without bounds nothing else is.
  spec can_advise = try_to_advise(:exact, places, result.day.live, budget, allowance) is not none
  spec can_assess = try_to_assess(:exact, places, result.day.live, allowance) is not none
    or (result.advice is some(:shortest(found)) and found.length == places.size)
  claim if can_advise {
    result.has_final_advice()
  } else {
    method is :bounds or result.advice is none
  }

  claim if can_assess {
    result.has_verdict_spec(budget)
  } else {
    method is :bounds or result.given is none
  }

  claim if is_ample(allowance) and are_odds_promised(places, result.day.live) {
    result.has_verdict_spec(budget)
  }

  claim if is_ample(allowance) and is_advice_promised(places, result.day.live, budget) {
    result.has_final_advice()
  }

  claim if is_ample(allowance) and method is :bounds and are_bounds_promised(places) {
    result.given is not none
  }

  day = volumes.riskiest_day(daily, lifetime)
  var answer = Plan { day, given: none, advice: none }
  if method is :bounds {
    answer.given = try_to_assess(:bounds, places, day.live, allowance)
    answer.advice = try_to_advise(:bounds, places, day.live, budget, allowance)
  }

  if not answer.has_final_advice() {
    answer.advice = try_to_advise(:exact, places, day.live, budget, allowance) else answer.advice
  }

  if not answer.has_verdict(budget) {
    if answer.advice is some(:shortest(found)) and found.length == places.size {
      proof resized_to_fit(places, places.size)
      answer.given = found
    } else {
      answer.given = try_to_assess(:exact, places, day.live, allowance) else answer.given
    }
  }

  proof if answer.given is some(given) {
    bounds.side_is_sure(given.risk, places, day.live, budget)
    no_day_is_riskier(given, places, daily, lifetime, day.live)
  }

  proof if answer.advice is some(:shortest(found) | :safe(found)) {
    within_on_every_day(resized(places, found.length), daily, lifetime, day.live, budget)
  }

  answer
}

// Wherever there's a verdict or a shortest length without bounds, there's the same one with them.
pub proof fn bounds_lose_nothing(
  places: Places,
  daily: Volumes,
  lifetime: Lifetime,
  budget: Chance,
  allowance: Allowance,
) {
  claim if plan(places, daily, lifetime, budget, allowance, :exact) returns exact {
    if plan(places, daily, lifetime, budget, allowance, :bounds) returns bounded {
      bounded.has_answers_of(exact, budget)
    }
  }

  if plan(places, daily, lifetime, budget, allowance, :exact) returns exact {
    if plan(places, daily, lifetime, budget, allowance, :bounds) returns bounded {
      if exact.advice is some(advice) and bounded.advice is some(other) {
        advice_agrees(advice, other, places, exact.day.live, budget)
      }
    }
  }
}

spec fn Plan.has_answers_of(self, other: Plan, budget: Chance) -> Bool {
  has_same_verdict = if other.given is some(given) {
    @given is some(same)
      and not same.risk.is_open(budget)
      and same.risk.highest().exceeds(budget) == given.risk.highest().exceeds(budget)
  }

  has_same_verdict and match other.advice {
    some(:shortest(found)) => @advice is some(:shortest(same)) and same.length == found.length
    some(:zero_budget | :single_sound) => @advice is some(:zero_budget | :single_sound)
    some(:safe(_)) | none => true
  }
}

// Returns none if it's too large a job.
fn try_to_assess(method: Method, places: Places, live: Live, allowed: Allowance) -> Assessment? {
  match method {
    :exact => assess_exactly(places, live, allowed)
    :bounds => assess_by_bounds(places, live, allowed)
  } catch work.TooLarge(_) {
    none
  }
}

fn assess_exactly(places: Places, live: Live, allowed: Allowance) -> Assessment {
  claim if succeeds { result.is_exact(places, live) }
  spec is_promised = is_ample(allowed) and are_odds_promised(places, live)
  claim if is_promised { succeeds }

  var heard = Sounds(), allowance = allowed
  for at, place in places {
    invariant heard.places == places[..at]
    invariant if is_promised { allowance.left >= allowed.left - work.most_of_adding * at }

    proof if is_promised { work_of_length(places, heard, live) }
    allowance.spend(work.of_adding(heard, place))
    heard.add_place(place)

    // More places only take more work, so there's no use in adding the rest if this is too large.
    proof if is_promised { work_of_length(places, heard, live) }
    proof more_places_more_sounds(places, at + 1)
    allowance.check(work.of_odds(heard, live))
  }

  Assessment.exactly(heard, odds.of(heard, live))
}

fn assess_by_bounds(places: Places, live: Live, allowed: Allowance) -> Assessment {
  claim if succeeds { result.is_true_of(places, live) }
  spec is_promised = is_ample(allowed) and are_bounds_promised(places)
  claim if is_promised { succeeds }

  var tally = Tally(), allowance = allowed
  for at, place in places {
    invariant tally.places == places[..at]
    invariant if is_promised { allowance.left >= allowed.left - work.most_of_tallying * at }

    proof if is_promised { work.a_hundred_places_are_short(tally) }
    allowance.spend(work.of_tallying(tally, place))
    tally.add_place(place)
  }

  proof if is_promised { work.a_hundred_places_are_short(tally) }
  allowance.check(work.of_bounds(tally, live))
  Assessment.by_bounds(tally, live)
}

// Returns none if it's too large a job, or if bounds have nothing sure to say.
fn try_to_advise(
  method: Method,
  places: Places,
  live: Live,
  budget: Chance,
  allowed: Allowance,
) -> Advice? {
  claim if result is some(:zero_budget) {
    every length: Int { none_within(places, length, live, budget) }
  }

  if budget.is_zero() and live >= 2 {
    prove every longest: Int { none_within(places, longest, live, budget) } by {
      zero_is_out_of_reach(places, longest, live, budget)
    }

    return :zero_budget
  }

  match method {
    :exact => advise_exactly(places, live, budget, allowed)
    :bounds => advise_by_bounds(places, live, budget, allowed)
  } catch work.TooLarge(_) {
    none
  }
}

// Returns the place that a search adds after `length` of them. Returns none if that would repeat a
// place with a single sound, which never helps.
fn next_place(places: Places, length: Int) -> Place? {
  require length >= 0

  place = places[min(length, places.size - 1)]
  if length >= places.size and place.size == 1 { none } else { place }
}

// Finds the first length that's within the budget.
fn advise_exactly(places: Places, live: Live, budget: Chance, allowed: Allowance) -> Advice {
  claim if succeeds and result is :shortest(found) {
    found.is_recommendable(places, live, budget)
      and found.risk is :exact(_)
      and none_within(places, found.length - 1, live, budget)
  }

  claim if succeeds and result is not :shortest(_) {
    result is not :safe(_) and every length: Int { none_within(places, length, live, budget) }
  }

  spec is_promised = is_ample(allowed) and is_advice_promised(places, live, budget)
  claim if is_promised { succeeds }

  var heard = Sounds(), allowance = allowed, length = 0
  loop {
    decreases allowance.left
    invariant length >= 0 and heard.places == resized(places, length)
    invariant none_within(places, length, live, budget)
    invariant if is_promised { allowance.left >= allowed.left - most_per_length * length }

    // A promised search ends by length 12, so the allowance covers every length that it tries.
    prove if is_promised { length < 12 }
    proof if is_promised { work_of_length(places, heard, live) }
    place = next_place(places, length) else {
      proof no_length_is_left(places, length, live, budget)
      return :single_sound
    }

    allowance.spend(work.of_adding(heard, place))
    heard.add_place(place)
    length += 1
    proof if is_promised { work_of_length(places, heard, live) }

    // Longer codes only take more work, so there's no use in going on past one that's too large.
    allowance.check(work.of_odds(heard, live))
    if odds_within(heard, live, budget, edit allowance) is some(found) {
      return :shortest(Assessment.exactly(heard, found))
    }
  }
}

// Finds the first length that's surely within the budget. Returns none if there's no such length,
// but one that's open.
fn advise_by_bounds(places: Places, live: Live, budget: Chance, allowed: Allowance) -> Advice? {
  claim if succeeds and result is some(:shortest(found) | :safe(found)) {
    found.is_recommendable(places, live, budget)
  }

  claim if succeeds and result is some(:shortest(found)) {
    none_within(places, found.length - 1, live, budget)
      and not none_within(places, found.length, live, budget)
  }

  claim if succeeds and result is some(:zero_budget | :single_sound) {
    every length: Int { none_within(places, length, live, budget) }
  }

  var tally = Tally(), allowance = allowed, length = 0, is_open = false
  loop {
    decreases allowance.left
    invariant length >= 0 and tally.places == resized(places, length)
    invariant is_open or none_within(places, length, live, budget)

    place = next_place(places, length) else {
      if is_open { return none }
      proof no_length_is_left(places, length, live, budget)
      return :single_sound
    }

    allowance.spend(work.of_tallying(tally, place))
    tally.add_place(place)
    length += 1

    // allow(lost-edit): the next length spends from what this leaves.
    allowance.spend(work.of_bounds(tally, live))
    found = Assessment.by_bounds(tally, live)
    proof bounds.side_is_sure(found.risk, tally.places, live, budget)
    match found.risk.side(budget) {
      :within => return if is_open { :safe(found) } else { :shortest(found) }
      :open => is_open = true
      :over => {}
    }
  }
}

// Returns the odds, or none if the collision chance is over the budget.
fn odds_within(heard: Sounds, live: Live, budget: Chance, edit allowance: Allowance) -> Odds? {
  claim if succeeds {
    (result is not none) == is_within(heard.places, live, budget)
  }

  claim if succeeds and result is some(found) { found.are_exact(weights_of(heard.places), live) }

  // With its trials on fewer codes, it takes at most half as much again as the odds alone.
  spec most = 3 * odds_estimate(heard, live) / 2
  claim allowance.left <= old allowance.left
  claim if old allowance.left >= most { succeeds and allowance.left >= old allowance.left - most }

  proof work.a_third_of_the_codes(heard, live)
  proof odds.fewer_codes_are_safer(heard.places, live / 3, live, budget)

  // A third of the codes take a ninth of the work, and are enough to rule out most lengths.
  if live >= 3 and not heard.is_outnumbered_by(live) {
    _ = try odds_within(heard, live / 3, budget, edit allowance)
  }

  allowance.spend(work.of_odds(heard, live))
  found = odds.of(heard, live)
  if found.collision.is_at_most(budget) { found } else { none }
}
