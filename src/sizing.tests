import ./sounds { Weights }

const digit: Weights = List.filled(10, 1)

fn places_of(weights: [Weights]) -> Places { weights.map(place => Frozen.of(place)) }

fn assessment_text(found: Assessment, budget: Chance) -> Text {
  how = if found.risk is :exact(_) { "exact" } else { "bounded" }
  "{found.length} {how} {found.risk.side(budget).name}"
}

fn advice_text(advice: Advice?, budget: Chance) -> Text {
  match advice {
    some(:shortest(found)) => "shortest {assessment_text(found, budget)}"
    some(:safe(found)) => "safe {assessment_text(found, budget)}"
    some(:zero_budget) => "zero budget"
    some(:single_sound) => "single sound"
    none => "too large"
  }
}

fn advised(places: [Weights], live: Live, budget: Chance) -> Text {
  advice_text(plan(places_of(places), [live], 1, budget).advice, budget)
}

fn exact_collision(assessment: Assessment?) -> Chance {
  some(:exact(found)) = assessment?.risk else panic("the odds are exact")
  found.collision
}

test "a chance that equals the budget is within it" {
  expect advised([digit], 2, Chance.of(1, 1000)) == "shortest 3 exact within"
  expect advised([digit], 2, Chance.of(1, 1001)) == "shortest 4 exact within"
}

test "a template that's longer than it needs to be is shortened" {
  result = plan(places_of(List.filled(8, digit)), [2], 1, Chance.of(1, 100))
  expect exact_collision(result.given).fraction_text() == "1/100000000"
  expect result.advice is some(:shortest(found)) and found.length == 2
}

test "confusable characters call for a longer code" {
  expect advised([digit], 100, Chance.of(1, 100)) == "shortest 6 exact within"
  expect advised([[4, 2, 1, 1, 1, 1]], 100, Chance.of(1, 100)) == "shortest 10 exact within"
}

test "one random character is enough if nothing can collide, or if anything goes" {
  expect advised([digit, digit], each(0, 1), Chance.zero()) == "shortest 1 exact within"
  expect advised([digit, digit], 1_000_000, Chance.one()) == "shortest 1 exact within"
}

test "no length is recommended if none meets the budget" {
  expect advised([digit], 2, Chance.zero()) == "zero budget"
  expect advised([digit, [3]], 2, Chance.of(1, 100)) == "single sound"
  expect advised([digit, [3]], 2, Chance.of(1, 10)) == "shortest 1 exact within"
  expect advised([[3], digit], 2, Chance.of(1, 100)) == "shortest 3 exact within"
}

test "volumes that are too large are refused before any long work" {
  result = plan(
    places_of(List.filled(19, digit)),
    [each(1_000_000, volumes.max_volume)],
    1,
    Chance.of(1, 2),
  )
  expect result.given is none and result.advice is none
}

test "outnumbered sounds take no work, however large the volume" {
  result = plan(places_of([digit, digit]), [volumes.max_volume], 1, Chance.of(1, 2))
  expect exact_collision(result.given).is_one()
  expect result.advice is none
}

test "a template that's too long to assess still gets advice" {
  result =
    plan(places_of(List.filled(1000, digit)), [2], 1, Chance.of(1, 100), Allowance { left: 10_000 })
  expect result.given is none
  expect result.advice is some(:shortest(found)) and found.length == 2
}

test "a long search is refused, even if each length takes little work" {
  lopsided: Weights = [1000, 1]
  expect advised([lopsided], 2, Chance.of(9, 10)) == "shortest 53 exact within"
  expect plan(places_of([lopsided]), [2], 1, Chance.of(9, 10), Allowance { left: 100_000 }).advice
    is none
}

// Both the work and a small chance grow with the square of the live codes. So a tenth of the codes,
// with a hundredth of the allowance and of the budget, go through the same search as the real job.
fn is_answered_to_scale(place: Weights, live: Live, one_in: Int) -> Bool {
  allowance = Allowance { left: Allowance {}.left / 100 }
  result =
    plan(places_of(List.filled(6, place)), [live / 10], 1, Chance.of(1, 100 * one_in), allowance)
  result.given is not none and result.advice is not none
}

// slow/limits.sh runs these at their real size.
test "the limit on exact work is where README.md says" {
  set_time_limit(120s)
  plain: Weights = List.filled(36, 1)
  expect is_answered_to_scale(plain, 150_000, 100)
  expect not is_answered_to_scale(plain, 200_000, 100)
  expect is_answered_to_scale(plain, 130_000, 1000)
  expect not is_answered_to_scale(plain, 150_000, 1000)

  confusable: Weights = List<sounds.Weight>.filled(23, 1) + [2, 2, 2, 2, 5]
  expect is_answered_to_scale(confusable, 20_000, 100)
  expect not is_answered_to_scale(confusable, 30_000, 100)
  expect is_answered_to_scale(confusable, 15_000, 1000)
  expect not is_answered_to_scale(confusable, 20_000, 1000)
}

type Few = Int where 1 <= it <= 4
type SmallPlace = List<Few> where 2 <= it.size <= 4
type Week = List<Few> where 1 <= it.size <= 7

// Whether every day's codes are within the budget, including the days after the last is issued.
fn meets_budget(places: [Place], daily: Week, lifetime: Few, budget: Chance) -> Bool {
  for day in 0..daily.size + lifetime {
    var live = 0
    for issued, volume in daily {
      if issued <= day < issued + lifetime { live += volume }
    }

    if not exact_collision(assess_exactly(copy places, live, Allowance {})).is_at_most(budget) {
      return false
    }
  }

  true
}

test "the advice is the first length that meets the budget on every day" (
  first: SmallPlace,
  last: SmallPlace,
  daily: Week,
  lifetime: Few,
  one_in: u8,
) {
  budget = Chance.of(1, Int(one_in) + 1)
  given = places_of([first.map(weight => Int(weight)), last.map(weight => Int(weight))])
  var places: List<Place> = [given[0]]
  while not meets_budget(places, daily, lifetime, budget) { places.push(given[1]) }

  result = plan(given, daily.map(volume => Int(volume)), lifetime, budget)
  some(:shortest(found)) = result.advice else panic("some length meets the budget")
  expect found == assess_exactly(places, result.day.live, Allowance {})
  expect result.given == assess_exactly(given, result.day.live, Allowance {})
}

fn by_bounds(
  places: [Weights],
  live: Live,
  budget: Chance,
  allowance: Allowance = Allowance {},
) -> Text {
  result = plan(places_of(places), [live], 1, budget, allowance, :bounds)
  verdict = result.given.map(given => assessment_text(given, budget)) else "too large"
  "{verdict}, {advice_text(result.advice, budget)}"
}

fn digits(count: Size) -> List<Weights> { List.filled(count, digit) }

// For 15 codes of four digits, the chance is 1.045%, and its bounds are 1.039% and 1.05%.
const just_within = Chance.of(1047, 100_000)
const just_over = Chance.of(1040, 100_000)

test "only what the bounds leave open is worked out exactly" {
  expect by_bounds(digits(3), 15, Chance.of(2, 100)) == "3 bounded over, shortest 4 bounded within"
  expect by_bounds(digits(3), 15, just_within) == "3 bounded over, shortest 4 exact within"
  expect by_bounds(digits(4), 15, just_within) == "4 exact within, shortest 4 exact within"
  expect by_bounds(digits(4), 15, just_over) == "4 exact over, shortest 5 exact within"
  expect by_bounds(digits(5), 15, just_over) == "5 bounded within, shortest 5 exact within"
}

test "an open part that's too large keeps what the bounds say of it" {
  expect by_bounds(digits(4), 15, just_within, Allowance { left: 2500 })
    == "4 bounded open, too large"
  expect by_bounds(digits(4), 15, just_within, Allowance { left: 3000 })
    == "4 exact within, safe 5 bounded within"

  // The mean is just over 0.5% for 16 digits, and the lower bound just under.
  budget = Chance.of(499, 100_000)
  expect by_bounds(digits(16), 10_000_000, budget) == "16 bounded open, safe 17 bounded within"
  expect by_bounds(digits(17), 10_000_000, budget) == "17 bounded within, safe 17 bounded within"
  expect by_bounds(digits(16) + [[3]], 10_000_000, budget) == "17 bounded open, too large"
}

test "bounds only say that no length will do if that's sure" {
  expect by_bounds(digits(20), 10_000_000, Chance.zero()) == "20 bounded over, zero budget"
  expect by_bounds(digits(15) + [[3]], 10_000_000, just_over) == "16 bounded over, single sound"
  expect by_bounds(digits(4) + [[3]], 15, just_over) == "5 exact over, single sound"
  expect by_bounds(digits(4) + [[3]], 15, just_within) == "5 exact within, shortest 4 exact within"
}

test "with bounds, one random character is still enough if nothing can collide or anything goes" {
  expect by_bounds(digits(2), each(0, 1), Chance.zero())
    == "2 exact within, shortest 1 exact within"
  expect by_bounds(digits(2), 50, Chance.one()) == "2 bounded within, shortest 1 exact within"
}

test "a long search by bounds is refused too" {
  lopsided: Weights = [1000, 1]
  expect by_bounds([lopsided], 2, Chance.of(9, 10)) == "1 bounded over, shortest 53 bounded within"
  expect by_bounds([lopsided], 2, Chance.of(9, 10), Allowance { left: 10_000 })
    == "1 bounded over, too large"
}

type AnyPlace = List<Few> where 1 <= it.size <= 4
type FewPlaces = List<AnyPlace> where 1 <= it.size <= 6

test "bounds lose no answer, and refuse nothing that exact work answers, whatever the allowance" (
  weights: FewPlaces,
  few: u8,
  parts: u8,
  left: u16,
) {
  places = places_of(weights.map(place => place.map(weight => Int(weight))))
  live = Int(few) % 20
  budget = Chance.of(Int(parts), 255)
  allowance = Allowance { left: Int(left) / each(1, 16) }
  exact = plan(places, [live], 1, budget, allowance)
  bounded = plan(places, [live], 1, budget, allowance, :bounds)
  if exact.given is some(given) {
    expect bounded.given?.risk.side(budget) == given.risk.side(budget)
    _ = assess_by_bounds(places, live, allowance)
  }

  expect exact.advice is not some(:safe(_))
  if exact.advice is some(:zero_budget | :single_sound) { expect bounded.advice == exact.advice }
  if exact.advice is some(:shortest(found)) {
    expect bounded.advice is some(:shortest(same)) and same.length == found.length

    // The bounds may go on to a longer length than exact work does, but only past an open one.
    own = assess_by_bounds(
      List.filled_by(found.length, at => places[min(at, places.size - 1)]),
      live,
      Allowance {},
    )
    if own.risk.side(budget) is :within { _ = advise_by_bounds(places, live, budget, allowance) }
  }
}
