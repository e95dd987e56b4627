import ./sounds { Weights }

const digit: Weights = List.filled(10, 1)

fn places_of(weights: [Weights]) -> Places { weights.map(place => Frozen.of(place)) }

fn advised(places: [Weights], live: Live, budget: Chance) -> Text {
  match plan(places_of(places), [live], 1, budget).advice {
    some(:shortest(found)) => "{found.length}"
    some(:zero_budget) => "zero budget"
    some(:single_sound) => "single sound"
    none => "too large"
  }
}

fn exact_collision(assessment: Assessment?) -> Chance {
  some(:exact(found)) = assessment?.risk else panic("the odds are exact")
  found.collision
}

test "a chance that equals the budget is within it" {
  expect advised([digit], 2, Chance.of(1, 1000)) == "3"
  expect advised([digit], 2, Chance.of(1, 1001)) == "4"
}

test "a template that's longer than it needs to be is shortened" {
  result = plan(places_of(List.filled(8, digit)), [2], 1, Chance.of(1, 100))
  expect exact_collision(result.given).fraction_text() == "1/100000000"
  expect result.advice is some(:shortest(found)) and found.length == 2
}

test "confusable characters call for a longer code" {
  expect advised([digit], 100, Chance.of(1, 100)) == "6"
  expect advised([[4, 2, 1, 1, 1, 1]], 100, Chance.of(1, 100)) == "10"
}

test "one random character is enough if nothing can collide, or if anything goes" {
  expect advised([digit, digit], each(0, 1), Chance.zero()) == "1"
  expect advised([digit, digit], 1_000_000, Chance.one()) == "1"
}

test "no length is recommended if none meets the budget" {
  expect advised([digit], 2, Chance.zero()) == "zero budget"
  expect advised([digit, [3]], 2, Chance.of(1, 100)) == "single sound"
  expect advised([digit, [3]], 2, Chance.of(1, 10)) == "1"
  expect advised([[3], digit], 2, Chance.of(1, 100)) == "3"
}

test "volumes that are too large are refused before any long work" {
  result = plan(
    places_of(List.filled(19, digit)),
    [each(1_000_000, volumes.max_volume)],
    1,
    Chance.of(1, 2),
  )
  expect result.given is none and result.advice is none
}

test "outnumbered sounds take no work, however large the volume" {
  result = plan(places_of([digit, digit]), [volumes.max_volume], 1, Chance.of(1, 2))
  expect exact_collision(result.given).is_one()
  expect result.advice is none
}

test "a template that's too long to assess still gets advice" {
  result =
    plan(places_of(List.filled(1000, digit)), [2], 1, Chance.of(1, 100), Allowance { left: 10_000 })
  expect result.given is none
  expect result.advice is some(:shortest(found)) and found.length == 2
}

test "a long search is refused, even if each length takes little work" {
  lopsided: Weights = [1000, 1]
  expect advised([lopsided], 2, Chance.of(9, 10)) == "53"
  expect plan(places_of([lopsided]), [2], 1, Chance.of(9, 10), Allowance { left: 100_000 }).advice
    is none
}

// Both the work and a small chance grow with the square of the live codes. So a tenth of the codes,
// with a hundredth of the allowance and of the budget, go through the same search as the real job.
fn is_answered_to_scale(place: Weights, live: Live, one_in: Int) -> Bool {
  allowance = Allowance { left: Allowance {}.left / 100 }
  result =
    plan(places_of(List.filled(6, place)), [live / 10], 1, Chance.of(1, 100 * one_in), allowance)
  result.given is not none and result.advice is not none
}

// slow/limits.sh runs these at their real size.
test "the limit on exact work is where README.md says" {
  set_time_limit(120s)
  plain: Weights = List.filled(36, 1)
  expect is_answered_to_scale(plain, 150_000, 100)
  expect not is_answered_to_scale(plain, 200_000, 100)
  expect is_answered_to_scale(plain, 130_000, 1000)
  expect not is_answered_to_scale(plain, 150_000, 1000)

  confusable: Weights = List<sounds.Weight>.filled(23, 1) + [2, 2, 2, 2, 5]
  expect is_answered_to_scale(confusable, 20_000, 100)
  expect not is_answered_to_scale(confusable, 30_000, 100)
  expect is_answered_to_scale(confusable, 15_000, 1000)
  expect not is_answered_to_scale(confusable, 20_000, 1000)
}

type Few = Int where 1 <= it <= 4
type SmallPlace = List<Few> where 2 <= it.size <= 4
type Week = List<Few> where 1 <= it.size <= 7

// Whether every day's codes are within the budget, including the days after the last is issued.
fn meets_budget(places: [Place], daily: Week, lifetime: Few, budget: Chance) -> Bool {
  for day in 0..daily.size + lifetime {
    var live = 0
    for issued, volume in daily {
      if issued <= day < issued + lifetime { live += volume }
    }

    if not exact_collision(assess(copy places, live, Allowance {})).is_at_most(budget) {
      return false
    }
  }

  true
}

test "the advice is the first length that meets the budget on every day" (
  first: SmallPlace,
  last: SmallPlace,
  daily: Week,
  lifetime: Few,
  one_in: u8,
) {
  budget = Chance.of(1, Int(one_in) + 1)
  given = places_of([first.map(weight => Int(weight)), last.map(weight => Int(weight))])
  var places: List<Place> = [given[0]]
  while not meets_budget(places, daily, lifetime, budget) { places.push(given[1]) }

  result = plan(given, daily.map(volume => Int(volume)), lifetime, budget)
  some(:shortest(found)) = result.advice else panic("some length meets the budget")
  expect found == assess(places, result.day.live, Allowance {})
  expect result.given == assess(given, result.day.live, Allowance {})
}
