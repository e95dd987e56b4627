const digit: Place = List.filled(10, 1)

fn advised(places: Places, live: Live, budget: Chance) -> Text {
  match plan(places, [live], 1, budget).advice {
    :shortest(found) => "{found.length}"
    :zero_budget => "zero budget"
    :single_sound => "single sound"
  }
}

test "a chance that equals the budget is within it" {
  expect advised([digit], 2, Chance.of(1, 1000)) == "3"
  expect advised([digit], 2, Chance.of(1, 1001)) == "4"
}

test "a template that's longer than it needs to be is shortened" {
  result = plan(List.filled(8, digit), [2], 1, Chance.of(1, 100))
  expect result.given.odds.collision.fraction_text() == "1/100000000"
  expect result.advice is :shortest(Assessment { length: 2, .. })
}

test "confusable characters call for a longer code" {
  expect advised([digit], 100, Chance.of(1, 100)) == "6"
  expect advised([[4, 2, 1, 1, 1, 1]], 100, Chance.of(1, 100)) == "10"
}

test "one random character is enough if nothing can collide, or if anything goes" {
  expect advised([digit, digit], each(0, 1), Chance.zero()) == "1"
  expect advised([digit, digit], 1_000_000, Chance.one()) == "1"
}

test "no length is recommended if none meets the budget" {
  expect advised([digit], 2, Chance.zero()) == "zero budget"
  expect advised([digit, [3]], 2, Chance.of(1, 100)) == "single sound"
  expect advised([digit, [3]], 2, Chance.of(1, 10)) == "1"
  expect advised([[3], digit], 2, Chance.of(1, 100)) == "3"
}

type Few = Int where 1 <= it <= 4
type SmallPlace = List<Few> where 2 <= it.size <= 4
type Week = List<Few> where 1 <= it.size <= 7

// Whether every day's codes are within the budget, including the days after the last is issued.
fn meets_budget(places: [Place], daily: Week, lifetime: Few, budget: Chance) -> Bool {
  for day in 0..daily.size + lifetime {
    var live = 0
    for issued, volume in daily {
      if issued <= day < issued + lifetime { live += volume }
    }

    if not assess(copy places, live).odds.collision.is_at_most(budget) { return false }
  }

  true
}

test "the advice is the first length that meets the budget on every day" (
  first: SmallPlace,
  last: SmallPlace,
  daily: Week,
  lifetime: Few,
  one_in: u8,
) {
  budget = Chance.of(1, Int(one_in) + 1)
  repeated: Place = last.map(weight => Int(weight))
  given: Places = [first.map(weight => Int(weight)), repeated]
  var places: List<Place> = [given[0]]
  while not meets_budget(places, daily, lifetime, budget) { places.push(repeated) }

  result = plan(given, daily.map(volume => Int(volume)), lifetime, budget)
  :shortest(found) = result.advice else panic("some length meets the budget")
  expect found == assess(places, result.day.live)
  expect result.given == assess(given, result.day.live)
}
