import ./sounds { Sounds, Weights }

fn risk_of(places: [Weights], live: Live) -> Risk {
  var tally = Tally()
  for place in places { tally.add_place(Frozen.of(place)) }
  of(tally, live)
}

fn fractions(risk: Risk) -> Text {
  chances: List<Chance> = match risk {
    :exact(found) => [found.collision, found.retry]
    :bounded(bounds) => [bounds.least_collision, bounds.most_collision, bounds.most_retry]
  }

  chances.map(chance => chance.fraction_text()).join(" ")
}

const uneven: Weights = [2, 2, 1, 1, 1]

test "the bounds allow for uneven sounds, and an upper one stops at 1" {
  expect fractions(risk_of([uneven], 4)) == "363/596 1/1 33/49"
  expect fractions(risk_of([uneven, uneven], 4)) == "14641/62653 726/2401 363/2401"
  expect fractions(risk_of([[9, 1, 1]], 3)).ends_with(" 1/1 1/1")
}

test "the odds are exact if a collision is impossible or certain" {
  expect fractions(risk_of([uneven], each(0, 1))) == "0/1 0/1"
  expect fractions(risk_of([uneven], each(6, Int.max_value()))) == "1/1 1/1"
  expect risk_of([uneven], each(2, 5)) is :bounded(_)
}

test "an upper bound that equals the budget is within it, and a lower one that does is open" {
  risk = risk_of([uneven, uneven], 4)
  expect risk.side(Chance.of(726, 2401)) is :within
  expect risk.side(Chance.of(725_999_999, 2_401_000_000)) is :open
  expect risk.side(Chance.of(14_641, 62_653)) is :open
  expect risk.side(Chance.of(14_640_999_999, 62_653_000_000)) is :over
}

test "anything is within a budget of 100%, even a certain collision" {
  expect risk_of([uneven], each(5, 6)).side(Chance.one()) is :within
  expect risk_of([uneven], 6).side(Chance.of(999_999, 1_000_000)) is :over
}

// Tries every way to draw `left` more codes, whose sounds are listed. Returns the totals of the
// count of pairs that sound alike, and of its square.
fn pair_totals(codes: [Int], edit drawn: List<Int>, pairs: Int, left: Int) -> (Int, Int) {
  if left == 0 { return (pairs, pairs * pairs) }
  var total = 0, squares = 0
  for sound in codes {
    alike = drawn.count(other => other == sound)
    drawn.push(sound)
    (more, more_squares) = pair_totals(codes, edit drawn, pairs + alike, left - 1)
    _ = drawn.pop()
    total += more
    squares += more_squares
  }

  (total, squares)
}

const small_places: List<Weights> = [[1, 1, 1], [2, 1, 1], [3, 1, 1]]

test "the bounds match a count of the pairs in every possible draw" {
  places: List<Weights> = [small_places[each(0..3)], [1, each(1, 2)]]
  live = each(2..=5)
  var codes = List<Int>(), drawn = List<Int>()
  for i, first in places[0] {
    for j, second in places[1] { codes.grow_by(first * second, 10 * i + j) }
  }

  draws = codes.size.pow(live)
  (total, squares) = pair_totals(codes, edit drawn, 0, live)
  (two_alike, _) = pair_totals(codes, edit drawn, 0, 2)
  all_pairs = codes.size * codes.size
  expect fractions(risk_of(places, live)) == fractions(:bounded(Bounds {
    least_collision: Chance.of(total * total, draws * squares),
    most_collision: Chance.of(min(total, draws), draws),
    most_retry: Chance.of(min((live - 1) * two_alike, all_pairs), all_pairs),
  }))
}

type SmallWeight = Int where 1 <= it <= 30
type SmallPlace = List<SmallWeight> where 1 <= it.size <= 6

test "the exact odds lie within the bounds" (first: SmallPlace, last: SmallPlace, few: u8) {
  places = [first, last, last].map(place => Weights(place.map(weight => sounds.Weight(weight))))
  live = Int(few) % 40
  var heard = Sounds()
  for place in places { heard.add_place(Frozen.of(place)) }
  exact = odds.of(heard, live)
  match risk_of(places, live) {
    :exact(found) => expect fractions(:exact(found)) == fractions(:exact(exact))
    :bounded(bounds) => {
      expect bounds.least_collision.is_at_most(exact.collision)
      expect exact.collision.is_at_most(bounds.most_collision) and not exact.collision.is_one()
      expect exact.retry.is_at_most(bounds.most_retry) and not exact.retry.is_one()
    }
  }
}
