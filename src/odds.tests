import ./sounds { Weights }

fn sounds_of(places: [Weights]) -> Sounds {
  var all = Sounds()
  for place in places { all.add_place(Frozen.of(place)) }
  all
}

fn fractions(places: [Weights], live: Live) -> Text {
  odds = of(sounds_of(places), live)
  "{odds.collision.fraction_text()} {odds.retry.fraction_text()}"
}

test "23 people share a birthday just over half of the time" {
  days = sounds_of([List.filled(73, 1), List.filled(5, 1)])
  expect of(days, 22).collision.is_at_most(Chance.of(1, 2))
  expect of(days, 23).collision.fraction_text()
    == "38093904702297390785243708291056390518886454060947061"
      + "/75091883268515350125426207425223147563269805908203125"
  expect of(days, 23).retry.fraction_text() == "22/365"
}

test "uneven sounds collide more often than as many even ones" {
  expect fractions([[2, 2]], 2) == "1/2 1/2"
  expect fractions([[3, 1]], 2) == "5/8 5/8"
}

test "fewer than two codes can't collide" { expect fractions([[4]], each(0, 1)) == "0/1 0/1" }

test "a collision is certain once the codes outnumber the sounds, and not before" {
  expect fractions([[2, 1, 1]], 3) == "13/16 7/10"
  expect fractions([[2, 1, 1]], each(4, 5, Int.max_value())) == "1/1 1/1"
}

// Lists the sound of every code, as the index of its sound in each place.
fn every_code(places: [Weights]) -> List<Text> {
  var codes: List<Text> = [""]
  for place in places {
    var longer = List<Text>()
    for index, weight in place {
      for code in codes { longer.grow_by(weight, "{code}{index}") }
    }

    codes = longer
  }

  codes
}

// Tries every way to draw `left` more codes, and counts those in which no sound is heard twice.
fn tried_draws(codes: [Text], edit heard: List<Text>, left: Int) -> Int {
  if left == 0 { return 1 }
  var count = 0
  for code in codes {
    if heard.has(code) { continue }
    heard.push(code)
    count += tried_draws(codes, edit heard, left - 1)
    _ = heard.pop()
  }

  count
}

const small_places: List<Weights> = [[1], [3], [1, 1], [2, 1], [1, 2, 1], [3, 2]]

test "the odds match a count of every possible draw" {
  places = [small_places[each(0..6)], small_places[each(0..6)]]
  live = each(1..=5)
  codes = every_code(places)
  var heard = List<Text>()
  clean = tried_draws(codes, edit heard, live)
  tries = tried_draws(codes, edit heard, live - 1) * codes.size
  collision = Chance.of(codes.size.pow(live) - clean, codes.size.pow(live))
  retry = if tries == 0 { Chance.one() } else { Chance.of(tries - clean, tries) }
  expect fractions(places, live) == "{collision.fraction_text()} {retry.fraction_text()}"
}
