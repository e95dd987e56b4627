import ./bounds { Bounds }

fn rows(notation: Notation, least: Chance, most: Chance) -> Text {
  risk: Risk = :bounded(Bounds { least_collision: least, most_collision: most, most_retry: most })
  "{notation.collision(risk)}; {notation.retry(risk)}"
}

test "bounds are written as bounds, even if they meet" {
  third = Chance.of(2, 6)
  expect rows(:percentage, third, third) == "at least 33.33%, at most 33.34%; at most 33.34%"
  expect rows(:fraction, third, third) == "at least 1/3, at most 1/3; at most 1/3"
}

test "an upper bound is never written as 100% or as 1" {
  half = Chance.of(1, 2)
  nearly = Chance.of(999_901, 1_000_000)
  expect rows(:percentage, half, Chance.of(9999, 10_000))
    == "at least 50.00%, at most 99.99%; at most 99.99%"
  expect rows(:percentage, nearly, each(nearly, Chance.one()))
    == "at least 99.99%, under 100%; under 100%"
  expect rows(:fraction, half, nearly)
    == "at least 1/2, at most 999901/1000000; at most 999901/1000000"
  expect rows(:fraction, half, Chance.one()) == "at least 1/2, under 1; under 1"
}
