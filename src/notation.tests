import ./bounds { Bounds }

fn rows(notation: Notation, least: Chance, most: Chance) -> Text {
  risk: Risk = :bounded(Bounds { least_collision: least, most_collision: most, most_retry: most })
  "{notation.collision(risk)}; {notation.retry(risk)}"
}

test "bounds are written as bounds, even if they meet" {
  third = Chance.of(2, 6)
  expect rows(:percentage, third, third) == "at least 33.33%, at most 33.34%; at most 33.34%"
  expect rows(:fraction, third, third) == "at least 1/3, at most 1/3; at most 1/3"
}

test "an upper bound is never written as 100% or as 1" {
  half = Chance.of(1, 2)
  nearly = Chance.of(999_901, 1_000_000)
  expect rows(:percentage, half, Chance.of(9999, 10_000))
    == "at least 50.00%, at most 99.99%; at most 99.99%"
  expect rows(:percentage, nearly, each(nearly, Chance.one()))
    == "at least 99.99%, under 100%; under 100%"
  expect rows(:fraction, half, nearly)
    == "at least 1/2, at most 999901/1000000; at most 999901/1000000"
  expect rows(:fraction, half, Chance.one()) == "at least 1/2, under 1; under 1"
}

test "a bound with fixed places is still rounded outward" {
  third = Chance.of(1, 3)
  eighth = Chance.of(1, 8)
  expect rows(:fixed(0), third, third) == "at least 33%, at most 34%; at most 34%"
  expect rows(:fixed(2), third.opposite(), third.opposite())
    == "at least 66.66%, at most 66.67%; at most 66.67%"
  expect rows(:fixed(3), eighth, eighth) == "at least 12.500%, at most 12.500%; at most 12.500%"

  tiny = Chance.of(1, Int.max_value())
  expect rows(:fixed(2), tiny, tiny) == "at least 0.00%, at most 0.01%; at most 0.01%"
}

test "an upper bound with fixed places is never written as at most 100%" {
  nearly = Chance.of(99_999, 100_000)
  expect rows(:fixed(3), nearly, nearly) == "at least 99.999%, at most 99.999%; at most 99.999%"
  expect rows(:fixed(2), nearly, each(nearly, Chance.one()))
    == "at least 99.99%, under 100.00%; under 100.00%"
  expect rows(:fixed(0), Chance.of(1, 2), Chance.of(991, 1000))
    == "at least 50%, under 100%; under 100%"
}
