test "a description has four significant digits, and says whether they're exact" {
  expect description(Chance.of(2, 3)) == "about 66.67%"
  expect description(Chance.of(1, 2)) == "exactly 50%"
  expect description(Chance.of(1, 10)) == "exactly 10% (1 in 10)"
  expect description(Chance.of(1, 100)) == "exactly 1% (1 in 100)"
  expect description(Chance.of(101, 1000)) == "exactly 10.1%"
  expect description(Chance.of(2, 21)) == "about 9.524% (1 in 11)"
  expect description(Chance.of(1, 800)) == "exactly 0.125% (1 in 800)"
  expect description(Chance.of(3, 7_000_000)) == "about 0.00004286% (1 in 2,333,333)"
  expect description(Chance.of(99_999, 10_000_000)) == "about 1.0000% (1 in 100)"
}

test "only a chance of 0 or 1 is described as one" {
  most = Int.max_value()
  expect description(Chance.of(0, most)) == "exactly 0 (impossible)"
  expect description(Chance.of(1, most))
    == "about 0.00000000000000001084% (1 in 9,223,372,036,854,775,807)"
  expect description(Chance.of(9999, 10_000)) == "exactly 99.99%"
  expect description(Chance.of(999_899, 1_000_000)) == "about 99.99%"
  expect description(Chance.of(999_901, 1_000_000)) == "over 99.99%, but not certain"
  expect description(Chance.of(most - 1, most)) == "over 99.99%, but not certain"
  expect description(Chance.of(most, most)) == "exactly 1 (certain)"
}

test "a percentage is within half of its last digit" (cases: u32, others: u32) {
  chance = Chance.of(Int(cases) + 1, Int(cases) + Int(others) + 2)
  [word, number] = exactly_or_about(chance).words().list() else panic("it has two words")
  shown = Chance.parse(number) else panic("it's a percentage")
  error = shown.cases.mul(chance.total).sub(chance.cases.mul(shown.total)).abs()
  expect error.mul_int(2).compare(chance.total) <= 0
  expect (word == "exactly") == error.is_zero()
}

fn both_ways(cases: Int, total: Int) -> Text {
  Direction.all.map(direction => four_digits_toward(Chance.of(cases, total), direction)).join(" ")
}

test "a bound is rounded outward to four significant digits, and keeps its trailing zeros" {
  expect both_ways(2, 3) == "66.66% 66.67%"
  expect both_ways(1, 3) == "33.33% 33.34%"
  expect both_ways(1, 100) == "1.000% 1.000%"
  expect both_ways(1, 800) == "0.1250% 0.1250%"
  expect both_ways(3, 7_000_000) == "0.00004285% 0.00004286%"
  expect both_ways(1_000_000_001, 100_000_000_000) == "1.000% 1.001%"
}

test "a bound that rounds up to a power of ten still has four digits" {
  expect both_ways(99_991, 100_000_000) == "0.09999% 0.1000%"
  expect both_ways(99_991, 1_000_000) == "9.999% 10.00%"
  expect both_ways(99_991, 100_000) == "99.99% 100.0%"
}

test "a fixed percentage has all of its places, and no point if there are none" {
  expect fixed(Chance.of(2, 3), 0) == "67%"
  expect fixed(Chance.of(2, 3), 12) == "66.666666666667%"
  expect fixed(Chance.of(1, 25), 2) == "4.00%"
  expect fixed(Chance.of(1, 125_000), 4) == "0.0008%"
  expect fixed(Chance.of(0, 7), 0) == "0%"
  expect fixed(Chance.of(0, 7), 2) == "0.00%"
  expect fixed(Chance.of(7, 7), 0) == "100%"
  expect fixed(Chance.of(7, 7), 12) == "100.000000000000%"
}

test "a fixed percentage is rounded once, with halves going up" {
  expect fixed(Chance.of(1, 8), 0) == "13%"
  expect fixed(Chance.of(1_249_999, 10_000_000), 0) == "12%"
  expect fixed(Chance.of(9995, 100_000), 1) == "10.0%"
}

test "only a chance of 0 or 1 has a fixed percentage of 0 or 100" {
  expect fixed(Chance.of(1, 20_000), 2) == "0.01%"
  expect fixed(Chance.of(1, 20_001), 2) == "under 0.01%"
  expect fixed(Chance.of(1, 19_999).opposite(), 2) == "99.99%"
  expect fixed(Chance.of(1, 20_000).opposite(), 2) == "over 99.99%"

  tiny = Chance.of(1, Int.max_value())
  expect fixed(tiny, 0) == "under 1%"
  expect fixed(tiny, 12) == "under 0.000000000001%"
  expect fixed(tiny.opposite(), 0) == "over 99%"
  expect fixed(tiny.opposite(), 12) == "over 99.999999999999%"
}
