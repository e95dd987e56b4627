test "chances compare by their values" {
  expect Chance.of(2, 6).is_at_most(Chance.of(1, 3))
  expect Chance.of(1, 3).is_at_most(Chance.of(2, 6))
  expect not Chance.of(1_000_000_001, 3_000_000_000).is_at_most(Chance.of(1, 3))
}

test "a fraction is written in lowest terms" {
  expect Chance.of(6, 16).fraction_text() == "3/8"
  expect Chance.of(6, 16).opposite().fraction_text() == "5/8"
  expect Chance.of(0, 16).fraction_text() == "0/1"
  expect Chance.of(16, 16).fraction_text() == "1/1"
}

fn parsed(text: Str) -> Text? { Chance.parse(text)?.fraction_text() }

test "a budget is a percentage or a fraction" {
  expect parsed(each("0.1%", ".1%", "00.100%", "1/1000", "2/2000")) == "1/1000"
  expect parsed(each("0%", "0/5")) == "0/1"
  expect parsed(each("100%", "1/1")) == "1/1"
  expect parsed("0.00000000000000000001%") == "1/10000000000000000000000"
}

test "anything else isn't a budget" {
  expect parsed(each("", "0.5", "1", "%", ".%", "-1%", "1.2.3%", "1e-3%", "0,1%", "1/", "1/2%"))
    is none
  expect parsed(each("100.01%", "3/2", "0/0")) is none
}

test "a description has four significant digits, and says whether they're exact" {
  expect Chance.of(2, 3).description() == "about 66.67%"
  expect Chance.of(1, 2).description() == "exactly 50%"
  expect Chance.of(1, 10).description() == "exactly 10% (1 in 10)"
  expect Chance.of(1, 100).description() == "exactly 1% (1 in 100)"
  expect Chance.of(101, 1000).description() == "exactly 10.1%"
  expect Chance.of(2, 21).description() == "about 9.524% (1 in 11)"
  expect Chance.of(1, 800).description() == "exactly 0.125% (1 in 800)"
  expect Chance.of(3, 7_000_000).description() == "about 0.00004286% (1 in 2,333,333)"
  expect Chance.of(99_999, 10_000_000).description() == "about 1.0000% (1 in 100)"
}

test "only a chance of 0 or 1 is described as one" {
  most = Int.max_value()
  expect Chance.of(0, most).description() == "exactly 0 (impossible)"
  expect Chance.of(1, most).description()
    == "about 0.00000000000000001084% (1 in 9,223,372,036,854,775,807)"
  expect Chance.of(9999, 10_000).description() == "exactly 99.99%"
  expect Chance.of(999_899, 1_000_000).description() == "about 99.99%"
  expect Chance.of(999_901, 1_000_000).description() == "over 99.99%, but not certain"
  expect Chance.of(most - 1, most).description() == "over 99.99%, but not certain"
  expect Chance.of(most, most).description() == "exactly 1 (certain)"
}

test "a percentage is within half of its last digit" (cases: u32, others: u32) {
  chance = Chance.of(Int(cases) + 1, Int(cases) + Int(others) + 2)
  [word, number] = chance.percentage().words().list() else panic("it has two words")
  shown = Chance.parse(number) else panic("it's a percentage")
  error = shown.cases.mul(chance.total).sub(chance.cases.mul(shown.total)).abs()
  expect error.mul_int(2).compare(chance.total) <= 0
  expect (word == "exactly") == error.is_zero()
}

fn both_ways(cases: Int, total: Int) -> Text {
  Direction.all.map(direction => Chance.of(cases, total).rounded_toward(direction)).join(" ")
}

test "a bound is rounded outward to four significant digits, and keeps its trailing zeros" {
  expect both_ways(2, 3) == "66.66% 66.67%"
  expect both_ways(1, 3) == "33.33% 33.34%"
  expect both_ways(1, 100) == "1.000% 1.000%"
  expect both_ways(1, 800) == "0.1250% 0.1250%"
  expect both_ways(3, 7_000_000) == "0.00004285% 0.00004286%"
  expect both_ways(1_000_000_001, 100_000_000_000) == "1.000% 1.001%"
}

test "a bound that rounds up to a power of ten still has four digits" {
  expect both_ways(99_991, 100_000_000) == "0.09999% 0.1000%"
  expect both_ways(99_991, 1_000_000) == "9.999% 10.00%"
  expect both_ways(99_991, 100_000) == "99.99% 100.0%"
}

test "a fixed percentage has all of its places, and no point if there are none" {
  expect Chance.of(2, 3).fixed(0) == "67%"
  expect Chance.of(2, 3).fixed(12) == "66.666666666667%"
  expect Chance.of(1, 25).fixed(2) == "4.00%"
  expect Chance.of(1, 125_000).fixed(4) == "0.0008%"
  expect Chance.of(0, 7).fixed(0) == "0%"
  expect Chance.of(0, 7).fixed(2) == "0.00%"
  expect Chance.of(7, 7).fixed(0) == "100%"
  expect Chance.of(7, 7).fixed(12) == "100.000000000000%"
}

test "a fixed percentage is rounded once, with halves going up" {
  expect Chance.of(1, 8).fixed(0) == "13%"
  expect Chance.of(1_249_999, 10_000_000).fixed(0) == "12%"
  expect Chance.of(9995, 100_000).fixed(1) == "10.0%"
}

test "only a chance of 0 or 1 has a fixed percentage of 0 or 100" {
  expect Chance.of(1, 20_000).fixed(2) == "0.01%"
  expect Chance.of(1, 20_001).fixed(2) == "under 0.01%"
  expect Chance.of(1, 19_999).opposite().fixed(2) == "99.99%"
  expect Chance.of(1, 20_000).opposite().fixed(2) == "over 99.99%"

  tiny = Chance.of(1, Int.max_value())
  expect tiny.fixed(0) == "under 1%"
  expect tiny.fixed(12) == "under 0.000000000001%"
  expect tiny.opposite().fixed(0) == "over 99%"
  expect tiny.opposite().fixed(12) == "over 99.999999999999%"
}
