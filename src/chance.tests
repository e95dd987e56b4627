test "chances compare by their values" {
  expect Chance.of(2, 6).is_at_most(Chance.of(1, 3))
  expect Chance.of(1, 3).is_at_most(Chance.of(2, 6))
  expect not Chance.of(1_000_000_001, 3_000_000_000).is_at_most(Chance.of(1, 3))
}

test "a fraction is written in lowest terms" {
  expect Chance.of(6, 16).fraction_text() == "3/8"
  expect Chance.of(6, 16).opposite().fraction_text() == "5/8"
  expect Chance.of(0, 16).fraction_text() == "0/1"
  expect Chance.of(16, 16).fraction_text() == "1/1"
}

fn parsed(text: Str) -> Text? { Chance.parse(text)?.fraction_text() }

test "a budget is a percentage or a fraction" {
  expect parsed(each("0.1%", ".1%", "00.100%", "1/1000", "2/2000")) == "1/1000"
  expect parsed(each("0%", "0/5")) == "0/1"
  expect parsed(each("100%", "1/1")) == "1/1"
  expect parsed("0.00000000000000000001%") == "1/10000000000000000000000"
}

test "anything else isn't a budget" {
  expect parsed(each("", "0.5", "1", "%", ".%", "-1%", "1.2.3%", "1e-3%", "0,1%", "1/", "1/2%"))
    is none
  expect parsed(each("100.01%", "3/2", "0/0")) is none
}
