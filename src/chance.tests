test "chances compare by their values" {
  expect Chance.of(2, 6).is_at_most(Chance.of(1, 3))
  expect Chance.of(1, 3).is_at_most(Chance.of(2, 6))
  expect not Chance.of(1_000_000_001, 3_000_000_000).is_at_most(Chance.of(1, 3))
}

test "a fraction is written in lowest terms" {
  expect Chance.of(6, 16).fraction_text() == "3/8"
  expect Chance.of(6, 16).opposite().fraction_text() == "5/8"
  expect Chance.of(0, 16).fraction_text() == "0/1"
  expect Chance.of(16, 16).fraction_text() == "1/1"
}
