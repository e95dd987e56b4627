test "volumes are numbers, which may repeat for several days" {
  expect parse("5 0\r\n7x3\n\n 012\n") == [5, 0, 7, 7, 7, 12]
}

test "anything else is refused" {
  word = each("1,500", "-5", "+5", "2.5", "5x", "x5", "5x0", "5x2x2", "many")
  expect parse("3 {word}") fails :not_a_volume(_)
  expect parse(" \n") fails :no_volumes
}

test "the largest volumes can be added up, and larger ones are refused" {
  expect riskiest_day(parse("{max_volume}x{max_days}"), Int.max_value())
    == Day { number: max_days, live: max_volume * max_days }
  expect parse(each("1000000000001", "99999999999999999999")) fails :too_many_codes
  expect parse(each("1 1x1000000", "1x99999999999999999999")) fails :too_many_days
}

test "a code is live on the day that it's issued, and expires after its lifetime" {
  volumes = parse("5 0 4 6 1")
  expect riskiest_day(volumes, 1) == Day { number: 4, live: 6 }
  expect riskiest_day(volumes, 2) == Day { number: 4, live: 10 }
  expect riskiest_day(volumes, 3) == Day { number: 5, live: 11 }
  expect riskiest_day(volumes, each(5, 6)) == Day { number: 5, live: 16 }
}

test "the first day wins a tie" {
  expect riskiest_day(parse("500x90"), 30) == Day { number: 30, live: 15_000 }
  expect riskiest_day(parse("0x3"), 2) == Day { number: 1, live: 0 }
}

type Few = Int where 1 <= it <= 5

test "the riskiest day matches a calendar of live codes" (
  first: u8,
  rest: List<u8>,
  lifetime: Few,
) {
  issued = [first] + rest
  var calendar = List.filled(issued.size + lifetime, 0)
  for day, count in issued {
    for age in 0..lifetime { calendar[day + age] += count }
  }

  most = calendar.max() else panic("there's a day")
  at = calendar.find(most) else panic("it's in the list")
  expect riskiest_day(issued.map(count => Volume(count)), lifetime)
    == Day { number: at + 1, live: most }
}
