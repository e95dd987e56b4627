// How many codes are issued each day, and how many of them are live at once.
part proofs/volumes

import ./odds { Live }

// These keep any total within an Int. Exact work ends at far smaller volumes.
pub const max_volume = 1_000_000_000_000
pub const max_days = 1_000_000

pub type Volume = Int where 0 <= it <= max_volume
pub type Volumes = List<Volume> where 1 <= it.size <= max_days

// How many days a code is live for, including the day that it's issued.
pub type Lifetime = Int where it >= 1, "has to be at least 1"

pub type Problem = no_volumes | not_a_volume(Text) | too_many_codes | too_many_days

// Reads volumes that are separated by spaces or lines. 500x30 is 500 codes on each of 30 days.
pub fn parse(text: Str) -> Volumes {
  var volumes = List<Volume>()
  for word in text.words() {
    (volume_text, days_text) = word.cut('x')
    days_digits = days_text else "1"
    if not is_number(volume_text) or not is_number(days_digits) { fail Problem.not_a_volume(word) }

    number = volume_text.to_int() else fail Problem.too_many_codes
    volume = Volume.of(number) else fail Problem.too_many_codes
    days = days_digits.to_int() else fail Problem.too_many_days
    if days < 1 { fail Problem.not_a_volume(word) }
    if days > max_days - volumes.size { fail Problem.too_many_days }
    volumes.grow_by(days, volume)
  }

  if volumes.is_empty() { fail Problem.no_volumes }
  volumes
}

// If the text has both rows and columns, returns the number of the first line with several words.
// Reading those as one day after another would mix a column of day numbers, say, with the volumes.
pub fn first_line_with_columns(text: Str) -> Int? {
  var line_number = 0, rows = 0, first: Int? = none

  // A line ends at LF, CRLF or CR.
  for until_lf in text.split('\n') {
    for line in until_lf.trim_suffix("\r").split('\r') {
      line_number += 1
      columns = line.words().count()
      if columns > 0 { rows += 1 }
      if columns > 1 and first is none { first = line_number }
      if rows > 1 and first is not none { return first }
    }
  }

  none
}

pub fn is_number(text: Str) -> Bool {
  not text.is_empty() and text.bytes.all(byte => byte.is_digit())
}

// The first day is day 1.
pub data Day { number: Int, live: Live }

// Whether a code that's issued on one day is live on another.
pub spec fn is_live(issued: Int, day: Int, lifetime: Int) -> Bool {
  issued <= day < issued + lifetime
}

// The number of codes that are live on any day, even one after the last that has a volume.
pub spec fn live_on(day: Int, volumes: [Volume], lifetime: Int) -> Int {
  claim result >= 0

  last = volumes.last() else return 0
  earlier = live_on(day, volumes[..volumes.size - 1], lifetime)
  if is_live(volumes.size, day, lifetime) { earlier + last } else { earlier }
}

// Returns the first of the days that have the most live codes. One more code never makes a
// collision less likely, so that's the riskiest day for any template.
pub fn riskiest_day(volumes: Volumes, lifetime: Lifetime) -> Day {
  claim 1 <= result.number <= volumes.size
  claim result.live == live_on(result.number, volumes, lifetime)
  claim every day: Int { live_on(day, volumes, lifetime) <= result.live }
  claim every day in 1..result.number { live_on(day, volumes, lifetime) < result.live }

  var riskiest = Day { number: 1, live: volumes[0] }, live = 0
  for at, volume in volumes {
    invariant live == live_on(at, volumes, lifetime)
    invariant every day in 1..=at { live_on(day, volumes, lifetime) <= riskiest.live }

    proof next_day(at + 1, volumes, lifetime)
    live += volume
    if at >= lifetime { live -= volumes[at - lifetime] }
    if live > riskiest.live { riskiest = Day { number: at + 1, live } }
  }

  riskiest
}
