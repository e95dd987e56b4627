// Keeps exact work within reach, by estimating each job before it starts.
//
// The unit is about one pass of big-number arithmetic over one 64-bit word, or 3 ns. Nothing here
// reads a clock, so the same input is accepted or refused on every machine. The estimates are big
// numbers, since a job that's refused may be far too large for an Int.
part proofs/work

import big { Integer }
import ./bounds { Tally }
import ./odds { Live }
import ./sounds { Place, Sounds, Weight, copies, products, scaled, ungrouped, weights_of }

// What it costs to allocate and free a few big numbers, whatever their size.
const overhead = 50

pub type TooLarge {}

// The work that may still be done. It starts at about 45 seconds' worth.
pub data Allowance { left: Size = 15_000_000_000 }

pub fn Allowance.check(self, work: Integer) {
  if work.compare(Integer.from_int(@left)) > 0 { fail TooLarge {} }
}

pub fn Allowance.spend(edit self, work: Integer) {
  @check(work)
  @left -= work.to_int() else panic("it's within the allowance")
}

// Whether a code fits in one word, and the sounds have at most `groups` different weights.
pub spec fn is_small(heard: Sounds, groups: Int) -> Bool {
  heard.groups.size <= groups and big.bit_size(heard.code_count.value()) <= 64
}

pub spec fn odds_estimate(heard: Sounds, live: Int) -> Int {
  bits = big.bit_size(heard.code_count.value())
  ((live + 2) * bits * (bits.ceil_div(64) + 1) / 256 + overhead) * heard.groups.size * live
}

// Whether each place has at most 36 characters, and each of its sounds has one of these weights.
pub spec fn have_weights(places: [Place], allowed: [Int]) -> Bool {
  every place in places {
    place.sum() <= 36 and every weight in place { allowed.has(weight) }
  }
}

// The most that adding a place takes in a promised job, which has up to 36 sounds in a place and up
// to 91 groups. It's 36 * 91 * (91 + 1 + overhead), rounded up.
pub const most_of_adding = 500_000

// Each of the place's sounds meets each group, and then searches the new groups.
pub fn of_adding(heard: Sounds, place: Place) -> Integer {
  claim result.value() >= 1
  claim if is_small(heard, 91) and place.size <= 36 { result.value() <= most_of_adding }

  of_multiplying(heard.groups.size, bits_of(heard.code_count), place)
}

fn of_multiplying(groups: Int, bits: Int, place: Place) -> Integer {
  Integer.from_int(place.size).mul_int(groups).mul_int(groups + bits / 64 + overhead)
}

// Each live code updates a number for each group, and makes it one code longer. On average that
// number has `bits / 64 * (live + 2) / 2` words, and takes `(words + 1) / 2` passes.
pub fn of_odds(heard: Sounds, live: Live) -> Integer {
  claim result.value() >= 0
  claim result.value()
    == if live > weights_of(heard.places).size { 0 } else { odds_estimate(heard, live) }

  if heard.is_outnumbered_by(live) { return Integer.from_int(0) }
  of_counting(heard.groups.size, bits_of(heard.code_count), live)
}

fn of_counting(groups: Int, bits: Size, live: Live) -> Integer {
  claim result.value()
    == ((live + 2) * bits * (bits.ceil_div(64) + 1) / 256 + overhead) * groups * live

  words = bits.ceil_div(64)
  update = Integer.from_int(live).add_int(2).mul_int(bits).mul_int(words + 1).shr(8)
  prove update.value() == (live + 2) * bits * (words + 1) / 256
  update.add_int(overhead).mul_int(groups).mul_int(live)
}

// No alphabet has more characters than Unicode.
pub const max_chars = 0x110000

// Whether its codes take no more bits than 100 such characters.
pub spec fn is_short(tally: Tally) -> Bool { big.bit_size(tally.code_count.value()) <= 2100 }

// The most that tallying a place takes if the codes are that short. It's
// max_chars * (1 + 2100 / 64 + overhead), rounded up.
pub const most_of_tallying = 100_000_000

// Bounds take about as long as the exact odds of two codes with a single group. Counting them as
// that means that they're never too large a job where exact work isn't.
pub fn of_tallying(tally: Tally, place: Place) -> Integer {
  claim result.value() >= 1
  claim if is_short(tally) and place.size <= max_chars { result.value() <= most_of_tallying }

  of_multiplying(1, bits_of(tally.code_count), place)
}

pub fn of_bounds(tally: Tally, live: Live) -> Integer {
  claim result.value() >= 0
  claim if is_short(tally) { result.value() <= 2500 }

  if live < 2 or tally.is_outnumbered_by(live) { return Integer.from_int(0) }
  of_counting(1, bits_of(tally.code_count), 2)
}

fn bits_of(code_count: Integer) -> Int {
  claim if code_count.value() >= 0 { result == big.bit_size(code_count.value()) }

  code_count.magnitude.bit_length()
}
