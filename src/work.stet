// Keeps exact work within reach, by estimating each job before it starts.
//
// The unit is about one pass of big-number arithmetic over one 64-bit word, or 3 ns. Nothing here
// reads a clock, so the same input is accepted or refused on every machine. The estimates are
// floats, but they never become part of an answer.
import ./odds { Live }
import ./sounds { Place, Sounds }

// What it costs to allocate and free a few big numbers, whatever their size.
const overhead = 50.0

pub type TooLarge {}

// The work that may still be done. It starts at about 45 seconds' worth.
pub data Allowance { left: F64 = 15e9 }

pub fn Allowance.check(self, work: F64) {
  if work > @left { fail TooLarge {} }
}

pub fn Allowance.spend(edit self, work: F64) {
  @check(work)
  @left -= work
}

// Each of the place's sounds meets each group, and then searches the new groups.
pub fn of_adding(heard: Sounds, place: Place) -> F64 {
  groups = F64(heard.groups.size)
  F64(place.size) * groups * (groups + words_per_code(heard) + overhead)
}

// Each live code updates a number for each group, and makes it one code longer.
pub fn of_odds(heard: Sounds, live: Live) -> F64 {
  if heard.are_outnumbered_by(live) { return 0.0 }
  words = words_per_code(heard)
  average_words = words * (F64(live) / 2.0 + 1.0)
  passes = (words.ceil() + 1.0) / 2.0
  F64(live) * F64(heard.groups.size) * (average_words * passes + overhead)
}

fn words_per_code(heard: Sounds) -> F64 { F64(heard.code_count.magnitude.bit_length()) / 64.0 }
