// Writes a chance as a rounded percentage, with four significant digits or with fixed places.
//
// An exact chance is rounded to the nearest, with halves going up. A bound is rounded toward a
// direction. `decimals` counts a percentage's decimal places, and `units` are of the last place.
// A spec function such as `is_fixed` says what its namesake, `fixed`, has to return.
part proofs/percentages

import big { Integer }
import ./chance { Chance, read_number }

pub type Direction = down | up
pub type Decimals = Int where 0 <= it <= 12, "has to be a whole number from 0 to 12"

// Four significant digits give a percentage that's near 100 this many places, as in 99.99%.
pub const decimals_near_one = 2

// Returns the last percentage below 100% that has `decimals` places, such as 99.99%.
pub fn nearly_one(decimals: Decimals) -> Chance {
  certain = certain_units(decimals)
  Chance.of(certain - 1, certain)
}

// Whether the text says no more and no less than the truth about the chance.
pub spec fn is_description(chance: Chance, text: [u8]) -> Bool {
  if chance.equals(0, 1) { return text == "exactly 0 (impossible)" }
  if chance.equals(1, 1) { return text == "exactly 1 (certain)" }
  if 10_000 * chance.cases.value() > 9999 * chance.total.value() {
    return text == "over 99.99%, but not certain"
  }

  (word, some(rest)) = text.cut(' ') else return false
  (number, some(_)) = rest.cut('%') else return false
  (units, whole) = read_number(number)
  0 < units < 100 * whole and are_nearest_four_digit_units(chance, units, whole, word)
}

// Whether `units / whole` percent is "exactly" the chance, or else "about" it, to four digits.
spec fn are_nearest_four_digit_units(chance: Chance, units: Int, whole: Int, word: [u8]) -> Bool {
  error = units * chance.total.value() - 100 * whole * chance.cases.value()
  if error == 0 { return word == "exactly" }
  word == "about" and units >= 1000 and -chance.total.value() <= 2 * error <= chance.total.value()
}

// Describes the chance to four significant digits, as in "about 0.1234% (1 in 810)". Nothing is
// rounded to 0 or to 100%.
pub fn description(chance: Chance) -> Text {
  claim is_description(chance, result)

  if chance.is_zero() { return "exactly 0 (impossible)" }
  if chance.is_one() { return "exactly 1 (certain)" }
  if not chance.is_at_most(nearly_one(decimals_near_one)) { return "over 99.99%, but not certain" }
  if not chance.is_at_most(Chance.of(1, 10)) { return exactly_or_about(chance) }
  one_in = divide_to_nearest(chance.total, chance.cases)
  "{exactly_or_about(chance)} (1 in {one_in.decimal().with_commas()})"
}

fn exactly_or_about(chance: Chance) -> Text {
  require not chance.is_zero()
  claim result.ends_with("%")
  claim if 10_000 * chance.cases.value() <= 9999 * chance.total.value() {
    is_description(chance, result)
  }

  FourDigits { units, decimals, is_exact } = nearest_four_digit_units(chance)
  word = if is_exact { "exactly" } else { "about" }
  "{word} {with_point(units, decimals)}%"
}

// A percentage, in units of its last decimal place.
data FourDigits { units: Int, decimals: Size, is_exact: Bool }

fn nearest_four_digit_units(chance: Chance) -> FourDigits {
  require not chance.is_zero()
  spec whole = pow10(result.decimals)
  claim are_nearest_four_digit_units(
    chance,
    result.units,
    whole,
    if result.is_exact { "exactly" } else { "about" },
  )
  claim result.units > 0
  claim if 10_000 * chance.cases.value() <= 9999 * chance.total.value() {
    result.units < 100 * whole
  }

  (scaled, places) = scaled_to_four_digits(chance)
  var decimals = places
  nearest = divide_to_nearest(scaled, chance.total)
  proof never_rounds_to_certain(
    chance.cases.value(),
    chance.total.value(),
    decimals,
    nearest.value(),
  )
  is_exact = nearest.mul(chance.total).compare(scaled) == 0
  var units = nearest.to_int() else panic("it has at most five digits")
  while is_exact and decimals > 0 and units % 10 == 0 {
    units /= 10
    decimals -= 1
  }

  FourDigits { units, decimals, is_exact }
}

// Returns the fewest decimals that give the percentage four digits, and `cases` scaled so that
// dividing it by `total` gives those digits.
fn scaled_to_four_digits(chance: Chance) -> (Integer, Size) {
  require not chance.is_zero()
  claim result.0.value() == 100 * pow10(result.1) * chance.cases.value()
  claim 1000 * chance.total.value() <= result.0.value() < 10_000 * chance.total.value()

  smallest = chance.total.mul_int(1000)  // The least number that has four digits.
  var scaled = chance.cases.mul_int(100), decimals = 0
  while scaled.compare(smallest) < 0 {
    decreases max(smallest.value() - scaled.value(), 0)
    invariant decimals >= 0 and scaled.value() == 100 * pow10(decimals) * chance.cases.value()

    scaled = scaled.mul_int(10)
    decimals += 1
  }

  (scaled, decimals)
}

// Whether the text is a percentage with four significant digits, which is the chance or the
// next one in that direction.
pub spec fn is_four_digits_toward(chance: Chance, direction: Direction, text: [u8]) -> Bool {
  number = text.strip_suffix("%") else return false
  (units, whole) = read_number(number)
  1000 <= units <= 9999 and are_units_toward(chance, direction, units, whole)
}

// Whether `units / whole` percent is the chance, rounded in that direction.
spec fn are_units_toward(chance: Chance, direction: Direction, units: Int, whole: Int) -> Bool {
  match direction {
    :down => not chance.is_below(units, 100 * whole) and chance.is_below(units + 1, 100 * whole)
    :up => not chance.is_above(units, 100 * whole) and chance.is_above(units - 1, 100 * whole)
  }
}

// Returns a percentage such as "0.1760%", which is still a bound if the chance is one.
pub fn four_digits_toward(chance: Chance, direction: Direction) -> Text {
  require not chance.is_zero()
  claim is_four_digits_toward(chance, direction, result)

  (units, decimals) = four_digit_units_toward(chance, direction)
  "{with_point(units, decimals)}%"
}

fn four_digit_units_toward(chance: Chance, direction: Direction) -> (Int, Size) {
  require not chance.is_zero()
  claim 1000 <= result.0 <= 9999 and are_units_toward(chance, direction, result.0, pow10(result.1))

  (scaled, decimals) = scaled_to_four_digits(chance)
  units = divide_toward(direction, scaled, chance.total)
  if units == 10_000 { (1000, decimals - 1) } else { (units, decimals) }
}

// Returns 100%, in units of its last decimal place.
fn certain_units(decimals: Decimals) -> Int {
  claim result == 100 * pow10(decimals)

  100 * 10.pow(decimals)
}

// Reads a bare percentage that has `decimals` places, in units of the last one.
pub spec fn read_fixed(text: [u8], decimals: Int) -> Int? {
  number = try text.strip_suffix("%")
  (units, whole) = read_number(number)
  is_bare = every byte in number { byte.is_digit() or byte == '.' }
  if is_bare and whole == pow10(decimals) { units } else { none }
}

// Whether the text is the nearest percentage with `decimals` places, where halves go up. If that's
// 0% or 100% and the chance isn't, the text has to be "under" or "over" the one beside it.
pub spec fn is_fixed(chance: Chance, decimals: Int, text: [u8]) -> Bool {
  certain = 100 * pow10(decimals)
  if chance.is_above(0, 1) and chance.is_below(1, 2 * certain) {
    return text.strip_prefix("under ") is some(rest) and read_fixed(rest, decimals) == 1
  }

  if chance.is_below(1, 1) and not chance.is_below(2 * certain - 1, 2 * certain) {
    return text.strip_prefix("over ") is some(rest) and read_fixed(rest, decimals) == certain - 1
  }

  units = read_fixed(text, decimals) else return false
  not chance.is_below(2 * units - 1, 2 * certain) and chance.is_below(2 * units + 1, 2 * certain)
}

// Returns a percentage such as "0.29%". Nothing is rounded to 0 or to 100%, which would read as
// impossible or certain, so those are "under 0.01%" and "over 99.99%".
pub fn fixed(chance: Chance, decimals: Decimals) -> Text {
  claim is_fixed(chance, decimals, result)

  // Only an impossible chance reads as 0%, and only a certain one as 100%.
  claim (read_fixed(result, decimals) == 0) == chance.equals(0, 1)
  claim (read_fixed(result, decimals) == 100 * pow10(decimals)) == chance.equals(1, 1)

  certain = certain_units(decimals)
  units = nearest_fixed_units(chance, certain)
  if units == 0 and not chance.is_zero() { return "under " + fixed_text(1, decimals) }
  if units == certain and not chance.is_one() { return "over " + fixed_text(certain - 1, decimals) }
  fixed_text(units, decimals)
}

// Returns the chance in units of which `certain` make 1, with halves going up.
fn nearest_fixed_units(chance: Chance, certain: Int) -> Int {
  require certain > 0
  claim not chance.is_below(2 * result - 1, 2 * certain)
    and chance.is_below(2 * result + 1, 2 * certain)
  claim 0 <= result <= certain
  claim (result == 0) == chance.is_below(1, 2 * certain)
  claim (result == certain) == not chance.is_below(2 * certain - 1, 2 * certain)

  divide_to_nearest(chance.cases.mul_int(certain), chance.total).to_int()
    else panic("it's at most `certain`")
}

// Whether the text is a percentage with `decimals` places, which is the chance or the next one
// in that direction.
pub spec fn is_fixed_toward(
  chance: Chance,
  direction: Direction,
  decimals: Int,
  text: [u8],
) -> Bool {
  units = read_fixed(text, decimals) else return false
  are_units_toward(chance, direction, units, pow10(decimals))
}

// Returns a percentage such as "0.18%", which is still a bound if the chance is one.
pub fn fixed_toward(chance: Chance, direction: Direction, decimals: Decimals) -> Text {
  claim is_fixed_toward(chance, direction, decimals, result)

  scaled = chance.cases.mul_int(certain_units(decimals))
  fixed_text(divide_toward(direction, scaled, chance.total), decimals)
}

fn fixed_text(units: Int, decimals: Decimals) -> Text {
  require units >= 0
  claim read_fixed(result, decimals) == units

  "{with_point(units, decimals)}%"
}

fn with_point(units: Int, decimals: Size) -> Text {
  require units >= 0
  claim read_number(result) == (units, pow10(decimals))
  claim every byte in result.bytes { byte.is_digit() or byte == '.' }

  proof number_reads_back(units, decimals + 1)
  digits = units.zero_pad(decimals + 1)
  point = digits.size - decimals
  if decimals == 0 { digits } else { "{digits[..point]}.{digits[point..]}" }
}

fn divide_toward(direction: Direction, scaled: Integer, total: Integer) -> Int {
  division = scaled.div_rem_floor(total) else panic("the total is positive")
  below = division.quotient.to_int() else panic("it has at most 15 digits")
  if direction is :up and not division.remainder.is_zero() { below + 1 } else { below }
}

fn divide_to_nearest(number: Integer, divisor: Integer) -> Integer {
  number.div_rounded(divisor, :half_up) else panic("the divisor is positive")
}
