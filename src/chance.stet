// An exact probability.
part proofs/chance

import big { Integer }
import system

// `cases` out of `total` equally likely ones. It isn't kept in lowest terms, which would cost more
// than working it out, so compare two of them with `is_at_most` and not with `==`.
pub data Chance { cases: Integer, total: Integer }
  where total.sign() > 0, cases.sign() >= 0, cases.compare(total) <= 0

pub spec fn Chance.equals(self, cases: Int, total: Int) -> Bool {
  total > 0 and @cases.value() * total == cases * @total.value()
}

pub spec fn Chance.exceeds(self, limit: Chance) -> Bool {
  @cases.value() * limit.total.value() > limit.cases.value() * @total.value()
}

// How this compares with `cases` out of a positive `total`.
pub spec fn Chance.is_above(self, cases: Int, total: Int) -> Bool {
  @cases.value() * total > cases * @total.value()
}

pub spec fn Chance.is_below(self, cases: Int, total: Int) -> Bool {
  @cases.value() * total < cases * @total.value()
}

pub fn Chance.of(cases: Int, total: Int) -> Chance {
  require total > 0, 0 <= cases <= total

  Chance { cases: Integer.from_int(cases), total: Integer.from_int(total) }
}

pub fn Chance.zero() -> Chance { Chance.of(0, 1) }
pub fn Chance.one() -> Chance { Chance.of(1, 1) }
pub fn Chance.is_zero(self) -> Bool { @cases.is_zero() }
pub fn Chance.is_one(self) -> Bool { @cases.compare(@total) == 0 }

// Returns the chance that this doesn't happen.
pub fn Chance.opposite(self) -> Chance { Chance { cases: @total.sub(@cases), total: @total } }

pub fn Chance.is_at_most(self, limit: Chance) -> Bool {
  claim result == not @exceeds(limit)

  @cases.mul(limit.total).compare(limit.cases.mul(@total)) <= 0
}

// What a number such as 0.125 stands for: 125, in units of which a whole has 1,000.
pub spec fn read_number(number: [u8]) -> (Int, Int) {
  (whole, after_point) = number.cut('.')
  decimals = after_point else []
  (value_of_digits(whole + decimals, 10), pow10(decimals.size))
}

// Whether the text is this chance in full, as a fraction such as 3/8.
pub spec fn Chance.is_fraction(self, text: [u8]) -> Bool {
  (above, some(below)) = text.cut('/') else return false
  @equals(value_of_digits(above, 10), value_of_digits(below, 10))
}

// Reads a percentage such as 0.1%, or a fraction such as 1/1000. A bare number is none, since 0.5
// could mean a half or half a percent.
pub fn Chance.parse(text: Str) -> Chance? {
  claim if result is some(chance) {
    if text.ends_with("%") {
      (units, whole) = read_number(text.bytes[..text.size - 1])
      chance.equals(units, 100 * whole)
    } else {
      chance.is_fraction(text)
    }
  }

  if text.strip_suffix("%") is some(percentage) {
    (whole, after_point) = percentage.cut('.')
    decimals = after_point else ""
    proof hundred_and_zeros(decimals.size)
    return parse_fraction(whole + decimals, "100" + "0".repeat(decimals.size))
  }

  (above, below) = text.cut('/')
  parse_fraction(above, try below)
}

fn parse_fraction(above: Str, below: Str) -> Chance? {
  cases = (try big.Nat.parse_decimal(above, system.no_limit)).to_integer()
  total = (try big.Nat.parse_decimal(below, system.no_limit)).to_integer()
  if total.is_zero() or cases.compare(total) > 0 { return none }
  Chance { cases, total }
}

// Whether the text says no more and no less than the truth about this chance.
pub spec fn Chance.is_described(self, text: [u8]) -> Bool {
  if @equals(0, 1) { return text == "exactly 0 (impossible)" }
  if @equals(1, 1) { return text == "exactly 1 (certain)" }
  if 10_000 * @cases.value() > 9999 * @total.value() {
    return text == "over 99.99%, but not certain"
  }

  (word, some(rest)) = text.cut(' ') else return false
  (number, some(_)) = rest.cut('%') else return false
  (units, whole) = read_number(number)
  0 < units < 100 * whole and @rounds_to(units, whole, word)
}

// Whether `units / whole` percent is "exactly" this chance, or else "about" it, to four digits.
spec fn Chance.rounds_to(self, units: Int, whole: Int, word: [u8]) -> Bool {
  error = units * @total.value() - 100 * whole * @cases.value()
  if error == 0 { return word == "exactly" }
  word == "about" and units >= 1000 and -@total.value() <= 2 * error <= @total.value()
}

// Describes the chance to four significant digits, as in "about 0.1234% (1 in 810)". Nothing is
// rounded to 0 or to 100%.
pub fn Chance.description(self) -> Text {
  claim @is_described(result)

  if @is_zero() { return "exactly 0 (impossible)" }
  if @is_one() { return "exactly 1 (certain)" }
  if not @is_at_most(Chance.of(9999, 10_000)) { return "over 99.99%, but not certain" }
  if not @is_at_most(Chance.of(1, 10)) { return @percentage() }
  "{@percentage()} (1 in {round(@total, @cases).decimal().with_commas()})"
}

fn Chance.percentage(self) -> Text {
  require not @is_zero()
  claim result.ends_with("%")
  claim if 10_000 * @cases.value() <= 9999 * @total.value() { @is_described(result) }

  Rounded { units, decimals, is_exact } = @rounded()
  word = if is_exact { "exactly" } else { "about" }
  "{word} {with_point(units, decimals)}%"
}

// A percentage, in units of its last decimal place.
data Rounded { units: Int, decimals: Size, is_exact: Bool }

fn Chance.rounded(self) -> Rounded {
  require not @is_zero()
  spec whole = pow10(result.decimals)
  claim @rounds_to(result.units, whole, if result.is_exact { "exactly" } else { "about" })
  claim result.units > 0
  claim if 10_000 * @cases.value() <= 9999 * @total.value() { result.units < 100 * whole }

  (scaled, places) = @with_four_digits()
  var decimals = places
  nearest = round(scaled, @total)
  proof never_rounds_to_certain(@cases.value(), @total.value(), decimals, nearest.value())
  is_exact = nearest.mul(@total).compare(scaled) == 0
  var units = nearest.to_int() else panic("it has at most five digits")
  while is_exact and decimals > 0 and units % 10 == 0 {
    units /= 10
    decimals -= 1
  }

  Rounded { units, decimals, is_exact }
}

// Returns the fewest decimals that give the percentage four digits, and `cases` scaled so that
// dividing it by `total` gives those digits.
fn Chance.with_four_digits(self) -> (Integer, Size) {
  require not @is_zero()
  claim result.0.value() == 100 * pow10(result.1) * @cases.value()
  claim 1000 * @total.value() <= result.0.value() < 10_000 * @total.value()

  smallest = @total.mul_int(1000)  // The least number that has four digits.
  var scaled = @cases.mul_int(100), decimals = 0
  while scaled.compare(smallest) < 0 {
    decreases max(smallest.value() - scaled.value(), 0)
    invariant decimals >= 0 and scaled.value() == 100 * pow10(decimals) * @cases.value()

    scaled = scaled.mul_int(10)
    decimals += 1
  }

  (scaled, decimals)
}

pub type Direction = down | up

// Whether the text is a percentage with four significant digits, which is this chance or the
// nearest one in that direction.
pub spec fn Chance.is_rounded(self, direction: Direction, text: [u8]) -> Bool {
  number = text.strip_suffix("%") else return false
  (units, whole) = read_number(number)
  1000 <= units <= 9999 and @is_nearest(direction, units, whole)
}

spec fn Chance.is_nearest(self, direction: Direction, units: Int, whole: Int) -> Bool {
  match direction {
    :down => not @is_below(units, 100 * whole) and @is_below(units + 1, 100 * whole)
    :up => not @is_above(units, 100 * whole) and @is_above(units - 1, 100 * whole)
  }
}

// Returns a percentage such as "0.1760%", which is still a bound if this chance is one.
pub fn Chance.rounded_toward(self, direction: Direction) -> Text {
  require not @is_zero()
  claim @is_rounded(direction, result)

  (units, decimals) = @digits_toward(direction)
  "{with_point(units, decimals)}%"
}

fn Chance.digits_toward(self, direction: Direction) -> (Int, Size) {
  require not @is_zero()
  claim 1000 <= result.0 <= 9999 and @is_nearest(direction, result.0, pow10(result.1))

  (scaled, decimals) = @with_four_digits()
  units = divide_toward(direction, scaled, @total)
  if units == 10_000 { (1000, decimals - 1) } else { (units, decimals) }
}

fn divide_toward(direction: Direction, scaled: Integer, total: Integer) -> Int {
  division = scaled.div_rem_floor(total) else panic("the total is positive")
  below = division.quotient.to_int() else panic("it has at most 15 digits")
  if direction is :up and not division.remainder.is_zero() { below + 1 } else { below }
}

pub type Decimals = Int where 0 <= it <= 12, "has to be a whole number from 0 to 12"

// Returns 100%, in units of its last decimal place.
fn certain_units(decimals: Decimals) -> Int {
  claim result == 100 * pow10(decimals)

  100 * 10.pow(decimals)
}

// Reads a bare percentage that has `decimals` places, in units of the last one.
pub spec fn read_fixed(text: [u8], decimals: Int) -> Int? {
  number = try text.strip_suffix("%")
  (units, whole) = read_number(number)
  is_bare = every byte in number { byte.is_digit() or byte == '.' }
  if is_bare and whole == pow10(decimals) { units } else { none }
}

// Whether the text is the nearest percentage with `decimals` places, where halves go up. If that's
// 0% or 100% and the chance isn't, the text has to be "under" or "over" the one beside it.
pub spec fn Chance.is_fixed(self, decimals: Int, text: [u8]) -> Bool {
  certain = 100 * pow10(decimals)
  if @is_above(0, 1) and @is_below(1, 2 * certain) {
    return text.strip_prefix("under ") is some(rest) and read_fixed(rest, decimals) == 1
  }

  if @is_below(1, 1) and not @is_below(2 * certain - 1, 2 * certain) {
    return text.strip_prefix("over ") is some(rest) and read_fixed(rest, decimals) == certain - 1
  }

  units = read_fixed(text, decimals) else return false
  not @is_below(2 * units - 1, 2 * certain) and @is_below(2 * units + 1, 2 * certain)
}

// Returns a percentage such as "0.29%". Nothing is rounded to 0 or to 100%, which would read as
// impossible or certain, so those are "under 0.01%" and "over 99.99%".
pub fn Chance.fixed(self, decimals: Decimals) -> Text {
  claim @is_fixed(decimals, result)

  // Only an impossible chance reads as 0%, and only a certain one as 100%.
  claim (read_fixed(result, decimals) == 0) == @equals(0, 1)
  claim (read_fixed(result, decimals) == 100 * pow10(decimals)) == @equals(1, 1)

  certain = certain_units(decimals)
  units = @nearest_units(certain)
  if units == 0 and not @is_zero() { return "under " + fixed_text(1, decimals) }
  if units == certain and not @is_one() { return "over " + fixed_text(certain - 1, decimals) }
  fixed_text(units, decimals)
}

// Returns this chance in units of which `certain` make 1, with halves going up.
fn Chance.nearest_units(self, certain: Int) -> Int {
  require certain > 0
  claim not @is_below(2 * result - 1, 2 * certain) and @is_below(2 * result + 1, 2 * certain)
  claim 0 <= result <= certain
  claim (result == 0) == @is_below(1, 2 * certain)
  claim (result == certain) == not @is_below(2 * certain - 1, 2 * certain)

  round(@cases.mul_int(certain), @total).to_int() else panic("it's at most `certain`")
}

// Whether the text is a percentage with `decimals` places, which is this chance or the nearest one
// in that direction.
pub spec fn Chance.is_fixed_toward(self, direction: Direction, decimals: Int, text: [u8]) -> Bool {
  units = read_fixed(text, decimals) else return false
  @is_nearest(direction, units, pow10(decimals))
}

// Returns a percentage such as "0.18%", which is still a bound if this chance is one.
pub fn Chance.fixed_toward(self, direction: Direction, decimals: Decimals) -> Text {
  claim @is_fixed_toward(direction, decimals, result)

  fixed_text(divide_toward(direction, @cases.mul_int(certain_units(decimals)), @total), decimals)
}

// Returns the last percentage below 100% that has `decimals` places, such as 99.99%.
pub fn Chance.nearly_one(decimals: Decimals) -> Chance {
  certain = certain_units(decimals)
  Chance.of(certain - 1, certain)
}

fn fixed_text(units: Int, decimals: Decimals) -> Text {
  require units >= 0
  claim read_fixed(result, decimals) == units

  "{with_point(units, decimals)}%"
}

fn with_point(units: Int, decimals: Size) -> Text {
  require units >= 0
  claim read_number(result) == (units, pow10(decimals))
  claim every byte in result.bytes { byte.is_digit() or byte == '.' }

  proof number_reads_back(units, decimals + 1)
  digits = units.zero_pad(decimals + 1)
  point = digits.size - decimals
  if decimals == 0 { digits } else { "{digits[..point]}.{digits[point..]}" }
}

// Returns the fraction in lowest terms, as in "3/8".
pub fn Chance.fraction_text(self) -> Text {
  claim @is_fraction(result)

  common = @cases.magnitude.gcd(@total.magnitude).to_integer()
  above = divide_exactly(@cases, common)
  below = divide_exactly(@total, common)

  // Each half reads back as the number that was written.
  proof {
    decimal_back(above.value())
    decimal_back(below.value())
  }

  "{above.decimal()}/{below.decimal()}"
}

// The library's `gcd` isn't proved, so this checks that it found a divisor.
fn divide_exactly(number: Integer, divisor: Integer) -> Integer {
  division = number.div_rem_floor(divisor) else panic("the divisor is positive")
  if not division.remainder.is_zero() { panic("the divisor leaves no remainder") }
  division.quotient
}

fn round(number: Integer, divisor: Integer) -> Integer {
  number.div_rounded(divisor, :half_up) else panic("the divisor is positive")
}
