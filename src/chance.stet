// An exact probability, and how one is read or written without rounding.
part proofs/chance

import big { Integer }
import system

// `cases` out of `total` equally likely ones. It isn't kept in lowest terms, which would cost more
// than working it out, so compare two of them with `is_at_most` and not with `==`.
pub data Chance { cases: Integer, total: Integer }
  where total.sign() > 0, cases.sign() >= 0, cases.compare(total) <= 0

pub spec fn Chance.equals(self, cases: Int, total: Int) -> Bool {
  total > 0 and @cases.value() * total == cases * @total.value()
}

pub spec fn Chance.exceeds(self, limit: Chance) -> Bool {
  @cases.value() * limit.total.value() > limit.cases.value() * @total.value()
}

// How this compares with `cases` out of a positive `total`.
pub spec fn Chance.is_above(self, cases: Int, total: Int) -> Bool {
  @cases.value() * total > cases * @total.value()
}

pub spec fn Chance.is_below(self, cases: Int, total: Int) -> Bool {
  @cases.value() * total < cases * @total.value()
}

pub fn Chance.of(cases: Int, total: Int) -> Chance {
  require total > 0, 0 <= cases <= total

  Chance { cases: Integer.from_int(cases), total: Integer.from_int(total) }
}

pub fn Chance.zero() -> Chance { Chance.of(0, 1) }
pub fn Chance.one() -> Chance { Chance.of(1, 1) }
pub fn Chance.is_zero(self) -> Bool { @cases.is_zero() }
pub fn Chance.is_one(self) -> Bool { @cases.compare(@total) == 0 }

// Returns the chance that this doesn't happen.
pub fn Chance.opposite(self) -> Chance { Chance { cases: @total.sub(@cases), total: @total } }

pub fn Chance.is_at_most(self, limit: Chance) -> Bool {
  claim result == not @exceeds(limit)

  @cases.mul(limit.total).compare(limit.cases.mul(@total)) <= 0
}

// What a number such as 0.125 stands for: 125, in units of which a whole has 1,000.
pub spec fn read_number(number: [u8]) -> (Int, Int) {
  (whole, after_point) = number.cut('.')
  decimal_digits = after_point else []
  (value_of_digits(whole + decimal_digits, 10), pow10(decimal_digits.size))
}

// Whether the text is this chance in full, as a fraction such as 3/8.
pub spec fn Chance.is_fraction(self, text: [u8]) -> Bool {
  (above, some(below)) = text.cut('/') else return false
  @equals(value_of_digits(above, 10), value_of_digits(below, 10))
}

// Reads a percentage such as 0.1%, or a fraction such as 1/1000. A bare number is none, since 0.5
// could mean a half or half a percent.
pub fn Chance.parse(text: Str) -> Chance? {
  claim if result is some(chance) {
    if text.ends_with("%") {
      (units, whole) = read_number(text.bytes[..text.size - 1])
      chance.equals(units, 100 * whole)
    } else {
      chance.is_fraction(text)
    }
  }

  if text.strip_suffix("%") is some(percentage) {
    (whole, after_point) = percentage.cut('.')
    decimal_digits = after_point else ""
    proof hundred_and_zeros(decimal_digits.size)
    return parse_fraction(whole + decimal_digits, "100" + "0".repeat(decimal_digits.size))
  }

  (above, below) = text.cut('/')
  parse_fraction(above, try below)
}

fn parse_fraction(above: Str, below: Str) -> Chance? {
  cases = (try big.Nat.parse_decimal(above, system.no_limit)).to_integer()
  total = (try big.Nat.parse_decimal(below, system.no_limit)).to_integer()
  if total.is_zero() or cases.compare(total) > 0 { return none }
  Chance { cases, total }
}

// Returns the fraction in lowest terms, as in "3/8".
pub fn Chance.fraction_text(self) -> Text {
  claim @is_fraction(result)

  common = @cases.magnitude.gcd(@total.magnitude).to_integer()
  above = divide_exactly(@cases, common)
  below = divide_exactly(@total, common)

  // Each half reads back as the number that was written.
  proof {
    decimal_back(above.value())
    decimal_back(below.value())
  }

  "{above.decimal()}/{below.decimal()}"
}

// The library's `gcd` isn't proved, so this checks that it found a divisor.
fn divide_exactly(number: Integer, divisor: Integer) -> Integer {
  division = number.div_rem_floor(divisor) else panic("the divisor is positive")
  if not division.remainder.is_zero() { panic("the divisor leaves no remainder") }
  division.quotient
}
