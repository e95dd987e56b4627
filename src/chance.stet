// An exact probability.
import big { Integer }
import system

// `cases` out of `total` equally likely ones. It isn't kept in lowest terms, which would cost more
// than working it out, so compare two of them with `is_at_most` and not with `==`.
pub data Chance { cases: Integer, total: Integer }
  where total.sign() > 0, cases.sign() >= 0, cases.compare(total) <= 0

pub spec fn Chance.equals(self, cases: Int, total: Int) -> Bool {
  total > 0 and @cases.value() * total == cases * @total.value()
}

pub spec fn Chance.exceeds(self, limit: Chance) -> Bool {
  @cases.value() * limit.total.value() > limit.cases.value() * @total.value()
}

pub fn Chance.of(cases: Int, total: Int) -> Chance {
  require total > 0, 0 <= cases <= total

  Chance { cases: Integer.from_int(cases), total: Integer.from_int(total) }
}

pub fn Chance.zero() -> Chance { Chance.of(0, 1) }
pub fn Chance.one() -> Chance { Chance.of(1, 1) }
pub fn Chance.is_zero(self) -> Bool { @cases.is_zero() }
pub fn Chance.is_one(self) -> Bool { @cases.compare(@total) == 0 }

// Returns the chance that this doesn't happen.
pub fn Chance.opposite(self) -> Chance { Chance { cases: @total.sub(@cases), total: @total } }

pub fn Chance.is_at_most(self, limit: Chance) -> Bool {
  claim result == not @exceeds(limit)

  @cases.mul(limit.total).compare(limit.cases.mul(@total)) <= 0
}

// Reads a percentage such as 0.1%, or a fraction such as 1/1000. A bare number is none, since 0.5
// could mean a half or half a percent.
pub fn Chance.parse(text: Str) -> Chance? {
  if text.strip_suffix("%") is some(percentage) {
    (whole, after_point) = percentage.cut('.')
    decimals = after_point else ""
    return parse_fraction(whole + decimals, "100" + "0".repeat(decimals.size))
  }

  (above, below) = text.cut('/')
  parse_fraction(above, try below)
}

fn parse_fraction(above: Str, below: Str) -> Chance? {
  cases = (try big.Nat.parse_decimal(above, system.no_limit)).to_integer()
  total = (try big.Nat.parse_decimal(below, system.no_limit)).to_integer()
  if total.is_zero() or cases.compare(total) > 0 { return none }
  Chance { cases, total }
}

// Describes the chance to four significant digits, as in "about 0.1234% (1 in 810)". Nothing is
// rounded to 0 or to 100%.
pub fn Chance.description(self) -> Text {
  if @is_zero() { return "exactly 0 (impossible)" }
  if @is_one() { return "exactly 1 (certain)" }
  if not @is_at_most(Chance.of(9999, 10_000)) { return "over 99.99%, but not certain" }
  if not @is_at_most(Chance.of(1, 10)) { return @percentage() }
  "{@percentage()} (1 in {round(@total, @cases).decimal().with_commas()})"
}

fn Chance.percentage(self) -> Text {
  require not @is_zero()

  smallest = @total.mul_int(1000)  // The least number that has four digits.
  var scaled = @cases.mul_int(100), decimals = 0
  while scaled.compare(smallest) < 0 {
    scaled = scaled.mul_int(10)
    decimals += 1
  }

  digits = round(scaled, @total).decimal().pad_start(decimals + 1, '0')
  point = digits.size - decimals
  number = "{digits[..point]}.{digits[point..]}"
  is_exact = divide(scaled, @total).remainder.is_zero()
  if is_exact { "exactly {number.without_trailing_zeros()}%" } else { "about {number}%" }
}

// Returns the fraction in lowest terms, as in "3/8".
pub fn Chance.fraction_text(self) -> Text {
  common = @cases.magnitude.gcd(@total.magnitude).to_integer()
  "{divide(@cases, common).quotient}/{divide(@total, common).quotient}"
}

fn divide(number: Integer, divisor: Integer) -> big.Division {
  number.div_rem_floor(divisor) else panic("the divisor is positive")
}

fn round(number: Integer, divisor: Integer) -> Integer {
  number.div_rounded(divisor, :half_up) else panic("the divisor is positive")
}
