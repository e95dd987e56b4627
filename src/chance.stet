// An exact probability.
import big { Integer }

// `cases` out of `total` equally likely ones. It isn't kept in lowest terms, which would cost more
// than working it out, so compare two of them with `is_at_most` and not with `==`.
pub data Chance { cases: Integer, total: Integer }
  where total.sign() > 0, cases.sign() >= 0, cases.compare(total) <= 0

pub fn Chance.of(cases: Int, total: Int) -> Chance {
  require total > 0, 0 <= cases <= total

  Chance { cases: Integer.from_int(cases), total: Integer.from_int(total) }
}

pub fn Chance.zero() -> Chance { Chance.of(0, 1) }
pub fn Chance.one() -> Chance { Chance.of(1, 1) }
pub fn Chance.is_zero(self) -> Bool { @cases.is_zero() }
pub fn Chance.is_one(self) -> Bool { @cases.compare(@total) == 0 }

// Returns the chance that this doesn't happen.
pub fn Chance.opposite(self) -> Chance { Chance { cases: @total.sub(@cases), total: @total } }

pub fn Chance.is_at_most(self, limit: Chance) -> Bool {
  @cases.mul(limit.total).compare(limit.cases.mul(@total)) <= 0
}

// Returns the fraction in lowest terms, as in "3/8".
pub fn Chance.fraction_text(self) -> Text {
  common = @cases.magnitude.gcd(@total.magnitude).to_integer()
  "{divide(@cases, common).quotient}/{divide(@total, common).quotient}"
}

fn divide(number: Integer, divisor: Integer) -> big.Division {
  number.div_rem_floor(divisor) else panic("a chance's total is positive")
}
