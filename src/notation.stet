// How the two chances of a report are written, whether they're exact or bounded.
import ./bounds { Risk }
import ./chance { Chance }
import ./percentages { Decimals, Direction, decimals_near_one, nearly_one, read_fixed }

pub type Notation = percentage | fixed(Decimals) | fraction

pub fn Notation.collision(self, risk: Risk) -> Text {
  claim result == match risk {
    :exact(found) => @write(found.collision)
    :bounded(found) => "{@at_least(found.least_collision)}, {@at_most(found.most_collision)}"
  }

  match risk {
    :exact(found) => @write(found.collision)
    :bounded(found) => "{@at_least(found.least_collision)}, {@at_most(found.most_collision)}"
  }
}

pub fn Notation.retry(self, risk: Risk) -> Text {
  claim result == match risk {
    :exact(found) => @write(found.retry)
    :bounded(found) => @at_most(found.most_retry)
  }

  match risk {
    :exact(found) => @write(found.retry)
    :bounded(found) => @at_most(found.most_retry)
  }
}

fn Notation.at_least(self, bound: Chance) -> Text {
  claim result.bytes.strip_prefix("at least ") is some(number) and @shows(bound, :down, number)

  "at least " + @write_bound(bound, :down)
}

// Bounds are only given for chances that aren't certain, so "under 100%" is always true.
fn Notation.at_most(self, bound: Chance) -> Text {
  claim if self is :fraction and bound.equals(1, 1) {
    result == "under 1"
  } else if self is :percentage and bound.is_above(9999, 10_000) {
    result == "under 100%"
  } else if self is :fixed(decimals)
      and bound.is_above(100 * pow10(decimals) - 1, 100 * pow10(decimals)) {
    result.bytes.strip_prefix("under ") is some(number)
      and read_fixed(number, decimals) == 100 * pow10(decimals)
  } else {
    result.bytes.strip_prefix("at most ") is some(number) and @shows(bound, :up, number)
  }

  match self {
    :fraction if bound.is_one() => "under 1"
    :percentage if not bound.is_at_most(nearly_one(decimals_near_one)) => "under 100%"
    :fixed(decimals) if not bound.is_at_most(nearly_one(decimals)) =>
      "under " + percentages.fixed(Chance.one(), decimals)
    else => "at most " + @write_bound(bound, :up)
  }
}

spec fn Notation.shows(self, bound: Chance, direction: Direction, number: [u8]) -> Bool {
  match self {
    :percentage => percentages.is_four_digits_toward(bound, direction, number)
    :fixed(decimals) => percentages.is_fixed_toward(bound, direction, decimals, number)
    :fraction => bound.is_fraction(number)
  }
}

fn Notation.write_bound(self, bound: Chance, direction: Direction) -> Text {
  match self {
    :percentage => percentages.four_digits_toward(bound, direction)
    :fixed(decimals) => percentages.fixed_toward(bound, direction, decimals)
    :fraction => bound.fraction_text()
  }
}

fn Notation.write(self, chance: Chance) -> Text {
  claim match self {
    :percentage => percentages.is_description(chance, result)
    :fixed(decimals) => percentages.is_fixed(chance, decimals, result)
    :fraction => chance.is_fraction(result)
  }

  match self {
    :percentage => percentages.description(chance)
    :fixed(decimals) => percentages.fixed(chance, decimals)
    :fraction => chance.fraction_text()
  }
}
