// Why a percentage is rounded correctly.
part of percentages

// Four digits of a percentage below 100 have at least two decimals, which is enough for 99.99.
proof fn never_rounds_to_certain(cases: Int, total: Int, decimals: Int, units: Int) {
  spec scaled = 100 * pow10(decimals) * cases

  require total > 0, cases >= 0, scaled >= 1000 * total, 2 * (units * total - scaled) <= total

  claim if 10_000 * cases <= 9999 * total { units < 100 * pow10(decimals) }
}
