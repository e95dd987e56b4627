// Why a percentage is read and rounded correctly.
part of chance

proof fn hundred_and_zeros(count: Int) {
  require count >= 0
  claim value_of_digits("100".bytes + "0".bytes.repeat(count), 10) == 100 * pow10(count)

  if count > 0 { hundred_and_zeros(count - 1) }
}

// Four digits of a percentage below 100 have at least two decimals, which is enough for 99.99.
proof fn never_rounds_to_certain(cases: Int, total: Int, decimals: Int, units: Int) {
  spec scaled = 100 * pow10(decimals) * cases

  require total > 0, cases >= 0, scaled >= 1000 * total, 2 * (units * total - scaled) <= total

  claim if 10_000 * cases <= 9999 * total { units < 100 * pow10(decimals) }
}
