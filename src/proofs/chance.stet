// Why a percentage is read correctly.
part of chance

proof fn hundred_and_zeros(count: Int) {
  require count >= 0
  claim value_of_digits("100".bytes + "0".bytes.repeat(count), 10) == 100 * pow10(count)

  if count > 0 { hundred_and_zeros(count - 1) }
}
