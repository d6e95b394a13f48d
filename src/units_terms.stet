// What a written value means, for the claims in units.stet.
part of units

spec fn are_digits(text: [u8]) -> Bool {
  every c in text { '0' <= c <= '9' }
}

// Whether `value` is exactly these digits times 10^power, if the last `decimals` of them are after
// the point.
spec fn is_worth(digits: [u8], decimals: Int, power: Int, value: Int) -> Bool {
  value * pow10(decimals) == value_of_digits(digits, 10) * pow10(power)
}

proof fn zeros_after(digits: [u8], count: Int) {
  require count >= 0
  decreases count
  claim value_of_digits(digits + repeated_byte('0', count), 10)
    == value_of_digits(digits, 10) * pow10(count)
  claim are_digits(digits + repeated_byte('0', count)) == are_digits(digits)

  if count > 0 { zeros_after(digits, count - 1) }
}

proof fn zero_before(digits: [u8]) {
  claim value_of_digits(['0'] + digits, 10) == value_of_digits(digits, 10)
  claim are_digits(['0'] + digits) == are_digits(digits)
}

proof fn worth_without_zeros(digits: [u8], zeros: Int, decimals: Int, power: Int, value: Int) {
  require zeros >= 0, decimals >= 0, power >= 0

  spec exponent = power + zeros - decimals
  claim is_worth(digits + repeated_byte('0', zeros), decimals, power, value)
    == if exponent >= 0 {
      value == value_of_digits(digits, 10) * pow10(exponent)
    } else {
      value * pow10(-exponent) == value_of_digits(digits, 10)
    }

  zeros_after(digits, zeros)
  pow10_of_sum(power, zeros)
  if exponent >= 0 {
    pow10_of_sum(exponent, decimals)
  } else {
    pow10_of_sum(-exponent, power + zeros)
  }
}
