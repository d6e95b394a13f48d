// What a written value means, for the claims in units.stet, and lemmas about digits. These terms
// call none of the code that they judge.
part of units

// Whether the text, as an engineer would read it, is exactly that many of the unit's steps.
pub spec fn means(text: [u8], unit: Unit, value: Int) -> Bool {
  means_with_prefix_of(text, text, unit, value)
}

// The same, but its number takes the prefix of `other`, as the 4.6 may in 4.6..4.8k.
pub spec fn means_with_prefix_of(text: [u8], other: [u8], unit: Unit, value: Int) -> Bool {
  steps_per_unit = match unit {
    :ohms => 9
    :farads => 18
    :volts => 3
  }

  is_worth(digits_in(text), decimals_in(text), steps_per_unit + power_of(letters_in(other)), value)
}

pub spec fn has_no_letters(text: [u8]) -> Bool {
  every c in text { c is '0'..='9' | ',' | '.' }
}

// Whether these letters stand for different values in different lists, whatever the digits are.
pub spec fn is_doubtful(text: [u8], unit: Unit) -> Bool { are_doubtful(only_letters(text), unit) }

spec fn are_doubtful(letters: [u8], unit: Unit) -> Bool {
  match (unit, letters) {
    (:ohms, "MOHM" | "MOHMS") => true  // megohms, or milliohms in a list that's all capitals
    (:farads, "mf" | "MF") => true     // millifarads, or microfarads in an old list
    (:farads, "f") => true             // farads or femtofarads
    (:farads, "") => true              // picofarads, microfarads or a marking code
    else => false
  }
}

spec fn only_letters(text: [u8]) -> [u8] { text.filter(c => c is not '0'..='9' | ',' | '.') }

// Whether the text is a plain number, such as 0.25, that's exactly `value` / 10^places.
pub spec fn is_decimal_for(text: [u8], places: Int, value: Int) -> Bool {
  (whole, after_dot) = text.cut('.')
  fraction: [u8] = after_dot else []
  digits = whole + fraction
  digits.size > 0 and are_digits(digits) and is_worth(digits, fraction.size, places, value)
}

spec fn digits_in(text: [u8]) -> [u8] { text.filter(c => c is '0'..='9') }

// The point is at the first dot or letter.
spec fn decimals_in(text: [u8]) -> Int {
  digits_in(text[text.find_where(c => c is not '0'..='9' | ',') else text.size..]).size
}

// The text from its first letter on.
spec fn letters_in(text: [u8]) -> [u8] {
  text[text.find_where(c => c is not '0'..='9' | ',' | '.') else text.size..]
}

// The power of ten that an SI prefix stands for. L is milli in a resistor's marking.
spec fn power_of(letters: [u8]) -> Int {
  if letters.starts_with("meg") { return 6 }
  if letters.starts_with("\u{b5}") or letters.starts_with("\u{3bc}") { return -6 }
  match letters.first() {
    some('p' | 'P') => -12
    some('n' | 'N') => -9
    some('u' | 'U') => -6
    some('m' | 'L') => -3
    some('k' | 'K') => 3
    some('M') => 6
    some('g' | 'G') => 9
    else => 0
  }
}

spec fn is_usual_prefix(prefix: [u8], unit: Unit) -> Bool {
  prefix.size == 1 and match unit {
    :ohms => prefix[0] is 'm' | 'k' | 'M' | 'G'
    :farads => prefix[0] is 'p' | 'n' | 'u' | 'm'
    :volts => prefix[0] is 'm' | 'k'
  }
}

spec fn has_no_digits(text: [u8]) -> Bool {
  every c in text { c is not '0'..='9' }
}

spec fn is_suffix(text: [u8]) -> Bool {
  has_no_digits(text) and (text.size == 0 or text[0] is not ',' | '.')
}

spec fn is_symbol(text: [u8]) -> Bool {
  has_no_digits(text) and power_of(text) == 0 and (text.size == 0 or text[0] is not ',' | '.' | 'e')
}

proof fn parts_without_commas(text: [u8]) {
  decreases text.size
  claim text.parts(',').join("") == text.filter(c => c != ',')

  if text.find_last(',') is some(at) {
    (start, last) = (text[..at], text[at + 1..])
    prove text == start + [','] + last
    parts_without_commas(start)
    prove last.filter(c => c != ',') == last
  }
}

proof fn digits_around_point(whole: [u8], point: [u8], fraction: [u8], ending: [u8]) {
  require every c in whole { c is '0'..='9' | ',' }
  require has_no_digits(point), are_digits(fraction), has_no_digits(ending)
  require if point.size == 0 {
    fraction.size == 0 and not ending.starts_with(",")
  } else {
    point[0] != ','
  }

  spec text = whole + point + fraction + ending
  claim digits_in(text) == whole.filter(c => c != ',') + fraction
  claim decimals_in(text) == fraction.size
}

proof fn digits_of_decimal(text: [u8]) {
  spec whole = text.cut('.').0
  spec fraction = (text.cut('.').1 else [])
  claim if are_digits(whole + fraction) {
    has_no_letters(text) and digits_in(text) == whole + fraction
  }
}

proof fn letters_after_number(number: [u8], letters: [u8]) {
  require every c in number { c is '0'..='9' | ',' | '.' }
  require letters.size == 0 or letters[0] is not '0'..='9' | ',' | '.'
  claim letters_in(number + letters) == letters
}

proof fn prefix_has_its_power(unit: Unit, prefix: Str, rest: [u8]) {
  require is_symbol(rest) or (prefix.size > 0 and rest.size > 0 and rest[0] is '0'..='9')
  claim if exponent_of(unit, prefix) is some(exponent) { exponent == power_of(prefix.bytes + rest) }
}

proof fn letters_among_digits(number: [u8], prefix: [u8], fraction: [u8], symbol: [u8]) {
  require has_no_letters(number), are_letters(prefix), are_digits(fraction), are_letters(symbol)
  claim only_letters(number + prefix + fraction + symbol) == prefix + symbol

  prove only_letters(number) == [] and only_letters(fraction) == []
}

proof fn doubtful_letters_are_known(unit: Unit, prefix: Str, symbol: Str) {
  require exponent_of(unit, prefix) is not none, is_symbol(symbol)
  claim if are_doubtful(prefix.bytes + symbol.bytes, unit) {
    is_read_two_ways(prefix, symbol) or (unit is :farads and prefix == "" and symbol == "")
  }
}

spec fn are_letters(text: [u8]) -> Bool {
  every c in text { c is not '0'..='9' | ',' | '.' }
}

spec fn are_digits(text: [u8]) -> Bool {
  every c in text { '0' <= c <= '9' }
}

// Whether `value` is exactly these digits times 10^power, if the last `decimals` of them are after
// the point.
spec fn is_worth(digits: [u8], decimals: Int, power: Int, value: Int) -> Bool {
  value * pow10(decimals) == value_of_digits(digits, 10) * pow10(power)
}

proof fn zeros_after(digits: [u8], count: Int) {
  require count >= 0
  decreases count
  claim value_of_digits(digits + repeated_byte('0', count), 10)
    == value_of_digits(digits, 10) * pow10(count)
  claim are_digits(digits + repeated_byte('0', count)) == are_digits(digits)

  if count > 0 { zeros_after(digits, count - 1) }
}

proof fn zero_before(digits: [u8]) {
  claim value_of_digits(['0'] + digits, 10) == value_of_digits(digits, 10)
  claim are_digits(['0'] + digits) == are_digits(digits)
}

proof fn worth_without_zeros(digits: [u8], zeros: Int, decimals: Int, power: Int, value: Int) {
  require zeros >= 0, decimals >= 0, power >= 0

  spec exponent = power + zeros - decimals
  claim is_worth(digits + repeated_byte('0', zeros), decimals, power, value)
    == if exponent >= 0 {
      value == value_of_digits(digits, 10) * pow10(exponent)
    } else {
      value * pow10(-exponent) == value_of_digits(digits, 10)
    }

  zeros_after(digits, zeros)
  pow10_of_sum(power, zeros)
  if exponent >= 0 {
    pow10_of_sum(exponent, decimals)
  } else {
    pow10_of_sum(-exponent, power + zeros)
  }
}

proof fn digits_join(first: [u8], second: [u8]) {
  decreases second.size
  claim value_of_digits(first + second, 10)
    == value_of_digits(first, 10) * pow10(second.size) + value_of_digits(second, 10)

  if second.size > 0 { digits_join(first, second[..second.size - 1]) }
}

proof fn power_of_ten(places: Int) {
  decreases places
  claim Int(10).power(places) == pow10(places)

  if places > 0 { power_of_ten(places - 1) }
}

proof fn split_at_point(value: Value, places: Int) {
  require places >= 1

  spec step = Int(10).power(places)
  spec whole = decimal(value / step)
  spec fraction = zero_padded(value % step, places)
  claim are_digits(whole) and are_digits(fraction) and fraction.size == places
  claim value_of_digits(whole + fraction, 10) == value

  power_of_ten(places)
  number_reads_back(value % step, places)
  digits_join(whole, fraction)
}
