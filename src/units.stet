// Reads and writes electrical values. Each is a whole number of very small steps, so every way of
// writing a value gives the same number, and nothing is rounded.
part units_terms

// `places` is the number of decimal places that are kept, so a step is a nano-ohm, an attofarad or
// a millivolt.
pub table Unit | places: Int {
  ohms         | 9
  farads       | 18
  volts        | 3
}

// This is 4 gigaohms or 4 farads. The sum of two values fits in an Int.
pub const max_value = 4_000_000_000_000_000_000

pub type Value = Int where 0 <= it <= max_value

// Reads a value such as 4700, 4,700, 4.7k, 4.7kohm or 4k7. Returns none if it's malformed, could
// mean two things, or can't be held exactly.
pub fn parse(text: Str, unit: Unit) -> Value? {
  claim if result is some(value) { means(text, unit, value) }
  claim if is_doubtful(text, unit) { result is none }

  (value, _) = try parse_with_exponent(text, unit)
  value
}

// Reads the two ends of a range.
pub fn parse_ends(from: Str, to: Str, unit: Unit) -> (Value, Value)? {
  // A bare zero is zero in any unit.
  low = if is_bare_zero(from) { 0 } else { try parse(from, unit) }
  (high, exponent) = try parse_with_exponent(to, unit)

  // 4.6..4.8k might start at 4.6 ohms or at 4.6k.
  if is_bare(from) and low != 0 and exponent != 0 { none } else { (low, high) }
}

// Whether it has neither a prefix nor a unit.
pub fn is_bare(text: Str) -> Bool { text.bytes.all(c => c is '0'..='9' | '.' | ',') }

fn is_bare_zero(text: Str) -> Bool {
  claim if result {
    has_no_letters(text) and value_of_digits(digits_in(text), 10) == 0
  }

  proof digits_of_decimal(text)
  parse_decimal(text, 0) == 0
}

// Also returns the power of ten that the value's prefix stands for.
fn parse_with_exponent(text: Str, unit: Unit) -> (Value, Int)? {
  claim if result is some((value, exponent)) {
    means(text, unit, value) and exponent == power_of(letters_in(text))
  }

  claim if is_doubtful(text, unit) { result is none }

  body = without_symbol(text, unit)
  number_end = body.bytes.find_where(c => c is not '0'..='9' | '.' | ',') else body.size
  (number, rest) = (body[..number_end], body[number_end..])
  prefix_end = rest.bytes.find_where(c => c.is_digit()) else rest.size
  (prefix, after_prefix) = (rest[..prefix_end], rest[prefix_end..])

  // On a capacitor, a bare 104 might be picofarads, microfarads or the code for 100 nF.
  if unit is :farads and number == text { return none }

  // In capitals, 1FF is a femtofarad.
  if prefix == "F" and after_prefix.is_empty() { return none }

  symbol = text[body.size..]
  if is_read_two_ways(prefix, symbol) { return none }

  // The decimal point is either a dot or, as in 4k7, the prefix.
  (whole, after_dot) = number.cut('.')
  if after_dot is some(digits) and (digits.is_empty() or not after_prefix.is_empty()) {
    return none
  }

  exponent = try exponent_of(unit, prefix)
  (digits, fraction) = (try without_commas(whole), after_dot else after_prefix)
  value = try scale(digits, fraction, unit.places + exponent)

  spec point = if after_dot is not none { ".".bytes } else { prefix.bytes }
  spec ending = if after_dot is not none { prefix.bytes + symbol.bytes } else { symbol.bytes }
  prove text.bytes == whole.bytes + point + fraction.bytes + ending
  proof digits_around_point(whole, point, fraction, ending)
  proof letters_after_number(number, prefix.bytes + after_prefix.bytes + symbol.bytes)
  proof prefix_has_its_power(unit, prefix, after_prefix.bytes + symbol.bytes)
  proof letters_among_digits(number, prefix, after_prefix, symbol)
  proof doubtful_letters_are_known(unit, prefix, symbol)
  (value, exponent)
}

// Two texts that mean the same, and are both accepted, are read as the same number.
pub proof fn equivalent_texts_agree(a: Str, b: Str, unit: Unit, value: Int) {
  require means(a, unit, value), means(b, unit, value)
  claim if parse(a, unit) is some(x) and parse(b, unit) is some(y) { x == value and y == value }
}

// A value that can be held is always accepted in the forms 4.7k and 4k7, with any of its unit's
// prefixes.
pub proof fn usual_forms_are_accepted(
  text: Str,
  whole: Str,
  prefix: Str,
  fraction: Str,
  unit: Unit,
  value: Value,
) {
  require are_digits(whole), are_digits(fraction), fraction.size > 0, is_usual_prefix(prefix, unit)
  require text.bytes == whole.bytes + ['.'] + fraction.bytes + prefix.bytes
    or text.bytes == whole.bytes + prefix.bytes + fraction.bytes
  require means(text, unit, value)
  claim parse(text, unit) == value

  is_dotted = text.bytes == whole.bytes + ['.'] + fraction.bytes + prefix.bytes
  (point, ending): ([u8], [u8]) = if is_dotted { (['.'], prefix.bytes) } else { (prefix.bytes, []) }
  (number, letters): ([u8], [u8]) = if is_dotted {
    (whole.bytes + ['.'] + fraction.bytes, prefix.bytes)
  } else {
    (whole.bytes, prefix.bytes + fraction.bytes)
  }

  prove text.bytes == whole.bytes + point + fraction.bytes + ending
  digits_around_point(whole, point, fraction, ending)
  prove whole.bytes.filter(c => c != ',') == whole.bytes
  prove text.bytes == number + letters
  letters_after_number(number, letters)
  prove exponent_of(unit, prefix) == power_of(letters)
  prove is_worth(
    whole.bytes + fraction.bytes,
    fraction.size,
    unit.places + power_of(letters),
    value,
  )
  prove without_symbol(text, unit) == text
  prove text.bytes.find_where(c => c is not '0'..='9' | '.' | ',') == number.size
  prove text.bytes[..number.size] == number and text.bytes[number.size..] == letters
  prove (letters.find_where(c => c.is_digit()) else letters.size) == 1
  prove letters[..1] == prefix.bytes
  prove if is_dotted { number.find('.') == whole.size } else { number.find('.') is none }
}

// Reads a plain number such as 0.25, as a count of steps with that many decimal places.
pub fn parse_decimal(text: Str, places: Int) -> Value? {
  require places >= 0
  claim every value: Value { (result == value) == is_decimal_for(text, places, value) }

  (whole, fraction) = text.cut('.')
  scale(whole, fraction else "", places)
}

fn without_symbol(text: Str, unit: Unit) -> Str {
  claim result.bytes.is_prefix_of(text.bytes) and is_symbol(text.bytes[result.size..])
  claim are_letters(text.bytes[result.size..])

  symbols: List<Str> = match unit {
    :ohms => ["ohms", "ohm", "r", "\u{3a9}", "\u{2126}"]  // Greek omega, and the ohm sign
    :farads => ["f"]
    :volts => ["v"]
  }

  lower = text.lower_ascii()
  symbol = symbols.first_where(symbol => lower.ends_with(symbol)) else return text
  text[..text.size - symbol.size]
}

table is_read_two_ways(prefix: Str, symbol: Str) -> Bool {
  "M" | "OHM" or "OHMS" => true  // A list in capitals may mean milliohms.
  "m" | "f"             => true  // An old list may mean microfarads.
  ""  | "f"             => true  // It may be femtofarads.
  _   | _               => false
}

// Case matters only between m and M. MF is left out, since on old parts it means microfarads.
table exponent_of(unit: Unit, prefix: Str) -> Int? {
  _                | ""                                  => 0
  _                | "m"                                 => -3
  :ohms or :volts  | "k" or "K"                          => 3
  :ohms            | "R" or "r"                          => 0
  :ohms            | "L"                                 => -3
  :ohms            | "M" or "meg" or "Meg" or "MEG"      => 6
  :ohms            | "G" or "g"                          => 9
  :ohms or :farads | "u" or "U" or "\u{b5}" or "\u{3bc}" => -6
  :farads          | "n" or "N"                          => -9
  :farads          | "p" or "P"                          => -12
  :farads          | "F"                                 => 0
  :volts           | "V" or "v"                          => 0
  _                | _                                   => none
}

// A comma may only separate thousands. In 4,7 or 0,470 it's probably a decimal point.
fn without_commas(whole: Str) -> Text? {
  claim if result is some(digits) { digits.bytes == whole.bytes.filter(c => c != ',') }
  claim if not whole.has(',') { result == whole }

  proof parts_without_commas(whole)
  groups = whole.split(',').list()
  if groups.size == 1 { return whole }
  starts_well = 1 <= groups[0].size <= 3 and not whole.starts_with("0")
  if starts_well and groups[1..].all(group => group.size == 3) { groups.join("") } else { none }
}

// Returns whole.fraction times 10^places, if that's a whole number and in range.
fn scale(whole: Str, fraction: Str, places: Int) -> Value? {
  require places >= 0
  spec written = whole.bytes + fraction.bytes
  claim every value: Value {
    (result == value)
      == (written.size > 0
        and are_digits(written)
        and is_worth(written, fraction.size, places, value))
  }

  var digits = whole + fraction, exponent = places - fraction.size
  if digits.is_empty() { return none }
  while exponent < 0 and digits.ends_with("0") {
    invariant written == digits.bytes + repeated_byte('0', exponent - (places - fraction.size))

    _ = digits.pop()
    exponent += 1
  }

  spec dropped = exponent - (places - fraction.size)
  if exponent < 0 {
    prove every value: Value {
      not (are_digits(written) and is_worth(written, fraction.size, places, value))
    } by {
      worth_without_zeros(digits, dropped, fraction.size, places, value)
    }

    return none
  }

  padded = "0{digits}{"0".repeat(exponent)}"
  prove padded.bytes == ['0'] + (digits.bytes + repeated_byte('0', exponent))
  proof zeros_after(digits, exponent)
  proof zero_before(digits.bytes + repeated_byte('0', exponent))
  prove every value: Value {
    is_worth(written, fraction.size, places, value) == (value == value_of_digits(padded, 10))
  } by {
    worth_without_zeros(digits, dropped, fraction.size, places, value)
  }

  Value.of(try padded.parse_digits(10))
}

// Writes a value exactly, as in 4.7k, 470R, 100nF or 6.3V.
pub fn show(value: Value, unit: Unit) -> Text {
  claim means(result, unit, value)

  // Each suffix stands for a thousand times the one before, and the first for 10^places steps.
  (suffixes, first_places): (List<Str>, Int) = match unit {
    :ohms => (["mR", "R", "k", "M", "G"], 6)
    :farads => (["pF", "nF", "uF", "mF", "F"], 6)
    :volts => (["V", "kV"], 3)
  }

  var at = 0, places = first_places
  while at + 1 < suffixes.size and value / 10.pow(places) >= 1000 {
    at += 1
    places += 3
  }

  with_point(value, places, suffixes[at])
}

// Writes value / 10^places with no zeros to spare, and then the suffix.
fn with_point(value: Value, places: Int, suffix: Str) -> Text {
  require 1 <= places <= 18
  proved require is_suffix(suffix)
  claim is_worth(digits_in(result), decimals_in(result), places, value)
  claim letters_in(result) == suffix.bytes

  whole = "{value / 10.pow(places)}"
  var fraction = (value % 10.pow(places)).zero_pad(places)
  spec padded = fraction.bytes
  proof split_at_point(value, places)
  while fraction.ends_with("0") {
    invariant fraction.size <= places
      and padded == fraction.bytes + repeated_byte('0', places - fraction.size)

    _ = fraction.pop()
  }

  point = if fraction.is_empty() { "" } else { "." }
  text = "{whole}{point}{fraction}{suffix}"
  proof zeros_after(whole.bytes + fraction.bytes, places - fraction.size)
  proof pow10_of_sum(places - fraction.size, fraction.size)
  prove is_worth(whole.bytes + fraction.bytes, fraction.size, places, value)
  prove whole.bytes.filter(c => c != ',') == whole.bytes
  proof digits_around_point(whole, point, fraction, suffix)
  text
}
