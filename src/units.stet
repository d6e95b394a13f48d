// Reads and writes electrical values. Each is a whole number of very small steps, so every way of
// writing a value gives the same number, and nothing is rounded.
part units_terms

// `places` is the number of decimal places that are kept, so a step is a nano-ohm, an attofarad or
// a millivolt.
pub table Unit | places: Int {
  ohms         | 9
  farads       | 18
  volts        | 3
}

// This is 4 gigaohms or 4 farads. The sum of two values fits in an Int.
pub const max_value = 4_000_000_000_000_000_000

pub type Value = Int where 0 <= it <= max_value

// Reads a value such as 4700, 4,700, 4.7k, 4.7kohm or 4k7. Returns none if it's malformed, could
// mean two things, or can't be held exactly.
pub fn parse(text: Str, unit: Unit) -> Value? {
  body = without_symbol(text, unit)
  number_end = body.bytes.find_where(c => c is not '0'..='9' | '.' | ',') else body.size
  (number, rest) = (body[..number_end], body[number_end..])
  prefix_end = rest.bytes.find_where(c => c.is_digit()) else rest.size
  (prefix, after_prefix) = (rest[..prefix_end], rest[prefix_end..])

  // On a capacitor, a bare 104 might be picofarads, microfarads or the code for 100 nF.
  if unit is :farads and number == text { return none }

  // The decimal point is either a dot or, as in 4k7, the prefix.
  (whole, after_dot) = number.cut('.')
  if after_dot is some(digits) and (digits.is_empty() or not after_prefix.is_empty()) {
    return none
  }

  exponent = try exponent_of(unit, prefix)
  scale(try without_commas(whole), after_dot else after_prefix, unit.places + exponent)
}

// Reads a plain number such as 0.25, as a count of steps with that many decimal places.
pub fn parse_decimal(text: Str, places: Int) -> Value? {
  require places >= 0

  (whole, fraction) = text.cut('.')
  scale(whole, fraction else "", places)
}

fn without_symbol(text: Str, unit: Unit) -> Str {
  symbols: List<Str> = match unit {
    :ohms => ["ohms", "ohm", "r", "\u{3a9}", "\u{2126}"]  // Greek omega, and the ohm sign
    :farads => ["f"]
    :volts => ["v"]
  }

  lower = text.lower_ascii()
  symbol = symbols.first_where(symbol => lower.ends_with(symbol)) else return text
  text[..text.size - symbol.size]
}

// Case matters only between m and M. MF is left out, since on old parts it means microfarads.
table exponent_of(unit: Unit, prefix: Str) -> Int? {
  _                | ""                                  => 0
  _                | "m"                                 => -3
  :ohms or :volts  | "k" or "K"                          => 3
  :ohms            | "R" or "r"                          => 0
  :ohms            | "L"                                 => -3
  :ohms            | "M" or "meg" or "Meg" or "MEG"      => 6
  :ohms            | "G" or "g"                          => 9
  :ohms or :farads | "u" or "U" or "\u{b5}" or "\u{3bc}" => -6
  :farads          | "n" or "N"                          => -9
  :farads          | "p" or "P"                          => -12
  :farads          | "F"                                 => 0
  :volts           | "V" or "v"                          => 0
  _                | _                                   => none
}

// A comma may only separate thousands. In 4,7 or 0,470 it's probably a decimal point.
fn without_commas(whole: Str) -> Text? {
  groups = whole.split(',').list()
  if groups.size == 1 { return whole }
  starts_well = 1 <= groups[0].size <= 3 and not whole.starts_with("0")
  if starts_well and groups[1..].all(group => group.size == 3) { groups.join("") } else { none }
}

// Returns whole.fraction times 10^places, if that's a whole number and in range.
fn scale(whole: Str, fraction: Str, places: Int) -> Value? {
  require places >= 0
  spec written = whole.bytes + fraction.bytes
  claim every value: Value {
    (result == value)
      == (written.size > 0
        and are_digits(written)
        and is_worth(written, fraction.size, places, value))
  }

  var digits = whole + fraction, exponent = places - fraction.size
  if digits.is_empty() { return none }
  while exponent < 0 and digits.ends_with("0") {
    invariant exponent >= places - fraction.size and digits.size + exponent >= 0
    invariant written == digits.bytes + repeated_byte('0', exponent - (places - fraction.size))

    _ = digits.pop()
    exponent += 1
  }

  spec dropped = exponent - (places - fraction.size)
  proof zeros_after(digits, dropped)
  if exponent < 0 {
    prove every value: Value {
      not (are_digits(written) and is_worth(written, fraction.size, places, value))
    } by {
      worth_without_zeros(digits, dropped, fraction.size, places, value)
    }

    return none
  }

  padded = "0{digits}{"0".repeat(exponent)}"
  prove padded.bytes == ['0'] + (digits.bytes + repeated_byte('0', exponent))
  proof zeros_after(digits, exponent)
  proof zero_before(digits.bytes + repeated_byte('0', exponent))
  prove every value: Value {
    is_worth(written, fraction.size, places, value) == (value == value_of_digits(padded, 10))
  } by {
    worth_without_zeros(digits, dropped, fraction.size, places, value)
  }

  Value.of(try padded.parse_digits(10))
}

// Writes a value exactly, as in 4.7k, 470R, 100nF or 6.3V.
pub fn show(value: Value, unit: Unit) -> Text {
  // Each suffix stands for a thousand times the one before, and the first for 10^places steps.
  (suffixes, first_places): (List<Str>, Int) = match unit {
    :ohms => (["mR", "R", "k", "M", "G"], 6)
    :farads => (["pF", "nF", "uF", "mF", "F"], 6)
    :volts => (["V", "kV"], 3)
  }

  var at = 0, places = first_places
  while at + 1 < suffixes.size and value / 10.pow(places) >= 1000 {
    at += 1
    places += 3
  }

  var number = "{value / 10.pow(places)}.{(value % 10.pow(places)).zero_pad(places)}"
  while number.ends_with("0") { _ = number.pop() }
  "{number.trim_suffix(".")}{suffixes[at]}"
}
