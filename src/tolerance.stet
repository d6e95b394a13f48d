// Turns a nominal value and its tolerance into the extremes that a real part can have.
import ./parts { Kind, Span }
import ./units { Value }

const million = 1_000_000
const ten_picofarads = 10_000_000

// How far a part can be from its nominal value, in one direction.
type Deviation = per_million(Value) | fixed(Value)

// Reads a tolerance such as 5%, ±5%, J, 0.25pF or +80%/-20%. Returns none if it's malformed or
// could mean two things, or if an extreme is zero or out of range.
pub fn extremes(kind: Kind, nominal: Value, text: Str) -> Span? {
  // For a small capacitor, these stand for picofarads in some makers' lists and percent in others'.
  is_small_capacitor = kind is :capacitor and nominal <= ten_picofarads
  if is_small_capacitor and text.upper_ascii() is "B" | "C" | "D" | "F" | "G" { return none }

  (below, above) = try parse(kind, meaning_of_letter(text.upper_ascii()) else text)
  widen(nominal, below, above)
}

table meaning_of_letter(letter: Str) -> Str? {
  "B"  => "0.1%"
  "C"  => "0.25%"
  "D"  => "0.5%"
  "F"  => "1%"
  "G"  => "2%"
  "J"  => "5%"
  "K"  => "10%"
  "M"  => "20%"
  "Z"  => "+80%/-20%"
  else => none
}

// Returns the deviation below the nominal value, and then the one above.
fn parse(kind: Kind, text: Str) -> (Deviation, Deviation)? {
  unsigned = text.strip_prefix("±") else text.strip_prefix("+/-") else text.strip_prefix("+-")
  (below, above) = match (unsigned else text).split('/').list() {
    [both] => (both, both)
    [first, second] if unsigned is none => {
      (minus, plus) = if first.starts_with("-") { (first, second) } else { (second, first) }
      (try minus.strip_prefix("-"), try plus.strip_prefix("+"))
    }
    else => return none
  }

  (try parse_deviation(kind, below), try parse_deviation(kind, above))
}

fn parse_deviation(kind: Kind, text: Str) -> Deviation? {
  if text.strip_suffix("%") is some(number) {
    return :per_million(try units.parse_decimal(number, 4))
  }

  // A bare 5 might be percent or ohms.
  if text.bytes.all(c => c is '0'..='9' | '.' | ',') { return none }
  :fixed(try units.parse(text, kind.unit))
}

fn widen(nominal: Value, below: Deviation, above: Deviation) -> Span? {
  // The extremes take in the whole tolerance, and less than one step more.
  claim if result is some(span) {
    is_rounded_up(nominal - span.low, nominal, below)
      and is_rounded_up(span.high - nominal, nominal, above)
  }

  // It's refused only if a part could be under one step, or over the largest value.
  claim (result is not none)
    == (is_at_most(below, nominal, nominal - 1)
      and is_at_most(above, nominal, 4_000_000_000_000_000_000 - nominal))

  low = try Value.of(nominal - steps(nominal, below))
  high = try Value.of(nominal + steps(nominal, above))
  if low == 0 { none } else { Span { low, high } }
}

fn steps(nominal: Value, deviation: Deviation) -> i128 {
  match deviation {
    :per_million(share) => (i128(nominal) * share + million - 1) / million
    :fixed(amount) => amount
  }
}

spec fn is_rounded_up(distance: Int, nominal: Int, deviation: Deviation) -> Bool {
  match deviation {
    :per_million(share) => (distance - 1) * 1_000_000 < nominal * share <= distance * 1_000_000
    :fixed(amount) => distance == amount
  }
}

spec fn is_at_most(deviation: Deviation, nominal: Int, distance: Int) -> Bool {
  match deviation {
    :per_million(share) => nominal * share <= distance * 1_000_000
    :fixed(amount) => amount <= distance
  }
}
