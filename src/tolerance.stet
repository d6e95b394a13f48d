// Turns a nominal value and its tolerance into the extremes that a real part can have.
import ./parts { Kind, Span }
import ./units { Value }

const million = 1_000_000
const ten_picofarads = 10_000_000

// How far a part can be from its nominal value, in one direction.
type Deviation = per_million(Value) | fixed(Value)

// Reads a tolerance such as 5%, ±5%, J, 0.25pF or +80%/-20%. Returns none if it's malformed or
// could mean two things, or if an extreme is zero or out of range.
pub fn extremes(kind: Kind, nominal: Value, text: Str) -> Span? {
  // For a small capacitor, these stand for picofarads in some makers' lists and percent in others'.
  is_small_capacitor = kind is :capacitor and nominal <= ten_picofarads
  if is_small_capacitor and text.upper_ascii() is "B" | "C" | "D" | "F" | "G" { return none }

  (below, above) = try parse(kind, meaning_of_letter(text.upper_ascii()) else text)
  widen(nominal, below, above)
}

// 5%, ±5% and 0.25pF are read as that much on each side. `widen` says which are then accepted.
pub proof fn even_tolerance_is_read(
  kind: Kind,
  nominal: Value,
  text: Str,
  sign: Str,
  amount: Str,
  deviation: Deviation,
) {
  require sign is "" | "±" | "+/-" | "+-", text.bytes == sign.bytes + amount.bytes
  require spells(amount, kind, deviation)
  claim extremes(kind, nominal, text) == widen(nominal, deviation, deviation)

  parts_one(amount, '/')
  prove parse(kind, text) == (deviation, deviation)
}

// +80%/-20% and -20%/+80% are both read as 20% below and 80% above.
pub proof fn uneven_tolerance_is_read(
  kind: Kind,
  nominal: Value,
  text: Str,
  minus: Str,
  plus: Str,
  below: Deviation,
  above: Deviation,
) {
  spec down = ['-'] + minus.bytes
  spec up = ['+'] + plus.bytes

  require text.bytes == up + ['/'] + down or text.bytes == down + ['/'] + up
  require spells(minus, kind, below), spells(plus, kind, above)

  claim extremes(kind, nominal, text) == widen(nominal, below, above)

  deviation_is_read(kind, minus, below)
  deviation_is_read(kind, plus, above)
  parts_join(up, '/', down)
  parts_join(down, '/', up)
  prove meaning_of_letter(text.upper_ascii()) is none
  prove parse(kind, text) == (below, above)
}

table meaning_of_letter(letter: Str) -> Str? {
  "B"  => "0.1%"
  "C"  => "0.25%"
  "D"  => "0.5%"
  "F"  => "1%"
  "G"  => "2%"
  "J"  => "5%"
  "K"  => "10%"
  "M"  => "20%"
  "Z"  => "+80%/-20%"
  else => none
}

// Returns the deviation below the nominal value, and then the one above.
fn parse(kind: Kind, text: Str) -> (Deviation, Deviation)? {
  unsigned = text.strip_prefix("±") else text.strip_prefix("+/-") else text.strip_prefix("+-")
  (below, above) = match (unsigned else text).split('/').list() {
    [both] => (both, both)
    [first, second] if unsigned is none => {
      (minus, plus) = if first.starts_with("-") { (first, second) } else { (second, first) }
      (try minus.strip_prefix("-"), try plus.strip_prefix("+"))
    }
    else => return none
  }

  (try parse_deviation(kind, below), try parse_deviation(kind, above))
}

fn parse_deviation(kind: Kind, text: Str) -> Deviation? {
  claim if result is some(:fixed(_)) { not units.is_doubtful(text, kind.unit) }

  if text.strip_suffix("%") is some(number) {
    return :per_million(try units.parse_decimal(number, 4))
  }

  // A bare 5 might be percent or ohms.
  if units.is_bare(text) { return none }
  :fixed(try units.parse(text, kind.unit))
}

fn widen(nominal: Value, below: Deviation, above: Deviation) -> Span? {
  // The extremes take in the whole tolerance, and less than one step more.
  claim if result is some(span) {
    is_rounded_up(nominal - span.low, nominal, below)
      and is_rounded_up(span.high - nominal, nominal, above)
  }

  // It's refused only if a part could be under one step, or over the largest value.
  claim (result is not none)
    == (is_at_most(below, nominal, nominal - 1)
      and is_at_most(above, nominal, 4_000_000_000_000_000_000 - nominal))

  low = try Value.of(nominal - steps(nominal, below))
  high = try Value.of(nominal + steps(nominal, above))
  if low == 0 { none } else { Span { low, high } }
}

fn steps(nominal: Value, deviation: Deviation) -> i128 {
  match deviation {
    :per_million(share) => (i128(nominal) * share + million - 1) / million
    :fixed(amount) => amount
  }
}

// ## The terms that the claims use

// The text is a percentage, or a value with a letter in it, and has no sign.
spec fn spells(text: Str, kind: Kind, deviation: Deviation) -> Bool {
  text.size >= 2 and text[0] is '0'..='9' | '.' and not text.has('/') and match deviation {
    :per_million(share) =>
      text.ends_with("%") and units.is_decimal_for(text.bytes[..text.size - 1], 4, share)
    :fixed(amount) => not text.ends_with("%")
      and (any c in text.bytes { c is not '0'..='9' | '.' | ',' })
      and units.parse(text, kind.unit) == amount
  }
}

proof fn deviation_is_read(kind: Kind, text: Str, deviation: Deviation) {
  require spells(text, kind, deviation)
  claim parse_deviation(kind, text) == deviation
}

spec fn is_rounded_up(distance: Int, nominal: Int, deviation: Deviation) -> Bool {
  match deviation {
    :per_million(share) => (distance - 1) * 1_000_000 < nominal * share <= distance * 1_000_000
    :fixed(amount) => distance == amount
  }
}

spec fn is_at_most(deviation: Deviation, nominal: Int, distance: Int) -> Bool {
  match deviation {
    :per_million(share) => nominal * share <= distance * 1_000_000
    :fixed(amount) => amount <= distance
  }
}
