// The value of two parts that are wired together.
import ./parts { Kind, Span }
import ./units { Value }

pub type Wiring = series | parallel

// Returns the pair's extremes, rounded outward to whole steps, or none if it can go outside
// `range`.
pub fn extremes_within(range: Span, kind: Kind, wiring: Wiring, a: Span, b: Span) -> Span? {
  require a.low > 0 and b.low > 0

  // Only the two extremes are tested, and nothing is lost by rounding.
  claim (result is not none)
    == (is_within(range, kind, wiring, a.low, b.low)
      and is_within(range, kind, wiring, a.high, b.high))
  claim if result is some(span) {
    range.covers(span)
      and is_within(span, kind, wiring, a.low, b.low)
      and is_within(span, kind, wiring, a.high, b.high)
      and is_tight(span, kind, wiring, a, b)
  }

  (low, high) = if values_add(kind, wiring) {
    (a.low + b.low, a.high + b.high)
  } else {
    (
      Int(i128(a.low) * b.low / (a.low + b.low)),
      Int((i128(a.high) * b.high + a.high + b.high - 1) / (a.high + b.high)),
    )
  }

  if range.low <= low and high <= range.high { Span { low, high } } else { none }
}

// Whether two parts with these extremes are in range, in series or in parallel. It doesn't divide,
// since a search may ask it millions of times.
pub fn fit_either_way(range: Span, lows: (Value, Value), highs: (Value, Value)) -> Bool {
  (low_sum, high_sum) = (lows.0 + lows.1, highs.0 + highs.1)
  (range.low <= low_sum and high_sum <= range.high)
    or (i128(range.low) * low_sum <= i128(lows.0) * lows.1
      and i128(highs.0) * highs.1 <= i128(range.high) * high_sum)
}

// For a part that isn't in range alone, returns where the low extreme of a second such part has to
// be for the two to be in range together.
pub fn partner_lows(range: Span, own: Span) -> Span? {
  (from, through): (i128, i128) = if own.low < range.low and own.high < range.high {
    // It's too low, so the partner has to add to it.
    (range.low - own.low, min(range.high - own.high, range.low))
  } else if own.low > range.low and own.high > range.high {
    // It's too high, so the partner has to bring it down.
    (
      partner_that_lowers(own.low, range.low),
      min(partner_that_lowers(own.high, range.high), units.max_value),
    )
  } else {
    return none
  }

  if from <= through { Span { low: Int(from), high: Int(through) } } else { none }
}

// Solves 1/own + 1/partner = 1/target, rounding down.
fn partner_that_lowers(own: Value, target: Value) -> i128 {
  require own > target

  i128(target) * own / (own - target)
}

// Otherwise it's their reciprocals that add.
table values_add(kind: Kind, wiring: Wiring) -> Bool {
  :resistor  | :series   => true
  :resistor  | :parallel => false
  :capacitor | :series   => false
  :capacitor | :parallel => true
}

// Whether two real parts with the values x and y make a value in the range. This is the textbook's
// x + y or xy / (x + y), without the division so that it's exact.
pub spec fn is_within(range: Span, kind: Kind, wiring: Wiring, x: Int, y: Int) -> Bool {
  if (kind is :resistor) == (wiring is :series) {
    range.low <= x + y <= range.high
  } else {
    range.low * (x + y) <= x * y <= range.high * (x + y)
  }
}

// Each end of the span is less than one step beyond what the two parts can really make.
pub spec fn is_tight(span: Span, kind: Kind, wiring: Wiring, a: Span, b: Span) -> Bool {
  if (kind is :resistor) == (wiring is :series) {
    a.low + b.low < span.low + 1 and span.high - 1 < a.high + b.high
  } else {
    a.low * b.low < (span.low + 1) * (a.low + b.low)
      and (span.high - 1) * (a.high + b.high) < a.high * b.high
  }
}

// A pair that's in range at both extremes is in range wherever each part is between its own.
pub proof fn extremes_are_worst(
  range: Span,
  kind: Kind,
  wiring: Wiring,
  a: Span,
  b: Span,
  x: Value,
  y: Value,
) {
  require 0 < a.low <= x <= a.high, 0 < b.low <= y <= b.high
  require is_within(range, kind, wiring, a.low, b.low)
  require is_within(range, kind, wiring, a.high, b.high)
  claim is_within(range, kind, wiring, x, y)
}

pub proof fn partner_is_in_reach(range: Span, kind: Kind, wiring: Wiring, a: Span, b: Span) {
  require a.low > 0, b.low > 0, not range.covers(a), not range.covers(b)
  require is_within(range, kind, wiring, a.low, b.low)
  require is_within(range, kind, wiring, a.high, b.high)
  claim partner_lows(range, a) is some(lows) and lows.low <= b.low <= lows.high

  if not values_add(kind, wiring) {
    prove partner_that_lowers(a.low, range.low) <= b.low
    prove b.high <= partner_that_lowers(a.high, range.high)
  }
}

pub proof fn fitting_is_being_within(range: Span, kind: Kind, a: Span, b: Span) {
  require a.low > 0, b.low > 0
  claim fit_either_way(range, (a.low, b.low), (a.high, b.high)) == any way: Wiring {
    is_within(range, kind, way, a.low, b.low) and is_within(range, kind, way, a.high, b.high)
  }

  prove a.low * b.low * (a.high + b.high) <= a.high * b.high * (a.low + b.low)
  prove fit_either_way(range, (a.low, b.low), (a.high, b.high))
    == ((is_within(range, kind, :series, a.low, b.low)
        and is_within(range, kind, :series, a.high, b.high))
      or (is_within(range, kind, :parallel, a.low, b.low)
        and is_within(range, kind, :parallel, a.high, b.high)))
}
