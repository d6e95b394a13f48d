// What suppliers offer.
import ./prices { Prices }
import ./units { Unit, Value }

pub table Kind | unit: Unit {
  resistor     | :ohms
  capacitor    | :farads
}

// A name has none of the characters that separate names in a reply.
pub type Name = Text where is_name(it)

fn is_name(text: Str) -> Bool {
  1 <= text.size <= 64 and text.bytes.all(c => c.is_letter() or c is '0'..='9' | '-' | '_' | '.')
}

// A chip's size, by its two common codes. Both systems have a 0402 and a 0603, so the M is needed.
pub table Footprint | inch: Str | metric: Str {
  chip_01005        | "01005"   | "0402M"
  chip_0201         | "0201"    | "0603M"
  chip_0402         | "0402"    | "1005M"
  chip_0603         | "0603"    | "1608M"
  chip_0805         | "0805"    | "2012M"
  chip_1206         | "1206"    | "3216M"
  chip_1210         | "1210"    | "3225M"
  chip_1812         | "1812"    | "4532M"
  chip_2010         | "2010"    | "5025M"
  chip_2220         | "2220"    | "5750M"
  chip_2512         | "2512"    | "6332M"
}

// A size's two codes give the same length and width, to within 0.2 mm.
pub proof fn size_codes_agree() { claim codes_agree }

const codes_agree: Bool = Footprint.all.all(size => {
  // These are micrometers. An inch code is in hundredths, but the width of 01005 is in thousandths.
  length = 254 * number_in(size.inch[..2])
  width = 2540 * number_in(size.inch[2..]) / 10.pow(size.inch.size - 3)
  (length - 100 * number_in(size.metric[..2])).abs() <= 200
    and (width - 100 * number_in(size.metric[2..4])).abs() <= 200
})

fn number_in(code: Str) -> Int { code.parse_digits(10) else panic("a size's code is digits") }

pub const max_pieces = 1_000_000_000_000

pub type Pieces = Int where 1 <= it <= max_pieces
pub type Stock = Int where 0 <= it <= max_pieces

// A range of values, including both ends.
pub data Span { low: Value, high: Value } where low <= high

pub fn Span.covers(self, other: Span) -> Bool { @low <= other.low and other.high <= @high }

pub fn Span.show(self, unit: Unit) -> Text { "{units.show(@low, unit)}..{units.show(@high, unit)}" }

// Nothing here records how the supplier wrote it, so that can't affect who hears of it.
pub data Offer {
  supplier: Name,
  id: Name,  // Each supplier chooses its own, so two may use the same one.
  kind: Kind,
  nominal: Value,
  extremes: Span,  // the values that a part within tolerance can have
  size: Footprint,
  volts: Value,
  pack: Pieces,
  stock: Stock,  // in pieces, and not packs
  prices: Prices? = none,
  minimum: Pieces = 1,  // The supplier won't sell fewer pieces than this.
} where extremes.low > 0
