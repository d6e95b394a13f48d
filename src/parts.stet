// What suppliers offer.
import ./units { Unit, Value }

pub table Kind | unit: Unit {
  resistor     | :ohms
  capacitor    | :farads
}

// A name has none of the characters that separate names in a reply.
pub type Name = Text where is_name(it)

fn is_name(text: Str) -> Bool {
  1 <= text.size <= 64 and text.bytes.all(c => c.is_letter() or c is '0'..='9' | '-' | '_' | '.')
}

// A supplier chooses its own ids, so two suppliers may use the same one.
pub data Offer { supplier: Name, id: Name, kind: Kind, value: Value }
