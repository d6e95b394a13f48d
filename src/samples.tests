// Offers and needs for tests to start from.
import ./matching { Need }
import ./parts { Footprint, Kind, Name, Offer, Span }
import ./prices { Price, Prices }
import ./tolerance
import ./units { Value }

fn value_of(kind: Kind, text: Str) -> Value {
  units.parse(text, kind.unit) else panic("the test's value is malformed")
}

pub fn offer(id: Name, value: Str, tol: Str = "1%", kind: Kind = :resistor) -> Offer {
  nominal = value_of(kind, value)
  Offer {
    supplier: "acme",
    id,
    kind,
    nominal,
    extremes: tolerance.extremes(kind, nominal, tol) else panic("the test's tolerance is bad"),
    size: :chip_0603,
    volts: 50_000,
    pack: 100,
    stock: 1_000,
  }
}

pub fn priced(id: Name, value: Str, price: Price) -> Offer {
  Offer { ..offer(id, value), prices: Prices { first: price } }
}

pub fn need(low: Str, high: Str, kind: Kind = :resistor) -> Need {
  Need {
    kind,
    range: Span { low: value_of(kind, low), high: value_of(kind, high) },
    sizes: [Footprint.chip_0402, Footprint.chip_0603],
    volts: 50_000,
    quantity: 250,
    has_room_for_pairs: true,
  }
}
