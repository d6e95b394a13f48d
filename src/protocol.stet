// Parses a line into a request. README.md lists the commands.
import ./parts { Footprint, Kind, Name, Offer, Pieces, Stock }
import ./rejection { Rejection }
import ./tolerance
import ./units { Value }

pub type Request =
  | sign_in(token: Text)
  | offer(Offer)
  | withdraw(supplier: Name, id: Name)
  | list_offers(supplier: Name)

// `supplier` is who the client has signed in as. A supplier's requests can't be built without it.
pub fn parse(line: [u8], supplier: Name?) -> Request {
  text = line.utf8() else fail Rejection.unknown
  words = text.words().list()
  match words[..] {
    ["SUPPLIER", token] => :sign_in(token)
    ["OFFER", id, kind, value, ..] =>
      :offer(parse_offer(signed_in(supplier), id, parse_kind(kind), value, words[4..]))
    ["WITHDRAW", id] => :withdraw(signed_in(supplier), parse_id(id))
    ["OFFERS"] => :list_offers(signed_in(supplier))
    ["SUPPLIER" | "OFFER" | "WITHDRAW" | "OFFERS", ..] => fail Rejection.bad("arguments")
    else => fail Rejection.unknown
  }
}

fn signed_in(supplier: Name?) -> Name { supplier else fail Rejection.denied }

fn parse_offer(supplier: Name, id: Str, kind: Kind, value: Str, rest: [Str]) -> Offer {
  fields = Fields(rest, ["tol", "size", "volts", "pack", "stock"])
  nominal = units.parse(value, kind.unit) else fail Rejection.bad("value")
  if nominal == 0 { fail Rejection.bad("value") }

  Offer {
    supplier,
    id: parse_id(id),
    kind,
    nominal,
    extremes: fields.read("tol", text => tolerance.extremes(kind, nominal, text)),
    size: fields.read("size", parse_size),
    volts: fields.read("volts", parse_volts),
    pack: fields.read("pack", parse_pieces),
    stock: fields.read("stock", text => Stock.of(try text.parse_digits(10))),
  }
}

// A command's label=value words, which may come in any order.
type Fields { values: Map<Text, Text> }

fn Fields.new(words: [Str], labels: [Str]) -> Fields {
  var values = Map<Text, Text>()
  for word in words {
    (label, value) = word.cut('=')
    if not labels.has(label) or values.has(label) { fail Rejection.bad("arguments") }
    values[label] = value else fail Rejection.bad(label)
  }

  Fields { values }
}

fn Fields.read<T: Owned>(self, label: Str, parse_value: fn(Str) -> T?) -> T {
  text = @values.get(label) else fail Rejection.bad(label)
  parse_value(text) else fail Rejection.bad(label)
}

fn parse_id(word: Str) -> Name { Name.of(word) else fail Rejection.bad("id") }

fn parse_kind(word: Str) -> Kind { Kind.from_name(word) else fail Rejection.bad("kind") }

fn parse_size(text: Str) -> Footprint? {
  Footprint.all.first_where(size => text == size.inch or text.upper_ascii() == size.metric)
}

fn parse_volts(text: Str) -> Value? { units.parse(text, :volts) }

fn parse_pieces(text: Str) -> Pieces? { Pieces.of(try text.parse_digits(10)) }
