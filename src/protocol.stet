// Parses a line into a request. README.md lists the commands.
import ./parts { Kind, Name, Offer }
import ./rejection { Rejection }
import ./units

pub type Request =
  | sign_in(token: Text)
  | offer(Offer)
  | withdraw(supplier: Name, id: Name)
  | list_offers(supplier: Name)

// `supplier` is who the client has signed in as. A supplier's requests can't be built without it.
pub fn parse(line: [u8], supplier: Name?) -> Request {
  text = line.utf8() else fail Rejection.unknown
  match text.words().list()[..] {
    ["SUPPLIER", token] => :sign_in(token)
    ["OFFER", id, kind, value] =>
      :offer(parse_offer(signed_in(supplier), id, parse_kind(kind), value))
    ["WITHDRAW", id] => :withdraw(signed_in(supplier), parse_id(id))
    ["OFFERS"] => :list_offers(signed_in(supplier))
    ["SUPPLIER" | "OFFER" | "WITHDRAW" | "OFFERS", ..] => fail Rejection.bad("arguments")
    else => fail Rejection.unknown
  }
}

fn signed_in(supplier: Name?) -> Name { supplier else fail Rejection.denied }

fn parse_offer(supplier: Name, id: Str, kind: Kind, value: Str) -> Offer {
  Offer {
    supplier,
    id: parse_id(id),
    kind,
    value: units.parse(value, kind.unit) else fail Rejection.bad("value"),
  }
}

fn parse_id(word: Str) -> Name { Name.of(word) else fail Rejection.bad("id") }

fn parse_kind(word: Str) -> Kind { Kind.from_name(word) else fail Rejection.bad("kind") }
