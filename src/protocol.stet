// Parses a line into a request. README.md lists the commands.
import ./parts { Kind, Name, Offer }
import ./rejection { Rejection }
import ./units

pub type Request = offer(Offer)

pub fn parse(line: [u8]) -> Request {
  text = line.utf8() else fail Rejection.unknown
  match text.words().list()[..] {
    ["OFFER", id, kind, value] => :offer(parse_offer(id, parse_kind(kind), value))
    ["OFFER", ..] => fail Rejection.bad("arguments")
    else => fail Rejection.unknown
  }
}

fn parse_offer(id: Str, kind: Kind, value: Str) -> Offer {
  Offer {
    id: parse_id(id),
    kind,
    value: units.parse(value, kind.unit) else fail Rejection.bad("value"),
  }
}

fn parse_id(word: Str) -> Name { Name.of(word) else fail Rejection.bad("id") }

fn parse_kind(word: Str) -> Kind { Kind.from_name(word) else fail Rejection.bad("kind") }
