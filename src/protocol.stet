// Parses a line into a request. README.md lists the commands.
import ./matching { Need, Sizes }
import ./parts { Footprint, Kind, Name, Offer, Pieces, Span, Stock }
import ./prices { Break, Price, Prices }
import ./ranking { ListSize }
import ./rejection { Rejection }
import ./tolerance
import ./units { Value }

pub type Request =
  | sign_in(token: Text)
  | offer(Offer)
  | withdraw(supplier: Name, id: Name)
  | list_offers(supplier: Name)
  | need(id: Name, Need, best: ListSize?)  // With `best`, the buyer wants only that many at a time.
  | cancel(id: Name)
  | ping

// Such a line isn't a request, and gets no reply. The library's `is_blank` allows other characters.
pub fn is_blank(line: [u8]) -> Bool { line.all(byte => byte is ' ' | '\t') }

// `supplier` is who the client has signed in as. A supplier's requests can't be built without it.
pub fn parse(line: [u8], supplier: Name?) -> Request {
  text = line.utf8() else fail Rejection.unknown
  words = text.words().list()
  match words[..] {
    ["SUPPLIER", token] => :sign_in(token)
    ["OFFER", id, kind, value, ..] =>
      :offer(parse_offer(signed_in(supplier), id, parse_kind(kind), value, words[4..]))
    ["WITHDRAW", id] => :withdraw(signed_in(supplier), parse_id(id))
    ["OFFERS"] => :list_offers(signed_in(supplier))
    ["NEED", id, kind, range, ..] => parse_need(parse_id(id), parse_kind(kind), range, words[4..])
    ["CANCEL", id] => :cancel(parse_id(id))
    ["PING"] => :ping
    ["SUPPLIER" | "OFFER" | "WITHDRAW" | "OFFERS" | "NEED" | "CANCEL" | "PING", ..] =>
      fail Rejection.bad("arguments")
    else => fail Rejection.unknown
  }
}

fn signed_in(supplier: Name?) -> Name { supplier else fail Rejection.denied }

fn parse_offer(supplier: Name, id: Str, kind: Kind, value: Str, rest: [Str]) -> Offer {
  claim if succeeds {
    result.kind == kind and units.means(value, unit_of(kind), result.nominal)
  }

  claim if units.is_doubtful(value, unit_of(kind)) { fails }

  fields = Fields(rest, ["tol", "size", "volts", "pack", "stock", "price", "min"])
  nominal = units.parse(value, kind.unit) else fail Rejection.bad("value")
  if nominal == 0 { fail Rejection.bad("value") }

  Offer {
    supplier,
    id: parse_id(id),
    kind,
    nominal,
    extremes: fields.read("tol", text => tolerance.extremes(kind, nominal, text)),
    size: fields.read("size", parse_size),
    volts: fields.read("volts", parse_volts),
    pack: fields.read("pack", parse_pieces),
    stock: fields.read("stock", text => Stock.of(try text.parse_digits(10))),
    prices: fields.read_optional("price", parse_prices),
    minimum: fields.read_optional("min", parse_pieces) else 1,
  }
}

fn parse_need(id: Name, kind: Kind, range: Str, rest: [Str]) -> Request {
  fields = Fields(rest, ["size", "volts", "qty", "pairs", "best"])
  need = Need {
    kind,
    range: parse_range(kind, range) else fail Rejection.bad("range"),
    sizes: fields.read("size", parse_sizes),
    volts: fields.read("volts", parse_volts),
    quantity: fields.read("qty", parse_pieces),
    has_room_for_pairs: fields.read_optional("pairs", parse_yes_or_no) else false,
  }

  :need(id, need, fields.read_optional("best", text => ListSize.of(try text.parse_digits(10))))
}

// A command's label=value words, which may come in any order.
type Fields { values: Map<Text, Text> }

fn Fields.new(words: [Str], labels: [Str]) -> Fields {
  var values = Map<Text, Text>()
  for word in words {
    (label, value) = word.cut('=')
    if not labels.has(label) or values.has(label) { fail Rejection.bad("arguments") }
    values[label] = value else fail Rejection.bad(label)
  }

  Fields { values }
}

fn Fields.read<T: Owned>(self, label: Str, parse_value: fn(Str) -> T?) -> T {
  text = @values.get(label) else fail Rejection.bad(label)
  parse_value(text) else fail Rejection.bad(label)
}

fn Fields.read_optional<T: Owned>(self, label: Str, parse_value: fn(Str) -> T?) -> T? {
  if @values.has(label) { @read(label, parse_value) } else { none }
}

fn parse_id(word: Str) -> Name { Name.of(word) else fail Rejection.bad("id") }

fn parse_kind(word: Str) -> Kind { Kind.from_name(word) else fail Rejection.bad("kind") }

fn parse_range(kind: Kind, text: Str) -> Span? {
  claim if result is some(span) {
    text.cut_text("..") is (from, some(to))
      and units.means(from, unit_of(kind), span.low)
      and units.means(to, unit_of(kind), span.high)
  }

  // Neither end is in a doubtful form, except that the low end may be a bare zero.
  claim if result is some(span) and text.cut_text("..") is (from, some(to)) {
    (not units.is_doubtful(from, unit_of(kind)) or (units.has_no_letters(from) and span.low == 0))
      and not units.is_doubtful(to, unit_of(kind))
  }

  // A buyer may write the prefix once, for both ends. The range is then the same on that reading.
  claim if result is some(span) and text.cut_text("..") is (from, some(to)) {
    if units.has_no_letters(from) {
      units.means_with_prefix_of(from, to, unit_of(kind), span.low)
    }
  }

  // 100...470k might end at 470k or at .470k.
  if text.contains("...") { return none }

  (from, to) = text.cut_text("..")
  (low, high) = try units.parse_ends(from, try to, kind.unit)
  if low <= high { Span { low, high } } else { none }
}

fn parse_sizes(text: Str) -> Sizes? {
  var sizes = List<Footprint>()
  for size in text.split(',') { sizes.push_unique(try parse_size(size)) }
  sizes
}

fn parse_size(text: Str) -> Footprint? {
  // Each of a size's codes names that size, and no other.
  claim every size: Footprint {
    (result == size) == (text == size.inch or text.upper_ascii() == size.metric)
  }

  Footprint.all.first_where(size => text == size.inch or text.upper_ascii() == size.metric)
}

fn parse_volts(text: Str) -> Value? {
  claim if result is some(volts) { units.means(text, :volts, volts) }

  units.parse(text, :volts)
}

fn parse_pieces(text: Str) -> Pieces? { Pieces.of(try text.parse_digits(10)) }

// Reads a price and its quantity breaks, such as 0.01,1000:0.004,5000:0.002.
fn parse_prices(text: Str) -> Prices? {
  items = text.split(',').list()
  var breaks = List<Break>()
  for item in items[1..] { breaks.push(try parse_break(item)) }
  if breaks.size > prices.max_breaks or not prices.are_rising(breaks) { return none }
  Prices { first: try parse_price(items[0]), breaks }
}

fn parse_break(text: Str) -> Break? {
  (count, price) = text.cut(':')
  pieces = try parse_pieces(count)
  if pieces < 2 { none } else { Break { pieces, price: try parse_price(try price) } }
}

fn parse_price(text: Str) -> Price? {
  claim if result is some(price) { units.is_decimal_for(text, 6, price) }

  (whole, fraction) = text.cut('.')
  if whole.is_empty() { return none }
  if fraction is some(digits) and digits.size is not 1..=prices.places { return none }
  Price.of(try units.parse_decimal(text, prices.places))
}

table parse_yes_or_no(text: Str) -> Bool? {
  "yes" => true
  "no"  => false
  else  => none
}

spec fn unit_of(kind: Kind) -> units.Unit {
  match kind {
    :resistor => :ohms
    :capacitor => :farads
  }
}
