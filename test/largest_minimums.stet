// Runs the built broker on 100,000 offers with the largest minimums, after it has saved them.
import settings
import server/listener { Connection }
import ./helpers/broker { expect_line, start_broker, stop_broker, supply, with_client }

const offer_count = 100_000
const most_pieces = 1_000_000_000_000

// Offer n is exactly n ohms. All have the same price, so the last is the cheapest to buy from.
fn offer_line(n: Int) -> Text {
  terms = "pack=1 stock={most_pieces} price=1000000 min={minimum_of(n)}"
  "OFFER p{n} resistor {n} tol=0% size=0603 volts=50 {terms}"
}

fn minimum_of(n: Int) -> Int { most_pieces + 1 - n }

fn subscribe(edit buyer: Connection, range: Str, terms: Str) {
  buyer.send("NEED n resistor {range} size=0603 volts=50 qty=1 {terms}\n")
  expect_line(edit buyer, "OK")
}

// The next line has to be a match with this name, for just the minimum of offer n.
fn expect_minimum(edit buyer: Connection, name: Str, n: Int) {
  (start, end) = ("MATCH n {name} ", " buy={minimum_of(n)} cost={minimum_of(n)}000000.00")
  line = buyer.read_line(1_024)
  if not (line.starts_with(start) and line.ends_with(end)) {
    panic("expected {start}…{end}, and got {line.utf8_lossy()}")
  }
}

fn check_every_single(edit buyer: Connection) {
  subscribe(edit buyer, "0..1M", "pairs=no")
  for n in 1..=offer_count { expect_minimum(edit buyer, "acme/p{n}", n) }
  expect_line(edit buyer, "READY n")
}

// Of over two billion pairs, the best are two of the same part, since those meet only one minimum.
fn check_shortlist(edit buyer: Connection) {
  subscribe(edit buyer, "100k001..200k", "pairs=yes best=20")
  for n in reverse offer_count - 19..=offer_count { expect_minimum(edit buyer, "acme/p{n}*2", n) }
  expect_line(edit buyer, "READY n")
}

fn main() {
  port = settings.port("PORT") else panic("PORT isn't set")
  first_broker = start_broker(port)
  supply(port, offer_count, offer_line)
  stop_broker(first_broker)

  second_broker = start_broker(port)
  with_client(port, check_every_single)
  with_client(port, check_shortlist)
  stop_broker(second_broker)
}
