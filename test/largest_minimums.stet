// Runs the built broker on 100,000 offers with the largest minimums, after it has saved them.
import ./helpers/broker { with_broker }
import ./helpers/client { Client }
import ./helpers/sender { Sender }
import ./helpers/whole_ohms { offer_of_ohms, ratings }

const offer_count = 100_000
const most_pieces = 1_000_000_000_000

// All have the same price, so the last is the cheapest to buy from.
fn offer_line(n: Int) -> Text {
  offer_of_ohms(n, "pack=1 stock={most_pieces} price=1000000 min={minimum_of(n)}")
}

fn minimum_of(n: Int) -> Int { most_pieces + 1 - n }

fn subscribe(range: Str, terms: Str) -> Client {
  var buyer = Client()
  buyer.ask("NEED n resistor {range} {ratings} qty=1 {terms}", ["OK"])
  buyer
}

// The next line has to be a match with this name, for just the minimum of offer n.
fn expect_minimum(edit buyer: Client, name: Str, n: Int) {
  (start, end) = ("MATCH n {name} ", " buy={minimum_of(n)} cost={minimum_of(n)}000000.00")
  line = buyer.read_line()
  if not (line.starts_with(start) and line.ends_with(end)) {
    panic("expected {start}…{end}, and got {line}")
  }
}

fn check_every_single() {
  var buyer = subscribe("0..1M", "pairs=no")
  for n in 1..=offer_count { expect_minimum(edit buyer, "acme/p{n}", n) }
  buyer.expect_lines(["READY n"])
}

// Of over two billion pairs, the best are two of the same part, since those meet only one minimum.
fn check_shortlist() {
  var buyer = subscribe("100k001..200k", "pairs=yes best=20")
  for n in reverse offer_count - 19..=offer_count { expect_minimum(edit buyer, "acme/p{n}*2", n) }
  buyer.expect_lines(["READY n"])
}

fn main() {
  with_broker(run: () => Sender.in_bulk(:acme).send(offer_count, i => offer_line(i + 1)))
  with_broker(run: () => {
    check_every_single()
    check_shortlist()
  })
}
