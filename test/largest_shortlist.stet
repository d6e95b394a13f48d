// Runs the built broker's shortlists on 100,000 priced offers, while a supplier keeps changing
// them.
import net
import settings
import tasks
import server/listener { Connection }
import ./helpers/broker { expect_line, start_broker, stop_broker, supply, with_client }

const offer_count = 100_000
const dear_count = offer_count - 10

// Offer n is exactly n ohms. The newest are the cheapest, so each that's found beats all before it.
// Each has every break that it may, and none that would pay for ten pieces.
fn offer_line(n: Int, stock: Int) -> Text {
  breaks = List.filled_by(10, i => ",{1_000 * (i + 1)}:999999.999999").join("")
  terms = "pack=10 stock={stock} price={offer_count + 1 - n}{breaks}"
  "OFFER p{n} resistor {n} tol=0% size=0603 volts=50 {terms}"
}

// It has over two billion pairs, and no singles.
const wide_need = "NEED n resistor 100k001..200k size=0603 volts=50 qty=10 pairs=yes best=5"

fn match_of(name: Str) -> Text { "MATCH n {name} series " }

// Sends one PING after another until it has heard these lines, and nothing else. Returns how many
// of them were answered before the first line.
fn ping_until_heard(edit buyer: Connection, lines: [Text]) -> Int {
  var heard = 0, answered = 0
  deadline = Clock.monotonic() + 60s
  while heard < lines.size {
    if Clock.monotonic() > deadline { panic("there's still no {lines[heard]}") }
    buyer.send("PING\n")
    loop {
      line = buyer.read_line(1_024)
      if line == "OK" { break }
      expected = lines.get(heard) else "OK"
      if not line.starts_with(expected) {
        panic("expected {expected}, and got {line.utf8_lossy()}")
      }

      heard += 1
    }

    if heard == 0 { answered += 1 }
  }

  answered
}

fn check_shortlist(port: net.Port, edit buyer: Connection) {
  buyer.send("{wide_need}\n")
  expect_line(edit buyer, "OK")

  // Another need on the connection doesn't wait for the search.
  buyer.send("NEED quick resistor 100k..100k size=0603 volts=50 qty=10 best=1\nCANCEL quick\n")
  for reply in ["OK", "MATCH quick acme/p100000 single", "READY quick", "OK"] {
    expect_line(edit buyer, reply)
  }

  best = [
    "acme/p100000*2",
    "acme/p99999+acme/p100000",
    "acme/p99999*2",
    "acme/p99998+acme/p100000",
    "acme/p99998+acme/p99999",
  ]

  answered = ping_until_heard(edit buyer, best.map(name => match_of(name)) + ["READY n"])
  if answered < 10 {
    panic("only {answered} PINGs were answered during the search")
  }

  // The GONEs don't wait for the search that replaces them.
  supply(port, 1, _ => "WITHDRAW p99998")
  buyer.send("PING\n")
  for reply in ["GONE n {best[3]}", "GONE n {best[4]}", "OK"] { expect_line(edit buyer, reply) }

  next = ["acme/p99997+acme/p100000", "acme/p99997+acme/p99999"]
  _ = ping_until_heard(edit buyer, next.map(name => match_of(name)) + ["READY n"])
}

// Changes the stock of the dear offers, oldest first, until it's canceled.
fn keep_changing(port: net.Port) {
  var stock = 100
  while not tasks.is_canceled() {
    stock += 1
    supply(port, dear_count, n => offer_line(n, stock)) catch e {
      if not tasks.is_canceled() { panic("a change failed: {e}") }
    }
  }
}

fn main() {
  port = settings.port("PORT") else panic("PORT isn't set")
  server = start_broker(port)
  supply(port, dear_count, n => offer_line(n, 100))

  // These go one at a time, since their order settles the ties.
  for n in dear_count + 1..=offer_count { supply(port, 1, _ => offer_line(n, 100)) }
  tasks.cancel_when(
    () => with_client(port, buyer => check_shortlist(port, edit buyer)),
    () => keep_changing(port),
  )

  stop_broker(server)
}
