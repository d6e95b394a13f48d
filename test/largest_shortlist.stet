// Runs the built broker's shortlists on 100,000 priced offers, while a supplier keeps changing
// them.
import tasks
import ./helpers/broker { with_broker }
import ./helpers/client { Client }
import ./helpers/sender { Sender, send_one }
import ./helpers/whole_ohms { offer_of_ohms, ratings }

const offer_count = 100_000
const dear_count = offer_count - 10

// The newest are the cheapest, so each that's found beats all before it.
// Each has every break that it may, and none that would pay for ten pieces.
fn offer_line(n: Int, stock: Int) -> Text {
  breaks = List.filled_by(10, i => ",{1_000 * (i + 1)}:999999.999999").join("")
  offer_of_ohms(n, "pack=10 stock={stock} price={offer_count + 1 - n}{breaks}")
}

// It has over two billion pairs, and no singles.
const wide_need = "NEED n resistor 100k001..200k {ratings} qty=10 pairs=yes best=5"

fn match_of(name: Str) -> Text { "MATCH n {name} series " }

// Sends one PING after another until it has heard these lines, and nothing else. Returns how many
// of them were answered before the first line.
fn ping_until_heard(edit buyer: Client, lines: [Text]) -> Int {
  var heard = 0, answered = 0
  deadline = Clock.monotonic() + 60s
  while heard < lines.size {
    if Clock.monotonic() > deadline { panic("there's still no {lines[heard]}") }
    buyer.send("PING")
    loop {
      line = buyer.read_line()
      if line == "OK" { break }
      expected = lines.get(heard) else "OK"
      if not line.starts_with(expected) { panic("expected {expected}, and got {line}") }

      heard += 1
    }

    if heard == 0 { answered += 1 }
  }

  answered
}

fn check_shortlist() {
  var buyer = Client()
  buyer.ask(wide_need, ["OK"])

  // Another need on the connection doesn't wait for the search.
  buyer.ask("NEED quick resistor 100k..100k {ratings} qty=10 best=1\nCANCEL quick", [
    "OK",
    "MATCH quick acme/p100000 single",
    "READY quick",
    "OK",
  ])

  best = [
    "acme/p100000*2",
    "acme/p99999+acme/p100000",
    "acme/p99999*2",
    "acme/p99998+acme/p100000",
    "acme/p99998+acme/p99999",
  ]

  answered = ping_until_heard(edit buyer, best.map(name => match_of(name)) + ["READY n"])
  if answered < 10 {
    panic("only {answered} PINGs were answered during the search")
  }

  // The GONEs don't wait for the search that replaces them.
  send_one(:acme, "WITHDRAW p99998")
  buyer.ask("PING", ["GONE n {best[3]}", "GONE n {best[4]}", "OK"])

  next = ["acme/p99997+acme/p100000", "acme/p99997+acme/p99999"]
  _ = ping_until_heard(edit buyer, next.map(name => match_of(name)) + ["READY n"])
}

fn main() {
  with_broker(run: () => {
    acme = Sender.in_bulk(:acme)
    acme.send(dear_count, i => offer_line(i + 1, 100))

    // These go one at a time, since their order settles the ties.
    for n in dear_count + 1..=offer_count { send_one(:acme, offer_line(n, 100)) }

    // Meanwhile, the stock of the dear offers keeps changing, oldest first.
    tasks.cancel_when(
      check_shortlist,
      () => acme.keep_refreshing(dear_count, 101, (i, stock) => offer_line(i + 1, stock)),
    )
  })
}
