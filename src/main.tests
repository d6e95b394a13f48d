// Helpers for the tests in scenes/, which has a file for each subject. They run the real main on a
// simulated network, disk and clock.
import server/scenarios { write_bytes }

const settings: List<Str> = [
  "--listen",
  "127.0.0.1:8090",
  "SUPPLIERS=acme:acme-0123456789abcdef,bolt:bolt-0123456789abcdef",
]

// Each supplier starts signed in, on a connection that has its name.
pub fn with_server(scenario: fn()) {
  scenarios.run(main, settings: settings, () => {
    sign_in("acme", "acme")
    sign_in("bolt", "bolt")
    scenario()
  })
}

// Nobody starts signed in. Unlike main, this shares the test's Pace.
pub fn with_limits(limits: listener.Options, scenario: fn()) {
  scenarios.run(() => {
    run_broker(limits) catch _ { return 1 }
    0
  }, settings: settings, scenario)
}

pub fn sign_in(connection: Str, supplier: Str) {
  expect send(connection, "SUPPLIER {supplier}-0123456789abcdef") == "OK {supplier}"
}

// Sends a line on the named connection, which stays open, and returns the lines that come back.
pub fn send(connection: Str, line: Str) -> Text {
  write_bytes(connection, "{line}\n", 10s).bytes().utf8_lossy().trim_end()
}

// Returns what has been pushed to the named connection.
pub fn receive(connection: Str) -> Text {
  write_bytes(connection, "", 1s).bytes().utf8_lossy().trim_end()
}

// The usual label=value words, with those in `terms` added or put in their place.
fn with_terms(usual: Str, terms: Str) -> Text {
  labels = terms.words().map(word => word.cut('=').0)
  (usual.words().filter(word => not labels.has(word.cut('=').0)) + terms.words().list()).join(" ")
}

pub fn offer_line(id: Str, value: Str, terms: Str = "", kind: Str = "resistor") -> Text {
  usual = "tol=1% size=0603 volts=75 pack=5000 stock=20000"
  "OFFER {id} {kind} {value} {with_terms(usual, terms)}"
}

pub fn need_line(id: Str, range: Str, terms: Str = "", kind: Str = "resistor") -> Text {
  "NEED {id} {kind} {range} {with_terms("size=0402,0603 volts=50 qty=6000", terms)}"
}

// Offers a resistor, and expects it to be accepted.
pub fn publish(connection: Str, id: Str, value: Str, terms: Str = "") {
  expect send(connection, offer_line(id, value, terms)).starts_with("OK ")
}

// How a 4k7 from `offer_line` is matched, and what a buyer with the usual need has to buy.
pub const single_4k7 = "single worst=4.653k..4.747k value=4.7k size=0603"
pub const details_of_4k7 = "{single_4k7} buy=10000"

pub const fifty_packs = "pack=100 stock=5000"
pub const two_prices = "price=0.01,1000:0.004"

// What a buyer knows from the lines that it has read about these needs.
pub type Buyer { held: Map<Text, Set<Text>>, best: Int?, ready: Set<Text> = Set() }

pub fn Buyer.new(needs: [Str], best: Int? = none) -> Buyer {
  Buyer { held: Map.of(needs, id => ("{id}", Set<Text>())), best }
}

pub fn Buyer.hear(edit self, lines: Str) {
  for line in lines.lines().filter(line => line != "OK") {
    words = line.words().list()
    edit held = @held.get(words[1]) else panic("the buyer has no need for {line}")
    match (words[..], @best) {
      (["MATCH", _, name, ..], _) => expect held.add(name)
      (["GONE", _, name], _) | (["OUTBID", _, name], some(_)) => expect held.swap_remove(name)
      (["READY", id], _) => expect @ready.add(id) or @best is not none
      else => panic("the buyer shouldn't have got {line}")
    }

    if @best is some(size) { expect held.size <= size }
  }
}

// Returns the names of the matches that it holds for a need, sorted.
pub fn Buyer.matches(self, need: Str) -> List<Text> {
  (@held.get(need) else panic("the buyer has no such need")).keys().sorted()
}
