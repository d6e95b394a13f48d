// These tests run the real main on a simulated network, disk and clock.
import tasks
import server/scenarios {
  checkpoint, close, count_writes_containing, kill, power_loss, send_sigterm, set_disk_fault, start,
  wait, write_bytes,
}
import ./pacing { Pace }

with scenarios

const settings: List<Str> = [
  "--listen",
  "127.0.0.1:8090",
  "SUPPLIERS=acme:acme-0123456789abcdef,bolt:bolt-0123456789abcdef",
]

// Each supplier starts signed in, on a connection that has its name.
fn with_server(scenario: fn()) {
  scenarios.run(main, settings: settings, () => {
    sign_in("acme", "acme")
    sign_in("bolt", "bolt")
    scenario()
  })
}

// Nobody starts signed in. Unlike main, this shares the test's Pace.
fn with_limits(limits: listener.Options, scenario: fn()) {
  scenarios.run(() => {
    run_broker(limits) catch _ { return 1 }
    0
  }, settings: settings, scenario)
}

fn sign_in(connection: Str, supplier: Str) {
  expect send(connection, "SUPPLIER {supplier}-0123456789abcdef") == "OK {supplier}"
}

// Sends a line on the named connection, which stays open, and returns the lines that come back.
fn send(connection: Str, line: Str) -> Text {
  write_bytes(connection, "{line}\n", 10s).bytes().utf8_lossy().trim_end()
}

// Returns what has been pushed to the named connection.
fn receive(connection: Str) -> Text {
  write_bytes(connection, "", 1s).bytes().utf8_lossy().trim_end()
}

// The usual label=value words, with those in `terms` added or put in their place.
fn with_terms(usual: Str, terms: Str) -> Text {
  labels = terms.words().map(word => word.cut('=').0)
  (usual.words().filter(word => not labels.has(word.cut('=').0)) + terms.words().list()).join(" ")
}

fn offer_line(id: Str, value: Str, terms: Str = "", kind: Str = "resistor") -> Text {
  usual = "tol=1% size=0603 volts=75 pack=5000 stock=20000"
  "OFFER {id} {kind} {value} {with_terms(usual, terms)}"
}

fn need_line(id: Str, range: Str, terms: Str = "", kind: Str = "resistor") -> Text {
  "NEED {id} {kind} {range} {with_terms("size=0402,0603 volts=50 qty=6000", terms)}"
}

// Offers a resistor, and expects it to be accepted.
fn publish(connection: Str, id: Str, value: Str, terms: Str = "") {
  expect send(connection, offer_line(id, value, terms)).starts_with("OK ")
}

// What a buyer knows from the lines that it has read about these needs.
type Buyer { held: Map<Text, Set<Text>>, best: Int?, ready: Set<Text> = Set() }

fn Buyer.new(needs: [Str], best: Int? = none) -> Buyer {
  Buyer { held: Map.of(needs, id => ("{id}", Set<Text>())), best }
}

fn Buyer.hear(edit self, lines: Str) {
  for line in lines.lines().filter(line => line != "OK") {
    words = line.words().list()
    edit held = @held.get(words[1]) else panic("the buyer has no need for {line}")
    match (words[..], @best) {
      (["MATCH", _, name, ..], _) => expect held.add(name)
      (["GONE", _, name], _) | (["OUTBID", _, name], some(_)) => expect held.swap_remove(name)
      (["READY", id], _) => expect @ready.add(id) or @best is not none
      else => panic("the buyer shouldn't have got {line}")
    }

    if @best is some(size) { expect held.size <= size }
  }
}

// Returns the names of the matches that it holds for a need, sorted.
fn Buyer.matches(self, need: Str) -> List<Text> {
  (@held.get(need) else panic("the buyer has no such need")).keys().sorted()
}

test "an offer is confirmed with its extremes as the broker read them" {
  with_server(() => {
    expect send("acme", offer_line("a", "4k7")) == "OK 4.653k..4.747k"

    terms = "tol=K size=0402 volts=6V3 pack=100 stock=100"
    expect send("acme", offer_line("b", "104", terms, "capacitor")) == "ERR bad value"
    expect send("acme", offer_line("b", "0.1uF", terms, "capacitor")) == "OK 90nF..110nF"
  })
}

const details_of_4k7 = "single worst=4.653k..4.747k value=4.7k size=0603 buy=10000"

test "a buyer hears of standing offers, then new ones, and then withdrawals" {
  with_server(() => {
    publish("acme", "a", "4k7")
    publish("acme", "too-high", "4k8")
    expect send("buyer", need_line("n", "4k6..4k8"))
      == "OK\nMATCH n acme/a {details_of_4k7}\nREADY n"

    publish("bolt", "a", "4,700")
    expect receive("buyer") == "MATCH n bolt/a {details_of_4k7}"

    for id in ["too-high", "a"] { expect send("acme", "WITHDRAW {id}") == "OK" }
    expect receive("buyer") == "GONE n acme/a"
  })
}

test "only a buyer with room hears of pairs, and a withdrawal takes all of an offer's pairs" {
  with_server(() => {
    publish("acme", "a", "2k2")
    publish("acme", "b", "2k5")
    publish("acme", "c", "4k7")
    expect send("cramped", need_line("n", "4k6..4k8"))
      == "OK\nMATCH n acme/c {details_of_4k7}\nREADY n"

    details = "series worst=4.653k..4.747k value=2.2k,2.5k size=0603,0603 buy=10000,10000"
    expect send("roomy", need_line("n", "4k6..4k8", "pairs=yes"))
      == "OK\nMATCH n acme/c {details_of_4k7}\nMATCH n acme/a+acme/b {details}\nREADY n"

    publish("bolt", "b", "2500")
    expect receive("roomy") == "MATCH n acme/a+bolt/b {details}"
    publish("bolt", "d", "9k4")
    expect receive("roomy")
      == "MATCH n bolt/d*2 parallel worst=4.653k..4.747k value=9.4k size=0603 buy=15000"

    expect send("acme", "WITHDRAW a") == "OK"
    expect receive("roomy") == "GONE n acme/a+acme/b\nGONE n acme/a+bolt/b"
    expect send("bolt", "WITHDRAW b") == "OK"
    expect send("bolt", "WITHDRAW d") == "OK"
    expect receive("roomy") == "GONE n bolt/d*2"
    expect receive("cramped") == ""
  })
}

test "when both offers of a pair are withdrawn at once, the pair is withdrawn once" {
  with_server(() => {
    publish("acme", "a", "2k2")
    publish("bolt", "a", "2k5")
    expect send("buyer", need_line("n", "4k6..4k8", "pairs=yes")).contains("acme/a+bolt/a")
    replies = simulate(only: [], () => tasks.map(["acme", "bolt"], who => send(who, "WITHDRAW a")))
    expect replies == ["OK", "OK"]
    expect send("buyer", "PING") == "GONE n acme/a+bolt/a\nOK"
  })
}

test "a silent connection is dropped, unless it has a need" {
  with_server(() => {
    expect send("buyer", need_line("n", "4k6..4k8")) == "OK\nREADY n"
    wait(1h, jumps: 10)
    expect receive("acme") == "BYE idle"

    sign_in("later", "acme")
    publish("later", "a", "4k7")
    expect receive("buyer") == "MATCH n acme/a {details_of_4k7}"

    expect send("buyer", "CANCEL n") == "OK"
    wait(2m)
    expect receive("buyer") == "BYE idle"
  })
}

test "a changed offer is withdrawn and matched again, and another notation isn't a change" {
  with_server(() => {
    publish("acme", "a", "4k69")
    _ = send("buyer", need_line("n", "4k6..4k8"))
    publish("acme", "a", "4k7")
    expect receive("buyer") == "GONE n acme/a\nMATCH n acme/a {details_of_4k7}"
    publish("acme", "a", "4700R")
    expect receive("buyer") == ""
  })
}

test "a need belongs to its connection, until it's canceled" {
  with_server(() => {
    for buyer in ["ann", "bob"] {
      expect send(buyer, need_line("n", "4k6..4k8")) == "OK\nREADY n"
    }

    expect send("ann", need_line("n", "1k..2k")) == "ERR exists"
    expect send("ann", "CANCEL n") == "OK"
    expect send("ann", "CANCEL n") == "ERR missing"

    publish("acme", "a", "4k7")
    expect receive("ann") == ""
    expect receive("bob") == "MATCH n acme/a {details_of_4k7}"
  })
}

test "a need that arrives along with an offer hears of it exactly once" {
  with_server(() => {
    (heard, _) = simulate(
      only: [],
      () => tasks.all(
        () => send("buyer", need_line("n", "4k6..4k8")),
        () => publish("acme", "a", "4k7"),
      ),
    )
    expect "{heard}\n{send("buyer", "PING")}".lines().sorted()
      == ["MATCH n acme/a {details_of_4k7}", "OK", "OK", "READY n"]
  })
}

test "only its supplier can withdraw or replace an offer" {
  with_server(() => {
    publish("acme", "a", "4k7")
    for line in [offer_line("a", "1k"), "WITHDRAW a", "OFFERS"] {
      expect send("stranger", line) == "ERR denied"
    }

    expect send("bolt", "WITHDRAW a") == "ERR missing"
    publish("bolt", "a", "1k")
    expect send("bolt", "WITHDRAW a") == "OK"
    expect send("bolt", "OFFERS") == "OK 0"
    expect send("acme", "OFFERS") == "OK 1\na"
  })
}

test "a connection that signs in again acts only for its new supplier" {
  with_server(() => {
    publish("acme", "a", "4k7")
    sign_in("acme", "bolt")
    expect send("acme", "WITHDRAW a") == "ERR missing"
    publish("acme", "b", "4k7")
    expect send("bolt", "OFFERS") == "OK 1\nb"
  })
}

test "two suppliers who use one id at the same time each change only their own offer" {
  with_server(() => {
    publish("acme", "a", "4k7")
    replies = simulate(
      only: [],
      () => tasks.all(() => send("acme", "WITHDRAW a"), () => send("bolt", offer_line("a", "4k7"))),
    )
    expect replies == ("OK", "OK 4.653k..4.747k")
    expect send("buyer", need_line("n", "0..1M")) == "OK\nMATCH n bolt/a {details_of_4k7}\nREADY n"
  })
}

test "a supplier's token is never sent back, logged or saved" {
  with_server(() => {
    (since, token) = (checkpoint(), "acme-0123456789abcdef")
    sign_in("acme", "acme")
    publish("acme", "a", "4k7")
    expect send("acme", "WITHDRAW b") == "ERR missing"
    expect send("acme", "SUPPLIER {token} again") == "ERR bad arguments"
    expect send("typist", "SUPPLIER {token}x") == "ERR token"
    expect send("typist-2", "SUPLIER {token}") == "ERR unknown"
    set_disk_fault(:full)
    expect send("acme", "WITHDRAW a") == "ERR down"
    set_disk_fault(:ok)

    expect since.places_reached(token) == []
    expect count_writes_containing(token) == 0 and count_writes_containing("acme") > 0
  })
}

test "a wrong token closes the connection" {
  with_server(() => {
    reply = write_bytes("stranger", "SUPPLIER guess\nOFFERS\n", 1s)
    expect reply.bytes() == "ERR token\n"
    expect reply.is_closed()
  })
}

test "the broker doesn't start if a supplier's name could be misread in a reply" {
  with_server(() => {
    send_sigterm()
    since = checkpoint()
    start(["SUPPLIERS=a/b:0123456789abcdef"])
    expect since.exit_codes() == [2]
  })
}

test "when two connections withdraw an offer at once, only one succeeds" {
  with_server(() => {
    publish("acme", "a", "4k7")
    sign_in("acme-2", "acme")
    replies =
      simulate(only: [], () => tasks.map(["acme", "acme-2"], who => send(who, "WITHDRAW a")))
    expect replies.sorted() == ["ERR missing", "OK"]
  })
}

test "confirmed offers and withdrawals survive a power failure" {
  with_server(() => {
    for id in ["a", "b"] { publish("acme", id, "4k7") }
    expect send("acme", "WITHDRAW a") == "OK"

    power_loss()
    start([])
    sign_in("after", "acme")
    expect send("after", "OFFERS") == "OK 1\nb"
  })
}

// This runs many times, with a crash, a power loss or a bad disk at each write and sync in turn.
test "whatever fails, an offer is replaced whole or not at all, and a confirmed one is kept" {
  with_server(() => {
    publish("acme", "a", "1k")
    reply = simulate(() => send("acme", offer_line("a", "4k7")))

    // If the connection was reset, the save may still be going on. A later one ends after it.
    sign_in("later", "bolt")
    publish("later", "out-of-range", "2M")

    heard = send("buyer", need_line("n", "0..1M"))
    old_details = "single worst=990R..1.01k value=1k size=0603 buy=10000"
    was_saved = heard == "OK\nMATCH n acme/a {details_of_4k7}\nREADY n"
    was_dropped = heard == "OK\nMATCH n acme/a {old_details}\nREADY n"
    expect was_saved or (was_dropped and not reply.starts_with("OK"))
  })
}

// Sending an offer again changes nothing, so there's no save of its own to wait for.
test "a repeated offer isn't confirmed until the first one is on disk" {
  with_server(() => {
    sign_in("acme-2", "acme")
    set_disk_fault(:slow(2s))
    for who in ["acme", "acme-2"] {
      expect write_bytes(who, "{offer_line("a", "4k7")}\n", 500ms).bytes() == ""
    }

    expect write_bytes("acme-2", "", 10s).bytes() == "OK 4.653k..4.747k\n"
  })
}

test "whatever fails, an offer that's sent again and confirmed survives a power failure" {
  with_server(() => {
    _ = simulate(() => send("acme", offer_line("a", "4k7")))
    sign_in("again", "acme")
    publish("again", "a", "4k7")

    power_loss()
    start([])
    sign_in("after", "acme")
    expect send("after", "OFFERS") == "OK 1\na"
  })
}

test "whatever fails, a confirmed withdrawal is kept, and takes no other offer with it" {
  with_server(() => {
    for id in ["a", "b"] { publish("acme", id, "4k7") }
    reply = simulate(() => send("acme", "WITHDRAW a"))

    sign_in("after", "acme")
    listed = send("after", "OFFERS")
    expect listed == "OK 1\nb" or (listed == "OK 2\na\nb" and reply != "OK")
  })
}

test "a buyer who stops reading holds up nobody, and catches up later" {
  with_server(() => {
    // Every two of these make a pair, which is more than the connection can hold.
    for i in 0..60 { publish("acme", "{i}", "2350") }
    first = send("slow", need_line("n", "4k6..4k8"))
    expect first == "OK\nREADY n"
    _ = write_bytes("slow", need_line("pairs", "4k6..4k8", "pairs=yes") + "\n", 0s)

    for i in 1..60 { expect send("acme", "WITHDRAW {i}") == "OK" }
    publish("acme", "last", "4k7")
    expect send("quick", need_line("n", "4k6..4k8"))
      == "OK\nMATCH n acme/last {details_of_4k7}\nREADY n"

    var slow = Buyer(["n", "pairs"])
    slow.hear("{first}\n{receive("slow")}")
    expect slow.matches("n") == ["acme/last"] and slow.matches("pairs") == ["acme/0*2", "acme/last"]
  })
}

test "the time that a search waits for its reader isn't taken from other searches" {
  with_server(() => {
    for i in 0..60 { publish("acme", "{i}", "2350") }
    expect send("quick", need_line("n", "990R..1k1", "best=1")) == "OK\nREADY n"
    _ = write_bytes("slow", need_line("pairs", "4k6..4k8", "pairs=yes") + "\n", 0s)
    wait(30s)
    publish("acme", "other", "1G")
    expect receive("slow").ends_with("READY pairs")

    for _ in 0..2 {
      publish("bolt", "a", "1k")
      expect receive("quick").ends_with("READY n")
      expect send("bolt", "WITHDRAW a") == "OK"
      expect receive("quick") == "GONE n bolt/a\nREADY n"
    }
  })
}

test "a reply comes after the GONE of every withdrawal that was confirmed before the request" {
  with_server(() => {
    ids = List.filled_by(1_000, i => i.zero_pad(64))
    for id in ids { publish("acme", id, "4k7") }

    // These matches are several times what a connection holds. So the broker is still sending them
    // when the PING arrives, and finds that and the withdrawal together.
    need = "n".repeat(64)
    _ = write_bytes("slow", need_line(need, "4k6..4k8") + "\n", 0s)
    expect send("acme", "WITHDRAW {ids[0]}") == "OK"
    early = write_bytes("slow", "PING\n", 0s).bytes().utf8_lossy()
    wait(1s)

    heard = early + receive("slow")
    expect heard.count("MATCH") == ids.size
    expect heard.lines().filter(line => not line.starts_with("MATCH")).join("\n")
      == "OK\nREADY {need}\nGONE {need} acme/{ids[0]}\nOK"
  })
}

test "a client who sends ahead hears each reply and notice without waiting for its later requests" {
  with_server(() => {
    publish("acme", "a", "4k7")
    expect send("acme", need_line("n", "4k6..4k8")).ends_with("READY n")

    set_disk_fault(:slow(2s))
    lines = "WITHDRAW a\n{offer_line("b", "1k")}\n{offer_line("c", "1k")}"
    expect send("acme", lines) == "OK\nGONE n acme/a"
    for _ in 0..2 {
      expect write_bytes("acme", "", 3s).bytes() == "OK 990R..1.01k\n"
    }
  })
}

test "a client hears what its own change did straight after the reply, even if it's then closed" {
  with_server(() => {
    expect send("acme", need_line("n", "4k6..4k8")) == "OK\nREADY n"
    reply = simulate(only: [], () => send("acme", "{offer_line("a", "4k7")}\n{"x".repeat(2_000)}"))
    expect reply == "OK 4.653k..4.747k\nMATCH n acme/a {details_of_4k7}\nBYE too-long"
  })
}

test "an offer that can't be saved isn't confirmed or matched, and closes only its own connection" {
  with_server(() => {
    expect send("buyer", need_line("n", "4k6..4k8")) == "OK\nREADY n"
    set_disk_fault(:full)
    reply = write_bytes("acme", "{offer_line("a", "4k7")}\nPING\n", 10s)
    expect reply.bytes() == "ERR down\n"
    expect reply.is_closed()
    expect send("buyer", "PING") == "OK"

    set_disk_fault(:ok)
    sign_in("after", "acme")
    expect send("after", "OFFERS") == "OK 0"
  })
}

test "a line that isn't a command closes the connection, and the lines after it aren't run" {
  with_server(() => {
    reply = write_bytes("stranger", "HELLO\nOFFER\n", 1s)
    expect reply.bytes() == "ERR unknown\n"
    expect reply.is_closed()
    expect send("rambler", "x".repeat(2_000)) == "BYE too-long"
  })
}

test "a shutdown doesn't wait for an idle client" {
  with_server(() => {
    expect send("client", "OFFER") == "ERR bad arguments"
    expect send("buyer", need_line("n", "1k..2k")) == "OK\nREADY n"
    since = checkpoint()
    send_sigterm()
    expect since.exit_codes() == [0]
    expect checkpoint().at - since.at < 1000
    expect receive("buyer") == "BYE shutdown"
  })
}

fn offer_ten_ohms() {
  expect send("acme", offer_line("ten", "10", "pack=100")) == "OK 9.9R..10.1R"
}

const match_of_ten = "acme/ten single worst=9.9R..10.1R value=10R size=0603"

test "a buyer isn't told that a match is gone while its offer stands" {
  with_server(() => {
    offer_ten_ohms()
    expect send("buyer", need_line("e", "9..11", "qty=7777"))
      == "OK\nMATCH e {match_of_ten} buy=7800\nREADY e"
    expect send("buyer", "PING") == "OK"
  })
}

// ## Blank lines

test "a buyer's blank lines get no reply, and it keeps its needs" {
  with_server(() => {
    expect send("buyer", need_line("n", "4k6..4k8", "qty=100")) == "OK\nREADY n"
    expect send("buyer", "\n\r\n  \t\nPING") == "OK"
    publish("acme", "a", "4k7", fifty_packs)
    expect receive("buyer") == "MATCH n acme/a {single_4k7} buy=100"
  })
}

test "a supplier's list goes on after a gap" {
  with_server(() => {
    offer = offer_line("a", "4k7")
    list = "\nSUPPLIER acme-0123456789abcdef\n{offer}\n\n\nWITHDRAW a\n\nOFFERS"
    expect send("file", list) == "OK acme\nOK 4.653k..4.747k\nOK\nOK 0"

    reply = write_bytes("file", "HELLO\n", 1s)
    expect reply.bytes() == "ERR unknown\n"
    expect reply.is_closed()
  })
}

type Space = space | tab
type Spaces = List<Space> where it.size <= 4

// `before` picks the line of the session that it comes before.
data Gap { before: u8, spaces: Spaces, ends_in_cr_lf: Bool }

type Gaps = List<Gap> where it.size <= 8

fn Gap.line(self) -> Text {
  @spaces.map(space => if space is :tab { "\t" } else { " " }).join("")
    + if @ends_in_cr_lf { "\r\n" } else { "\n" }
}

test "a session is the same wherever it has blank lines" (gaps: Gaps) {
  session: List<(Text, Text)> = [
    ("OFFERS", "ERR denied"),
    ("SUPPLIER acme-0123456789abcdef", "OK acme"),
    (need_line("n", "4k6..4k8"), "OK\nREADY n"),
    (offer_line("a", "4k7"), "OK 4.653k..4.747k\nMATCH n acme/a {details_of_4k7}"),
    ("WITHDRAW a", "OK\nGONE n acme/a"),
    ("CANCEL n", "OK"),
    ("PING", "OK"),
  ]

  var sent = ""
  for at, (request, _) in session {
    for gap in gaps.filter(gap => gap.before % session.size == at) { sent.add(gap.line()) }
    sent.add("{request}\n")
  }

  with_server(() => {
    reply = write_bytes("client", sent, 10s)
    expect reply.bytes() == session.map(((_, heard)) => "{heard}\n").join("")
    expect not reply.is_closed()
  })
}

test "a line with anything but spaces and tabs in it isn't blank" {
  byte = u8(each(0..=255))
  if byte is ' ' | '\t' | '\n' { return }
  with_server(() => {
    reply = write_bytes("stranger", concat([" ", [byte], "\t\nPING\n"]), 1s)
    expect reply.bytes() == "ERR unknown\n"
    expect reply.is_closed()
  })
}

// ## Values that could be misread

test "a range is refused if its high end's prefix may be meant for the low end too" {
  with_server(() => {
    offer_ten_ohms()
    for range in ["4.6..4.8k", "100..470k", "900..1k1", "4,600..4.8kohm", "0.001..5m"] {
      expect send("buyer", need_line("a", range)) == "ERR bad range"
    }

    expect send("buyer", need_line("a", "4.6k..4.8k")) == "OK\nREADY a"
    for range in ["4.6R..4.8k", "4R6..4k8", "9ohm..1k", "0..4k7", "9..4800", "9..22R", "9..10R5"] {
      expect send("buyer", need_line("b", range)) == "OK\nMATCH b {match_of_ten} buy=6000\nREADY b"
      expect send("buyer", "CANCEL b") == "OK"
    }
  })
}

test "MOHM is refused, since a list in capitals may mean milliohms" {
  with_server(() => {
    for (values, reply) in [
      ("10MOHM 10MOHMS 1M5OHM", "ERR bad value"),
      ("10Mohm 10MOhm 10MΩ 10M 10MEGOHM", "OK 9.9M..10.1M"),
      ("10mOHM", "OK 9.9mR..10.1mR"),
      ("10KOHM", "OK 9.9k..10.1k"),
    ] {
      for value in values.words() { expect send("acme", offer_line("m", value)) == reply }
    }

    expect send("acme", offer_line("m", "100M", "tol=1MOHM")) == "ERR bad tol"
    for range in ["1M..10MOHM", "1MOHM..10M"] {
      expect send("buyer", need_line("c", range)) == "ERR bad range"
    }

    // What was refused changed nothing.
    expect send("buyer", need_line("c", "0..4G"))
      == "OK\nMATCH c acme/m single worst=9.9k..10.1k value=10k size=0603 buy=10000\nREADY c"
  })
}

test "mf and a lone f are refused, since they may mean microfarads and femtofarads" {
  with_server(() => {
    for (values, reply) in [
      ("1mf 4m7f 1f", "ERR bad value"),
      ("1mF 1m", "OK 990uF..1.01mF"),
      ("1F", "OK 990mF..1.01F"),
      ("1uf", "OK 990nF..1.01uF"),
    ] {
      for value in values.words() {
        expect send("acme", offer_line("big", value, kind: "capacitor")) == reply
      }
    }

    for tolerance in ["1mf", "1f", "+1mf/-1%", "+1%/-1f"] {
      expect send("acme", offer_line("big", "2F", "tol={tolerance}", kind: "capacitor"))
        == "ERR bad tol"
    }

    for range in ["1u..1mf", "1mf..1F", "1u..1f"] {
      expect send("buyer", need_line("c", range, kind: "capacitor")) == "ERR bad range"
    }
  })
}

test "a capacitor's range may start at a bare zero, and has no other bare number" {
  with_server(() => {
    expect send("acme", offer_line("cap", "47nf", "tol=10%", kind: "capacitor"))
      == "OK 42.3nF..51.7nF"
    details = "single worst=42.3nF..51.7nF value=47nF size=0603 buy=10000"
    for range in ["0..100n", "0.0..0.1u"] {
      expect send("buyer", need_line("c", range, kind: "capacitor"))
        == "OK\nMATCH c acme/cap {details}\nREADY c"
      expect send("buyer", "CANCEL c") == "OK"
    }

    for range in ["40..100n", "0..104", "0..0", "0...1u", "..100n"] {
      expect send("buyer", need_line("d", range, kind: "capacitor")) == "ERR bad range"
    }
  })
}

// ## Prices

const single_4k7 = "single worst=4.653k..4.747k value=4.7k size=0603"
const two_prices = "price=0.01,1000:0.004"

test "a buyer is quoted the cheapest packs that cover its need, and the fewest of equal cost" {
  with_server(() => {
    publish("acme", "a", "4k7", "pack=100 stock=5000 {two_prices}")
    for (quantity, quote) in [
      (250, "buy=300 cost=3.00"),
      (400, "buy=400 cost=4.00"),
      (1001, "buy=1100 cost=4.40"),
      (401, "buy=1000 cost=4.00"),
    ] {
      expect send("buyer", need_line("p", "4k6..4k8", "qty={quantity}"))
        == "OK\nMATCH p acme/a {single_4k7} {quote}\nREADY p"
      expect send("buyer", "CANCEL p") == "OK"
    }
  })
}

test "a break counts only if its packs are in stock, and respelling a price isn't a change" {
  with_server(() => {
    publish("acme", "a", "4k7", "pack=100 stock=5000 {two_prices}")
    _ = send("buyer", need_line("p", "4k6..4k8", "qty=401"))
    replaced = "GONE p acme/a\nMATCH p acme/a {single_4k7}"
    for (terms, heard) in [
      ("stock=1199 {two_prices}", "{replaced} buy=600 cost=6.00"),
      ("stock=1200 {two_prices}", "{replaced} buy=1200 cost=4.80"),
      ("stock=1200 price=0.0100,1000:0.004000", ""),
      ("stock=1200", "{replaced} buy=600"),
    ] {
      publish("acme", "a", "4k7", "pack=300 {terms}")
      expect receive("buyer") == heard
    }
  })
}

test "an offer with a bad price changes nothing" {
  with_server(() => {
    publish("acme", "a", "4k7", "pack=100 stock=5000")
    _ = send("buyer", need_line("p", "4k6..4k8", "qty=401"))
    eleven_breaks = "1" + List.filled_by(11, i => ",{i + 2}:1").join("")
    others = "0 .5 1. 0,01 $1 0.0000001 1000000.01 100:0.01 0.01,1:0.005 0.01,100:0"
      + " 0.01,100:0.005,100:0.004 0.01,500:0.005,100:0.004"
    for price in ["", eleven_breaks] + others.words().map(word => "{word}") {
      expect send("acme", offer_line("a", "4k7", "price={price}")) == "ERR bad price"
    }

    expect receive("buyer") == ""
  })
}

test "prices survive a power failure" {
  with_server(() => {
    publish("acme", "a", "4k7", "pack=100 stock=5000 {two_prices}")
    power_loss()
    start([])
    expect send("buyer", need_line("p", "4k6..4k8", "qty=401"))
      == "OK\nMATCH p acme/a {single_4k7} buy=1000 cost=4.00\nREADY p"
  })
}

// ## Shortlists

test "a shortlist's size is from 1 to 20" {
  with_server(() => {
    for size in ["0", "21", "two", ""] {
      expect send("buyer", need_line("n", "4k6..4k8", "qty=1 best={size}")) == "ERR bad best"
    }

    for size in ["1", "20"] {
      expect send("buyer", need_line(size, "4k6..4k8", "qty=1 best={size}")) == "OK\nREADY {size}"
    }
  })
}

const ten_packs = "pack=100 stock=1000"

fn offer_five_parts() {
  publish("acme", "a", "4k7", "{ten_packs} price=0.02")
  publish("bolt", "b", "4k7", "{ten_packs} price=0.01")
  publish("acme", "c", "4k7", ten_packs)
  publish("acme", "h", "2k35", "{ten_packs} price=0.006,200:0.005")
  publish("bolt", "k", "2k37", "{ten_packs} price=0.007")
}

fn one_pack(name: Str, cost: Str) -> Text { "{name} {single_4k7} buy=100 cost={cost}" }

const two_of_h = "acme/h*2 series worst=4.653k..4.747k value=2.35k size=0603 buy=200 cost=1.00"
const two_of_k = "bolt/k*2 series worst=4.6926k..4.7874k value=2.37k size=0603 buy=200 cost=1.40"
const h_and_k = "acme/h+bolt/k series worst=4.6728k..4.7672k value=2.35k,2.37k size=0603,0603 buy=100,100 cost=1.30"

// The reply to a NEED whose first list has these matches.
fn first_list(id: Str, matches: [Text]) -> Text {
  "OK\n{matches.map(found => "MATCH {id} {found}\n").join("")}READY {id}"
}

test "a shortlist has the best matches in rank order, or all of them if there are fewer" {
  with_server(() => {
    offer_five_parts()
    ranked: List<Text> = [
      one_pack("bolt/b", "1.00"),
      two_of_h,
      h_and_k,
      two_of_k,
      one_pack("acme/a", "2.00"),
      "acme/c {single_4k7} buy=100",
    ]

    expect send("buyer", need_line("w", "4k6..4k8", "qty=100 pairs=yes best=20"))
      == first_list("w", ranked)
    expect send("buyer", "CANCEL w") == "OK"
    expect send("buyer", need_line("t", "4k6..4k8", "qty=100 pairs=yes best=3"))
      == first_list("t", ranked[..3])
  })
}

test "a shortlist follows offers as they come and go, and is the same after a crash" {
  with_server(() => {
    offer_five_parts()
    subscribe = need_line("t", "4k6..4k8", "qty=100 pairs=yes best=3")
    _ = send("buyer", subscribe)
    for (id, price, heard) in [
      ("d", "0.009", "OUTBID t acme/h+bolt/k\nMATCH t {one_pack("bolt/d", "0.90")}\nREADY t"),
      ("e", "0.01", "OUTBID t acme/h*2\nMATCH t {one_pack("bolt/e", "1.00")}\nREADY t"),
      ("f", "0.01", ""),
    ] {
      publish("bolt", id, "4k7", "{ten_packs} price={price}")
      expect receive("buyer") == heard
    }

    for (supplier, id, heard) in [
      ("bolt", "f", ""),
      ("bolt", "d", "GONE t bolt/d\nMATCH t {two_of_h}\nREADY t"),
      ("acme", "h", "GONE t acme/h*2\nMATCH t {two_of_k}\nREADY t"),
    ] {
      expect send(supplier, "WITHDRAW {id}") == "OK"
      expect receive("buyer") == heard
    }

    publish("bolt", "b", "4k7", "{ten_packs} price=0.03")
    expect receive("buyer") == "GONE t bolt/b\nMATCH t {one_pack("acme/a", "2.00")}\nREADY t"

    power_loss()
    start([])
    expect send("after", subscribe)
      == first_list("t", [one_pack("bolt/e", "1.00"), two_of_k, one_pack("acme/a", "2.00")])
  })
}

test "the least and greatest costs are exact, and READY comes even if a GONE has no replacement" {
  with_server(() => {
    offer_five_parts()
    publish("acme", "z", "4k7", "pack=1 stock=1000000000000 price=0.000001,8:999999.999999")
    expect send("buyer", need_line("u", "4k6..4k8", "qty=7 best=1"))
      == first_list("u", ["acme/z {single_4k7} buy=7 cost=0.000007"])
    expect send("buyer", "CANCEL u") == "OK"
    expect send("buyer", need_line("v", "4k6..4k8", "qty=1000000000000 best=1"))
      == first_list("v", ["acme/z {single_4k7} buy=1000000000000 cost=999999999999000000.00"])

    expect send("acme", "WITHDRAW z") == "OK"
    expect receive("buyer") == "GONE v acme/z\nREADY v"
  })
}

test "each buyer ends with the best when suppliers and buyers all act at once" {
  with_server(() => {
    offer_five_parts()
    subscribe = need_line("t", "4k6..4k8", "qty=100 pairs=yes best=2")
    early = send("early", subscribe)
    (late, _, _) = simulate(
      only: [],
      () => tasks.all(
        () => send("late", subscribe),
        () => publish("acme", "d", "4k7", "{ten_packs} price=0.009"),
        () => expect send("bolt", "WITHDRAW b") == "OK",
      ),
    )

    for (connection, first) in [("early", early), ("late", late)] {
      heard = "{first}\n{receive(connection)}".trim_end()
      var buyer = Buyer(["t"], best: 2)
      buyer.hear(heard)
      expect heard.ends_with("READY t") and buyer.matches("t") == ["acme/d", "acme/h*2"]
    }
  })
}

// ## Minimum orders

const fifty_packs = "pack=100 stock=5000"

test "a buyer who needs fewer than the minimum is quoted the minimum" {
  with_server(() => {
    publish("acme", "a", "4k7", "{fifty_packs} min=500")
    for (quantity, pieces) in [(501, 600), (500, 500), (250, 500)] {
      expect send("buyer", need_line("p", "4k6..4k8", "qty={quantity}"))
        == "OK\nMATCH p acme/a {single_4k7} buy={pieces}\nREADY p"
      expect send("buyer", "CANCEL p") == "OK"
    }
  })
}

const a_is_replaced = "GONE p acme/a\nMATCH p acme/a {single_4k7}"

test "changing a minimum replaces the offer even if the quote is the same, and min=1 is none" {
  with_server(() => {
    publish("acme", "a", "4k7", "{fifty_packs} min=500")
    _ = send("buyer", need_line("p", "4k6..4k8", "qty=250"))
    for (terms, heard) in [
      ("min=800", "{a_is_replaced} buy=800"),
      ("min=1", "{a_is_replaced} buy=300"),
      ("", ""),
      ("min=200", "{a_is_replaced} buy=300"),
      ("min=5001", "GONE p acme/a"),
    ] {
      publish("acme", "a", "4k7", "{fifty_packs} {terms}")
      expect receive("buyer") == heard
    }

    expect send("acme", "OFFERS") == "OK 1\na"
  })
}

test "a priced offer is quoted at its cheapest from the minimum up" {
  with_server(() => {
    publish("acme", "a", "4k7", "{fifty_packs} min=200")
    _ = send("buyer", need_line("p", "4k6..4k8", "qty=250"))
    for (minimum, quote) in [
      (400, "buy=400 cost=4.00"),
      (500, "buy=1000 cost=4.00"),
      (1200, "buy=1200 cost=4.80"),
    ] {
      publish("acme", "a", "4k7", "{fifty_packs} {two_prices} min={minimum}")
      expect receive("buyer") == "{a_is_replaced} {quote}"
    }
  })
}

test "a shortlist goes by the cost of what's bought, and minimums survive a crash" {
  with_server(() => {
    publish("acme", "h", "2k35", "{fifty_packs} price=0.005 min=300")
    publish("bolt", "k", "2k37", "{fifty_packs} price=0.007")
    h_twice = "acme/h*2 series worst=4.653k..4.747k value=2.35k size=0603 buy=300 cost=1.50"
    mixed = "acme/h+bolt/k series worst=4.6728k..4.7672k value=2.35k,2.37k size=0603,0603"
    subscribe = need_line("t", "4k6..4k8", "qty=100 pairs=yes best=3")
    expect send("buyer", subscribe)
      == first_list("t", [two_of_k, h_twice, "{mixed} buy=300,100 cost=2.20"])

    publish("bolt", "b", "4k7", "{fifty_packs} price=0.001 min=3000")
    expect receive("buyer") == ""
    publish("bolt", "b", "4k7", "{fifty_packs} price=0.001 min=1000")
    b_alone = "bolt/b {single_4k7} buy=1000 cost=1.00"
    expect receive("buyer") == "OUTBID t acme/h+bolt/k\nMATCH t {b_alone}\nREADY t"

    if each(true, false) { kill() } else { power_loss() }
    start([])
    expect send("after", subscribe) == first_list("t", [b_alone, two_of_k, h_twice])
  })
}

test "an offer with a bad minimum changes nothing" {
  with_server(() => {
    publish("acme", "a", "4k7", "{fifty_packs} min=200")
    _ = send("buyer", need_line("p", "4k6..4k8", "qty=250"))
    for minimum in ["", "0", "-5", "2.5", "1k", "1000000000001"] {
      expect send("acme", offer_line("a", "4k7", "{fifty_packs} min={minimum}")) == "ERR bad min"
    }

    expect receive("buyer") == ""
  })
}

// ## Room for suppliers

type RoomSize = Int where 1 <= it <= 18
type Crowd = Int where 1 <= it <= 20
type Ending = hangs_up | unknown_command | wrong_token | long_line

// A `u8` picks one of the buyers.
type Visit =
  | arrive(Crowd)
  | arrive_signed_in
  | send_bad_need
  | add_need(u8)
  | cancel_need(u8)
  | end(u8, Ending)

type Visits = List<Visit> where it.size <= 12

data Subscriber { name: Text, needs: List<Text> = ["n"] }

// The buyers who should have been let in.
type Audience { places: Int, buyers: List<Subscriber> = [], names_used: Int = 0 }

fn Audience.new_name(edit self) -> Text {
  @names_used += 1
  "n{@names_used}"
}

// They all send their first need at once, and as many are let in as there are places left.
fn Audience.arrive(edit self, names: [Text]) {
  line = need_line("n", "4k6..4k8") + "\n"
  expected = min(@buyers.size + names.size, @places)
  for at, reply in tasks.map(names, name => write_bytes(name, line, 10s)) {
    expect reply.bytes() == if reply.is_closed() { "BYE full\n" } else { "OK\nREADY n\n" }
    if not reply.is_closed() { @buyers.push(Subscriber { name: names[at] }) }
  }

  expect @buyers.size == expected
}

fn Audience.visit(edit self, visit: Visit) {
  name = @new_name()
  match visit {
    :arrive(count) => @arrive(List.filled_by(count, i => "{name}-{i}"))
    :arrive_signed_in => {
      sign_in(name, "bolt")
      @arrive([name])
    }
    :send_bad_need => {
      expect send(name, need_line("n", "4k8..4k6")) == "ERR bad range"
      close(name)
    }
    :add_need(_) | :cancel_need(_) | :end(_, _) if @buyers.is_empty() => {}
    :add_need(who) => {
      edit buyer = @buyers[who % @buyers.size]
      expect send(buyer.name, need_line(name, "4k6..4k8")) == "OK\nREADY {name}"
      buyer.needs.push(name)
    }
    :cancel_need(who) => @cancel_need(who % @buyers.size)
    :end(who, ending) => ending.end(@buyers.remove(who % @buyers.size).name)
  }
}

fn Audience.cancel_need(edit self, at: Int) {
  name = copy @buyers[at].name
  expect send(name, "CANCEL {@buyers[at].needs.remove(0)}") == "OK"
  if not @buyers[at].needs.is_empty() { return }

  // Its place is free while it's still connected, so it needs another to be a buyer again.
  _ = @buyers.remove(at)
  @arrive([@new_name()])
  @arrive([name])
}

fn Ending.end(self, name: Str) {
  match self {
    :hangs_up => close(name)
    :unknown_command => expect send(name, "HELLO") == "ERR unknown"
    :wrong_token => expect send(name, "SUPPLIER guess") == "ERR token"
    :long_line => expect send(name, "x".repeat(2_000)) == "BYE too-long"
  }

  wait(100ms)
}

// A supplier gets in, and every buyer hears of its offer and of its withdrawal.
fn Audience.supply(edit self) {
  name = @new_name()
  sign_in(name, "acme")
  publish(name, "a", "4k7")
  expect send(name, "WITHDRAW a") == "OK"
  close(name)
  _ = tasks.map(@buyers, buyer => {
    found = buyer.needs.map(id => "MATCH {id} acme/a {details_of_4k7}")
    gone = buyer.needs.map(id => "GONE {id} acme/a")
    expect receive(buyer.name).lines().sorted().join("\n") == (found + gone).sorted().join("\n")
  })

  wait(100ms)
}

test "however buyers come and go, they get all but an eighth of the room, and a supplier gets in" (
  room: RoomSize,
  visits: Visits,
) {
  with_limits(listener.Options { ..talk.options, max_connections: room }, () => {
    var audience = Audience { places: room * 7 / 8 }
    for visit in [:arrive(20)] + visits + [:arrive(20)] {
      audience.visit(visit)
      audience.supply()
    }
  })
}

// ## Buyers who want other parts

type Unwanted = kind | size | voltage | quantity | range

data Bystander { reason: Unwanted, has_room: Bool, has_shortlist: Bool }

type Bystanders = List<Bystander> where it.size <= 10

// It has no use for a 4k7 resistor from `offer_line`, alone or in a pair.
fn Bystander.request(self) -> Text {
  terms =
    "pairs={if @has_room { "yes" } else { "no" }}{if @has_shortlist { " best=5" } else { "" }}"
  match @reason {
    :kind => need_line("n", "90n..110n", terms, "capacitor")
    :size => need_line("n", "4k6..4k8", "size=0402,0805 {terms}")
    :voltage => need_line("n", "4k6..4k8", "volts=100 {terms}")
    :quantity => need_line("n", "4k6..4k8", "qty=20001 {terms}")
    :range => need_line("n", "4k69..4k71", terms)
  }
}

test "a change costs no step for any buyer who has no use for the part" (buyers: Bystanders) {
  with_limits(talk.options, () => {
    sign_in("acme", "acme")
    for at, buyer in buyers { expect send("buyer{at}", buyer.request()) == "OK\nREADY n" }
    before = Pace.steps()
    for value in ["4k7", "4k71"] { publish("acme", "a", value) }
    expect send("acme", "WITHDRAW a") == "OK"
    wait(1s)
    expect Pace.steps() == before
  })
}

// ## The whole broker against a plain list

type Who = acme | bolt
type Id = a | b
type Change = offer_half(Id) | offer_whole(Id) | withdraw(Id)
type Round = at_once(acme: Change, bolt: Change) | power_failure
type Rounds = List<Round> where it.size <= 10

// Two halves make a pair, and a whole one does alone.
data Listed { who: Who, id: Id, is_half: Bool }

fn Change.line(self) -> Text {
  match self {
    :offer_half(id) => offer_line(id.name, "2350")
    :offer_whole(id) => offer_line(id.name, "4k7")
    :withdraw(id) => "WITHDRAW {id.name}"
  }
}

// Makes the change in the list, and returns the reply that it should get.
fn Change.apply(self, who: Who, edit listed: List<Listed>) -> Text {
  :offer_half(id) | :offer_whole(id) | :withdraw(id) = self
  was_listed = listed.any(offer => offer.who == who and offer.id == id)
  listed.retain(offer => offer.who != who or offer.id != id)
  if self is :withdraw(_) {
    return if was_listed { "OK" } else { "ERR missing" }
  }

  listed.push(Listed { who, id, is_half: self is :offer_half(_) })
  if self is :offer_half(_) { "OK 2.3265k..2.3735k" } else { "OK 4.653k..4.747k" }
}

// Either offer of a pair may be the older, so its two names are sorted.
fn sorted_name(name: Str) -> Text { name.split('+').list().sorted().join("+") }

fn match_names(listed: [Listed]) -> List<Text> {
  var names = List<Text>()
  for at, offer in listed {
    name = "{offer.who.name}/{offer.id.name}"
    names.push(if offer.is_half { "{name}*2" } else { name })
    for other in listed[..at].filter(other => other.is_half and offer.is_half) {
      names.push(sorted_name("{name}+{other.who.name}/{other.id.name}"))
    }
  }

  names.sorted()
}

test "a buyer holds the matches of a plain list, while suppliers race and the power fails" (
  rounds: Rounds,
) {
  with_server(() => {
    subscribe = need_line("n", "4k6..4k8", "pairs=yes")
    var listed = List<Listed>(), buyer = Buyer(["n"])
    buyer.hear(send("buyer", subscribe))
    for round in rounds {
      match round {
        :at_once(acme, bolt) => {
          replies = tasks.all(() => send("acme", acme.line()), () => send("bolt", bolt.line()))
          expect replies == (acme.apply(:acme, edit listed), bolt.apply(:bolt, edit listed))
          buyer.hear(send("buyer", "PING"))
        }
        :power_failure => {
          power_loss()
          start([])
          for name in ["acme", "bolt", "buyer"] { close(name) }
          for name in ["acme", "bolt"] { sign_in(name, name) }
          buyer = Buyer(["n"])
          buyer.hear(send("buyer", subscribe))
        }
      }

      expect buyer.matches("n").map(name => sorted_name(name)).sorted() == match_names(listed)
    }
  })
}
