// Runs the built broker at its largest sizes, on real sockets.
//
// It starts in an empty folder, with the program's path in PROGRAM and a free port in PORT.
import error
import net
import settings
import tasks
import server/listener { Connection }
import ./helpers/broker {
  count_until, expect_line, start_broker, stop_broker, supply, token, with_client,
}

const offer_count = 100_000     // one supplier's quota
const withdrawn_count = 12_000  // more than the store's history holds
const ratings = "size=0603 volts=50"

// Offer n is exactly n ohms, so it's easy to count what should match.
fn offer_line(n: Int) -> Text { "OFFER p{n} resistor {n} tol=0% {ratings} pack=10 stock=100" }

fn subscribe(edit client: Connection, range: Str, pairs: Str) {
  client.send("NEED n resistor {range} {ratings} qty=10 pairs={pairs}\n")
  expect_line(edit client, "OK")
}

fn expect_count(what: Str, count: Int, expected: Int) {
  if count != expected { panic("{what}: expected {expected} lines, and got {count}") }
}

// This is for work that should take a second or two.
fn expect_quick(what: Str, work: fn() fails listener.EndReason | error.Error) {
  start = Clock.monotonic()
  tasks.limit_waits(30s, work) catch e {
    panic("{what}: stopped after {Clock.monotonic() - start}, with {e}")
  }
}

fn check_quota(edit client: Connection) {
  client.send("SUPPLIER {token}\n{offer_line(offer_count + 1)}\nOFFERS\nPING\n")
  for reply in ["OK acme", "ERR full", "OK {offer_count}"] { expect_line(edit client, reply) }
  expect_count("the list of offers", count_until(edit client, "OK"), offer_count)
}

fn check_most_needs(edit client: Connection) {
  for n in 1..=1_001 {
    client.send("NEED n{n} resistor {n}..{n} {ratings} qty=10\n")
  }

  expect_count("a thousand needs", count_until(edit client, "ERR full"), 3_000)
}

// Each of these needs has billions of pairs, and none of them holds up the next.
fn check_most_searches(edit client: Connection) {
  for n in 1..=1_000 {
    client.send("NEED n{n} resistor {100_001 + n}R..200k {ratings} qty=10 pairs=yes\n")
  }

  for _ in 1..=1_000 { expect_line(edit client, "OK") }
}

// This need has 90,001 singles, and then 25 million pairs.
fn start_flood(edit client: Connection) {
  subscribe(edit client, "10k..200k", "yes")
  for _ in 0..100_000 { expect_line(edit client, "MATCH") }
}

// This need has billions of pairs, but none among the first 49,999 offers, so its search is silent
// at first.
const slow_range = "100k..200k"

// The search may have reached its pairs before it reads the command.
fn expect_ok_after_pairs(edit client: Connection) {
  loop {
    line = client.read_line(1_024)
    if line == "OK" { return }
    if not (line.starts_with("MATCH n ") and line.contains(" series ")) {
      panic("expected a pair or OK, and got {line.utf8_lossy()}")
    }
  }
}

// Nobody who connects has to wait for the searches of those who came before.
fn check_newcomers_are_served(port: net.Port) {
  var sockets = List<net.Conn>()
  for _ in 0..200 {
    socket = net.connect("127.0.0.1", port)
    var buyer = listener.wrap_outgoing(socket.id(), 60s)
    buyer.send("NEED n resistor {slow_range} {ratings} qty=10 pairs=yes\n")
    sockets.push(socket)
  }

  for socket in sockets {
    var buyer = listener.wrap_outgoing(socket.id(), 60s)
    for reply in ["OK", "MATCH n acme/p100000 single"] { expect_line(edit buyer, reply) }
  }

  with_client(port, supplier => {
    supplier.send("SUPPLIER {token}\nWITHDRAW p1\n{offer_line(1)}\n")
    for reply in ["OK acme", "OK", "OK 1R..1R"] { expect_line(edit supplier, reply) }
  })
}

// Buyers who each take all the memory that they may are turned away before it runs out.
fn check_full_broker(port: net.Port, edit supplier: Connection, part: Str, lines_each: Int) {
  sizes = "size=01005,0201,0402,0603,0805,1206,1210,1812,2010,2220,2512"
  needs =
    List.filled_by(1_000, n => "NEED {n.zero_pad(64)} resistor {part} {sizes} volts=1 qty=1\n")
  supplier.send("SUPPLIER {token}\n")
  expect_line(edit supplier, "OK acme")

  var sockets = List<net.Conn>()
  loop {
    socket = net.connect("127.0.0.1", port)
    var buyer = listener.wrap_outgoing(socket.id(), 60s)
    buyer.send("{needs.join("")}CANCEL none\n")
    if buyer.read_line(1_024) == "BYE full" { break }

    expect_count(
      "the largest needs",
      1 + count_until(edit buyer, "ERR missing"),
      1_000 * lines_each,
    )
    sockets.push(socket)
  }

  // Clients without needs can take the rest of the room.
  loop {
    socket = net.connect("127.0.0.1", port)
    var client = listener.wrap_outgoing(socket.id(), 60s)
    client.send("PING\n")
    if client.read_line(1_024) == "BYE full" { break }
    sockets.push(socket)
  }

  supplier.send("WITHDRAW p100000\n{offer_line(offer_count)}\n")
  for reply in ["OK", "OK 100k..100k"] { expect_line(edit supplier, reply) }
  for socket in sockets {
    var buyer = listener.wrap_outgoing(socket.id(), 60s)
    buyer.send("PING\n")
    expect_line(edit buyer, "OK")
  }
}

// Connects a buyer with one need, and returns its socket and the first line that it's sent.
fn try_buyer(port: net.Port) -> (net.Conn, List<u8>) {
  socket = net.connect("127.0.0.1", port)
  var buyer = listener.wrap_outgoing(socket.id(), 60s)
  buyer.send("NEED n resistor 9..11 {ratings} qty=10\n")
  reply = buyer.read_line(1_024)
  if reply == "OK" { _ = count_until(edit buyer, "READY n") }
  (socket, reply)
}

// Connects buyers until one is turned away, and returns those that were let in.
fn fill_with_buyers(port: net.Port) -> List<net.Conn> {
  var sockets = List<net.Conn>()
  loop {
    (socket, reply) = try_buyer(port)
    if reply == "BYE full" { return sockets }
    sockets.push(socket)
  }
}

fn expect_replies(socket: net.Conn, request: Str, replies: [Str]) {
  var client = listener.wrap_outgoing(socket.id(), 60s)
  client.send("{request}\n")
  for reply in replies { expect_line(edit client, reply) }
}

// Buyers who send a whole list of needs, and stay connected once they're turned away, don't keep a
// supplier out either.
fn check_refused_lists(port: net.Port) {
  list = List.filled_by(200, n => "NEED n{n} resistor 9..11 {ratings} qty=10").join("\n")
  var refused = List<net.Conn>()
  for n in 1..=300 {
    socket = net.connect("127.0.0.1", port)
    expect_replies(socket, list, ["BYE full"])
    refused.push(socket)
    if n % 10 == 0 {
      expect_replies(net.connect("127.0.0.1", port), "SUPPLIER {token}", ["OK acme"])
    }
  }
}

// This broker has room for 47 connections, and keeps 6 of them from buyers.
fn check_room_for_suppliers(port: net.Port) {
  sign_in = "SUPPLIER {token}\n"
  expect_replies(net.connect("127.0.0.1", port), sign_in + offer_line(10), ["OK acme", "OK"])

  var buyers = fill_with_buyers(port)
  expect_count("the buyers who were let in", buyers.size, 41)

  // These stay connected for as long as the broker lets them.
  var refused = List<net.Conn>()
  for _ in 0..100 {
    (socket, reply) = try_buyer(port)
    if reply != "BYE full" { panic("a buyer too many got {reply.utf8_lossy()}") }
    refused.push(socket)
  }

  expect_replies(net.connect("127.0.0.1", port), sign_in + "WITHDRAW p10", ["OK acme", "OK"])
  for buyer in buyers { expect_replies(buyer, "PING", ["GONE n acme/p10", "OK"]) }

  check_refused_lists(port)

  expect_replies(buyers[0], "NEED o resistor 9..11 {ratings} qty=10", ["OK", "READY o"])
  expect_replies(buyers[1], "CANCEL n", ["OK"])
  _ = buyers.pop()
  _ = tasks.sleep(1s)
  expect_count("the places that came free", fill_with_buyers(port).size, 2)
}

fn main() {
  port = settings.port("PORT") else panic("PORT isn't set")
  fresh_broker = start_broker(port, memory: "100000000")
  check_room_for_suppliers(port)
  stop_broker(fresh_broker)

  first_broker = start_broker(port)
  supply(port, offer_count, offer_line)
  with_client(port, check_quota)
  with_client(port, check_most_needs)

  // There's one single, and 50,000 pairs in series.
  with_client(port, client => {
    subscribe(edit client, "100k..100k", "yes")
    expect_count("a narrow need", count_until(edit client, "READY"), 50_001)
  })

  with_client(port, client => {
    start_flood(edit client)
    client.send("CANCEL n\nPING\n")
    _ = count_until(edit client, "OK")
    expect_line(edit client, "OK")
  })

  // Commands are answered during a search.
  with_client(port, client => {
    subscribe(edit client, slow_range, "yes")
    expect_line(edit client, "MATCH n acme/p100000 single")
    _ = tasks.sleep(200ms)
    client.send("CANCEL n\n")
    tasks.limit_waits(10s, () => expect_ok_after_pairs(edit client))
  })

  expect_quick("a thousand searches", () => with_client(port, check_most_searches))
  expect_quick("200 new buyers", () => check_newcomers_are_served(port))

  // Nobody has this many, so there's nothing to search for.
  expect_quick("a need that no stock covers", () => with_client(port, client => {
    client.send("NEED n resistor {slow_range} {ratings} qty=101 pairs=yes\n")
    for reply in ["OK", "READY n"] { expect_line(edit client, reply) }
  }))

  // A search doesn't hold up a shutdown.
  with_client(port, client => {
    start_flood(edit client)
    _ = tasks.all(() => count_until(edit client, "BYE shutdown"), () => stop_broker(first_broker))
  })

  second_broker = start_broker(port)

  // This buyer reads nothing while the offers are withdrawn, and then hears of every one.
  with_client(port, client => {
    subscribe(edit client, "0..1M", "no")
    supply(port, withdrawn_count, n => "WITHDRAW p{n}")
    client.send("PING\n")
    expect_count("a wide need after a restart", count_until(edit client, "READY"), offer_count)
    expect_count("its withdrawals", count_until(edit client, "OK"), withdrawn_count)
  })

  stop_broker(second_broker)

  small_broker = start_broker(port, memory: "100M")
  with_client(port, supplier => check_full_broker(port, edit supplier, "1G..2G", 2))
  stop_broker(small_broker)

  // Each need holds a full shortlist.
  listing_broker = start_broker(port, memory: "100M")
  with_client(port, supplier => check_full_broker(port, edit supplier, "20000..20030 best=20", 22))
  stop_broker(listing_broker)
}
