// Runs the built broker on as many offers as a supplier may have, with the most needs and matches.
import exec
import tasks
import ./helpers/broker { start_broker, stop_broker, with_broker }
import ./helpers/checks { expect_count, run_within }
import ./helpers/client { Client }
import ./helpers/sender { Sender }
import ./helpers/whole_ohms { offer_of_ohms, ratings }

const offer_count = 100_000     // one supplier's quota
const withdrawn_count = 12_000  // more than the store's history holds

fn subscribe(range: Str, pairs: Str) -> Client {
  var buyer = Client()
  buyer.ask("NEED n resistor {range} {ratings} qty=10 pairs={pairs}", ["OK"])
  buyer
}

// ## Quotas

fn check_quota() {
  var client = Client.signed_in(:acme)
  client.ask("{offer_of_ohms(offer_count + 1)}\nOFFERS\nPING", ["ERR full", "OK {offer_count}"])
  expect_count("the list of offers", client.count_until("OK"), offer_count)
}

fn check_most_needs() {
  var client = Client()
  for n in 1..=1_001 { client.send("NEED n{n} resistor {n}..{n} {ratings} qty=10") }

  expect_count("a thousand needs", client.count_until("ERR full"), 3_000)
}

// ## Searches

// Each of these needs has billions of pairs, and none of them holds up the next.
fn check_most_searches() {
  var client = Client()
  for n in 1..=1_000 {
    client.send("NEED n{n} resistor {100_001 + n}R..200k {ratings} qty=10 pairs=yes")
  }

  for _ in 1..=1_000 { client.expect_lines(["OK"]) }
}

// This need has 90,001 singles, and then 25 million pairs.
fn start_flood() -> Client {
  var buyer = subscribe("10k..200k", "yes")
  for _ in 0..100_000 { buyer.expect_lines(["MATCH"]) }
  buyer
}

// This need has billions of pairs, but none among the first 49,999 offers, so its search is silent
// at first.
const slow_range = "100k..200k"

// The search may have reached its pairs before it reads the command.
fn expect_ok_after_pairs(edit client: Client) {
  loop {
    line = client.read_line()
    if line == "OK" { return }
    if not (line.starts_with("MATCH n ") and line.contains(" series ")) {
      panic("expected a pair or OK, and got {line}")
    }
  }
}

// Nobody who connects has to wait for the searches of those who came before.
fn check_newcomers_are_served() {
  var buyers = List<Client>()
  for _ in 0..200 {
    var buyer = Client()
    buyer.send("NEED n resistor {slow_range} {ratings} qty=10 pairs=yes")
    buyers.push(buyer)
  }

  for edit buyer in buyers { buyer.expect_lines(["OK", "MATCH n acme/p100000 single"]) }
  Client.signed_in(:acme).ask("WITHDRAW p1\n{offer_of_ohms(1)}", ["OK", "OK 1R..1R"])
}

// There's one single, and 50,000 pairs in series.
fn check_narrow_need() {
  var buyer = subscribe("100k..100k", "yes")
  expect_count("a narrow need's matches", buyer.count_until("READY"), 50_001)
}

fn check_cancel_ends_flood() {
  var buyer = start_flood()
  buyer.send("CANCEL n\nPING")
  _ = buyer.count_until("OK")
  buyer.expect_lines(["OK"])
}

fn check_commands_are_answered_during_search() {
  var buyer = subscribe(slow_range, "yes")
  buyer.expect_lines(["MATCH n acme/p100000 single"])
  _ = tasks.sleep(200ms)
  buyer.send("CANCEL n")
  tasks.limit_waits(10s, () => expect_ok_after_pairs(edit buyer))
}

// Nobody has this many, so there's nothing to search for.
fn check_need_that_no_stock_covers() {
  Client().ask("NEED n resistor {slow_range} {ratings} qty=101 pairs=yes", ["OK", "READY n"])
}

fn check_searches() {
  check_narrow_need()
  check_cancel_ends_flood()
  check_commands_are_answered_during_search()

  // Each of these should take a second or two.
  _ = run_within(30s, "a thousand searches", check_most_searches)
  _ = run_within(30s, "200 new buyers", check_newcomers_are_served)
  _ = run_within(30s, "a need that no stock covers", check_need_that_no_stock_covers)
}

fn check_search_does_not_hold_up_shutdown(broker: exec.Child) {
  var buyer = start_flood()
  _ = tasks.all(() => buyer.count_until("BYE shutdown"), () => stop_broker(broker))
}

// ## After a restart

// This buyer reads nothing while the offers are withdrawn, and then hears of every one.
fn check_buyer_who_is_far_behind() {
  var buyer = subscribe("0..1M", "no")
  Sender.in_bulk(:acme).send(withdrawn_count, i => "WITHDRAW p{i + 1}")
  buyer.send("PING")
  expect_count("a wide need's matches after a restart", buyer.count_until("READY"), offer_count)
  expect_count("its withdrawals", buyer.count_until("OK"), withdrawn_count)
}

// Buyers who each take all the memory that they may are turned away before it runs out.
fn check_full_broker(part: Str, lines_each: Int) {
  sizes = "size=01005,0201,0402,0603,0805,1206,1210,1812,2010,2220,2512"
  needs = List.filled_by(1_000, n => "NEED {n.zero_pad(64)} resistor {part} {sizes} volts=1 qty=1")
  var supplier = Client.signed_in(:acme), clients = List<Client>()
  loop {
    var buyer = Client()
    buyer.send("{needs.join("\n")}\nCANCEL none")
    if buyer.read_line() == "BYE full" { break }

    expect_count(
      "the largest needs' lines",
      1 + buyer.count_until("ERR missing"),
      1_000 * lines_each,
    )
    clients.push(buyer)
  }

  // Clients without needs can take the rest of the room.
  loop {
    var client = Client()
    client.send("PING")
    if client.read_line() == "BYE full" { break }
    clients.push(client)
  }

  supplier.ask("WITHDRAW p100000\n{offer_of_ohms(offer_count)}", ["OK", "OK 100k..100k"])
  for edit client in clients { client.ask("PING", ["OK"]) }
}

fn main() {
  broker = start_broker()
  Sender.in_bulk(:acme).send(offer_count, i => offer_of_ohms(i + 1))
  check_quota()
  check_most_needs()
  check_searches()
  check_search_does_not_hold_up_shutdown(broker)

  // These start again on what was saved. In the last, each need holds a full shortlist.
  with_broker(run: check_buyer_who_is_far_behind)
  with_broker("100M", run: () => check_full_broker("1G..2G", 2))
  with_broker("100M", run: () => check_full_broker("20000..20030 best=20", 22))
}
