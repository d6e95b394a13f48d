// Fills the built broker with buyers, and checks that a supplier still gets in.
import tasks
import ./helpers/broker { with_broker }
import ./helpers/checks { expect_count }
import ./helpers/client { Client }
import ./helpers/sender { send_one }
import ./helpers/whole_ohms { offer_of_ohms, ratings }

// Connects a buyer with one need, and returns it with the first line that it's sent.
fn try_buyer() -> (Client, Text) {
  var buyer = Client()
  buyer.send("NEED n resistor 9..11 {ratings} qty=10")
  reply = buyer.read_line()
  if reply == "OK" { _ = buyer.count_until("READY n") }
  (buyer, reply)
}

// Connects buyers until one is turned away, and returns those that were let in.
fn fill_with_buyers() -> List<Client> {
  var buyers = List<Client>()
  loop {
    (buyer, reply) = try_buyer()
    if reply == "BYE full" { return buyers }
    buyers.push(buyer)
  }
}

// Buyers who send a whole list of needs, and stay connected once they're turned away, don't keep a
// supplier out either.
fn check_refused_lists() {
  list = List.filled_by(200, n => "NEED n{n} resistor 9..11 {ratings} qty=10").join("\n")
  var refused = List<Client>()
  for n in 1..=300 {
    var buyer = Client()
    buyer.ask(list, ["BYE full"])
    refused.push(buyer)
    if n % 10 == 0 { _ = Client.signed_in(:acme) }
  }
}

fn check_room_for_suppliers() {
  send_one(:acme, offer_of_ohms(10))

  var buyers = fill_with_buyers()
  expect_count("the buyers who were let in", buyers.size, 41)

  // These stay connected for as long as the broker lets them.
  var refused = List<Client>()
  for _ in 0..100 {
    (buyer, reply) = try_buyer()
    if reply != "BYE full" { panic("a buyer too many got {reply}") }
    refused.push(buyer)
  }

  send_one(:acme, "WITHDRAW p10")
  for edit buyer in buyers { buyer.ask("PING", ["GONE n acme/p10", "OK"]) }

  check_refused_lists()

  buyers[0].ask("NEED o resistor 9..11 {ratings} qty=10", ["OK", "READY o"])
  buyers[1].ask("CANCEL n", ["OK"])
  _ = buyers.pop()
  _ = tasks.sleep(1s)
  expect_count("the places that came free", fill_with_buyers().size, 2)
}

// This much memory is room for 47 connections, of which 6 are kept from buyers.
fn main() { with_broker("100000000", run: check_room_for_suppliers) }
