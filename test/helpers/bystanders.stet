// Checks that buyers don't slow a supplier whose parts they don't want. test/ and slow/ each have a
// script that runs this.
import tasks
import ./broker { with_broker }
import ./checks { expect_within, run_within }
import ./client { Client }
import ./sender { Sender, send_one }
import ./shortage { any_size, capacitor, needs, resistor }

// A list may take `most_times` as long as it does with no buyers.
pub data Trial { list_size: Int, most_times: Int }

pub fn Trial.run(self) {
  with_broker("8G", "silent", () => @check_silent_buyers())
  with_broker("8G", "searching", () => @check_searching_buyer())
}

fn Trial.time(
  self,
  sender: Sender,
  limit: Duration,
  command: concurrent fn(Int) -> Text,
) -> Duration {
  run_within(limit, "a list", () => sender.send(@list_size, command))
}

fn silent_buyers(part: Str) -> List<Client> {
  var buyers = List<Client>()
  for _ in 0..1_000 {
    var buyer = Client()
    buyer.ask("NEED x {part} size=0603 volts=16 qty=100", ["OK", "READY x"])
    buyers.push(buyer)
  }

  buyers
}

fn expect_prompt(edit buyers: List<Client>, command: Str, notice: Str) {
  send_one(:bolt, command)
  start = Clock.monotonic()
  for edit buyer in buyers { buyer.expect_lines([notice]) }
  expect_within(2s, "telling every buyer", Clock.monotonic() - start)
}

fn Trial.check_silent_buyers(self) {
  acme = Sender { supplier: :acme }
  to_offer = @time(acme, forever, i => resistor(i, "tol=1%"))
  to_withdraw = @time(acme, forever, i => "WITHDRAW p{i}")
  for (part, wanted, quote) in [
    ("capacitor 90n..110n", "capacitor 100n", "worst=95nF..105nF value=100nF"),
    ("resistor 2M..3M", "resistor 2M2", "worst=2.09M..2.31M value=2.2M"),
  ] {
    var buyers = silent_buyers(part)
    offer = "OFFER k {wanted} tol=5% size=0603 volts=50 pack=100 stock=5000"
    _ = @time(acme, to_offer * @most_times, i => resistor(i, "tol=1%"))
    expect_prompt(edit buyers, offer, "MATCH x bolt/k single {quote} size=0603 buy=100")
    _ = @time(acme, to_withdraw * @most_times, i => "WITHDRAW p{i}")
    expect_prompt(edit buyers, "WITHDRAW k", "GONE x bolt/k")
  }
}

fn Trial.check_searching_buyer(self) {
  bolt = Sender { supplier: :bolt }
  Sender.in_bulk(:acme, ahead: 10).send(100_000, i => resistor(i, "tol=1%"))
  to_offer = @time(bolt, forever, i => capacitor(i))
  _ = tasks.cancel_when(
    () => @time(bolt, to_offer * @most_times, i => capacitor(i, stock: 4_000)),
    keep_searching,
  )
}

// Reads matches as fast as it can until it's canceled. They have to keep coming.
fn keep_searching() {
  {
    var buyer = Client(patience: 5s)
    buyer.send(needs(24, any_size))
    while not tasks.is_canceled() { _ = buyer.read_line() }
  } catch e {
    if not tasks.is_canceled() { panic("the matches stopped, with {e}") }
  }
}
