// Checks that buyers don't slow a supplier whose parts they don't want.
import net
import tasks
import server/listener
import ./broker { bolt_token, expect_line, token, with_client }
import ./shortage { Sender, any_size, capacitor, expect_within, needs, resistor, with_fresh_broker }

// A list may take `most_times` as long as it does with no buyers.
pub data Trial { port: net.Port, list_size: Int, most_times: Int }

pub fn Trial.run(self) {
  with_fresh_broker(@port, "silent", () => @check_silent_buyers())
  with_fresh_broker(@port, "searching", () => @check_searching_buyer())
}

fn Trial.time(
  self,
  sender: Sender,
  limit: Duration,
  command: concurrent fn(Int) -> Text,
) -> Duration {
  start = Clock.monotonic()
  tasks.limit_waits(limit, () => sender.send(@port, @list_size, command)) catch e {
    panic("a list stopped after {Clock.monotonic() - start}, with {e}")
  }

  Log.line("a list took {Clock.monotonic() - start}")
  Clock.monotonic() - start
}

fn expect_each_to_hear(buyers: [net.Conn], line: Str) {
  for socket in buyers {
    var buyer = listener.wrap_outgoing(socket.id(), 60s)
    expect_line(edit buyer, line)
  }
}

fn silent_buyers(port: net.Port, part: Str) -> List<net.Conn> {
  var sockets = List<net.Conn>()
  for _ in 0..1_000 {
    socket = net.connect("127.0.0.1", port)
    var buyer = listener.wrap_outgoing(socket.id(), 60s)
    buyer.send("NEED x {part} size=0603 volts=16 qty=100\n")
    for reply in ["OK", "READY x"] { expect_line(edit buyer, reply) }
    sockets.push(socket)
  }

  sockets
}

fn expect_prompt(port: net.Port, buyers: [net.Conn], command: Str, notice: Str) {
  Sender { token: bolt_token }.send(port, 1, _ => command)
  start = Clock.monotonic()
  expect_each_to_hear(buyers, notice)
  expect_within(2s, "telling every buyer", Clock.monotonic() - start)
}

fn Trial.check_silent_buyers(self) {
  acme = Sender { token }
  to_offer = @time(acme, forever, i => resistor(i, "tol=1%"))
  to_withdraw = @time(acme, forever, i => "WITHDRAW p{i}")
  for (part, wanted, quote) in [
    ("capacitor 90n..110n", "capacitor 100n", "worst=95nF..105nF value=100nF"),
    ("resistor 2M..3M", "resistor 2M2", "worst=2.09M..2.31M value=2.2M"),
  ] {
    buyers = silent_buyers(@port, part)
    offer = "OFFER k {wanted} tol=5% size=0603 volts=50 pack=100 stock=5000"
    _ = @time(acme, to_offer * @most_times, i => resistor(i, "tol=1%"))
    expect_prompt(@port, buyers, offer, "MATCH x bolt/k single {quote} size=0603 buy=100")
    _ = @time(acme, to_withdraw * @most_times, i => "WITHDRAW p{i}")
    expect_prompt(@port, buyers, "WITHDRAW k", "GONE x bolt/k")
  }
}

fn Trial.check_searching_buyer(self) {
  bolt = Sender { token: bolt_token }
  Sender { token, connections: 100, ahead: 10 }.send(@port, 100_000, i => resistor(i, "tol=1%"))
  to_offer = @time(bolt, forever, i => capacitor(i))
  _ = tasks.cancel_when(
    () => @time(bolt, to_offer * @most_times, i => capacitor(i, stock: 4_000)),
    () => keep_searching(@port),
  )
}

// Reads matches as fast as it can until it's canceled. They have to keep coming.
fn keep_searching(port: net.Port) {
  with_client(port, buyer => {
    buyer.send(needs(24, any_size))
    buyer.idle_timeout = 5s
    while not tasks.is_canceled() { _ = buyer.read_line(1_024) }
  }) catch e {
    if not tasks.is_canceled() { panic("the matches stopped, with {e}") }
  }
}
