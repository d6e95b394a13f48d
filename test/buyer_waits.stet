// Times what buyers wait for while suppliers send their lists again, on the built broker.
import net
import settings
import tasks
import server/listener
import ./helpers/broker { bolt_token, token, with_client }
import ./helpers/shortage {
  Buyer, Sender, any_size, capacitor, expect_within, list_size, needs, resistor, with_fresh_broker,
}

// No two of these are tight enough to make a pair, but each is nearly right for hundreds of others.
fn check_withdrawal_after_refresh(port: net.Port) {
  (acme, bolt) = (Sender { token, connections: 100, ahead: 10 }, Sender { token: bolt_token })
  acme.send(port, list_size, i => resistor(i, "tol=5%"))

  socket = net.connect("127.0.0.1", port)
  var client = listener.wrap_outgoing(socket.id(), 60s), buyer = Buyer {}
  client.send(needs(24, any_size))
  buyer.read_until(edit client, 20s, "24 READYs with no match", it => it.ready.size == 24)
  if not buyer.held.is_empty() { panic("no need has a match") }

  bolt.send(port, 1, _ => "OFFER g resistor 4k7 tol=1% size=0603 volts=50 pack=100 stock=5000")
  buyer.read_until(edit client, 5s, "a new match", it => it.held.has("n4700 bolt/g"))

  (answered_at, asked_at) = tasks.all(
    () => {
      buyer.read_until(edit client, 2m, "a refresh and a PING", it => it.replies == 25)
      Clock.monotonic()
    },
    () => {
      acme.send(port, list_size, i => resistor(i, "tol=5%", stock: 4_000))
      bolt.send(port, 1, _ => "WITHDRAW g")
      var sender = listener.wrap_outgoing(socket.id(), 60s)
      sender.send("PING\n")
      sender.flush()
      Clock.monotonic()
    },
  )

  expect_within(5s, "the GONEs and the OK", answered_at - asked_at)
  if not buyer.held.is_empty() { panic("the buyer still holds {buyer.held.size} matches") }
}

// Each of these has a long search to make.
fn check_needs_sent_ahead(port: net.Port) {
  with_client(port, client => {
    var buyer = Buyer {}
    client.send(needs(1_000, any_size))
    buyer.read_until(edit client, 10s, "the OKs for 1,000 needs", it => it.replies == 1_000)
  })
}

fn check_ready_while_other_kind_changes(port: net.Port) {
  (acme, bolt) = (Sender { token }, Sender { token: bolt_token, connections: 100, ahead: 10 })
  acme.send(port, 480, i => resistor(i, "tol=1%"))
  bolt.send(port, 20_000, i => capacitor(i))
  tasks.cancel_when(
    () => with_client(port, client => {
      var buyer = Buyer {}
      client.send(needs(1_000, "size=0603"))
      buyer.read_until(edit client, 20s, "1,000 READYs", it => it.ready.size == 1_000)
      if buyer.held.size != 13_929 { panic("the buyer holds {buyer.held.size} matches") }
    }),
    () => bolt.keep_refreshing(port, 20_000, capacitor),
  )
}

fn main() {
  port = settings.port("PORT") else panic("PORT isn't set")
  with_fresh_broker(port, "withdrawal", () => {
    check_withdrawal_after_refresh(port)
    check_needs_sent_ahead(port)
  })

  with_fresh_broker(port, "other-kind", () => check_ready_while_other_kind_changes(port))
}
