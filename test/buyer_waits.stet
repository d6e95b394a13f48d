// Times what buyers wait for while suppliers send their lists again, on the built broker.
import tasks
import ./helpers/broker { with_broker }
import ./helpers/buyer { Buyer }
import ./helpers/checks { expect_count, expect_within }
import ./helpers/sender { Sender, send_one }
import ./helpers/shortage { any_size, capacitor, list_size, needs, resistor }

// No two of these are tight enough to make a pair, but each is nearly right for hundreds of others.
fn check_withdrawal_after_refresh() {
  acme = Sender.in_bulk(:acme, ahead: 10)
  acme.send(list_size, i => resistor(i, "tol=5%"))

  var buyer = Buyer()
  buyer.client.send(needs(24, any_size))
  buyer.read_until(20s, "24 READYs with no match", it => it.ready.size == 24)
  expect_count("the matches at first", buyer.held.size, 0)

  send_one(:bolt, "OFFER g resistor 4k7 tol=1% size=0603 volts=50 pack=100 stock=5000")
  buyer.read_until(5s, "a new match", it => it.held.has("n4700 bolt/g"))

  writer = buyer.client.writer()
  (answered_at, asked_at) = tasks.all(
    () => {
      buyer.read_until(2m, "a refresh and a PING", it => it.replies == 25)
      Clock.monotonic()
    },
    () => {
      acme.send(list_size, i => resistor(i, "tol=5%", stock: 4_000))
      send_one(:bolt, "WITHDRAW g")
      writer.send("PING")
      Clock.monotonic()
    },
  )

  expect_within(5s, "the GONEs and the OK", answered_at - asked_at)
  expect_count("the matches at the end", buyer.held.size, 0)
}

// Each of these has a long search to make.
fn check_needs_sent_ahead() {
  var buyer = Buyer()
  buyer.client.send(needs(1_000, any_size))
  buyer.read_until(10s, "the OKs for 1,000 needs", it => it.replies == 1_000)
}

fn check_ready_while_other_kind_changes() {
  bolt = Sender.in_bulk(:bolt, ahead: 10)
  Sender { supplier: :acme }.send(480, i => resistor(i, "tol=1%"))
  bolt.send(20_000, i => capacitor(i))
  tasks.cancel_when(
    () => {
      var buyer = Buyer()
      buyer.client.send(needs(1_000, "size=0603"))
      buyer.read_until(20s, "1,000 READYs", it => it.ready.size == 1_000)
      expect_count("the matches of 1,000 needs", buyer.held.size, 13_929)
    },
    () => bolt.keep_refreshing(20_000, 5_001, capacitor),
  )
}

fn main() {
  with_broker("8G", "withdrawal", () => {
    check_withdrawal_after_refresh()
    check_needs_sent_ahead()
  })

  with_broker("8G", "other-kind", check_ready_while_other_kind_changes)
}
