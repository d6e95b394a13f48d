// Times the built broker's shortlists while a supplier keeps replacing the best offers. It's
// run like supplier_waits.stet.
import net
import settings
import tasks
import /test/helpers/broker { token, with_client }
import /test/helpers/shortage {
  Buyer, Sender, any_size, list_size, needs, resistor, with_fresh_broker,
}

// All have the same price, so the oldest are the best, and a refresh replaces those first.
fn offer(i: Int, stock: Int) -> Text { resistor(i, "tol=1% price=0.01", stock) }

fn check_lists_keep_coming(port: net.Port) {
  with_client(port, client => {
    var buyer = Buyer {}
    client.send(needs(24, "{any_size} best=5"))
    for what in ["24 shortlists", "an update of each", "another update of each"] {
      buyer.ready.clear()
      buyer.read_until(edit client, 20s, what, it => it.ready.size == 24)
    }
  })
}

fn check_last_list(port: net.Port) {
  last = ["p64", "p184", "p304", "p424", "p544"].map(id => "n4700 acme/{id}")
  with_client(port, client => {
    var buyer = Buyer {}
    client.send(needs(24, "{any_size} best=5"))
    _ = tasks.all(
      () => buyer.read_until(
        edit client,
        2m,
        "a refresh",
        it => last.all(name => it.held.has(name)),
      ),
      () => Sender { token }.send(port, list_size, i => offer(i, 4_000)),
    )
  })
}

fn main() {
  port = settings.port("PORT") else panic("PORT isn't set")
  with_fresh_broker(port, "data", () => {
    Sender { token, connections: 100, ahead: 10 }.send(port, list_size, i => offer(i, 5_000))

    // It replaces about 500 offers a second, and then as many as it can.
    for acme in [Sender { token, ahead: 10, pause: 18ms }, Sender { token, ahead: 10 }] {
      tasks.cancel_when(
        () => check_lists_keep_coming(port),
        () => acme.keep_refreshing(port, list_size, offer),
      )
    }

    check_last_list(port)
  })
}
