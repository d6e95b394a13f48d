// Times the built broker's shortlists while a supplier keeps replacing the best offers. It needs a
// quiet machine.
import tasks
import /test/helpers/broker { with_broker }
import /test/helpers/buyer { Buyer }
import /test/helpers/sender { Sender }
import /test/helpers/shortage { any_size, list_size, needs, resistor }

// All have the same price, so the oldest are the best, and a refresh replaces those first.
fn offer(i: Int, stock: Int) -> Text { resistor(i, "tol=1% price=0.01", stock) }

fn check_lists_keep_coming() {
  var buyer = Buyer()
  buyer.client.send(needs(24, "{any_size} best=5"))
  for what in ["24 shortlists", "an update of each", "another update of each"] {
    buyer.ready.clear()
    buyer.read_until(20s, what, it => it.ready.size == 24)
  }
}

fn check_last_list() {
  last = ["p64", "p184", "p304", "p424", "p544"].map(id => "n4700 acme/{id}")
  var buyer = Buyer()
  buyer.client.send(needs(24, "{any_size} best=5"))
  _ = tasks.all(
    () => buyer.read_until(2m, "a refresh", it => last.all(name => it.held.has(name))),
    () => Sender { supplier: :acme }.send(list_size, i => offer(i, 4_000)),
  )
}

fn main() {
  with_broker("8G", run: () => {
    Sender.in_bulk(:acme, ahead: 10).send(list_size, i => offer(i, 5_000))

    // It replaces about 500 offers a second, and then as many as it can.
    for pause in [18ms, 0s] {
      acme = Sender { supplier: :acme, ahead: 10, pause }
      tasks.cancel_when(
        check_lists_keep_coming,
        () => acme.keep_refreshing(list_size, 5_001, offer),
      )
    }

    check_last_list()
  })
}
