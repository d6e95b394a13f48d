// Sends a supplier's list of offers or withdrawals.
import tasks
import ./broker { Supplier }
import ./client { Client }

// A supplier, and how it sends a list: on how many connections, how many lines ahead on each, and
// how long it waits after those.
pub data Sender {
  supplier: Supplier,
  connections: Int = 1,
  ahead: Int = 1_000,
  pause: Duration = 0s,
}

// Over many connections, the broker can batch its syncs.
pub fn Sender.in_bulk(supplier: Supplier, ahead: Int = 1) -> Sender {
  Sender { supplier, connections: 100, ahead }
}

// Sends the commands for 0 up to `count`, and returns once each has had its OK.
pub fn Sender.send(self, count: Int, command: concurrent fn(Int) -> Text) {
  tasks.each_index(@connections, at => {
    var client = Client.signed_in(@supplier)
    for first in at * @ahead..count by @connections * @ahead {
      end = min(first + @ahead, count)
      client.send(List.filled_by(end - first, i => command(first + i)).join("\n"))
      for _ in first..end { client.expect_lines(["OK"]) }
      if @pause > 0s { _ = tasks.sleep(@pause) }
    }
  })
}

pub fn send_one(supplier: Supplier, command: Str) {
  Client.signed_in(supplier).ask(command, ["OK"])
}

// Sends a list over and over until it's canceled. `offer` gets each item's place and a stock, which
// is one more each time round.
pub fn Sender.keep_refreshing(
  self,
  size: Int,
  first_stock: Int,
  offer: concurrent fn(Int, Int) -> Text,
) {
  @send(1_000 * size, i => offer(i % size, first_stock + i / size)) catch e {
    if not tasks.is_canceled() { panic("a change failed: {e}") }
  }
}
