// The lists and needs of a shortage, in which suppliers keep sending their lists again.
import net
import tasks
import server/listener { Connection }
import ./broker { expect_line, start_broker, stop_broker, with_client }

pub const list_size = 100_000

const e24 = [
  10, 11, 12, 13, 15, 16, 18, 20, 22, 24, 27, 30, 33, 36, 39, 43, 47, 51, 56, 62, 68, 75, 82, 91,
]

const sizes: List<Text> = ["0402", "0603", "0805", "1206"]

// They go round the 120 E24 values from 10 ohms to 910k, and then round the sizes.
pub fn resistor(i: Int, terms: Str, stock: Int = 5_000) -> Text {
  (value, size) = (e24[i % 24] * 10.pow(i % 120 / 24), sizes[i / 120 % 4])
  "OFFER p{i} resistor {value} size={size} volts=50 pack=100 stock={stock} {terms}"
}

pub fn capacitor(i: Int, stock: Int = 5_000) -> Text {
  "OFFER c{i} capacitor {e24[i % 24]}n tol=10% size=0603 volts=50 pack=100 stock={stock}"
}

pub const any_size = "size=0402,0603,0805,1206"

// Needs with room for pairs, which go round the E24 values from 1k to 9k1, give or take 2%.
pub fn needs(count: Int, terms: Str) -> Text {
  List
    .filled_by(count, i => {
      (value, round) = (e24[i % 24], if i < 24 { "" } else { "-{i / 24}" })
      range = "{98 * value}..{102 * value}"
      "NEED n{100 * value}{round} resistor {range} volts=25 qty=100 pairs=yes {terms}\n"
    })
    .join("")
}

pub fn with_fresh_broker<E>(port: net.Port, name: Str, run: fn() fails E) {
  server = start_broker(port, memory: "8G", folder: name)
  run()
  stop_broker(server)
}

// A supplier, and how it sends a list: on how many connections, how many lines ahead on each, and
// how long it waits after those.
pub data Sender { token: Text, connections: Int = 1, ahead: Int = 1_000, pause: Duration = 0s }

// Sends the commands for 0 up to `count`, and returns once each has had its OK.
pub fn Sender.send(self, port: net.Port, count: Int, command: concurrent fn(Int) -> Text) {
  tasks.each_index(@connections, at => with_client(port, client => {
    client.send("SUPPLIER {@token}\n")
    expect_line(edit client, "OK")
    for first in at * @ahead..count by @connections * @ahead {
      end = min(first + @ahead, count)
      client.send(List.filled_by(end - first, i => "{command(first + i)}\n").join(""))
      for _ in first..end { expect_line(edit client, "OK") }
      if @pause > 0s { _ = tasks.sleep(@pause) }
    }
  }))
}

// Sends a list over and over, each time with more stock, until it's canceled.
pub fn Sender.keep_refreshing(
  self,
  port: net.Port,
  size: Int,
  offer: concurrent fn(Int, Int) -> Text,
) {
  @send(port, 1_000 * size, i => offer(i % size, 5_001 + i / size)) catch e {
    if not tasks.is_canceled() { panic("a change failed: {e}") }
  }
}

pub fn expect_within(limit: Duration, what: Str, taken: Duration) {
  if taken > limit { panic("{what} took {taken}, which is over {limit}") }
  Log.line("{what} took {taken}")
}

// What a buyer knows from the lines that it has read. A match is held as its need and its name.
pub data Buyer { held: Set<Text> = Set(), ready: Set<Text> = Set(), replies: Int = 0 }

pub fn Buyer.hear(edit self, line: Str) {
  is_right = match line.words().list() {
    ["MATCH", need, name, ..] => @held.add("{need} {name}")
    ["GONE" | "OUTBID", need, name] => @held.swap_remove("{need} {name}")
    ["READY", need] => {
      @ready.add(need)
      true
    }
    ["OK"] => {
      @replies += 1
      true
    }
    else => false
  }

  if not is_right { panic("the buyer shouldn't have got {line}") }
}

// Reads until the test is true, which has to be within the limit.
pub fn Buyer.read_until(
  edit self,
  edit client: Connection,
  limit: Duration,
  what: Str,
  test: fn(Buyer) -> Bool,
) {
  start = Clock.monotonic()
  tasks.limit_waits(limit, () => {
    while not test(self) { @hear(client.read_line(1_024).utf8_lossy()) }
  }) catch e {
    panic("{what}: stopped after {Clock.monotonic() - start}, with {e}")
  }

  Log.line("{what} took {Clock.monotonic() - start}")
}
