// A buyer who follows every line that it's sent.
import ./checks { run_within }
import ./client { Client }

// What a buyer knows from the lines that it has read. A match is held as its need and its name.
pub data Buyer {
  client: Client,
  held: Set<Text> = Set(),
  ready: Set<Text> = Set(),
  replies: Int = 0,
}

pub fn Buyer.new() -> Buyer { Buyer { client: Client() } }

fn Buyer.hear(edit self, line: Str) {
  is_right = match line.words().list() {
    ["MATCH", need, name, ..] => @held.add("{need} {name}")
    ["GONE" | "OUTBID", need, name] => @held.swap_remove("{need} {name}")
    ["READY", need] => {
      @ready.add(need)
      true
    }
    ["OK"] => {
      @replies += 1
      true
    }
    else => false
  }

  if not is_right { panic("the buyer shouldn't have got {line}") }
}

// Reads until the test is true, which has to be within the limit.
pub fn Buyer.read_until(edit self, limit: Duration, what: Str, test: fn(Buyer) -> Bool) {
  _ = run_within(limit, what, () => {
    while not test(self) { @hear(@client.read_line()) }
  })
}
