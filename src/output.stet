// Writes replies and notices to a client.
import server/listener { Connection }
import ./announcement { Announcement }
import ./notices

const write_size = 32 << 10

// Gathers notices into writes of about `write_size` bytes.
pub type Output {
  unsent: Text = "",
  pub readonly waited: Duration = 0s,  // how long it has waited for the client to read
}

pub fn Output.new() -> Output { Output {} }

pub fn Output.add(edit self, edit connection: Connection, told: Announcement) {
  @unsent.add(notices.line(told.notice))
  if @unsent.size >= write_size {
    start = Clock.monotonic()
    @flush(edit connection)
    @waited += Clock.monotonic() - start
  }
}

pub fn Output.flush(edit self, edit connection: Connection) {
  if @unsent.is_empty() { return }
  send_now(edit connection, @unsent)
  @unsent.clear()
}

// `send` alone holds the text back for as long as more requests are waiting. And a write is the
// only way to find out that the client who sent them has left.
pub fn send_now(edit connection: Connection, text: Str) {
  claim if succeeds {
    after Connection.send returned _ { Connection.flush returned _ }
  }

  connection.send(text)
  connection.flush()
}
