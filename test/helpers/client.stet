// A connection to the built broker. Dropping it closes it.
import net
import server/listener { Connection }
import ./broker { Supplier }

pub type Client { socket: net.Conn, connection: Connection }

const usual_patience = 60s  // how long a read or a write may wait

pub fn Client.new(patience: Duration = usual_patience) -> Client {
  socket = net.connect("127.0.0.1", broker.port())
  connection = listener.wrap_outgoing(socket.id(), patience)
  Client { socket, connection }
}

pub fn Client.signed_in(supplier: Supplier) -> Client {
  var client = Client()
  client.ask("SUPPLIER {supplier.token}", ["OK {supplier.name}"])
  client
}

// Adds the last line's end.
pub fn Client.send(edit self, lines: Str) { @connection.send("{lines}\n") }

pub fn Client.read_line(edit self) -> Text { @connection.read_line(1_024).utf8_lossy() }

// The next lines have to have these starts.
pub fn Client.expect_lines(edit self, starts: [Str]) {
  for start in starts {
    line = @read_line()
    if not line.starts_with(start) { panic("expected {start}, and got {line}") }
  }
}

pub fn Client.ask(edit self, lines: Str, replies: [Str]) {
  @send(lines)
  @expect_lines(replies)
}

// Reads through the next line that has this start, and returns how many came before it.
pub fn Client.count_until(edit self, start: Str) -> Int {
  var count = 0
  while not @read_line().starts_with(start) { count += 1 }
  count
}

// Lets another task write on a client's connection while the client is reading.
pub type Writer { socket: net.ConnId }

pub fn Client.writer(self) -> Writer { Writer { socket: @socket.id() } }

pub fn Writer.send(self, lines: Str) {
  var connection = listener.wrap_outgoing(@socket, usual_patience)
  connection.send("{lines}\n")
  connection.flush()
}
