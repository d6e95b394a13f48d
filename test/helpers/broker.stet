// Starts the built broker, and talks to it, for the scripts in test/ and slow/.
import exec
import net
import tasks
import server/listener { Connection }

pub const token: Literal = "0123456789abcdef"
pub const bolt_token: Literal = "fedcba9876543210"

pub fn start_broker(port: net.Port, memory: Setting = "2G", folder: Str = "data") -> exec.Child {
  program = Env.get("PROGRAM") else panic("PROGRAM isn't set")
  command = exec.any_program(program, ["--listen", "127.0.0.1:{port}", "--data", folder])
  suppliers = exec.EnvVar { name: "SUPPLIERS", value: "acme:{token},bolt:{bolt_token}" }
  limit = exec.EnvVar { name: "STET_MEMORY", value: memory }
  :started(broker) = exec.start(command, exec.Start { output: :pipe, settings: [suppliers, limit] })
    else panic("the broker didn't start")
  if Exec.stream(broker, :output)?.next() is none { panic("the broker didn't listen") }
  broker
}

pub fn stop_broker(broker: exec.Child) {
  if exec.stop(broker, :term, 10s) is not :exited(0) { panic("the broker didn't stop cleanly") }
}

pub fn with_client<E>(port: net.Port, talk: fn(edit Connection) fails E) {
  socket = net.connect("127.0.0.1", port)
  var client = listener.wrap_outgoing(socket.id(), 60s)
  talk(edit client)
}

pub fn expect_line(edit client: Connection, start: Str) {
  line = client.read_line(1_024)
  if not line.starts_with(start) { panic("expected {start}, and got {line.utf8_lossy()}") }
}

// Reads through the next line that has this start, and returns how many came before it.
pub fn count_until(edit client: Connection, start: Str) -> Int {
  var count = 0
  while not client.read_line(1_024).starts_with(start) { count += 1 }
  count
}

// Sends the commands for 1 to `count` over many connections, so that the broker can batch its
// syncs.
pub fn supply(port: net.Port, count: Int, command: concurrent fn(Int) -> Text) {
  tasks.each_index(100, first => with_client(port, client => {
    client.send("SUPPLIER {token}\n")
    expect_line(edit client, "OK acme")
    for n in first + 1..=count by 100 {
      client.send("{command(n)}\n")
      expect_line(edit client, "OK")
    }
  }))
}
