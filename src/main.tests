// These tests run the real main on a simulated network, disk and clock.
import server/scenarios { checkpoint, send_sigterm, write_bytes }

with scenarios

fn with_server(scenario: fn()) {
  scenarios.run(main, settings: ["--listen", "127.0.0.1:8090"], scenario)
}

// Sends a line on the named connection, which stays open, and returns the lines that come back.
fn send(connection: Str, line: Str) -> Text {
  write_bytes(connection, "{line}\n", 10s).bytes().utf8_lossy().trim_end()
}

test "an offer is confirmed with its value as the broker read it" {
  with_server(() => {
    expect send("acme", "OFFER a resistor 4k7") == "OK 4.7k"
    expect send("acme", "OFFER b capacitor 104") == "ERR bad value"
    expect send("acme", "OFFER b capacitor 0.1uF") == "OK 100nF"
  })
}

test "a line that isn't a command closes the connection, and the lines after it aren't run" {
  with_server(() => {
    reply = write_bytes("stranger", "HELLO\nOFFER\n", 1s)
    expect reply.bytes() == "ERR unknown\n"
    expect reply.is_closed()
    expect send("rambler", "x".repeat(2_000)) == "BYE too-long"
  })
}

test "a shutdown doesn't wait for an idle client" {
  with_server(() => {
    expect send("client", "OFFER") == "ERR bad arguments"
    since = checkpoint()
    send_sigterm()
    expect since.exit_codes() == [0]
    expect checkpoint().at - since.at < 1000
  })
}
