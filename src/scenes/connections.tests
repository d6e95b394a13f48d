// When a connection is closed, and which lines are skipped.
import server/scenarios { checkpoint, send_sigterm, wait, write_bytes }
import ../main {
  details_of_4k7, fifty_packs, need_line, offer_line, publish, receive, send, sign_in, single_4k7,
  with_server,
}

with scenarios

test "a silent connection is dropped, unless it has a need" {
  with_server(() => {
    expect send("buyer", need_line("n", "4k6..4k8")) == "OK\nREADY n"
    wait(1h, jumps: 10)
    expect receive("acme") == "BYE idle"

    sign_in("later", "acme")
    publish("later", "a", "4k7")
    expect receive("buyer") == "MATCH n acme/a {details_of_4k7}"

    expect send("buyer", "CANCEL n") == "OK"
    wait(2m)
    expect receive("buyer") == "BYE idle"
  })
}

test "a line that isn't a command closes the connection, and the lines after it aren't run" {
  with_server(() => {
    reply = write_bytes("stranger", "HELLO\nOFFER\n", 1s)
    expect reply.bytes() == "ERR unknown\n"
    expect reply.is_closed()
    expect send("rambler", "x".repeat(2_000)) == "BYE too-long"
  })
}

test "a shutdown doesn't wait for an idle client" {
  with_server(() => {
    expect send("client", "OFFER") == "ERR bad arguments"
    expect send("buyer", need_line("n", "1k..2k")) == "OK\nREADY n"
    since = checkpoint()
    send_sigterm()
    expect since.exit_codes() == [0]
    expect checkpoint().at - since.at < 1000
    expect receive("buyer") == "BYE shutdown"
  })
}

// ## Blank lines

test "a buyer's blank lines get no reply, and it keeps its needs" {
  with_server(() => {
    expect send("buyer", need_line("n", "4k6..4k8", "qty=100")) == "OK\nREADY n"
    expect send("buyer", "\n\r\n  \t\nPING") == "OK"
    publish("acme", "a", "4k7", fifty_packs)
    expect receive("buyer") == "MATCH n acme/a {single_4k7} buy=100"
  })
}

test "a supplier's list goes on after a gap" {
  with_server(() => {
    offer = offer_line("a", "4k7")
    list = "\nSUPPLIER acme-0123456789abcdef\n{offer}\n\n\nWITHDRAW a\n\nOFFERS"
    expect send("file", list) == "OK acme\nOK 4.653k..4.747k\nOK\nOK 0"

    reply = write_bytes("file", "HELLO\n", 1s)
    expect reply.bytes() == "ERR unknown\n"
    expect reply.is_closed()
  })
}

type Space = space | tab
type Spaces = List<Space> where it.size <= 4

// `before` picks the line of the session that it comes before.
data Gap { before: u8, spaces: Spaces, ends_in_cr_lf: Bool }

type Gaps = List<Gap> where it.size <= 8

fn Gap.line(self) -> Text {
  @spaces.map(space => if space is :tab { "\t" } else { " " }).join("")
    + if @ends_in_cr_lf { "\r\n" } else { "\n" }
}

test "a session is the same wherever it has blank lines" (gaps: Gaps) {
  session: List<(Text, Text)> = [
    ("OFFERS", "ERR denied"),
    ("SUPPLIER acme-0123456789abcdef", "OK acme"),
    (need_line("n", "4k6..4k8"), "OK\nREADY n"),
    (offer_line("a", "4k7"), "OK 4.653k..4.747k\nMATCH n acme/a {details_of_4k7}"),
    ("WITHDRAW a", "OK\nGONE n acme/a"),
    ("CANCEL n", "OK"),
    ("PING", "OK"),
  ]

  var sent = ""
  for at, (request, _) in session {
    for gap in gaps.filter(gap => gap.before % session.size == at) { sent.add(gap.line()) }
    sent.add("{request}\n")
  }

  with_server(() => {
    reply = write_bytes("client", sent, 10s)
    expect reply.bytes() == session.map(((_, heard)) => "{heard}\n").join("")
    expect not reply.is_closed()
  })
}

test "a line with anything but spaces and tabs in it isn't blank" {
  byte = u8(each(0..=255))
  if byte is ' ' | '\t' | '\n' { return }
  with_server(() => {
    reply = write_bytes("stranger", concat([" ", [byte], "\t\nPING\n"]), 1s)
    expect reply.bytes() == "ERR unknown\n"
    expect reply.is_closed()
  })
}
