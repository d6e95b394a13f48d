// When a connection is closed, and which lines are skipped.
import net
import server/listener
import server/scenarios { checkpoint, send_sigterm, wait, write_bytes }
import ../main {
  details_of_4k7, fifty_packs, need_line, offer_line, publish, receive, send, sign_in, sign_in,
  single_4k7, with_server,
}

with scenarios

test "a silent connection is dropped, unless it has a need" {
  with_server(() => {
    expect send("buyer", need_line("n", "4k6..4k8")) == "OK\nREADY n"
    wait(1h, jumps: 10)
    expect receive("acme") == "BYE idle"

    sign_in("later", "acme")
    publish("later", "a", "4k7")
    expect receive("buyer") == "MATCH n acme/a {details_of_4k7}"

    expect send("buyer", "CANCEL n") == "OK"
    wait(2m)
    expect receive("buyer") == "BYE idle"
  })
}

test "a line that isn't a command closes the connection, and the lines after it aren't run" {
  with_server(() => {
    reply = write_bytes("stranger", "HELLO\nOFFER\n", 1s)
    expect reply.bytes() == "ERR unknown\n"
    expect reply.is_closed()
    expect send("rambler", "x".repeat(2_000)) == "BYE too-long"
  })
}

test "a byte-order mark or Latin-1 closes the connection, and changes nothing" {
  with_server(() => {
    marked = write_bytes("client", concat([[0xEF, 0xBB, 0xBF], "PING\n"]), 1s)
    expect marked.bytes() == "ERR unknown\n" and marked.is_closed()

    offer = offer_line("u", "1µF", "tol=10%", "capacitor")
    in_latin_1 = write_bytes("acme", "{offer}\n".bytes.replace("µ", [0xB5]), 1s)
    expect in_latin_1.bytes() == "ERR unknown\n" and in_latin_1.is_closed()

    sign_in("again", "acme")
    expect send("again", "OFFERS") == "OK 0"
    expect send("again", offer) == "OK 900nF..1.1uF"
  })
}

test "half a line is dropped after 30 s, even from a buyer" {
  with_server(() => {
    expect send("buyer", need_line("n", "4k6..4k8")) == "OK\nREADY n"
    expect write_bytes("buyer", "PI", 29s).bytes() == ""
    expect write_bytes("buyer", "", 2s).bytes() == "BYE idle\n"
  })
}

test "a buyer with no room for pairs is answered in full if it closes its sending side" {
  with_server(() => {
    publish("acme", "a", "4k7")
    socket = net.connect("127.0.0.1", scenarios.port)
    var buyer = listener.wrap_outgoing(socket.id(), 10s)
    buyer.send("{need_line("n", "4k6..4k8")}\n")
    Net.shutdown(socket)

    for line in ["OK", "MATCH n acme/a {details_of_4k7}", "READY n"] {
      expect buyer.read_line(1_024) == line
    }

    expect buyer.read_line(1_024) fails :closed
  })
}

test "a shutdown doesn't wait for an idle client" {
  with_server(() => {
    expect send("client", "OFFER") == "ERR bad arguments"
    expect send("buyer", need_line("n", "1k..2k")) == "OK\nREADY n"
    since = checkpoint()
    send_sigterm()
    expect since.exit_codes() == [0]
    expect checkpoint().at - since.at < 1000
    expect receive("buyer") == "BYE shutdown"
  })
}

// ## Blank lines

test "a buyer's blank lines get no reply, and it keeps its needs" {
  with_server(() => {
    expect send("buyer", need_line("n", "4k6..4k8", "qty=100")) == "OK\nREADY n"
    expect send("buyer", "\n\r\n  \t\nPING") == "OK"
    publish("acme", "a", "4k7", fifty_packs)
    expect receive("buyer") == "MATCH n acme/a {single_4k7} buy=100"
  })
}

test "a blank line has the limit of any other" {
  with_server(() => {
    expect send("client", "{" ".repeat(1_024)}\nPING") == "OK"
    reply = write_bytes("client", "{" ".repeat(1_025)}\n", 1s)
    expect reply.bytes() == "BYE too-long\n" and reply.is_closed()
  })
}

test "a supplier's list goes on after a gap" {
  with_server(() => {
    offer = offer_line("a", "4k7")
    list = "\nSUPPLIER acme-0123456789abcdef\n{offer}\n\n\nWITHDRAW a\n\nOFFERS"
    expect send("file", list) == "OK acme\nOK 4.653k..4.747k\nOK\nOK 0"

    reply = write_bytes("file", "HELLO\n", 1s)
    expect reply.bytes() == "ERR unknown\n"
    expect reply.is_closed()
  })
}

type Space = space | tab
type Spaces = List<Space> where it.size <= 4

// `before` picks the line of the session that it comes before.
data Gap { before: u8, spaces: Spaces, ends_in_cr_lf: Bool }

type Gaps = List<Gap> where it.size <= 8

fn Gap.line(self) -> Text {
  @spaces.map(space => if space is :tab { "\t" } else { " " }).join("")
    + if @ends_in_cr_lf { "\r\n" } else { "\n" }
}

test "a session is the same wherever it has blank lines" (gaps: Gaps) {
  session: List<(Text, Text)> = [
    ("OFFERS", "ERR denied"),
    ("SUPPLIER acme-0123456789abcdef", "OK acme"),
    (need_line("n", "4k6..4k8"), "OK\nREADY n"),
    (offer_line("a", "4k7"), "OK 4.653k..4.747k\nMATCH n acme/a {details_of_4k7}"),
    ("WITHDRAW a", "OK\nGONE n acme/a"),
    ("CANCEL n", "OK"),
    ("PING", "OK"),
  ]

  var sent = ""
  for at, (request, _) in session {
    for gap in gaps.filter(gap => gap.before % session.size == at) { sent.add(gap.line()) }
    sent.add("{request}\n")
  }

  with_server(() => {
    reply = write_bytes("client", sent, 10s)
    expect reply.bytes() == session.map(((_, heard)) => "{heard}\n").join("")
    expect not reply.is_closed()
  })
}

test "a line with anything but spaces and tabs in it isn't blank" {
  byte = u8(each(0..=255))
  if byte is ' ' | '\t' | '\n' { return }
  with_server(() => {
    reply = write_bytes("stranger", concat([" ", [byte], "\t\nPING\n"]), 1s)
    expect reply.bytes() == "ERR unknown\n"
    expect reply.is_closed()
  })
}
