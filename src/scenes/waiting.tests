// Who waits for whom, and in what order replies and notices come.
import server/scenarios { set_disk_fault, wait, write_bytes }
import ../main {
  Buyer, details_of_4k7, need_line, offer_line, publish, receive, send, sign_in, with_limits,
  with_server,
}
import ../pacing { Pace }
import ../talk

with scenarios

test "a buyer who stops reading holds up nobody, and catches up later" {
  with_server(() => {
    // Every two of these make a pair, which is more than the connection can hold.
    for i in 0..60 { publish("acme", "{i}", "2350") }
    first = send("slow", need_line("n", "4k6..4k8"))
    expect first == "OK\nREADY n"
    _ = write_bytes("slow", need_line("pairs", "4k6..4k8", "pairs=yes") + "\n", 0s)

    for i in 1..60 { expect send("acme", "WITHDRAW {i}") == "OK" }
    publish("acme", "last", "4k7")
    expect send("quick", need_line("n", "4k6..4k8"))
      == "OK\nMATCH n acme/last {details_of_4k7}\nREADY n"

    var slow = Buyer(["n", "pairs"])
    slow.hear("{first}\n{receive("slow")}")
    expect slow.matches("n") == ["acme/last"] and slow.matches("pairs") == ["acme/0*2", "acme/last"]
  })
}

test "the time that a search waits for its reader isn't taken from other searches" {
  with_server(() => {
    for i in 0..60 { publish("acme", "{i}", "2350") }
    expect send("quick", need_line("n", "990R..1k1", "best=1")) == "OK\nREADY n"
    _ = write_bytes("slow", need_line("pairs", "4k6..4k8", "pairs=yes") + "\n", 0s)
    wait(30s)
    publish("acme", "other", "1G")
    expect receive("slow").ends_with("READY pairs")

    for _ in 0..2 {
      publish("bolt", "a", "1k")
      expect receive("quick").ends_with("READY n")
      expect send("bolt", "WITHDRAW a") == "OK"
      expect receive("quick") == "GONE n bolt/a\nREADY n"
    }
  })
}

test "a reply comes after the GONE of every withdrawal that was confirmed before the request" {
  with_server(() => {
    ids = List.filled_by(1_000, i => i.zero_pad(64))
    for id in ids { publish("acme", id, "4k7") }

    // These matches are several times what a connection holds. So the broker is still sending them
    // when the PING arrives, and finds that and the withdrawal together.
    need = "n".repeat(64)
    _ = write_bytes("slow", need_line(need, "4k6..4k8") + "\n", 0s)
    expect send("acme", "WITHDRAW {ids[0]}") == "OK"
    early = write_bytes("slow", "PING\n", 0s).bytes().utf8_lossy()
    wait(1s)

    heard = early + receive("slow")
    expect heard.count("MATCH") == ids.size
    expect heard.lines().filter(line => not line.starts_with("MATCH")).join("\n")
      == "OK\nREADY {need}\nGONE {need} acme/{ids[0]}\nOK"
  })
}

test "a client who sends ahead hears each reply and notice without waiting for its later requests" {
  with_server(() => {
    publish("acme", "a", "4k7")
    expect send("acme", need_line("n", "4k6..4k8")).ends_with("READY n")

    set_disk_fault(:slow(2s))
    lines = "WITHDRAW a\n{offer_line("b", "1k")}\n{offer_line("c", "1k")}"
    expect send("acme", lines) == "OK\nGONE n acme/a"
    for _ in 0..2 {
      expect write_bytes("acme", "", 3s).bytes() == "OK 990R..1.01k\n"
    }
  })
}

test "a client hears what its own change did straight after the reply, even if it's then closed" {
  with_server(() => {
    expect send("acme", need_line("n", "4k6..4k8")) == "OK\nREADY n"
    reply = simulate(only: [], () => send("acme", "{offer_line("a", "4k7")}\n{"x".repeat(2_000)}"))
    expect reply == "OK 4.653k..4.747k\nMATCH n acme/a {details_of_4k7}\nBYE too-long"
  })
}

// ## Buyers who want other parts

type Unwanted = kind | size | voltage | quantity | range

data Bystander { reason: Unwanted, has_room: Bool, has_shortlist: Bool }

type Bystanders = List<Bystander> where it.size <= 10

// It has no use for a 4k7 resistor from `offer_line`, alone or in a pair.
fn Bystander.request(self) -> Text {
  terms =
    "pairs={if @has_room { "yes" } else { "no" }}{if @has_shortlist { " best=5" } else { "" }}"
  match @reason {
    :kind => need_line("n", "90n..110n", terms, "capacitor")
    :size => need_line("n", "4k6..4k8", "size=0402,0805 {terms}")
    :voltage => need_line("n", "4k6..4k8", "volts=100 {terms}")
    :quantity => need_line("n", "4k6..4k8", "qty=20001 {terms}")
    :range => need_line("n", "4k69..4k71", terms)
  }
}

test "a change costs no step for any buyer who has no use for the part" (buyers: Bystanders) {
  with_limits(talk.options, () => {
    sign_in("acme", "acme")
    for at, buyer in buyers { expect send("buyer{at}", buyer.request()) == "OK\nREADY n" }
    before = Pace.steps()
    for value in ["4k7", "4k71"] { publish("acme", "a", value) }
    expect send("acme", "WITHDRAW a") == "OK"
    wait(1s)
    expect Pace.steps() == before
  })
}
