// Signing in, and who may change an offer.
import tasks
import server/scenarios {
  checkpoint, count_writes_containing, send_sigterm, set_disk_fault, start, write_bytes,
}
import ../main { details_of_4k7, need_line, offer_line, publish, send, sign_in, with_server }

with scenarios

test "an offer is confirmed with its extremes as the broker read them" {
  with_server(() => {
    expect send("acme", offer_line("a", "4k7")) == "OK 4.653k..4.747k"

    terms = "tol=K size=0402 volts=6V3 pack=100 stock=100"
    expect send("acme", offer_line("b", "104", terms, "capacitor")) == "ERR bad value"
    expect send("acme", offer_line("b", "0.1uF", terms, "capacitor")) == "OK 90nF..110nF"
  })
}

test "only its supplier can withdraw or replace an offer" {
  with_server(() => {
    publish("acme", "a", "4k7")
    for line in [offer_line("a", "1k"), "WITHDRAW a", "OFFERS"] {
      expect send("stranger", line) == "ERR denied"
    }

    expect send("bolt", "WITHDRAW a") == "ERR missing"
    publish("bolt", "a", "1k")
    expect send("bolt", "WITHDRAW a") == "OK"
    expect send("bolt", "OFFERS") == "OK 0"
    expect send("acme", "OFFERS") == "OK 1\na"
  })
}

test "a connection that signs in again acts only for its new supplier" {
  with_server(() => {
    publish("acme", "a", "4k7")
    sign_in("acme", "bolt")
    expect send("acme", "WITHDRAW a") == "ERR missing"
    publish("acme", "b", "4k7")
    expect send("bolt", "OFFERS") == "OK 1\nb"
  })
}

test "two suppliers who use one id at the same time each change only their own offer" {
  with_server(() => {
    publish("acme", "a", "4k7")
    replies = simulate(
      only: [],
      () => tasks.all(() => send("acme", "WITHDRAW a"), () => send("bolt", offer_line("a", "4k7"))),
    )
    expect replies == ("OK", "OK 4.653k..4.747k")
    expect send("buyer", need_line("n", "0..1M")) == "OK\nMATCH n bolt/a {details_of_4k7}\nREADY n"
  })
}

test "a supplier's token is never sent back, logged or saved" {
  with_server(() => {
    (since, token) = (checkpoint(), "acme-0123456789abcdef")
    sign_in("acme", "acme")
    publish("acme", "a", "4k7")
    expect send("acme", "WITHDRAW b") == "ERR missing"
    expect send("acme", "SUPPLIER {token} again") == "ERR bad arguments"
    expect send("typist", "SUPPLIER {token}x") == "ERR token"
    expect send("typist-2", "SUPLIER {token}") == "ERR unknown"
    set_disk_fault(:full)
    expect send("acme", "WITHDRAW a") == "ERR down"
    set_disk_fault(:ok)

    expect since.places_reached(token) == []
    expect count_writes_containing(token) == 0 and count_writes_containing("acme") > 0
  })
}

test "a wrong token closes the connection" {
  with_server(() => {
    reply = write_bytes("stranger", "SUPPLIER guess\nOFFERS\n", 1s)
    expect reply.bytes() == "ERR token\n"
    expect reply.is_closed()
  })
}

test "a supplier who's taken out of SUPPLIERS can't sign in, and is still quoted" {
  with_server(() => {
    publish("acme", "a", "4k7")
    send_sigterm()
    start(["SUPPLIERS=bolt:bolt-0123456789abcdef"])
    expect send("after", "SUPPLIER acme-0123456789abcdef") == "ERR token"
    expect send("buyer", need_line("n", "4k6..4k8"))
      == "OK\nMATCH n acme/a {details_of_4k7}\nREADY n"
  })
}

test "the broker doesn't start if a supplier's name could be misread in a reply" {
  with_server(() => {
    send_sigterm()
    since = checkpoint()
    start(["SUPPLIERS=a/b:0123456789abcdef"])
    expect since.exit_codes() == [2]
  })
}

test "when two connections withdraw an offer at once, only one succeeds" {
  with_server(() => {
    publish("acme", "a", "4k7")
    sign_in("acme-2", "acme")
    replies =
      simulate(only: [], () => tasks.map(["acme", "acme-2"], who => send(who, "WITHDRAW a")))
    expect replies.sorted() == ["ERR missing", "OK"]
  })
}
