// What a buyer who wants every match is told, as offers come and go.
import tasks
import server/scenarios
import ../main { details_of_4k7, need_line, offer_line, publish, receive, send, with_server }

with scenarios

test "a buyer hears of standing offers, then new ones, and then withdrawals" {
  with_server(() => {
    publish("acme", "a", "4k7")
    publish("acme", "too-high", "4k8")
    expect send("buyer", need_line("n", "4k6..4k8"))
      == "OK\nMATCH n acme/a {details_of_4k7}\nREADY n"

    publish("bolt", "a", "4,700")
    expect receive("buyer") == "MATCH n bolt/a {details_of_4k7}"

    for id in ["too-high", "a"] { expect send("acme", "WITHDRAW {id}") == "OK" }
    expect receive("buyer") == "GONE n acme/a"
  })
}

test "only a buyer with room hears of pairs, and a withdrawal takes all of an offer's pairs" {
  with_server(() => {
    publish("acme", "a", "2k2")
    publish("acme", "b", "2k5")
    publish("acme", "c", "4k7")
    expect send("cramped", need_line("n", "4k6..4k8"))
      == "OK\nMATCH n acme/c {details_of_4k7}\nREADY n"

    details = "series worst=4.653k..4.747k value=2.2k,2.5k size=0603,0603 buy=10000,10000"
    expect send("roomy", need_line("n", "4k6..4k8", "pairs=yes"))
      == "OK\nMATCH n acme/c {details_of_4k7}\nMATCH n acme/a+acme/b {details}\nREADY n"

    publish("bolt", "b", "2500")
    expect receive("roomy") == "MATCH n acme/a+bolt/b {details}"
    publish("bolt", "d", "9k4")
    expect receive("roomy")
      == "MATCH n bolt/d*2 parallel worst=4.653k..4.747k value=9.4k size=0603 buy=15000"

    expect send("acme", "WITHDRAW a") == "OK"
    expect receive("roomy") == "GONE n acme/a+acme/b\nGONE n acme/a+bolt/b"
    expect send("bolt", "WITHDRAW b") == "OK"
    expect send("bolt", "WITHDRAW d") == "OK"
    expect receive("roomy") == "GONE n bolt/d*2"
    expect receive("cramped") == ""
  })
}

test "when both offers of a pair are withdrawn at once, the pair is withdrawn once" {
  with_server(() => {
    publish("acme", "a", "2k2")
    publish("bolt", "a", "2k5")
    expect send("buyer", need_line("n", "4k6..4k8", "pairs=yes")).contains("acme/a+bolt/a")
    replies = simulate(only: [], () => tasks.map(["acme", "bolt"], who => send(who, "WITHDRAW a")))
    expect replies == ["OK", "OK"]
    expect send("buyer", "PING") == "GONE n acme/a+bolt/a\nOK"
  })
}

test "a changed offer is withdrawn and matched again, and another notation isn't a change" {
  with_server(() => {
    publish("acme", "a", "4k69")
    _ = send("buyer", need_line("n", "4k6..4k8"))
    publish("acme", "a", "4k7")
    expect receive("buyer") == "GONE n acme/a\nMATCH n acme/a {details_of_4k7}"
    publish("acme", "a", "4700R")
    expect receive("buyer") == ""
  })
}

test "a need belongs to its connection, until it's canceled" {
  with_server(() => {
    for buyer in ["ann", "bob"] {
      expect send(buyer, need_line("n", "4k6..4k8")) == "OK\nREADY n"
    }

    expect send("ann", need_line("n", "1k..2k")) == "ERR exists"
    expect send("ann", "CANCEL n") == "OK"
    expect send("ann", "CANCEL n") == "ERR missing"

    publish("acme", "a", "4k7")
    expect receive("ann") == ""
    expect receive("bob") == "MATCH n acme/a {details_of_4k7}"
  })
}

test "a need that arrives along with an offer hears of it exactly once" {
  with_server(() => {
    (heard, _) = simulate(
      only: [],
      () => tasks.all(
        () => send("buyer", need_line("n", "4k6..4k8")),
        () => publish("acme", "a", "4k7"),
      ),
    )
    expect "{heard}\n{send("buyer", "PING")}".lines().sorted()
      == ["MATCH n acme/a {details_of_4k7}", "OK", "OK", "READY n"]
  })
}

test "a buyer isn't told that a match is gone while its offer stands" {
  with_server(() => {
    expect send("acme", offer_line("ten", "10", "pack=100")) == "OK 9.9R..10.1R"
    expect send("buyer", need_line("e", "9..11", "qty=7777"))
      == "OK\nMATCH e acme/ten single worst=9.9R..10.1R value=10R size=0603 buy=7800\nREADY e"
    expect send("buyer", "PING") == "OK"
  })
}
