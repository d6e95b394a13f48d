// What a buyer is quoted from an offer that has a minimum order.
import server/scenarios
import ../main {
  fifty_packs, need_line, offer_line, publish, receive, send, single_4k7, two_prices, with_server,
}

with scenarios

test "a buyer who needs fewer than the minimum is quoted the minimum" {
  with_server(() => {
    publish("acme", "a", "4k7", "{fifty_packs} min=500")
    for (quantity, pieces) in [(501, 600), (500, 500), (250, 500)] {
      expect send("buyer", need_line("p", "4k6..4k8", "qty={quantity}"))
        == "OK\nMATCH p acme/a {single_4k7} buy={pieces}\nREADY p"
      expect send("buyer", "CANCEL p") == "OK"
    }
  })
}

const a_is_replaced = "GONE p acme/a\nMATCH p acme/a {single_4k7}"

test "changing a minimum replaces the offer even if the quote is the same, and min=1 is none" {
  with_server(() => {
    publish("acme", "a", "4k7", "{fifty_packs} min=500")
    _ = send("buyer", need_line("p", "4k6..4k8", "qty=250"))
    for (terms, heard) in [
      ("min=800", "{a_is_replaced} buy=800"),
      ("min=1", "{a_is_replaced} buy=300"),
      ("", ""),
      ("min=200", "{a_is_replaced} buy=300"),
      ("min=5001", "GONE p acme/a"),
    ] {
      publish("acme", "a", "4k7", "{fifty_packs} {terms}")
      expect receive("buyer") == heard
    }

    expect send("acme", "OFFERS") == "OK 1\na"
  })
}

test "a priced offer is quoted at its cheapest from the minimum up" {
  with_server(() => {
    publish("acme", "a", "4k7", "{fifty_packs} min=200")
    _ = send("buyer", need_line("p", "4k6..4k8", "qty=250"))
    for (minimum, quote) in [
      (400, "buy=400 cost=4.00"),
      (500, "buy=1000 cost=4.00"),
      (1200, "buy=1200 cost=4.80"),
    ] {
      publish("acme", "a", "4k7", "{fifty_packs} {two_prices} min={minimum}")
      expect receive("buyer") == "{a_is_replaced} {quote}"
    }
  })
}

test "an offer with a bad minimum changes nothing" {
  with_server(() => {
    publish("acme", "a", "4k7", "{fifty_packs} min=200")
    _ = send("buyer", need_line("p", "4k6..4k8", "qty=250"))
    for minimum in ["", "0", "-5", "2.5", "1k", "1000000000001"] {
      expect send("acme", offer_line("a", "4k7", "{fifty_packs} min={minimum}")) == "ERR bad min"
    }

    expect receive("buyer") == ""
  })
}
