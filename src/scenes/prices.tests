// What a buyer is quoted from an offer that has prices.
import server/scenarios { power_loss, start }
import ../main {
  fifty_packs, need_line, offer_line, publish, receive, send, single_4k7, two_prices, with_server,
}

with scenarios

test "a buyer is quoted the cheapest packs that cover its need, and the fewest of equal cost" {
  with_server(() => {
    publish("acme", "a", "4k7", "pack=100 stock=5000 {two_prices}")
    for (quantity, quote) in [
      (250, "buy=300 cost=3.00"),
      (400, "buy=400 cost=4.00"),
      (1001, "buy=1100 cost=4.40"),
      (401, "buy=1000 cost=4.00"),
    ] {
      expect send("buyer", need_line("p", "4k6..4k8", "qty={quantity}"))
        == "OK\nMATCH p acme/a {single_4k7} {quote}\nREADY p"
      expect send("buyer", "CANCEL p") == "OK"
    }
  })
}

test "a break counts only if its packs are in stock, and respelling a price isn't a change" {
  with_server(() => {
    publish("acme", "a", "4k7", "pack=100 stock=5000 {two_prices}")
    _ = send("buyer", need_line("p", "4k6..4k8", "qty=401"))
    replaced = "GONE p acme/a\nMATCH p acme/a {single_4k7}"
    for (terms, heard) in [
      ("stock=1199 {two_prices}", "{replaced} buy=600 cost=6.00"),
      ("stock=1200 {two_prices}", "{replaced} buy=1200 cost=4.80"),
      ("stock=1200 price=0.0100,1000:0.004000", ""),
      ("stock=1200", "{replaced} buy=600"),
    ] {
      publish("acme", "a", "4k7", "pack=300 {terms}")
      expect receive("buyer") == heard
    }
  })
}

test "a pair's priced half is quoted at its cheapest, even if the pair has no cost" {
  with_server(() => {
    publish("acme", "h", "2k2", "{fifty_packs} {two_prices}")
    publish("bolt", "k", "2k5", fifty_packs)
    details = "series worst=4.653k..4.747k value=2.2k,2.5k size=0603,0603 buy=1000,500"
    expect send("buyer", need_line("n", "4k6..4k8", "qty=401 pairs=yes"))
      == "OK\nMATCH n acme/h+bolt/k {details}\nREADY n"
  })
}

test "an offer with a bad price changes nothing" {
  with_server(() => {
    publish("acme", "a", "4k7", "pack=100 stock=5000")
    _ = send("buyer", need_line("p", "4k6..4k8", "qty=401"))
    eleven_breaks = "1" + List.filled_by(11, i => ",{i + 2}:1").join("")
    others = "0 .5 1. 0,01 $1 0.0000001 1000000.01 100:0.01 0.01,1:0.005 0.01,100:0"
      + " 0.01,100:0.005,100:0.004 0.01,500:0.005,100:0.004"
    for price in ["", eleven_breaks] + others.words().map(word => "{word}") {
      expect send("acme", offer_line("a", "4k7", "price={price}")) == "ERR bad price"
    }

    expect receive("buyer") == ""
  })
}

test "prices survive a power failure" {
  with_server(() => {
    publish("acme", "a", "4k7", "pack=100 stock=5000 {two_prices}")
    power_loss()
    start([])
    expect send("buyer", need_line("p", "4k6..4k8", "qty=401"))
      == "OK\nMATCH p acme/a {single_4k7} buy=1000 cost=4.00\nREADY p"
  })
}
