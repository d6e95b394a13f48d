// What a buyer who wants only the best matches is told.
import tasks
import server/scenarios { kill, power_loss, start }
import ../main { Buyer, fifty_packs, need_line, publish, receive, send, single_4k7, with_server }

with scenarios

test "a shortlist's size is from 1 to 20" {
  with_server(() => {
    for size in ["0", "21", "two", ""] {
      expect send("buyer", need_line("n", "4k6..4k8", "qty=1 best={size}")) == "ERR bad best"
    }

    for size in ["1", "20"] {
      expect send("buyer", need_line(size, "4k6..4k8", "qty=1 best={size}")) == "OK\nREADY {size}"
    }
  })
}

const ten_packs = "pack=100 stock=1000"

fn offer_five_parts() {
  publish("acme", "a", "4k7", "{ten_packs} price=0.02")
  publish("bolt", "b", "4k7", "{ten_packs} price=0.01")
  publish("acme", "c", "4k7", ten_packs)
  publish("acme", "h", "2k35", "{ten_packs} price=0.006,200:0.005")
  publish("bolt", "k", "2k37", "{ten_packs} price=0.007")
}

fn one_pack(name: Str, cost: Str) -> Text { "{name} {single_4k7} buy=100 cost={cost}" }

const two_of_h = "acme/h*2 series worst=4.653k..4.747k value=2.35k size=0603 buy=200 cost=1.00"
const two_of_k = "bolt/k*2 series worst=4.6926k..4.7874k value=2.37k size=0603 buy=200 cost=1.40"
const h_and_k = "acme/h+bolt/k series worst=4.6728k..4.7672k value=2.35k,2.37k size=0603,0603 buy=100,100 cost=1.30"

// The reply to a NEED whose first list has these matches.
fn first_list(id: Str, matches: [Text]) -> Text {
  "OK\n{matches.map(found => "MATCH {id} {found}\n").join("")}READY {id}"
}

test "a shortlist has the best matches in rank order, or all of them if there are fewer" {
  with_server(() => {
    offer_five_parts()
    ranked: List<Text> = [
      one_pack("bolt/b", "1.00"),
      two_of_h,
      h_and_k,
      two_of_k,
      one_pack("acme/a", "2.00"),
      "acme/c {single_4k7} buy=100",
    ]

    expect send("buyer", need_line("w", "4k6..4k8", "qty=100 pairs=yes best=20"))
      == first_list("w", ranked)
    expect send("buyer", "CANCEL w") == "OK"
    expect send("buyer", need_line("t", "4k6..4k8", "qty=100 pairs=yes best=3"))
      == first_list("t", ranked[..3])
  })
}

test "a shortlist follows offers as they come and go, and is the same after a crash" {
  with_server(() => {
    offer_five_parts()
    subscribe = need_line("t", "4k6..4k8", "qty=100 pairs=yes best=3")
    _ = send("buyer", subscribe)
    for (id, price, heard) in [
      ("d", "0.009", "OUTBID t acme/h+bolt/k\nMATCH t {one_pack("bolt/d", "0.90")}\nREADY t"),
      ("e", "0.01", "OUTBID t acme/h*2\nMATCH t {one_pack("bolt/e", "1.00")}\nREADY t"),
      ("f", "0.01", ""),
    ] {
      publish("bolt", id, "4k7", "{ten_packs} price={price}")
      expect receive("buyer") == heard
    }

    for (supplier, id, heard) in [
      ("bolt", "f", ""),
      ("bolt", "d", "GONE t bolt/d\nMATCH t {two_of_h}\nREADY t"),
      ("acme", "h", "GONE t acme/h*2\nMATCH t {two_of_k}\nREADY t"),
    ] {
      expect send(supplier, "WITHDRAW {id}") == "OK"
      expect receive("buyer") == heard
    }

    publish("bolt", "b", "4k7", "{ten_packs} price=0.03")
    expect receive("buyer") == "GONE t bolt/b\nMATCH t {one_pack("acme/a", "2.00")}\nREADY t"

    power_loss()
    start([])
    expect send("after", subscribe)
      == first_list("t", [one_pack("bolt/e", "1.00"), two_of_k, one_pack("acme/a", "2.00")])
  })
}

test "the least and greatest costs are exact, and READY comes even if a GONE has no replacement" {
  with_server(() => {
    offer_five_parts()
    publish("acme", "z", "4k7", "pack=1 stock=1000000000000 price=0.000001,8:999999.999999")
    expect send("buyer", need_line("u", "4k6..4k8", "qty=7 best=1"))
      == first_list("u", ["acme/z {single_4k7} buy=7 cost=0.000007"])
    expect send("buyer", "CANCEL u") == "OK"
    expect send("buyer", need_line("v", "4k6..4k8", "qty=1000000000000 best=1"))
      == first_list("v", ["acme/z {single_4k7} buy=1000000000000 cost=999999999999000000.00"])

    expect send("acme", "WITHDRAW z") == "OK"
    expect receive("buyer") == "GONE v acme/z\nREADY v"
  })
}

test "a shortlist and a full list on one connection each get their own notices" {
  with_server(() => {
    publish("acme", "h", "2k35", fifty_packs)
    pair = "acme/h*2 series worst=4.653k..4.747k value=2.35k size=0603 buy=200"
    for (id, best) in [("n", ""), ("t", "best=1")] {
      expect send("buyer", need_line(id, "4k6..4k8", "qty=100 pairs=yes {best}"))
        == first_list(id, [pair])
    }

    publish("acme", "a", "4k7", fifty_packs)
    single = "acme/a {single_4k7} buy=100"
    expect receive("buyer") == "MATCH n {single}\nOUTBID t acme/h*2\nMATCH t {single}\nREADY t"

    expect send("acme", "WITHDRAW h") == "OK"
    expect send("buyer", "PING") == "GONE n acme/h*2\nOK"
  })
}

test "each buyer ends with the best when suppliers and buyers all act at once" {
  with_server(() => {
    offer_five_parts()
    subscribe = need_line("t", "4k6..4k8", "qty=100 pairs=yes best=2")
    early = send("early", subscribe)
    (late, _, _) = simulate(
      only: [],
      () => tasks.all(
        () => send("late", subscribe),
        () => publish("acme", "d", "4k7", "{ten_packs} price=0.009"),
        () => expect send("bolt", "WITHDRAW b") == "OK",
      ),
    )

    for (connection, first) in [("early", early), ("late", late)] {
      heard = "{first}\n{receive(connection)}".trim_end()
      var buyer = Buyer(["t"], best: 2)
      buyer.hear(heard)
      expect heard.ends_with("READY t") and buyer.matches("t") == ["acme/d", "acme/h*2"]
    }
  })
}

test "a shortlist goes by the cost of what's bought, and minimums survive a crash" {
  with_server(() => {
    publish("acme", "h", "2k35", "{fifty_packs} price=0.005 min=300")
    publish("bolt", "k", "2k37", "{fifty_packs} price=0.007")
    h_twice = "acme/h*2 series worst=4.653k..4.747k value=2.35k size=0603 buy=300 cost=1.50"
    mixed = "acme/h+bolt/k series worst=4.6728k..4.7672k value=2.35k,2.37k size=0603,0603"
    subscribe = need_line("t", "4k6..4k8", "qty=100 pairs=yes best=3")
    expect send("buyer", subscribe)
      == first_list("t", [two_of_k, h_twice, "{mixed} buy=300,100 cost=2.20"])

    publish("bolt", "b", "4k7", "{fifty_packs} price=0.001 min=3000")
    expect receive("buyer") == ""
    publish("bolt", "b", "4k7", "{fifty_packs} price=0.001 min=1000")
    b_alone = "bolt/b {single_4k7} buy=1000 cost=1.00"
    expect receive("buyer") == "OUTBID t acme/h+bolt/k\nMATCH t {b_alone}\nREADY t"

    if each(true, false) { kill() } else { power_loss() }
    start([])
    expect send("after", subscribe) == first_list("t", [b_alone, two_of_k, h_twice])
  })
}
