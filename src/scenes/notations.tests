// Values and ranges that could be misread.
import server/scenarios
import ../main { need_line, offer_line, send, with_server }

with scenarios

test "a range is refused if its high end's prefix may be meant for the low end too" {
  with_server(() => {
    expect send("acme", offer_line("ten", "10")) == "OK 9.9R..10.1R"
    for range in ["4.6..4.8k", "100..470k", "900..1k1", "4,600..4.8kohm", "0.001..5m"] {
      expect send("buyer", need_line("a", range)) == "ERR bad range"
    }

    expect send("buyer", need_line("a", "4.6k..4.8k")) == "OK\nREADY a"
    for range in ["4.6R..4.8k", "4R6..4k8", "9ohm..1k", "0..4k7", "9..4800", "9..22R", "9..10R5"] {
      expect send("buyer", need_line("b", range))
        == "OK\nMATCH b acme/ten single worst=9.9R..10.1R value=10R size=0603 buy=10000\nREADY b"
      expect send("buyer", "CANCEL b") == "OK"
    }
  })
}

test "MOHM is refused, since a list in capitals may mean milliohms" {
  with_server(() => {
    for (values, reply) in [
      ("10MOHM 10MOHMS 1M5OHM", "ERR bad value"),
      ("10Mohm 10MOhm 10MΩ 10M 10MEGOHM", "OK 9.9M..10.1M"),
      ("10mOHM", "OK 9.9mR..10.1mR"),
      ("10KOHM", "OK 9.9k..10.1k"),
    ] {
      for value in values.words() { expect send("acme", offer_line("m", value)) == reply }
    }

    expect send("acme", offer_line("m", "100M", "tol=1MOHM")) == "ERR bad tol"
    for range in ["1M..10MOHM", "1MOHM..10M"] {
      expect send("buyer", need_line("c", range)) == "ERR bad range"
    }

    // What was refused changed nothing.
    expect send("buyer", need_line("c", "0..4G"))
      == "OK\nMATCH c acme/m single worst=9.9k..10.1k value=10k size=0603 buy=10000\nREADY c"
  })
}

test "mf and a lone f are refused, since they may mean microfarads and femtofarads" {
  with_server(() => {
    for (values, reply) in [
      ("1mf 4m7f 1f", "ERR bad value"),
      ("1mF 1m", "OK 990uF..1.01mF"),
      ("1F", "OK 990mF..1.01F"),
      ("1uf", "OK 990nF..1.01uF"),
    ] {
      for value in values.words() {
        expect send("acme", offer_line("big", value, kind: "capacitor")) == reply
      }
    }

    for tolerance in ["1mf", "1f", "+1mf/-1%", "+1%/-1f"] {
      expect send("acme", offer_line("big", "2F", "tol={tolerance}", kind: "capacitor"))
        == "ERR bad tol"
    }

    for range in ["1u..1mf", "1mf..1F", "1u..1f"] {
      expect send("buyer", need_line("c", range, kind: "capacitor")) == "ERR bad range"
    }
  })
}

test "a capacitor's range may start at a bare zero, and has no other bare number" {
  with_server(() => {
    expect send("acme", offer_line("cap", "47nf", "tol=10%", kind: "capacitor"))
      == "OK 42.3nF..51.7nF"
    details = "single worst=42.3nF..51.7nF value=47nF size=0603 buy=10000"
    for range in ["0..100n", "0.0..0.1u"] {
      expect send("buyer", need_line("c", range, kind: "capacitor"))
        == "OK\nMATCH c acme/cap {details}\nREADY c"
      expect send("buyer", "CANCEL c") == "OK"
    }

    for range in ["40..100n", "0..104", "0..0", "0...1u", "..100n"] {
      expect send("buyer", need_line("d", range, kind: "capacitor")) == "ERR bad range"
    }
  })
}

test "a marking code and a comma are read as plain numbers, and some data sheets' forms are refused" {
  with_server(() => {
    for (value, terms, reply) in [
      ("472", "", "OK 467.28R..476.72R"),
      ("4,700k", "", "OK 4.653M..4.747M"),
      ("4E7", "", "ERR bad value"),
      ("4k7", "tol=+80/-20%", "ERR bad tol"),
      ("4k7", "size=6432M", "ERR bad size"),
      ("4k7", "volts=50VDC", "ERR bad volts"),
    ] {
      expect send("acme", offer_line("a", value, terms)) == reply
    }

    expect send("buyer", need_line("n", "4k6..4k8", "qty=1,000")) == "ERR bad qty"
  })
}
