const offer_line = "OFFER a resistor 4k7 tol=1% size=0603 volts=75 pack=5000 stock=20000"

test "an offer is the same however it's written" {
  other = "OFFER  a resistor 4,700 stock=20000 pack=5000 volts=75V size=1608M tol=F"
  expect parse(other, "acme") == parse(offer_line, "acme")
}

test "a rejected offer is told which part is at fault" {
  for (good, bad, reply) in [
    (" a ", " a/b ", "ERR bad id"),
    ("resistor", "inductor", "ERR bad kind"),
    ("4k7", "4n7", "ERR bad value"),
    ("4k7", "0", "ERR bad value"),
    ("tol=1%", "tol=1", "ERR bad tol"),
    ("tol=1%", "", "ERR bad tol"),
    ("tol=1%", "tol=1% tol=5%", "ERR bad arguments"),
    ("tol=1%", "tol=1% watts=1", "ERR bad arguments"),
    ("tol=1%", "1%", "ERR bad arguments"),
    ("0603", "603", "ERR bad size"),
    ("=75", "=-75", "ERR bad volts"),
    ("=5000", "=0", "ERR bad pack"),
    ("=20000", "=1000000000001", "ERR bad stock"),
  ] {
    expect rejection_of(offer_line.replace(good, bad)) == reply
  }
}

test "prices are read in millionths, however they're written" {
  text = each("0.01,1000:0.004", "0.0100,1000:0.004000", "00.01,01000:0.0040")
  expect parse_prices(text)
    == Prices { first: 10_000, breaks: [Break { pieces: 1_000, price: 4_000 }] }
}

// A price and that many breaks.
fn with_breaks(count: Int) -> Text { "1" + List.filled_by(count, i => ",{i + 2}:1").join("") }

test "prices may reach their limits, and needn't fall" {
  for text in ["0.000001", "1000000.000000", "1,2:3,1000000000000:1000000", with_breaks(10)] {
    expect rejection_of("{offer_line} price={text}") is none
  }
}

test "any other price is refused" {
  alone = "0 0.000000 .5 1. 0,01 $1 +1 -1 1e3 1k 1.2.3 0.0000001 0.0100000 1000000.01 100:0.01"
  breaks = "1:0.005 100:0 100:0.005,100:0.004 500:0.005,100:0.004 100 100: :1 +9:1 9:1:1 9:.5 9:1,"
  texts = ["", "1,", "9".repeat(40), "1,1000000000001:1", with_breaks(11)]
    + alone.words().map(text => "{text}")
    + breaks.words().map(text => "0.01,{text}")
  for text in texts {
    expect (text, rejection_of("{offer_line} price={text}")) == (text, "ERR bad price")
  }
}

test "a minimum is read in pieces, and needn't be whole packs or in stock" {
  for (text, pieces) in [("1", 1), ("250", 250), ("0250", 250), ("1000000000000", 10.pow(12))] {
    :offer(offer) = parse("{offer_line} min={text}", "acme") else panic("it's an offer")
    expect offer.minimum == pieces
  }
}

test "leaving the minimum out is the same as min=1" {
  expect parse(offer_line, "acme") == parse("{offer_line} min=1", "acme")
}

test "any other minimum is refused" {
  others = "0 00 -5 +5 2.5 5.0 1k 1e3 1,000 1_000 0x10 ５ 5=5 1000000000001 {"9".repeat(40)}"
  for word in ["min", "min="] + others.words().map(text => "min={text}") {
    expect (word, rejection_of("{offer_line} {word}")) == (word, "ERR bad min")
  }
}

const need_line = "NEED n resistor 4k6..4k8 size=0402,0603 volts=50 qty=1200"

test "a need is the same however it's written" {
  other = "NEED n resistor 4,600R..4.8kohm qty=1200 volts=0.05kV size=1608M,0603,0402 pairs=no"
  :need(id, need, best) = parse(other, none) else panic("it's a need")
  sizes = need.sizes.sorted_by(size => Int(size))
  expect parse(need_line, none) == :need(id, Need { ..need, sizes }, best)
}

test "a rejected need is told which part is at fault" {
  for (good, bad, reply) in [
    ("4k6..4k8", "4k8..4k6", "ERR bad range"),
    ("4k6..4k8", "4k7", "ERR bad range"),
    ("4k6..4k8", "4k6..", "ERR bad range"),
    ("4k6..4k8", "100...470k", "ERR bad range"),
    ("0402,0603", "0402,", "ERR bad size"),
    ("0402,0603", "", "ERR bad size"),
    ("volts=50", "", "ERR bad volts"),
    ("=1200", "=0", "ERR bad qty"),
    ("=1200", "=1200 pairs=2", "ERR bad pairs"),
    ("=1200", "=1200 best=+5", "ERR bad best"),
    ("=1200", "=1200 best=1.0", "ERR bad best"),
  ] {
    expect rejection_of(need_line.replace(good, bad)) == reply
  }
}

// One way to write a value, in billionths of an ohm or in attofarads.
data Spelling { text: Text, value: Int, is_bare: Bool, is_scaled: Bool, is_clear: Bool }

// Numbers that are written in each way, with each of the kind's usual prefixes and units.
fn spellings(kind: Kind) -> List<Spelling> {
  (prefixes, symbols): (List<(Text, Int)>, List<Text>) = match kind {
    :resistor => (
      [("", 9), ("R", 9), ("m", 6), ("L", 6), ("k", 12), ("M", 15), ("MEG", 15)],
      ["", "ohm", "OHM", "OHMS", "Ohms", "Ω"],
    )
    :capacitor => ([("", 18), ("m", 15), ("u", 12), ("n", 9), ("P", 6)], ["", "F", "f"])
  }

  var all = List<Spelling>()
  for (prefix, places) in prefixes {
    for symbol in symbols {
      var numbers: List<(Text, Int)> = [("0{prefix}", 0), ("0.00{prefix}", 0), ("2{prefix}", 20)]
      numbers.push((".5{prefix}", 5))
      if prefix != "" { numbers.push(("1{prefix}5", 15)) }

      is_bare = prefix == "" and symbol == ""
      is_clear = match kind {
        :resistor => not (prefix == "M" and symbol is "OHM" | "OHMS")
        :capacitor => not is_bare and not (prefix is "" | "m" and symbol == "f")
      }

      is_scaled = prefix is not "" | "R"
      for (number, tenths) in numbers {
        value = tenths * 10.pow(places - 1)
        all.push(Spelling { text: number + symbol, value, is_bare, is_scaled, is_clear })
      }
    }
  }

  all
}

test "a range is accepted just when it's in order and can be read in only one way" {
  kind = each(Kind.all)
  ends = spellings(kind)
  for low in ends {
    for high in ends {
      starts_clearly = if not low.is_bare {
        low.is_clear
      } else {
        low.value == 0 or (low.is_clear and not high.is_scaled)
      }

      is_accepted = starts_clearly
        and high.is_clear
        and not high.text.starts_with(".")
        and low.value <= high.value

      text = "{low.text}..{high.text}"
      ends_read = parse_range(kind, text).map(span => (Int(span.low), Int(span.high)))
      expect (text, ends_read) == (text, if is_accepted { (low.value, high.value) } else { none })
    }
  }
}

fn rejection_of(line: Str) -> Text? {
  _ = parse(line, "acme") catch reason { return reason.reply() }
  none
}

test "a size is read as an inch code, unless it ends with M" {
  expect parse_size("0603") == parse_size("1608m")
  expect parse_size("0603M") == parse_size("0201")
  for size in Footprint.all {
    expect parse_size(size.inch) == size and parse_size(size.metric) == size
  }
}
