test "every spelling of a value gives the same number" {
  for text in [
    "4700", "4,700", "04700.0", "4700R", "4k7", "4K70", "4.7k", "4.7kOhms", "4k7Ω", "M0047",
  ] {
    expect parse(text, :ohms) == 4_700_000_000_000
  }

  for text in [
    "0.47",
    ".47",
    "R47",
    "0r47",
    "470m",
    "470mR",
    "470L",
    "470000uohm",
    "0.47\u{2126}",
  ] {
    expect parse(text, :ohms) == 470_000_000
  }

  for text in ["1M5", "1.5meg", "1,500,000", "1500k", "0.0015G", "1.5MOhm"] {
    expect parse(text, :ohms) == 1_500_000_000_000_000
  }

  for text in [
    "100n",
    "100NF",
    "0.1uF",
    ".1\u{b5}F",
    "\u{3bc}1",
    "100,000pf",
    "0.0001mF",
    "0.0000001F",
  ] {
    expect parse(text, :farads) == 100_000_000_000
  }

  for text in ["6.3", "6.3V", "6V3", "6v3", "6300mV", "0.0063kV"] {
    expect parse(text, :volts) == 6_300
  }
}

test "F is still a unit, and a point" {
  for text in ["1F", "1F0", "1000mF"] { expect parse(text, :farads) == 10.pow(18) }
}

test "a value that's malformed or could mean two things is refused" {
  for text in [
    "", "k", "R", ".", "4.", "4.k", "4.7k7", "4k7k", "4.7.1", "-1", "+1", "1e3", "4n7", "4k 7",
  ] {
    expect parse(text, :ohms) is none
  }

  for text in ["4,7k", "0,470", ",470", "4700,000", "4,70,000", "1.000,5", "4k,700", "4k7.0"] {
    expect parse(text, :ohms) is none
  }

  expect parse("1.5MOHM", :ohms) is none
  for text in ["104", "0.1", "1MF", "1f", "1fF", "1FF", "1Ff", "4k7", "47R", "5V"] {
    expect parse(text, :farads) is none
  }
}

test "a value that can't be held exactly is refused" {
  expect parse("4G", :ohms) == max_value
  expect parse("4.000000000000000001G", :ohms) is none
  expect parse("99999999999999999999G", :ohms) is none
  expect parse("0.000000001000", :ohms) == 1
  expect parse("0.0000000015", :ohms) is none
}

type Mantissa = Int where 1 <= it <= 3_999

test "moving the point and the prefix together doesn't change a value" (n: Mantissa) {
  (whole, fraction) = (n / 1000, (n % 1000).zero_pad(3))
  for (unit, small, large, steps) in [
    (Unit.ohms, "m", "R", 1_000_000),
    (Unit.ohms, "R", "k", 1_000_000_000),
    (Unit.ohms, "k", "M", 1_000_000_000_000),
    (Unit.ohms, "M", "G", 1_000_000_000_000_000),
    (Unit.farads, "p", "n", 1_000_000),
    (Unit.farads, "n", "u", 1_000_000_000),
    (Unit.farads, "u", "m", 1_000_000_000_000),
    (Unit.farads, "m", "F", 1_000_000_000_000_000),
    (Unit.volts, "V", "k", 1_000),
  ] {
    expect parse("{n}{small}", unit) == n * steps
    expect parse("{n.with_commas()}{small}", unit) == n * steps
    expect parse("{whole}{large}{fraction}", unit) == n * steps
    expect parse("{whole}.{fraction}{large}", unit) == n * steps
  }
}

expect show(4_700_000_000_000, :ohms) == "4.7k"
expect show(470_000_000_000, :ohms) == "470R"
expect show(500_000, :ohms) == "0.5mR"
expect show(100_000_000_000, :farads) == "100nF"
expect show(6_300, :volts) == "6.3V"

test "what's shown reads back the same" (value: Value, unit: Unit) {
  expect parse(show(value, unit), unit) == value
}

test "no text makes the reader panic" (text: Text, unit: Unit) { _ = parse(text, unit) }
