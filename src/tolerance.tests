fn shown(kind: Kind, nominal: Str, tolerance: Str) -> Text? {
  value = units.parse(nominal, kind.unit) else panic("the test's value is malformed")
  (try extremes(kind, value, tolerance)).show(kind.unit)
}

test "every spelling of a tolerance gives the same extremes" {
  for text in ["1%", "1.00%", "±1%", "+-1%", "+/-1%", "F", "f", "+1%/-1%", "47R", "+47R/-1%"] {
    expect shown(:resistor, "4k7", text) == "4.653k..4.747k"
  }

  for text in ["Z", "+80%/-20%", "-20%/+80%", "+80n/-0.02uF"] {
    expect shown(:capacitor, "100n", text) == "80nF..180nF"
  }
}

test "each letter has its standard meaning" {
  for (letter, span) in [
    ("B", "999R..1.001k"),
    ("C", "997.5R..1.0025k"),
    ("D", "995R..1.005k"),
    ("F", "990R..1.01k"),
    ("G", "980R..1.02k"),
    ("J", "950R..1.05k"),
    ("K", "900R..1.1k"),
    ("M", "800R..1.2k"),
  ] {
    expect shown(:resistor, "1k", letter) == span
  }
}

test "a small capacitor's tolerance can't be a letter that may mean picofarads" {
  expect shown(:capacitor, each("4p7", "10p"), each("B", "c", "D", "F", "G")) is none
  expect shown(:capacitor, "4p7", "0.25pF") == "4.45pF..4.95pF"
  expect shown(:capacitor, "10p", "J") == "9.5pF..10.5pF"
  expect shown(:capacitor, "11p", "F") == "10.89pF..11.11pF"
}

test "a tolerance that's malformed, or reaches zero or the limit, is refused" {
  for text in [
    "", "5", "%", "X", "+5%", "-5%", "5%/5%", "+5%/+5%", "±+5%/-5%", "5pF", "100%", "2k",
  ] {
    expect shown(:resistor, "1k", text) is none
  }

  expect shown(:resistor, "0", "1%") is none
  expect shown(:resistor, "4G", "1%") is none
  expect shown(:resistor, "4G", "4000000000000%") is none
}

// 1% of 150 nano-ohms is a step and a half.
expect extremes(:resistor, 150, "1%") == Span { low: 148, high: 152 }
