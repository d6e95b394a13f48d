test "a cost has two decimals, or as many more as it takes" {
  for (cost, text) in [
    (3_000_000, "3.00"),
    (4_400_000, "4.40"),
    (10_000_000, "10.00"),
    (1_005_000, "1.005"),
    (120_340, "0.12034"),
    (7, "0.000007"),
  ] {
    expect show(cost) == text
  }

  expect show(2 * Cost(10.pow(12)) * 10.pow(12) - 1) == "1999999999999999999.999999"
}
