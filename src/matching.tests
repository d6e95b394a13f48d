import ./samples { need, offer }

test "both extremes have to be in range, and may be exactly at its ends" {
  part = offer("a", "4k7")
  expect single(need("4653", "4747"), part) is not none
  expect single(need("4653.000000001", "4747"), part) is none
  expect single(need("4653", "4746.999999999"), part) is none
}

test "a part has to be of the right kind and size, and rated for the voltage" {
  (wanted, part) = (need("4k", "5k"), offer("a", "4k7"))
  expect single(wanted, Offer { ..part, size: :chip_0402, volts: 50_001 }) is not none
  expect single(wanted, Offer { ..part, kind: :capacitor }) is none
  expect single(wanted, Offer { ..part, size: :chip_0201 }) is none
  expect single(wanted, Offer { ..part, volts: 49_999 }) is none
}

fn pieces_quoted(quantity: Pieces, stock: parts.Stock) -> Int? {
  found = try single(Need { ..need("4k", "5k"), quantity }, Offer { ..offer("a", "4k7"), stock })
  found.lots[0].pieces
}

test "a quote is whole packs, and loose pieces in stock don't count" {
  expect pieces_quoted(1, 1_000) == 100
  expect pieces_quoted(200, 200) == 200
  expect pieces_quoted(201, 300) == 300
  expect pieces_quoted(201, 299) is none
  expect pieces_quoted(1, 0) is none
  expect pieces_quoted(parts.max_pieces, parts.max_pieces) == parts.max_pieces
}
