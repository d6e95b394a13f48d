import ./samples { need, offer }

test "both extremes have to be in range, and may be exactly at its ends" {
  part = offer("a", "4k7")
  expect single(need("4653", "4747"), part) is not none
  expect single(need("4653.000000001", "4747"), part) is none
  expect single(need("4653", "4746.999999999"), part) is none
}

test "a part has to be of the right kind and size, and rated for the voltage" {
  (wanted, part) = (need("4k", "5k"), offer("a", "4k7"))
  expect single(wanted, Offer { ..part, size: :chip_0402, volts: 50_001 }) is not none
  expect single(wanted, Offer { ..part, kind: :capacitor }) is none
  expect single(wanted, Offer { ..part, size: :chip_0201 }) is none
  expect single(wanted, Offer { ..part, volts: 49_999 }) is none
}

fn pieces_quoted(quantity: Pieces, stock: parts.Stock, minimum: Pieces = 1) -> Int? {
  part = Offer { ..offer("a", "4k7"), stock, minimum }
  found = try single(Need { ..need("4k", "5k"), quantity }, part)
  found.lots[0].pieces
}

test "a quote is whole packs, and loose pieces in stock don't count" {
  expect pieces_quoted(1, 1_000) == 100
  expect pieces_quoted(200, 200) == 200
  expect pieces_quoted(201, 300) == 300
  expect pieces_quoted(201, 299) is none
  expect pieces_quoted(1, 0) is none
  expect pieces_quoted(parts.max_pieces, parts.max_pieces) == parts.max_pieces
}

test "a quote is raised to whole packs that meet the minimum, if those are in stock" {
  expect pieces_quoted(1, 1_000, minimum: 100) == 100
  expect pieces_quoted(1, 1_000, minimum: 101) == 200
  expect pieces_quoted(1, 1_000, minimum: 1_000) == 1_000
  expect pieces_quoted(1, 1_000, minimum: 1_001) is none
  expect pieces_quoted(1, 299, minimum: 250) is none
  expect pieces_quoted(1, parts.max_pieces, minimum: parts.max_pieces) == parts.max_pieces
}

fn shown(found: Match?) -> Text? {
  Match { wiring: way, extremes, lots, .. } = try found
  pieces = lots.map(lot => lot.pieces)
  "{(try way).name} {extremes.show(lots[0].offer.kind.unit)} {pieces}"
}

test "resistors add in series, and capacitors in parallel" {
  ohms = need("4k6", "4k8")
  expect shown(pair(ohms, offer("a", "2k2"), offer("b", "2k5")))
    == "series 4.653k..4.747k [300, 300]"
  expect shown(pair(ohms, offer("a", "6k"), offer("b", "21k")))
    == "parallel 4.62k..4.713333333334k [300, 300]"

  farads = need("90n", "110n", :capacitor)
  (small, large) = (offer("a", "47n", "2%", :capacitor), offer("b", "200n", "K", :capacitor))
  expect shown(pair(farads, small, small)) == "parallel 92.12nF..95.88nF [500]"
  expect shown(pair(farads, large, large)) == "series 90nF..110nF [500]"
  expect pair(farads, small, large) is none
}

test "a pair is refused if either extreme is outside by less than a step" {
  (a, b) = (offer("a", "1k"), offer("b", "2k"))  // In parallel, that's 660 to 673⅓ ohms.
  expect pair(need("660", "673.333333334"), a, b) is not none
  expect pair(need("660.000000001", "673.333333334"), a, b) is none
  expect pair(need("660", "673.333333333"), a, b) is none
}

test "two of the same part take twice the stock" {
  (wanted, part) = (need("4k9", "5k1"), offer("a", "10k"))
  (enough, short) = (Offer { ..part, stock: 500 }, Offer { ..part, stock: 499 })
  expect shown(pair(wanted, enough, enough)) == "parallel 4.95k..5.05k [500]"
  expect pair(wanted, short, short) is none
}

test "each half of a pair has its own minimum, and two of the same part meet theirs together" {
  wanted = need("4k6", "4k8")
  (a, b) = (Offer { ..offer("a", "2k35"), minimum: 400 }, offer("b", "2k35"))
  expect shown(pair(wanted, a, b)) == "series 4.653k..4.747k [400, 300]"
  expect shown(pair(wanted, b, a)) == "series 4.653k..4.747k [300, 400]"
  expect shown(pair(wanted, a, a)) == "series 4.653k..4.747k [500]"

  (high, too_high) = (Offer { ..a, minimum: 700 }, Offer { ..a, minimum: 1_001 })
  expect shown(pair(wanted, high, high)) == "series 4.653k..4.747k [700]"
  expect pair(wanted, too_high, too_high) is none and pair(wanted, b, too_high) is none
}

test "a pair needs room on the board, and all of the voltage on each part" {
  (wanted, a, b) = (need("4k6", "4k8"), offer("a", "2k2"), offer("b", "2k5"))
  expect pair(Need { ..wanted, has_room_for_pairs: false }, a, b) is none
  expect pair(wanted, a, Offer { ..b, volts: 49_999 }) is none
}

test "a part that would do alone isn't paired" {
  expect pair(need("4k6", "4k8"), offer("a", "4k7"), offer("b", "1")) is none
}

test "the largest values don't overflow" {
  huge = offer("a", "4G", "0%")
  expect shown(pair(need("0", "3G"), huge, huge)) == "parallel 2G..2G [500]"
  expect partner_lows(need("0", "3.999999999999999999G"), huge)?.high == units.max_value
  expect partner_lows(need("3.999999999999999999G", "3.999999999999999999G"), huge) is none
}
