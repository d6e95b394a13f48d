// Compares the lines that a buyer is sent with a slow model that tries every offer and every two
// offers. The model has numbers of its own, in ohms or nanofarads, and shares no code with the
// broker, which only gets them as text, in notations that are picked at random.
import random { Rng }
import ./catalog { Catalog }
import ./feed { Feed }
import ./news { Edition }
import ./protocol
import ./parts
import ./samples

data ModelOffer {
  name: Text,
  kind: Text,
  value: Int,
  percent: Int,
  size: Text,
  volts: Int,
  pack: Int,
  stock: Int,
  prices: List<(Int, Int)>,  // in thousandths, from that many pieces on
  minimum: Int?,
  number: Int = 0,  // A newer offer has a higher one.
}

data ModelNeed {
  kind: Text,
  low: Int,
  high: Int,
  sizes: List<Text>,
  volts: Int,
  quantity: Int,
  has_room: Bool,
  best: Int?,
}

// `used` has the older offer first.
data ModelMatch { name: Text, way: Text, used: List<ModelOffer>, pieces: List<Int> }

// In thousandths.
fn ModelOffer.cost(self, pieces: Int) -> Int? {
  var cost: Int? = none
  for (from, price) in @prices {
    if pieces >= from { cost = pieces * price }
  }

  cost
}

// Returns how many pieces to buy, or none if the offer won't do whatever its value is.
fn ModelNeed.pieces(self, offer: ModelOffer, per_board: Int) -> Int? {
  if offer.kind != @kind or not @sizes.has(offer.size) or offer.volts < @volts { return none }
  var choices = List<Int>()
  for pieces in (offer.minimum else 0)..=offer.stock {
    if pieces % offer.pack == 0 and pieces >= @quantity * per_board { choices.push(pieces) }
  }

  choices.min_by(pieces => (offer.cost(pieces) else 0, pieces))
}

fn total_cost(used: [ModelOffer], pieces: [Int]) -> Int? {
  var total = 0
  for at, offer in used { total += try offer.cost(pieces[at]) }
  total
}

fn with_three_decimals(thousandths: Int) -> Text {
  "{thousandths / 1000}.{(thousandths % 1000).zero_pad(3)}"
}

// Both extremes, in hundredths.
fn ModelOffer.extremes(self) -> [Int; 2] { [@value * (100 - @percent), @value * (100 + @percent)] }

fn ModelNeed.accepts(self, hundredths: Int, divisor: Int) -> Bool {
  @low * 100 * divisor <= hundredths <= @high * 100 * divisor
}

fn ModelNeed.accepts_alone(self, offer: ModelOffer) -> Bool {
  offer.extremes().all(x => @accepts(x, 1))
}

fn ModelNeed.wiring(self, a: ModelOffer, b: ModelOffer) -> Text? {
  if not @has_room or @accepts_alone(a) or @accepts_alone(b) { return none }
  if a.extremes().all(x => b.extremes().all(y => @accepts(x + y, 1))) {
    return if @kind == "resistor" { "series" } else { "parallel" }
  }

  if a.extremes().all(x => b.extremes().all(y => @accepts(x * y, x + y))) {
    return if @kind == "resistor" { "parallel" } else { "series" }
  }

  none
}

// Writes a count of billionths. Every match here is from 1 to 999 ohms or nanofarads.
fn ModelNeed.written(self, billionths: Int) -> Text {
  var digits = "{billionths}"
  digits.insert(digits.size - 9, ".")
  while digits.ends_with("0") { _ = digits.pop() }
  "{digits.trim_suffix(".")}{if @kind == "resistor" { "R" } else { "nF" }}"
}

// The extremes of one part or two, in billionths, rounded outward.
fn ModelNeed.worst(self, way: Str, used: [ModelOffer]) -> (Int, Int) {
  (a, b) = (used[0].extremes(), used[used.size - 1].extremes())
  step = 10_000_000  // a hundredth
  match (@kind[..], way) {
    (_, "single") => (a[0] * step, a[1] * step)
    ("resistor", "series") | ("capacitor", "parallel") =>
      ((a[0] + b[0]) * step, (a[1] + b[1]) * step)
    else => (a[0] * b[0] * step / (a[0] + b[0]), (a[1] * b[1] * step).ceil_div(a[1] + b[1]))
  }
}

// All of a MATCH line that follows the name.
fn ModelNeed.details(self, way: Str, used: [ModelOffer], pieces: [Int]) -> Text {
  (low, high) = @worst(way, used)
  values = used.map(offer => @written(offer.value * 1_000_000_000)).join(",")
  sizes = used.map(offer => offer.size).join(",")
  buy = pieces.map(count => "{count}").join(",")
  cost = total_cost(used, pieces).map(sum => " cost={with_three_decimals(sum).trim_suffix("0")}")
  "{way} worst={@written(low)}..{@written(high)} value={values} size={sizes} buy={buy}{cost else ""}"
}

// The offers are oldest first.
fn ModelNeed.every_match(self, offers: [ModelOffer]) -> List<ModelMatch> {
  var all = List<ModelMatch>()
  for at, a in offers {
    pieces = @pieces(a, 1) else continue
    if @accepts_alone(a) {
      all.push(ModelMatch { name: a.name, way: "single", used: [a], pieces: [pieces] })
    }

    if @wiring(a, a) is some(way) and @pieces(a, 2) is some(both) {
      all.push(ModelMatch { name: "{a.name}*2", way, used: [a], pieces: [both] })
    }

    for b in offers[at + 1..] {
      if @wiring(a, b) is some(way) and @pieces(b, 1) is some(others) {
        all.push(ModelMatch {
          name: "{a.name}+{b.name}",
          way,
          used: [a, b],
          pieces: [pieces, others],
        })
      }
    }
  }

  all
}

// Returns the details of each match, by its name.
fn ModelNeed.matches(self, offers: [ModelOffer]) -> Map<Text, Text> {
  Map.of(@every_match(offers), found => (found.name, @details(found.way, found.used, found.pieces)))
}

fn ModelNeed.shortlist(self, offers: [ModelOffer]) -> List<ModelMatch> {
  var ranked = @every_match(offers)
  ranked.sort_by(
    found => (
      total_cost(found.used, found.pieces) else Int.max_value(),
      found.way != "single",
      found.used[found.used.size - 1].number,
      found.used[0].number,
    )
  )

  ranked.truncate(@best else panic("the need has a shortlist"))
  ranked
}

// Works out every line that a need with a shortlist should be sent.
type ModelShortlist {
  held: List<ModelMatch> = [],
  is_owed_ready: Bool = true,
  heard: List<Text> = [],  // since the last step
}

fn ModelShortlist.expect_gone(edit self, id: Str, offers: [ModelOffer]) {
  lost = @held.filter(found => not found.used.all(offer => offers.has(offer)))
  expect replace(edit @heard, []).sorted() == lost.map(found => "GONE {id} {found.name}\n").sorted()
  @held.retain(found => not lost.has(found))
  if not lost.is_empty() { @is_owed_ready = true }
}

// A search that hasn't ended sends nothing, and one that has sends a whole update.
fn ModelShortlist.expect_update(edit self, id: Str, need: ModelNeed, offers: [ModelOffer]) {
  if @heard.is_empty() { return }
  best = need.shortlist(offers)
  expect @is_owed_ready or best != @held

  outbid = @held.filter(found => not best.has(found)).map(found => "OUTBID {id} {found.name}\n")
  added = best
    .filter(found => not @held.has(found))
    .map(found => "MATCH {id} {found.name} {need.details(found.way, found.used, found.pieces)}\n")
  expect @heard == outbid + added + ["READY {id}\n"]
  self = ModelShortlist { held: best, is_owed_ready: false }
}

// What a buyer knows from the lines that it has been sent.
type Buyer {
  held: Map<Text, Map<Text, Text>> = Map(),
  ready: Set<Text> = Set(),
  newly_ready: List<(Text, Map<Text, Text>)> = [],  // each with what it held at its READY
  shortlists: Map<Text, ModelShortlist> = Map(),
}

fn Buyer.hear(edit self, text: Str) {
  words = text.words().list()
  expect text == "{words.join(" ")}\n"
  if edit @shortlists.get(words[1]) is some(list) { return list.heard.push(text) }

  edit held = @held.get(words[1]) else panic("the buyer has no such need")
  match words[..] {
    ["MATCH", _, name, ..] => {
      expect not held.has(name)
      held[name] = words[3..].join(" ")
    }
    ["GONE", _, name] => expect held.swap_remove(name) is not none
    ["READY", id] => {
      expect @ready.add(id)
      @newly_ready.push((id, held))
    }
    else => panic("the line is malformed")
  }
}

// A size's two codes, as makers' data sheets list them.
data ModelSize { inch: Text, metric: Text }

const all_sizes: List<ModelSize> = [
  ("01005", "0402"),
  ("0201", "0603"),
  ("0402", "1005"),
  ("0603", "1608"),
  ("0805", "2012"),
  ("1206", "3216"),
  ("1210", "3225"),
  ("1812", "4532"),
  ("2010", "5025"),
  ("2220", "5750"),
  ("2512", "6332"),
].map(((inch, metric)) => ModelSize { inch, metric })

// A run keeps to two sizes and mostly to one kind, so that offers often match.
type World {
  usual_kind: Text,
  usual_size: ModelSize,
  other_size: ModelSize,
  catalog: Catalog = Catalog(),
  published: Catalog = Catalog(),  // as of the last edition
  feed: Feed = Feed(),
  buyer: Buyer = Buyer {},
  offers: List<ModelOffer> = [],
  offers_seen: List<ModelOffer> = [],  // as they were when the feed last caught up
  offers_made: Int = 0,
  needs: Map<Text, ModelNeed> = Map(),
}

fn World.send(edit self, supplier: Str, text: Str) {
  match protocol.parse(text, parts.Name.of(supplier)) {
    :offer(offer) => @catalog.publish(offer)
    :withdraw(name, id) => @catalog.withdraw(name, id)
    :need(id, need, best) => @feed.subscribe(id, need, Frozen.of(copy @catalog), best)
    :cancel(id) => @feed.cancel(id)
    else => panic("the test doesn't send this")
  }
}

fn pick<T: Copy>(edit rng: Rng, choices: [T]) -> T { choices[rng.below(choices.size)] }

fn World.new(edit rng: Rng) -> World {
  var sizes = copy all_sizes
  rng.shuffle(edit sizes)
  usual_kind = pick(edit rng, ["resistor", "capacitor"])
  World { usual_kind, usual_size: sizes[0], other_size: sizes[1] }
}

fn World.pick_kind(self, edit rng: Rng) -> Text {
  if rng.below(5) < 2 { pick(edit rng, ["resistor", "capacitor"]) } else { @usual_kind }
}

fn ModelSize.spell(self, edit rng: Rng) -> Text {
  if rng.below(2) == 0 { @inch } else { "{@metric}{pick(edit rng, ["M", "m"])}" }
}

fn spell_volts(edit rng: Rng, volts: Int) -> Text {
  pick(edit rng, ["{volts}", "{volts}V", "{volts}v0", "{volts},000mV", "0.0{volts}kV"])
}

fn spell_percent(edit rng: Rng, percent: Int) -> Text {
  letter = match percent {
    1 => "F"
    5 => "j"
    10 => "K"
    else => "0.0%"
  }

  pick(edit rng, ["{percent}%", "±{percent}%", "+{percent}%/-{percent}%", "{letter}"])
}

fn spell(edit rng: Rng, kind: Str, value: Int) -> Text {
  (smaller, same, larger) = if kind == "resistor" {
    pick(edit rng, [("m", "R", "k"), ("mohm", "r", "K"), ("L", "Ω", "k")])
  } else {
    pick(edit rng, [("pF", "n", "u"), ("P", "NF", "U"), ("PF", "nf", "µ")])
  }

  match rng.below(4) {
    0 => "{value}{same}"
    1 => "{(value * 1000).with_commas()}{smaller}"
    2 => "{larger}{value.zero_pad(3)}"
    else => "0.{value.zero_pad(3)}{larger}"
  }
}

// Either kind's range may start at a bare zero. Other bare numbers are ohms, and one can be the low
// end only if the high end isn't scaled.
fn ModelNeed.spell_range(self, edit rng: Rng) -> Text {
  (low, high) = (spell(edit rng, @kind, @low), spell(edit rng, @kind, @high))
  match rng.below(3) {
    0 if @low == 0 => "{pick(edit rng, ["0", "0.0"])}..{high}"
    1 if @kind == "resistor" => "{@low}..{@high}{pick(edit rng, ["", "R", "R0", "ohm"])}"
    else => "{low}..{high}"
  }
}

// With so few prices, many costs tie. They may rise as well as fall.
fn pick_prices(edit rng: Rng) -> List<(Int, Int)> {
  var all = List<(Int, Int)>(), from = 1
  for _ in 0..rng.below(5) {
    all.push((from, pick(edit rng, [5, 10, 10, 20, 25, 400])))
    from += 1 + rng.below(12)
  }

  all
}

fn ModelOffer.spell_prices(self, edit rng: Rng) -> Text {
  var text = ""
  for (from, price) in @prices {
    text.add(if from == 1 { " price=" } else { ",{from}:" })
    text.add(with_three_decimals(price) + "0".repeat(rng.below(4)))
  }

  text
}

fn ModelOffer.spell_minimum(self, edit rng: Rng) -> Text {
  if @minimum is some(pieces) { " min={pieces}" } else { pick(edit rng, ["", " min=1"]) }
}

// With so few values, many matches are exactly at the end of a range.
fn World.publish(edit self, edit rng: Rng) {
  (supplier, id) = (pick(edit rng, ["acme", "bolt"]), rng.below(8))
  size = pick(edit rng, [@other_size, @usual_size, @usual_size])
  offer = ModelOffer {
    name: "{supplier}/{id}",
    kind: @pick_kind(edit rng),
    value: pick(edit rng, [10, 40, 50, 50, 60, 100, 150, 200, 200, 300, 900]),
    percent: pick(edit rng, [0, 1, 5, 10]),
    size: size.inch,
    volts: pick(edit rng, [25, 50, 50]),
    pack: pick(edit rng, [1, 4, 5]),
    stock: pick(edit rng, [9, 12, 40, 40]),
    prices: pick_prices(edit rng),
    minimum: if rng.below(2) == 0 { none } else { pick(edit rng, [2, 5, 9, 11, 18, 25, 40]) },
    number: @offers_made,
  }

  value = "{spell(edit rng, offer.kind, offer.value)} tol={spell_percent(edit rng, offer.percent)}"
  ratings = "size={size.spell(edit rng)} volts={spell_volts(edit rng, offer.volts)}"
  terms = "pack={offer.pack} stock={offer.stock}{offer.spell_prices(edit rng)}"
  minimum = offer.spell_minimum(edit rng)
  @send(supplier, "OFFER {id} {offer.kind} {value} {ratings} {terms}{minimum}")
  if @offers.any(other => ModelOffer { ..other, number: offer.number } == offer) { return }
  @offers_made += 1
  @offers.retain(other => other.name != offer.name)
  @offers.push(offer)
}

fn World.withdraw(edit self, edit rng: Rng) {
  if @offers.is_empty() { return }
  offer = @offers.remove(rng.below(@offers.size))
  (supplier, id) = offer.name.cut('/')
  @send(supplier, "WITHDRAW {id else ""}")
}

fn World.subscribe_or_cancel(edit self, edit rng: Rng) {
  at = rng.below(6)
  id = "n{at}"
  if @needs.swap_remove(id) is not none {
    @send("", "CANCEL {id}")
    _ = @buyer.held.swap_remove(id)
    _ = @buyer.ready.swap_remove(id)
    _ = @buyer.shortlists.swap_remove(id)
    return
  }

  var sizes: List<ModelSize> = [@usual_size]
  if rng.below(3) > 0 { sizes.push(@other_size) }
  need = ModelNeed {
    kind: @pick_kind(edit rng),
    low: pick(edit rng, [0, 45, 90, 90, 95, 100]),
    high: pick(edit rng, [100, 105, 110, 165]),
    sizes: sizes.map(size => size.inch),
    volts: pick(edit rng, [25, 25, 50]),
    quantity: pick(edit rng, [1, 5, 9]),
    has_room: rng.below(4) > 0,
    best: if at < 3 { none } else { pick(edit rng, [1, 1, 2, 3, 5, 20]) },
  }

  range = need.spell_range(edit rng)
  codes = sizes.map(size => size.spell(edit rng)).join(",")
  best = need.best.map(size => " best={size}") else ""
  rest = "size={codes} volts={spell_volts(edit rng, need.volts)} qty={need.quantity}{best}"
  @send("", "NEED {id} {need.kind} {range} {rest} pairs={if need.has_room { "yes" } else { "no" }}")
  if @needs.is_empty() { @offers_seen = @offers }
  @needs[id] = need
  if need.best is none {
    @buyer.held[id] = Map()
  } else {
    @buyer.shortlists[id] = ModelShortlist {}
  }
}

// Straight after this, the buyer holds nothing that isn't a match, even in the middle of a search.
fn World.catch_up(edit self) {
  edition = Edition(replace(edit @published, copy @catalog), Frozen.of(copy @catalog))
  @feed.pass_over(edition)
  @feed.catch_up(edition.catalog, told => @buyer.hear(line(told.notice)))
  @offers_seen = @offers
  for id, edit list in @buyer.shortlists { list.expect_gone(id, @offers) }
  for id, need in @needs {
    if need.best is not none { continue }
    matches = need.matches(@offers)
    expect @buyer.held.get(id)?.all((name, quote) => matches.get(name) == quote) == true
  }
}

// READY comes only after every standing match.
fn World.search(edit self, limit: Int) {
  @feed.search(told => @buyer.hear(line(told.notice)), limit)
  for (id, held) in @buyer.newly_ready { expect @needs.get(id)?.matches(@offers_seen) == held }
  @buyer.newly_ready.clear()
  for id, need in @needs {
    if edit @buyer.shortlists.get(id) is some(list) { list.expect_update(id, need, @offers_seen) }
  }
}

fn World.settle(edit self) {
  @catch_up()
  while @feed.is_searching() { @search(3) }
  for id, need in @needs {
    if @buyer.shortlists.get(id) is some(list) {
      expect not list.is_owed_ready and list.held == need.shortlist(@offers)
    } else {
      expect @buyer.ready.has(id)
      expect @buyer.held.get(id) == need.matches(@offers)
    }
  }
}

test "a buyer holds exactly the model's matches, however its feed lags" (seed: u64) {
  var rng = random.new(seed), world = World(edit rng)
  for _ in 0..135 {
    match rng.below(22) {
      0..=8 => world.publish(edit rng)
      9..=10 => world.withdraw(edit rng)
      11..=14 => world.subscribe_or_cancel(edit rng)
      15..=16 => world.catch_up()
      17..=20 => world.search(1 + rng.below(6))
      else => world.settle()
    }
  }

  world.settle()
}

test "a line gives each part its own value and size, in the unit of its kind" {
  need = samples.need("90n", "110n", :capacitor)
  a = samples.offer("a", "47n", "2%", :capacitor)
  b = parts.Offer { ..samples.offer("b", "0.056u", "J", :capacitor), size: :chip_0402, pack: 125 }
  found = matching.pair(need, a, b) else panic("the two make a pair")
  expect line(:found("n", found))
    == "MATCH n acme/a+acme/b parallel worst=99.26nF..106.74nF value=47nF,56nF size=0603,0402 buy=300,250\n"
}
