// Compares the lines that a buyer is sent with a slow model that tries every offer and every two
// offers. The model has numbers of its own, in ohms or nanofarads, and shares no code with the
// broker, which only gets them as text.
import random { Rng }
import ./catalog { Catalog }
import ./feed { Feed }
import ./protocol
import ./parts

data ModelOffer {
  name: Text,
  kind: Text,
  value: Int,
  percent: Int,
  size: Text,
  volts: Int,
  pack: Int,
  stock: Int,
}

data ModelNeed {
  kind: Text,
  low: Int,
  high: Int,
  sizes: List<Text>,
  volts: Int,
  quantity: Int,
  has_room: Bool,
}

// Returns how many pieces to buy, or none if the offer won't do whatever its value is.
fn ModelNeed.pieces(self, offer: ModelOffer, per_board: Int) -> Int? {
  if offer.kind != @kind or not @sizes.has(offer.size) or offer.volts < @volts { return none }
  var pieces = 0
  while pieces < @quantity * per_board { pieces += offer.pack }
  if pieces <= offer.stock { pieces } else { none }
}

// Both extremes, in hundredths.
fn ModelOffer.extremes(self) -> [Int; 2] { [@value * (100 - @percent), @value * (100 + @percent)] }

fn ModelNeed.accepts(self, hundredths: Int, divisor: Int) -> Bool {
  @low * 100 * divisor <= hundredths <= @high * 100 * divisor
}

fn ModelNeed.accepts_alone(self, offer: ModelOffer) -> Bool {
  offer.extremes().all(x => @accepts(x, 1))
}

fn ModelNeed.wiring(self, a: ModelOffer, b: ModelOffer) -> Text? {
  if not @has_room or @accepts_alone(a) or @accepts_alone(b) { return none }
  if a.extremes().all(x => b.extremes().all(y => @accepts(x + y, 1))) {
    return if @kind == "resistor" { "series" } else { "parallel" }
  }

  if a.extremes().all(x => b.extremes().all(y => @accepts(x * y, x + y))) {
    return if @kind == "resistor" { "parallel" } else { "series" }
  }

  none
}

// Returns the wiring and the quantities of each match, by its name. The offers are oldest first.
fn ModelNeed.matches(self, offers: [ModelOffer]) -> Map<Text, Text> {
  var all = Map<Text, Text>()
  for at, a in offers {
    pieces = @pieces(a, 1) else continue
    if @accepts_alone(a) { all[a.name] = "single buy={pieces}" }
    if @wiring(a, a) is some(way) and @pieces(a, 2) is some(both) {
      all["{a.name}*2"] = "{way} buy={both}"
    }

    for b in offers[at + 1..] {
      if @wiring(a, b) is some(way) and @pieces(b, 1) is some(others) {
        all["{a.name}+{b.name}"] = "{way} buy={pieces},{others}"
      }
    }
  }

  all
}

// What a buyer knows from the lines that it has been sent.
type Buyer { held: Map<Text, Map<Text, Text>> = Map(), ready: Set<Text> = Set() }

fn Buyer.hear(edit self, text: Str) {
  words = text.words().list()
  edit held = @held.get(words[1]) else panic("the buyer has no such need")
  match words[..] {
    ["MATCH", _, name, way, _, _, _, pieces] => {
      expect not held.has(name)
      held[name] = "{way} {pieces}"
    }
    ["GONE", _, name] => expect held.swap_remove(name) is not none
    ["READY", id] => expect @ready.add(id)
    else => panic("the line is malformed")
  }
}

type World {
  catalog: Catalog = Catalog(),
  feed: Feed = Feed(),
  buyer: Buyer = Buyer {},
  offers: List<ModelOffer> = [],
  needs: Map<Text, ModelNeed> = Map(),
}

fn World.send(edit self, supplier: Str, text: Str) {
  match protocol.parse(text, parts.Name.of(supplier)) {
    :offer(offer) => @catalog.publish(offer)
    :withdraw(name, id) => @catalog.withdraw(name, id)
    :need(id, need) => @feed.subscribe(id, need, Frozen.of(copy @catalog))
    :cancel(id) => @feed.cancel(id)
    else => panic("the test doesn't send this")
  }
}

fn pick<T: Copy>(edit rng: Rng, choices: [T]) -> T { choices[rng.below(choices.size)] }

fn pick_kind(edit rng: Rng) -> Text {
  if rng.below(5) == 0 { "capacitor" } else { "resistor" }
}

fn spell(edit rng: Rng, kind: Str, value: Int) -> Text {
  (smaller, same, larger) = if kind == "resistor" { ("m", "R", "k") } else { ("pF", "n", "u") }
  match rng.below(4) {
    0 => "{value}{same}"
    1 => "{(value * 1000).with_commas()}{smaller}"
    2 => "{larger}{value.zero_pad(3)}"
    else => "0.{value.zero_pad(3)}{larger}"
  }
}

// With so few values, many matches are exactly at the end of a range.
fn World.publish(edit self, edit rng: Rng) {
  (supplier, id) = (pick(edit rng, ["acme", "bolt"]), rng.below(8))
  offer = ModelOffer {
    name: "{supplier}/{id}",
    kind: pick_kind(edit rng),
    value: pick(edit rng, [10, 40, 50, 50, 60, 100, 150, 200, 200, 300, 900]),
    percent: pick(edit rng, [0, 1, 5, 10]),
    size: pick(edit rng, ["0402", "0603", "0603"]),
    volts: pick(edit rng, [25, 50, 50]),
    pack: pick(edit rng, [1, 4, 5]),
    stock: pick(edit rng, [9, 12, 40, 40]),
  }

  value = "{offer.kind} {spell(edit rng, offer.kind, offer.value)} tol={offer.percent}%"
  rest = "size={offer.size} volts={offer.volts} pack={offer.pack} stock={offer.stock}"
  @send(supplier, "OFFER {id} {value} {rest}")
  if @offers.has(offer) { return }
  @offers.retain(other => other.name != offer.name)
  @offers.push(offer)
}

fn World.withdraw(edit self, edit rng: Rng) {
  if @offers.is_empty() { return }
  offer = @offers.remove(rng.below(@offers.size))
  (supplier, id) = offer.name.cut('/')
  @send(supplier, "WITHDRAW {id else ""}")
}

fn World.subscribe_or_cancel(edit self, edit rng: Rng) {
  id = "n{rng.below(3)}"
  if @needs.swap_remove(id) is not none {
    @send("", "CANCEL {id}")
    _ = @buyer.held.swap_remove(id)
    _ = @buyer.ready.swap_remove(id)
    return
  }

  need = ModelNeed {
    kind: pick_kind(edit rng),
    low: pick(edit rng, [0, 45, 90, 90, 95, 100]),
    high: pick(edit rng, [100, 105, 110, 165]),
    sizes: if rng.below(3) == 0 { ["0603"] } else { ["0402", "0603"] },
    volts: pick(edit rng, [25, 25, 50]),
    quantity: pick(edit rng, [1, 5, 9]),
    has_room: rng.below(4) > 0,
  }

  range = "{spell(edit rng, need.kind, need.low)}..{spell(edit rng, need.kind, need.high)}"
  rest = "size={need.sizes.join(",")} volts={need.volts} qty={need.quantity}"
  @send("", "NEED {id} {need.kind} {range} {rest} pairs={if need.has_room { "yes" } else { "no" }}")
  @needs[id] = need
  @buyer.held[id] = Map()
}

// Straight after this, the buyer holds nothing that isn't a match, even in the middle of a search.
fn World.catch_up(edit self) {
  @feed.catch_up(Frozen.of(copy @catalog), notice => @buyer.hear(line(notice)))
  for id, need in @needs {
    matches = need.matches(@offers)
    expect @buyer.held.get(id)?.all((name, quote) => matches.get(name) == quote) == true
  }
}

fn World.search(edit self, limit: Int) { @feed.search(notice => @buyer.hear(line(notice)), limit) }

fn World.settle(edit self) {
  @catch_up()
  while @feed.is_searching() { @search(3) }
  for id, need in @needs {
    expect @buyer.ready.has(id)
    expect @buyer.held.get(id) == need.matches(@offers)
  }
}

test "a buyer holds exactly the model's matches, however its feed lags" (seed: u64) {
  var rng = random.new(seed), world = World {}
  for _ in 0..120 {
    match rng.below(20) {
      0..=8 => world.publish(edit rng)
      9..=10 => world.withdraw(edit rng)
      11..=12 => world.subscribe_or_cancel(edit rng)
      13..=14 => world.catch_up()
      15..=18 => world.search(1 + rng.below(6))
      else => world.settle()
    }
  }

  world.settle()
}
