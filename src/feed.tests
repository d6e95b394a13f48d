import random
import ./pacing { Pace }
import ./samples

test "a connection's needs have a quota" {
  var feed = Feed()
  (need, catalog) = (samples.need("1k", "2k"), Frozen.of(Catalog()))
  for i in 0..max_needs { feed.subscribe("n{i}", need, catalog) }
  expect feed.subscribe("more", need, catalog) fails :full

  feed.cancel("n0")
  feed.subscribe("more", need, catalog)
}

type NeedCount = Int where 1 <= it <= 30
type Limit = Int where 1 <= it <= 20

// Returns the need of each match that one call of `search` finds.
fn search_once(edit feed: Feed, limit: Int) -> List<Name> {
  var needs = List<Name>()
  feed.search(told => {
    if told.notice is :found(need, _) { needs.push(need) }
  }, limit)

  needs
}

test "a call of search is short however many needs there are, and none is left waiting" (
  count: NeedCount,
  limit: Limit,
) {
  // Every two of these make a pair, so the matches show how much work was done.
  (offer_count, pair_count) = (12, 78)
  var catalog = Catalog()
  for i in 0..offer_count { catalog.publish(samples.offer("{i}", "2350")) }

  var feed = Feed(), heard = Map<Name, Int>()
  for i in 0..count {
    feed.subscribe("n{i}", samples.need("4k6", "4k8"), Frozen.of(copy catalog))
  }

  for need in search_once(edit feed, limit) { heard.increment(need) }
  expect heard.size == count  // A new need doesn't wait.

  while feed.is_searching() {
    before = copy heard
    for _ in 0..=count {
      needs = search_once(edit feed, limit)
      expect needs.size <= 2 * limit + offer_count
      for need in needs { heard.increment(need) }
    }

    expect before.all((need, found) => found == pair_count or heard.get(need) != found)
  }

  expect heard.all((_, found) => found == pair_count)
}

test "a brief call of search starts the new needs, and takes no other's turn away" {
  var catalog = Catalog(), feed = Feed(), heard = List<Name>()
  for i in 0..12 { catalog.publish(samples.offer("{i}", "2350")) }
  for id in ["a", "b"] {
    feed.subscribe(id, samples.need("4k6", "4k8"), Frozen.of(copy catalog))
    feed.search(told => {
      if told.notice is :found(need, _) { heard.push(need) }
    }, 1, is_brief: true)
  }

  for _ in 0..3 {
    heard.extend(search_once(edit feed, 1))
    feed.search(_ => panic("no need is new"), 1, is_brief: true)
  }

  heard.dedup()
  expect heard == ["a", "b", "a", "b", "a"]
}

// ## How much work a buyer waits for

// Why an offer that's the right value for many others pairs with none of them.
type Flaw = too_loose | low_voltage | out_of_stock

// Offers that nearly make 4k7 together, in series or in parallel. A few of them have no flaw.
fn near_miss(
  edit rng: random.Rng,
  id: Int,
  flaw: Flaw,
  is_parallel: Bool,
  sound_one_in: Int = 300,
) -> Offer {
  is_first_half = rng.below(2) == 0
  value = match (is_parallel, is_first_half) {
    (false, true) => 1_000 + rng.below(50)
    (false, false) => 3_650 + rng.below(50)
    (true, true) => 7_000 + rng.below(50)
    (true, false) => 14_200 + rng.below(50)
  }

  sound = samples.offer("{id}", "{value}", "0.1%")
  if rng.below(sound_one_in) == 0 { return sound }
  match flaw {
    :too_loose => samples.offer("{id}", "{value}", "{if is_first_half { 2.2 } else { 2.3 }}%")
    :low_voltage => if is_first_half { sound } else { Offer { ..sound, volts: 16_000 } }
    :out_of_stock => if is_first_half { sound } else { Offer { ..sound, stock: 0 } }
  }
}

// The work has to be in proportion to the offers that it's about, and to the lines that it sends.
fn expect_work_in_proportion(offer_count: Int, work: fn(fn(Announcement))) {
  before = Pace.steps()
  var lines = 0
  work(_ => { lines += 1 })
  expect Pace.steps() - before <= 20 * (offer_count + lines)
}

test "a buyer doesn't wait while offers are tried with partners that won't do" (
  flaw: Flaw,
  is_parallel: Bool,
  seed: u64,
) {
  check_near_misses(flaw, is_parallel, seed)
}

// Here a few sound offers make over a thousand pairs among the misses.
test "a few pairs don't keep a search going an offer at a time" {
  check_near_misses(:too_loose, true, 50_000)
}

fn check_near_misses(flaw: Flaw, is_parallel: Bool, seed: u64) {
  offer_count = 600
  var rng = random.new(seed), catalog = Catalog(), feed = Feed()
  for id in 0..offer_count { catalog.publish(near_miss(edit rng, id, flaw, is_parallel)) }
  feed.subscribe("n", samples.need("4k6", "4k8"), Frozen.of(copy catalog))
  expect_work_in_proportion(offer_count, tell => {
    while feed.is_searching() { feed.search(tell) }
  })

  for id in 0..offer_count { catalog.publish(near_miss(edit rng, id, flaw, is_parallel)) }
  expect_work_in_proportion(offer_count, tell => feed.catch_up(Frozen.of(copy catalog), tell))
}

// ## Pairs that are found many offers at a time

fn every_pair(catalog: Catalog, need: Need) -> Set<Text> {
  offers = catalog.published_after(0).values()
  var names = Set<Text>()
  for at, newer in offers {
    for older in offers[..at + 1] {
      if matching.pair(need, older, newer) is some(found) { names.add(ids_in(found)) }
    }
  }

  names
}

fn ids_in(found: Match) -> Text { found.lots.map(lot => lot.offer.id).join("+") }

fn hear(edit held: Set<Text>, told: Announcement) {
  match told.notice {
    :found(_, found) => expect held.add(ids_in(found))
    :gone(_, found) => expect held.swap_remove(ids_in(found))
    else => expect told.notice is :ready(_)
  }
}

test "among many near misses, a buyer hears once of each pair, and once of its end" (
  flaw: Flaw,
  limit: Limit,
  seed: u64,
) {
  need = samples.need("4k6", "4k8")
  var rng = random.new(seed), catalog = Catalog(), feed = Feed(), held = Set<Text>()
  feed.subscribe("n", need, Frozen.of(copy catalog))
  for _ in 0..4 {
    for _ in 0..rng.below(80) {
      offer = near_miss(edit rng, rng.below(100), flaw, rng.below(2) == 0, sound_one_in: 12)
      catalog.publish(offer)
    }

    feed.catch_up(Frozen.of(copy catalog), told => hear(edit held, told))
    for _ in 0..rng.below(8) { feed.search(told => hear(edit held, told), limit) }
  }

  while feed.is_searching() { feed.search(told => hear(edit held, told), limit) }
  expect held == every_pair(catalog, need)
}

test "a buyer hears once of each lost pair, when there are too many for one pass to keep" {
  need = samples.need("4k6", "4k8")
  var catalog = Catalog(), feed = Feed(), held = Set<Text>()
  for i in 0..200 { catalog.publish(samples.offer("{i}", "2350")) }
  feed.subscribe("n", need, Frozen.of(copy catalog))
  while feed.is_searching() { feed.search(told => hear(edit held, told)) }
  expect held.size > 2 * seekers.batch_size

  for i in 0..200 {
    if i % 20 > 0 { catalog.withdraw("acme", "{i}") }
  }

  feed.catch_up(Frozen.of(copy catalog), told => hear(edit held, told))
  expect held == every_pair(catalog, need)
}

// ## READY while offers keep changing

// What a supplier's list is to the buyer.
type Stream = other_kind | other_size | near_misses | singles | halves

fn Stream.offer(self, i: Int) -> Offer {
  match self {
    :other_kind => samples.offer("{i}", "47n", "10%", :capacitor)
    :other_size => Offer { ..samples.offer("{i}", "2k35"), size: :chip_1206 }
    :near_misses => samples.offer("{i}", "2k35", "5%")
    :singles => samples.offer("{i}", "4k7")
    :halves => samples.offer("{i}", if i % 10 == 0 { "2k35" } else { "1G" })
  }
}

const list_size = 120

type FewNeeds = Int where 1 <= it <= 4
type ShortLimit = Int where 1 <= it <= 4
type Changes = Int where 1 <= it <= list_size

// The supplier sends its list over and over, and makes that many changes before each call.
test "each need gets its READY, however many offers change between its turns" (
  stream: Stream,
  count: FewNeeds,
  limit: ShortLimit,
  changes: Changes,
  best: ListSize?,
) {
  need = samples.need("4k6", "4k8")
  var catalog = Catalog(), feed = Feed(), ready = Set<Name>(), sent = 0, calls = 0
  catalog.publish(samples.offer("standing", "2k35"))
  for i in 0..list_size { catalog.publish(stream.offer(i)) }
  for i in 0..count { feed.subscribe("n{i}", need, Frozen.of(copy catalog), best) }
  while ready.size < count {
    calls += 1
    expect calls <= count * catalog.size().ceil_div(limit)
    for _ in 0..changes {
      sent += 1
      catalog.publish(Offer { ..stream.offer(sent % list_size), stock: 1_000 + sent })
    }

    feed.catch_up(Frozen.of(copy catalog), _ => {})
    feed.search(told => {
      if told.notice is :ready(id) { ready.add(id) }
    }, limit)
  }
}
