import random
import ./prices { Price }
import ./samples

// Ranks every offer and every two offers.
fn best_by_trying_all(catalog: Catalog, need: Need, size: ListSize) -> List<Serials> {
  offers = catalog.published_after(0).to_list()
  var ranks = List<Rank>()
  for at, (newer, b) in offers {
    if matching.single(need, b) is some(found) {
      ranks.push(rank_of(found, Serials { older: newer, newer }))
    }

    for (older, a) in offers[..at + 1] {
      if matching.pair(need, a, b) is some(found) {
        ranks.push(rank_of(found, Serials { older, newer }))
      }
    }
  }

  ranks.sort_with((a, b) => a.beats(b))
  ranks.first_items(size).map(rank => rank.serials)
}

const values: List<Text> = [
  "100", "1k", "2k2", "2k3", "2k35", "2k5", "3k7", "4k59", "4k7", "5k", "6k", "9k4", "21k", "78k",
]

test "a search ends with the best matches, however the catalog changes between its turns" (
  size: ListSize,
  has_room_for_pairs: Bool,
  seed: u64,
) {
  need = Need { ..samples.need("4k6", "4k8"), has_room_for_pairs }
  var rng = random.new(seed), catalog = Catalog(), search = BestSearch(size)
  for _ in 0..30 {
    for _ in 0..rng.below(8) {
      (id, value) = ("{rng.below(40)}", values[rng.below(values.size)])
      match rng.below(6) {
        0 => catalog.withdraw("acme", id) catch :missing {}
        1 => catalog.publish(samples.offer(id, value))
        else => catalog.publish(samples.priced(id, value, 1 + rng.below(5)))
      }
    }

    for _ in 0..rng.below(3) { _ = search.take_turn(catalog, need, 1 + rng.below(6)) }
    if search.is_done(catalog) {
      expect search.leaders == best_by_trying_all(catalog, need, size)
    }
  }

  while not search.is_done(catalog) { _ = search.take_turn(catalog, need, 3) }
  expect search.leaders == best_by_trying_all(catalog, need, size)
}

test "one turn finds the best among hundreds of offers, most of which just miss" (
  size: ListSize,
  seed: u64,
) {
  need = samples.need("4k6", "4k8")
  var rng = random.new(seed), catalog = Catalog(), search = BestSearch(size)
  for i in 0..200 {
    value = if i % 2 == 0 { 2_250 + rng.below(200) } else { 9_000 + rng.below(800) }
    offer = samples.offer("{i}", "{value}", if rng.below(20) == 0 { "1.9%" } else { "2.2%" })
    catalog.publish(Offer { ..offer, prices: prices.Prices { first: 1 + rng.below(30) } })
  }

  _ = search.take_turn(catalog, need, 200)
  expect search.leaders == best_by_trying_all(catalog, need, size)
}

// Every one of the 200 oldest offers pairs with each of the 200 next, and the last is the cheapest.
// The oldest are dear enough to be ruled out at a glance, or only just too dear.
test "steady changes to dear offers don't keep a search from ending, or make its turns long" {
  dear: Price = each(2, 1_000)
  (need, limit) = (samples.need("4k6", "4k8"), 10)
  var catalog = Catalog(), search = BestSearch(5), turns = 0
  for i in 0..200 { catalog.publish(samples.priced("dear{i}", "1k", dear)) }
  for i in 0..200 { catalog.publish(samples.priced("other{i}", "3k7", 100)) }
  catalog.publish(samples.priced("cheap", "1k", 1))

  // The supplier changes more offers between two turns than the limit, and starts with the oldest.
  changes_per_turn = each(1, 30)
  loop {
    expect search.take_turn(catalog, need, limit) <= limit + changes_per_turn + 401
    if search.is_done(catalog) { break }

    turns += 1
    expect turns <= 401 / limit
    for i in turns * changes_per_turn..(turns + 1) * changes_per_turn {
      catalog.publish(Offer { ..samples.priced("dear{i % 200}", "1k", dear), stock: 1_001 + i })
    }
  }

  expect search.leaders == List.filled_by(5, i => Serials { older: 201 + i, newer: 401 })
}

test "a change that's too dear costs a finished search one look" {
  need = samples.need("4k6", "4k8")
  var catalog = Catalog(), search = BestSearch(5)
  for i in 0..50 { catalog.publish(samples.priced("{i}", "2k35", 1 + 10 * i)) }
  _ = search.take_turn(catalog, need, 100)

  catalog.publish(samples.priced("49", "2k35", 400))
  expect search.take_turn(catalog, need, 100) == 1
  expect search.is_done(catalog)
}

type Limit = Int where 6 <= it <= 15

// Whatever leads is withdrawn before each turn, and may be offered again at a higher price.
test "a search keeps ending with the best, though it keeps losing them" (
  size: ListSize,
  limit: Limit,
  is_offered_again: Bool,
  seed: u64,
) {
  (need, offer_count) = (samples.need("4k6", "4k8"), 100)
  var rng = random.new(seed), catalog = Catalog(), search = BestSearch(size), waited = 0
  for i in 0..offer_count {
    catalog.publish(samples.priced("{i}", values[rng.below(values.size)], 1 + rng.below(3)))
  }

  for turn in 0..40 {
    if search.leaders.first() is some(best) {
      lost = catalog.offer(best.older)
      catalog.withdraw("acme", lost.id)
      if is_offered_again {
        catalog.publish(Offer { ..lost, prices: prices.Prices { first: 4 + turn } })
      }
    }

    _ = search.take_turn(catalog, need, limit)
    waited = if search.is_done(catalog) { 0 } else { waited + 1 }
    expect waited <= offer_count / limit + 1
    if waited == 0 {
      expect search.leaders == best_by_trying_all(catalog, need, size)
    }
  }
}
