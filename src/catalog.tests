import ./parts { Stock }
import ./samples

fn offer(supplier: Name, id: Name, stock: Stock) -> Offer {
  Offer { ..samples.offer(id, "4k7"), supplier, stock }
}

test "an offer replaces the one with its id, unless they're the same" {
  var catalog = Catalog()
  catalog.publish(offer("acme", "a", 10))
  catalog.publish(offer("acme", "a", 10))
  expect catalog.offers.all().keys() == [1]

  catalog.publish(offer("acme", "a", 20))
  expect catalog.offers.all().to_list() == [(2, offer("acme", "a", 20))]
}

test "a supplier at its quota can still replace an offer, and others can still publish" {
  var catalog = Catalog()
  catalog.publish(offer("acme", "a", 10), quota: 1)
  expect catalog.publish(offer("acme", "b", 10), quota: 1) fails :full
  catalog.publish(offer("acme", "a", 20), quota: 1)
  catalog.publish(offer("bolt", "b", 10), quota: 1)

  catalog.withdraw("acme", "a")
  catalog.publish(offer("acme", "b", 10), quota: 1)
  expect catalog.ids_of("acme") == ["b"]
}

test "the store refuses to edit an offer in place" {
  var before = Catalog()
  before.publish(offer("acme", "a", 10))

  var after = copy before, tx = saved_state.fake_tx("", Moment.epoch())
  after.offers.put(1, offer("acme", "a", 20))
  saved_state.run_rules(before, after, edit tx)
  expect tx.broken_rule is not none
}

test "withdrawals are found even where the store has no history of them" {
  var catalog = Catalog()
  for id in ["a", "b", "c"] { catalog.publish(offer("acme", id, 10)) }
  earlier = copy catalog

  catalog.withdraw("acme", "c")
  catalog.publish(offer("acme", "a", 20))
  catalog.publish(offer("acme", "d", 10))
  catalog.withdraw("acme", "d")
  expect catalog.withdrawn_since(earlier) == [1, 3]
}
