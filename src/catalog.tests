import ./parts { Stock }
import ./samples

fn offer(supplier: Name, id: Name, stock: Stock) -> Offer {
  Offer { ..samples.offer(id, "4k7"), supplier, stock }
}

test "an offer replaces the one with its id, unless they're the same" {
  var catalog = Catalog()
  catalog.publish(offer("acme", "a", 10))
  catalog.publish(offer("acme", "a", 10))
  expect catalog.offers.all().keys() == [1]

  catalog.publish(offer("acme", "a", 20))
  expect catalog.offers.all().to_list() == [(2, offer("acme", "a", 20))]
}

test "a supplier at its quota can still replace an offer, and others can still publish" {
  var catalog = Catalog()
  catalog.publish(offer("acme", "a", 10), quota: 1)
  expect catalog.publish(offer("acme", "b", 10), quota: 1) fails :full
  catalog.publish(offer("acme", "a", 20), quota: 1)
  catalog.publish(offer("bolt", "b", 10), quota: 1)

  catalog.withdraw("acme", "a")
  catalog.publish(offer("acme", "b", 10), quota: 1)
  expect catalog.ids_of("acme") == ["b"]
}

// Returns the name of the rule that the store would refuse a change for. It starts from one offer
// of acme's, whose serial is 1.
fn broken_rule(user: Str, change: fn(edit Catalog)) -> Text? {
  var before = Catalog()
  before.publish(offer("acme", "a", 10))

  var after = copy before, tx = saved_state.fake_tx(user, Moment.epoch())
  change(edit after)
  saved_state.run_rules(before, after, edit tx)
  (tx.broken_rule?.text()).map(line => copy Str(line))
}

test "the store lets only its supplier add, replace or withdraw an offer" {
  user = each("acme", "bolt", "Acme", "")
  expected: Text? = if user == "acme" { none } else { "only its supplier can change an offer" }
  expect broken_rule(user, (edit catalog) => catalog.publish(offer("acme", "b", 10))) == expected
  expect broken_rule(user, (edit catalog) => catalog.publish(offer("acme", "a", 20))) == expected
  expect broken_rule(user, (edit catalog) => catalog.withdraw("acme", "a")) == expected
}

test "the store refuses to edit an offer in place" {
  broken = broken_rule("acme", (edit catalog) => {
    catalog.offers.put(1, offer("acme", "a", 20))
    catalog.revision += 1
  })

  expect broken == "an offer is never edited, and a new one has a new serial"
}

test "the store refuses a withdrawal that no feed would notice" {
  expect broken_rule("acme", (edit catalog) => catalog.offers.remove(1))
    == "each change makes a later revision"
}

test "withdrawals are found even where the store has no history of them" {
  var catalog = Catalog()
  for id in ["a", "b", "c"] { catalog.publish(offer("acme", id, 10)) }
  earlier = copy catalog

  catalog.withdraw("acme", "c")
  catalog.publish(offer("acme", "a", 20))
  catalog.publish(offer("acme", "d", 10))
  catalog.withdraw("acme", "d")
  expect catalog.withdrawn_since(earlier) == [1, 3]
}
