import ./samples

test "a connection's needs have a quota" {
  var feed = Feed()
  (need, catalog) = (samples.need("1k", "2k"), Frozen.of(Catalog()))
  for i in 0..max_needs { feed.subscribe("n{i}", need, catalog) }
  expect feed.subscribe("more", need, catalog) fails :full

  feed.cancel("n0")
  feed.subscribe("more", need, catalog)
}

type NeedCount = Int where 1 <= it <= 30
type Limit = Int where 1 <= it <= 20

// Returns the need of each match that one call of `search` finds.
fn search_once(edit feed: Feed, limit: Int) -> List<Name> {
  var needs = List<Name>()
  feed.search(told => {
    if told.notice is :found(need, _) { needs.push(need) }
  }, limit)

  needs
}

test "a call of search is short however many needs there are, and none is left waiting" (
  count: NeedCount,
  limit: Limit,
) {
  // Every two of these make a pair, so the matches show how much work was done.
  (offer_count, pair_count) = (12, 78)
  var catalog = Catalog()
  for i in 0..offer_count { catalog.publish(samples.offer("{i}", "2350")) }

  var feed = Feed(), heard = Map<Name, Int>()
  for i in 0..count {
    feed.subscribe("n{i}", samples.need("4k6", "4k8"), Frozen.of(copy catalog))
  }

  for need in search_once(edit feed, limit) { heard.increment(need) }
  expect heard.size == count  // A new need doesn't wait.

  while feed.is_searching() {
    before = copy heard
    for _ in 0..=count {
      needs = search_once(edit feed, limit)
      expect needs.size <= 2 * limit + offer_count
      for need in needs { heard.increment(need) }
    }

    expect before.all((need, found) => found == pair_count or heard.get(need) != found)
  }

  expect heard.all((_, found) => found == pair_count)
}
