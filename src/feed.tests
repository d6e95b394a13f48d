import ./samples

test "a connection's needs have a quota" {
  var feed = Feed()
  (need, catalog) = (samples.need("1k", "2k"), Frozen.of(Catalog()))
  for i in 0..max_needs { feed.subscribe("n{i}", need, catalog) }
  expect feed.subscribe("more", need, catalog) fails :full

  feed.cancel("n0")
  feed.subscribe("more", need, catalog)
}
