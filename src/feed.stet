// Works out what one buyer has yet to be told.
//
// A feed doesn't remember the matches that it has sent. It keeps the version of the catalog that
// they came from, which is shared with the store, and works them out again when an offer is
// withdrawn. So nothing queues up for a slow buyer, and no supplier waits for one.
import tasks
import ./catalog { Catalog }
import ./matching { Match, Need }
import ./parts { Name }
import ./rejection { Rejection }

pub const max_needs = 1_000

pub type Notice = found(need: Name, Match) | gone(need: Name, Match) | ready(need: Name)

// The connection's task was canceled, and the feed can't be used again.
pub data Interrupted {}

type Stage = new | ready
type Subscription { need: Need, stage: Stage = :new }

pub type Feed {
  subscriptions: Map<Name, Subscription> = Map(),
  seen: Frozen<Catalog> = Frozen.of(Catalog()),
}

pub fn Feed.new() -> Feed { Feed {} }

pub fn Feed.is_empty(self) -> Bool { @subscriptions.is_empty() }

pub fn Feed.revision(self) -> Int { @seen.revision }

// Whether `search` has anything to do.
pub fn Feed.is_searching(self) -> Bool {
  @subscriptions.any((_, subscription) => subscription.stage is not :ready)
}

pub fn Feed.subscribe(edit self, id: Name, need: Need, latest: Frozen<Catalog>) {
  if @subscriptions.has(id) { fail Rejection.exists }
  if @subscriptions.size >= max_needs { fail Rejection.full }
  if @is_empty() { @seen = latest }
  @subscriptions[id] = Subscription { need }
}

pub fn Feed.cancel(edit self, id: Name) {
  if @subscriptions.swap_remove(id) is none { fail Rejection.missing }

  // An empty feed isn't kept up to date, so it mustn't keep an old catalog in memory.
  if @is_empty() { self = Feed() }
}

// Moves on to a later version of the catalog. What's gone is told first, since a new offer may
// have the name of one that it replaced.
pub fn Feed.catch_up<E>(edit self, latest: Frozen<Catalog>, tell: fn(Notice) fails E) {
  if @is_empty() or latest.revision == @seen.revision { return }

  for serial in latest.withdrawn_since(@seen) {
    offer = @seen.offer(serial)
    for id, subscription in @subscriptions {
      if subscription.stage is :new { continue }
      if matching.single(subscription.need, offer) is some(found) { tell(:gone(id, found)) }
    }

    let_others_run()
  }

  for row in latest.published_after(@seen.revision) {
    offer = row.value()
    for id, subscription in @subscriptions {
      if subscription.stage is :new { continue }
      if matching.single(subscription.need, offer) is some(found) { tell(:found(id, found)) }
    }

    let_others_run()
  }

  @seen = latest
}

// Tells each new subscription about the offers that were already standing.
pub fn Feed.search<E>(edit self, tell: fn(Notice) fails E) {
  for id, edit subscription in @subscriptions {
    if subscription.stage is not :new { continue }
    tell_singles(@seen, id, subscription.need, tell)
    subscription.stage = :ready
    tell(:ready(id))
  }
}

fn tell_singles<E>(catalog: Catalog, id: Name, need: Need, tell: fn(Notice) fails E) {
  for size in need.sizes {
    for row in catalog.with_low_in(need.kind, size, need.range) {
      if matching.single(need, row.value()) is some(found) { tell(:found(id, found)) }
      let_others_run()
    }
  }
}

fn let_others_run() {
  if not tasks.yield_now() { fail Interrupted {} }
}
