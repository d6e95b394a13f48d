// Works out what one buyer has yet to be told.
//
// A feed doesn't remember the matches that it has sent. It keeps the version of the catalog that
// they came from, which is shared with the store, and works them out again when an offer is
// withdrawn. So nothing queues up for a slow buyer, and no supplier waits for one.
import tasks
import ./catalog { Catalog, Serial }
import ./matching { Match, Need }
import ./parts { Name, Offer }
import ./rejection { Rejection }

pub const max_needs = 1_000

// A wide range can have millions of pairs, so a need looks at about this many offers at a time.
// In between, the buyer's other needs, its commands and withdrawals get their turn.
const turn_size = 1_000

pub type Notice = found(need: Name, Match) | gone(need: Name, Match) | ready(need: Name)

// The connection's task was canceled, and the feed can't be used again.
pub data Interrupted {}

// Once it's past :new, the buyer holds every single match in the catalog that the feed has seen,
// and every pair there whose two serials are at most `paired_through`.
type Subscription { need: Need, stage: Stage = :new, paired_through: Serial = 0 }
type Stage = new | searching | ready

pub type Feed {
  subscriptions: Map<Name, Subscription> = Map(),
  seen: Frozen<Catalog> = Frozen.of(Catalog()),
}

pub fn Feed.new() -> Feed { Feed {} }

pub fn Feed.is_empty(self) -> Bool { @subscriptions.is_empty() }

pub fn Feed.revision(self) -> Int { @seen.revision }

// Whether `search` has anything to do.
pub fn Feed.is_searching(self) -> Bool {
  @subscriptions.any((_, subscription) => not subscription.is_done(@seen))
}

pub fn Feed.subscribe(edit self, id: Name, need: Need, latest: Frozen<Catalog>) {
  if @subscriptions.has(id) { fail Rejection.exists }
  if @subscriptions.size >= max_needs { fail Rejection.full }
  if @is_empty() { @seen = latest }
  @subscriptions[id] = Subscription { need }
}

pub fn Feed.cancel(edit self, id: Name) {
  if @subscriptions.swap_remove(id) is none { fail Rejection.missing }

  // An empty feed isn't kept up to date, so it mustn't keep an old catalog in memory.
  if @is_empty() { self = Feed() }
}

// Moves on to a later version of the catalog. What's gone is told first, since a new offer may
// have the name of one that it replaced. New pairs are left for `search`.
pub fn Feed.catch_up<E>(edit self, latest: Frozen<Catalog>, tell: fn(Notice) fails E) {
  if @is_empty() or latest.revision == @seen.revision { return }

  for serial in latest.withdrawn_since(@seen) {
    offer = @seen.offer(serial)
    for id, Subscription { need, stage, paired_through } in @subscriptions {
      if stage is :new { continue }
      if matching.single(need, offer) is some(found) { tell(:gone(id, found)) }
      if serial > paired_through { continue }

      // If both of a pair's offers are withdrawn, it goes with the older one.
      _ = each_pair(
        @seen,
        need,
        serial,
        offer,
        partner => partner <= paired_through and (partner >= serial or latest.has(partner)),
        found => tell(:gone(id, found)),
      )
    }

    let_others_run()
  }

  for row in latest.published_after(@seen.revision) {
    offer = row.value()
    for id, Subscription { need, stage, .. } in @subscriptions {
      if stage is :new { continue }
      if matching.single(need, offer) is some(found) { tell(:found(id, found)) }
    }

    let_others_run()
  }

  @seen = latest
}

// Gives each need a turn at finding the matches that it hasn't been told of.
pub fn Feed.search<E>(edit self, tell: fn(Notice) fails E, limit: Int = turn_size) {
  for id, edit subscription in @subscriptions {
    if subscription.stage is :new {
      each_single(@seen, subscription.need, found => tell(:found(id, found)))
      subscription.stage = :searching
    }

    subscription.find_pairs(@seen, limit, found => tell(:found(id, found)))
    if subscription.stage is :searching and subscription.paired_through == @seen.revision {
      subscription.stage = :ready
      tell(:ready(id))
    }
  }
}

fn Subscription.is_done(self, catalog: Catalog) -> Bool {
  @stage is :ready and @paired_through == catalog.revision
}

// A pair is found from the newer of its two offers.
fn Subscription.find_pairs<E>(edit self, catalog: Catalog, limit: Int, visit: fn(Match) fails E) {
  if @need.has_room_for_pairs {
    var looked_at = 0
    for row in catalog.published_after(@paired_through) {
      if looked_at >= limit { return }
      serial = row.key()
      looked_at += 1
      looked_at += each_pair(catalog, @need, serial, row.value(), other => other <= serial, visit)
      @paired_through = serial
      let_others_run()
    }
  }

  @paired_through = catalog.revision
}

fn each_single<E>(catalog: Catalog, need: Need, visit: fn(Match) fails E) {
  for size in need.sizes {
    for row in catalog.with_low_in(need.kind, size, need.range) {
      if matching.single(need, row.value()) is some(found) { visit(found) }
      let_others_run()
    }
  }
}

// Visits the pairs of one offer with the partners that `includes` accepts, and returns how many
// offers it looked at. The older offer comes first, so a pair has one name however it's reached.
fn each_pair<E>(
  catalog: Catalog,
  need: Need,
  serial: Serial,
  offer: Offer,
  includes: fn(Serial) -> Bool,
  visit: fn(Match) fails E,
) -> Int {
  lows = matching.partner_lows(need, offer) else return 0
  var looked_at = 0
  for size in need.sizes {
    for row in catalog.with_low_in(need.kind, size, lows) {
      looked_at += 1
      let_others_run()
      if not includes(row.key()) { continue }

      partner = row.value()
      pair = if row.key() < serial {
        matching.pair(need, partner, offer)
      } else {
        matching.pair(need, offer, partner)
      }

      if pair is some(found) { visit(found) }
    }
  }

  looked_at
}

fn let_others_run() {
  if not tasks.yield_now() { fail Interrupted {} }
}
