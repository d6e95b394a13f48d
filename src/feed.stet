// Works out what one buyer has yet to be told.
//
// A feed doesn't remember the matches that it has sent. It keeps the version of the catalog that
// they came from, which is shared with the store, and works them out again when an offer is
// withdrawn. So nothing queues up for a slow buyer, and no supplier waits for one.
import tasks
import ./catalog { Catalog, Serial }
import ./matching { Match, Need }
import ./parts { Name, Offer }
import ./rejection { Rejection }

pub const max_needs = 1_000

// A wide range can have millions of pairs, so a need looks at about this many offers at a time.
// In between, the buyer's other needs, its commands and withdrawals get their turn.
const turn_size = 1_000

pub type Notice = found(need: Name, Match) | gone(need: Name, Match) | ready(need: Name)

// The connection's task was canceled, and the feed can't be used again.
pub data Interrupted {}

// Once it's past :new, the buyer holds every single match in the catalog that the feed has seen,
// and every pair there whose two serials are at most `paired_through`.
type Subscription { need: Need, stage: Stage = :new, paired_through: Serial = 0 }
type Stage = new | searching | ready

pub type Feed {
  subscriptions: Map<Name, Subscription> = Map(),
  seen: Frozen<Catalog> = Frozen.of(Catalog()),
}

pub fn Feed.new() -> Feed { Feed {} }

pub fn Feed.is_empty(self) -> Bool { @subscriptions.is_empty() }

pub fn Feed.revision(self) -> Int { @seen.revision }

// Whether `search` has anything to do.
pub fn Feed.is_searching(self) -> Bool {
  @subscriptions.any((_, subscription) => not subscription.is_done(@seen))
}

pub fn Feed.subscribe(edit self, id: Name, need: Need, latest: Frozen<Catalog>) {
  if @subscriptions.has(id) { fail Rejection.exists }
  if @subscriptions.size >= max_needs { fail Rejection.full }
  if @is_empty() { @seen = latest }
  @subscriptions[id] = Subscription { need }
}

pub fn Feed.cancel(edit self, id: Name) {
  if @subscriptions.swap_remove(id) is none { fail Rejection.missing }

  // An empty feed isn't kept up to date, so it mustn't keep an old catalog in memory.
  if @is_empty() { self = Feed() }
}

// Moves on to a later version of the catalog. What's gone is told first, since a new offer may
// have the name of one that it replaced. New pairs are left for `search`.
pub fn Feed.catch_up<E>(edit self, latest: Frozen<Catalog>, tell: fn(Notice) fails E) {
  spec seen = old @seen

  // Withdrawing an offer withdraws every match that used it.
  claim if succeeds and latest.follows(seen) {
    every id, subscription in old @subscriptions {
      every found: Match {
        if subscription.loses(found, seen, latest) { was_told(:gone(id, found)) }
      }
    }
  }

  // It withdraws no other.
  claim before announce(notice) {
    if notice is :gone(id, found) {
      (old @subscriptions).get(id) is some(subscription) and subscription.loses(found, seen, latest)
    }
  }

  if @is_empty() or latest.revision == @seen.revision { return }

  withdrawn = latest.withdrawn_since(@seen)
  for at, serial in withdrawn {
    invariant every earlier in withdrawn[..at] {
      every id, subscription in @subscriptions {
        subscription.was_told_of_loss(id, @seen, latest, earlier)
      }
    }

    @tell_of_loss(latest, serial, tell)
    let_others_run()
  }

  for row in latest.published_after(@seen.revision) {
    offer = row.value()
    for id, Subscription { need, stage, .. } in @subscriptions {
      if stage is :new { continue }
      if matching.single(need, offer) is some(found) { announce(:found(id, found), tell) }
    }

    let_others_run()
  }

  @seen = latest
}

fn Feed.tell_of_loss<E>(self, latest: Catalog, serial: Serial, tell: fn(Notice) fails E) {
  claim if succeeds {
    every id, subscription in @subscriptions {
      subscription.was_told_of_loss(id, @seen, latest, serial)
    }
  }

  offer = @seen.offer(serial)
  for id, subscription in @subscriptions {
    invariant every other, done in @subscriptions {
      _rest.has(other) or done.was_told_of_loss(other, @seen, latest, serial)
    }

    subscription.tell_of_loss(id, @seen, latest, serial, offer, tell)
  }
}

fn Subscription.tell_of_loss<E>(
  self,
  id: Name,
  seen: Catalog,
  latest: Catalog,
  serial: Serial,
  offer: Offer,
  tell: fn(Notice) fails E,
) {
  proved require seen.row(serial) == offer
  claim if succeeds { @was_told_of_loss(id, seen, latest, serial) }
  claim before announce(notice) {
    notice is :gone(need, found) and need == id and @holds_using(found, seen, serial)
  }

  if @stage is :new { return }
  if matching.single(@need, offer) is some(found) { announce(:gone(id, found), tell) }
  if serial > @paired_through { return }

  // If both of a pair's offers are withdrawn, it goes with the older one.
  _ = each_pair(
    seen,
    @need,
    serial,
    offer,
    partner => partner <= @paired_through and (partner >= serial or latest.has(partner)),
    found => :gone(id, found),
    tell,
  )
}

// Gives each need a turn at finding the matches that it hasn't been told of.
pub fn Feed.search<E>(edit self, tell: fn(Notice) fails E, limit: Int = turn_size) {
  for id, edit subscription in @subscriptions {
    if subscription.stage is :new {
      each_single(@seen, subscription.need, id, tell)
      subscription.stage = :searching
    }

    subscription.find_pairs(@seen, limit, id, tell)
    if subscription.stage is :searching and subscription.paired_through == @seen.revision {
      subscription.stage = :ready
      announce(:ready(id), tell)
    }
  }
}

fn Subscription.is_done(self, catalog: Catalog) -> Bool {
  @stage is :ready and @paired_through == catalog.revision
}

// A pair is found from the newer of its two offers.
fn Subscription.find_pairs<E>(
  edit self,
  catalog: Catalog,
  limit: Int,
  id: Name,
  tell: fn(Notice) fails E,
) {
  if @need.has_room_for_pairs {
    var looked_at = 0
    for row in catalog.published_after(@paired_through) {
      if looked_at >= limit { return }
      serial = row.key()
      looked_at += 1
      looked_at += each_pair(
        catalog,
        @need,
        serial,
        row.value(),
        other => other <= serial,
        found => :found(id, found),
        tell,
      )
      @paired_through = serial
      let_others_run()
    }
  }

  @paired_through = catalog.revision
}

fn each_single<E>(catalog: Catalog, need: Need, id: Name, tell: fn(Notice) fails E) {
  for size in need.sizes {
    for row in catalog.with_low_in(need.kind, size, need.range) {
      if matching.single(need, row.value()) is some(found) { announce(:found(id, found), tell) }
      let_others_run()
    }
  }
}

// Visits the pairs of one offer with the partners that `includes` accepts, and returns how many
// offers it looked at. The older offer comes first, so a pair has one name however it's reached.
fn each_pair<E>(
  catalog: Catalog,
  need: Need,
  serial: Serial,
  offer: Offer,
  includes: fn(Serial) -> Bool,
  as_notice: fn(Match) -> Notice,
  tell: fn(Notice) fails E,
) -> Int {
  proved require catalog.row(serial) == offer
  claim if succeeds {
    every other: Serial {
      if includes(other) and pair_of(catalog, need, serial, other) is some(found) {
        was_told(as_notice(found))
      }
    }
  }

  claim before announce(notice) {
    any other: Serial {
      includes(other)
        and pair_of(catalog, need, serial, other) is some(found)
        and notice == as_notice(found)
    }
  }

  prove every other: Serial {
    if pair_of(catalog, need, serial, other) is not none {
      catalog.row(other) is some(partner)
        and need.kind == partner.kind
        and need.sizes.has(partner.size)
        and matching.partner_lows(need, offer) is some(lows)
        and lows.low <= partner.extremes.low <= lows.high
    }
  } by {
    if catalog.row(other) is some(partner) { matching.no_partner_is_missed(need, offer, partner) }
  }

  lows = matching.partner_lows(need, offer) else return 0
  var looked_at = 0
  for size in need.sizes {
    invariant every other: Serial {
      if includes(other)
          and pair_of(catalog, need, serial, other) is some(found)
          and catalog.row(other) is some(partner) {
        _rest.has(partner.size) or was_told(as_notice(found))
      }
    }

    for row in catalog.with_low_in(need.kind, size, lows) {
      invariant every other: Serial {
        if includes(other)
            and pair_of(catalog, need, serial, other) is some(found)
            and catalog.row(other)?.size == size {
          _rest.rows_left().has(other) or was_told(as_notice(found))
        }
      }

      looked_at += 1
      let_others_run()
      if not includes(row.key()) { continue }

      partner = row.value()
      pair = if row.key() < serial {
        matching.pair(need, partner, offer)
      } else {
        matching.pair(need, offer, partner)
      }

      prove pair == pair_of(catalog, need, serial, row.key())
      if pair is some(found) { announce(as_notice(found), tell) }
    }
  }

  looked_at
}

// Every notice goes through here, since a claim can't name the calls of a parameter.
fn announce<E>(notice: Notice, tell: fn(Notice) fails E) { tell(notice) }

fn let_others_run() {
  if not tasks.yield_now() { fail Interrupted {} }
}

// ## The terms that the claims use

spec fn was_told(notice: Notice) -> Bool { announce(notice) returned _ }

// The pair that two offers make, if they're in the catalog and would do together.
spec fn pair_of(catalog: Catalog, need: Need, one: Serial, other: Serial) -> Match? {
  matching.pair(need, try catalog.row(min(one, other)), try catalog.row(max(one, other)))
}

spec fn Subscription.held_single(self, seen: Catalog, serial: Serial) -> Match? {
  if @stage is :new { none } else { matching.single(@need, try seen.row(serial)) }
}

spec fn Subscription.held_pair(self, seen: Catalog, one: Serial, other: Serial) -> Match? {
  if @stage is :new or max(one, other) > @paired_through {
    none
  } else {
    pair_of(seen, @need, one, other)
  }
}

// Whether the buyer holds this match, and one of its parts comes from that offer.
spec fn Subscription.holds_using(self, found: Match, seen: Catalog, serial: Serial) -> Bool {
  @held_single(seen, serial) == found
    or any other: Serial { @held_pair(seen, serial, other) == found }
}

spec fn Subscription.loses(self, found: Match, seen: Catalog, latest: Catalog) -> Bool {
  any serial: Serial {
    latest.row(serial) is none and @holds_using(found, seen, serial)
  }
}

spec fn Subscription.was_told_of_loss(
  self,
  id: Name,
  seen: Catalog,
  latest: Catalog,
  serial: Serial,
) -> Bool {
  (if @held_single(seen, serial) is some(found) { was_told(:gone(id, found)) })
    and every other: Serial {
      if @held_pair(seen, serial, other) is some(found)
          and (other >= serial or latest.row(other) is not none) {
        was_told(:gone(id, found))
      }
    }
}
