// Works out what one buyer has yet to be told.
//
// A feed doesn't remember the matches that it has sent. It keeps the version of the catalog that
// they came from, which is shared with the store, and works them out again when an offer is
// withdrawn. So nothing queues up for a slow buyer, and no supplier waits for one.
part feed_pairs, feed_shortlist, feed_terms

import tasks
import ./announcement { Announcement, announce }
import ./catalog { Catalog, Serial }
import ./matching { Match, Need }
import ./news { Edition }
import ./parts { Name, Offer }
import ./ranking { Serials }
import ./rejection { Rejection }
import ./search { Search }
import ./seekers { Seeker }
import ./pacing
import ./sieve { Couple }

pub const max_needs = 1_000

// A wide range can have millions of pairs, so a search stops once it has sent this many and
// finished the pairs of the offer in hand. Then the buyer's commands and withdrawals get a turn.
const turn_size = 1_000

pub type Notice =
  | found(need: Name, Match)
  | gone(need: Name, Match)
  | outbid(need: Name, Match)
  | ready(need: Name)

// Once it's past :new, the buyer holds every single match in the catalog that the feed has seen,
// and every pair there whose two serials are at most `paired_through`. But if it has a shortlist,
// it holds only what's on that.
type Subscription {
  need: Need,
  stage: Stage = :new,
  paired_through: Serial = 0,
  has_had_pairs: Bool = false,  // Until it has, no withdrawal has any to take away.
  revision: Int = 0,            // the catalog's, at its last turn
  shortlist: Shortlist? = none,
}
  claim if @has_had_pairs { @stage is not :new and @shortlist is none }

type Stage = new | searching | ready

pub type Feed {
  subscriptions: Map<Name, Subscription> = Map(),
  seen: Frozen<Catalog> = Frozen.of(Catalog()),
  next_to_search: Int = 0,         // a position in `subscriptions`
  losses: Map<Name, Int> = Map(),  // how many pairs each need has lost since its last turn
}

pub fn Feed.new() -> Feed { Feed {} }

pub fn Feed.is_empty(self) -> Bool { @subscriptions.is_empty() }

pub fn Feed.revision(self) -> Int { @seen.revision }

// Whether `search` has anything to do.
pub fn Feed.is_searching(self) -> Bool {
  // Once it hasn't, each need holds every match in the catalog, or else the best of them.
  claim if @is_valid() and not result {
    every _, subscription in @subscriptions {
      subscription.need.best is not none or every one: Serial {
        subscription.held_single(@seen, one) == single_of(@seen, subscription.need, one)
          and every other: Serial {
            subscription.held_pair(@seen, one, other)
              == pair_of(@seen, subscription.need, one, other)
          }
      }
    }
  }

  claim if @is_valid() and not result {
    every _, subscription in @subscriptions {
      subscription.need.best is none or subscription.has_the_best(@seen)
    }
  }

  @subscriptions.any((_, subscription) => not subscription.is_done(@seen))
}

pub fn Feed.subscribe(edit self, id: Name, need: Need, latest: Frozen<Catalog>) {
  claim if (old self).is_valid() and latest.is_numbered() { @is_valid() }
  claim @has_left_others_alone(old self, id)

  // A new need holds nothing yet.
  claim if succeeds {
    @subscriptions.get(id) is some(added) and identical(added.need, need) and added.stage is :new
  }

  if @subscriptions.has(id) { fail Rejection.exists }
  if @subscriptions.size >= max_needs { fail Rejection.full }
  if @is_empty() { @seen = latest }
  shortlist = need.best.map(size => Shortlist { search: Search(size) })
  @subscriptions[id] = Subscription { need, shortlist }
}

pub fn Feed.cancel(edit self, id: Name) {
  claim if (old self).is_valid() { @is_valid() }
  claim @has_left_others_alone(old self, id) and not @subscriptions.has(id)

  if @subscriptions.swap_remove(id) is none { fail Rejection.missing }
  _ = @losses.swap_remove(id)

  // An empty feed isn't kept up to date, so it mustn't keep an old catalog in memory.
  if @is_empty() { self = Feed() }
}

// Moves on to an edition's catalog without reading it, if there can be nothing in it to tell or to
// search. Otherwise it leaves that to `catch_up`.
pub fn Feed.pass_over(edit self, edition: Edition) {
  spec seen = old @seen

  // Each need has the same matches in both versions, and the buyer holds just what it held.
  claim if (old self).is_valid()
      and seen.follows(edition.earlier)
      and edition.catalog.follows(seen)
      and edition.catalog.is_numbered() {
    @is_valid() and every id, before in old @subscriptions {
      @subscriptions.get(id) is some(after) and after.holds_the_same(@seen, before, seen)
    }
  }

  if @is_empty() or @seen.revision != edition.earlier_revision or @is_searching() { return }
  for _, subscription in @subscriptions {
    if edition.changed.any(offer => matching.may_use(subscription.need, offer)) { return }
  }

  prove every _, subscription in @subscriptions {
    if seen.is_numbered() and seen.follows(edition.earlier) and edition.catalog.follows(seen) {
      has_same_matches(edition.catalog, seen, subscription.need)
    }
  } by {
    unused_offers_change_no_match(edition, seen, subscription.need)
  }

  for _, edit subscription in @subscriptions {
    subscription.pass_over(proof_only(seen), edition.catalog)
  }

  @seen = edition.catalog
}

fn Subscription.pass_over(edit self, seen: ProofOnly<Catalog>, latest: Catalog) {
  spec before = old self
  claim if before.is_valid(seen)
      and before.is_done(seen)
      and latest.follows(seen)
      and latest.is_numbered()
      and has_same_matches(latest, seen, @need) {
    @is_valid(latest) and @holds_the_same(latest, before, seen)
  }

  if edit @shortlist is some(list) { return list.search.pass_over(latest) }
  @paired_through = latest.revision
  @revision = latest.revision
}

// Moves on to a later version of the catalog. What's gone is told first, since a new offer may
// have the name of one that it replaced. New pairs, and whatever is new to a shortlist, are left
// for `search`.
pub fn Feed.catch_up<E>(edit self, latest: Frozen<Catalog>, tell: fn(Announcement) fails E) {
  spec seen = old @seen

  // Withdrawing an offer withdraws every match that used it.
  claim if succeeds and latest.follows(seen) {
    every id, subscription in old @subscriptions {
      every found: Match {
        if subscription.loses(found, seen, latest) { was_told(:gone(id, found)) }
      }
    }
  }

  // It withdraws no other.
  claim every announce(notice) returned _ {
    if notice is :gone(id, found) {
      (old @subscriptions).get(id) is some(subscription) and subscription.loses(found, seen, latest)
    }
  }

  // The matches that a buyer is taken to hold are those that it keeps, and those that it's sent.
  claim if succeeds and (old self).is_valid() and latest.follows(seen) and latest.is_numbered() {
    @is_valid() and every id, subscription in @subscriptions {
      every found: Match {
        subscription.holds(found, @seen)
          == (subscription.keeps(found, seen, latest) or was_told(:found(id, found)))
      }
    }
  }

  claim identical(@subscriptions, old @subscriptions)
  claim every announce(notice) returned _ {
    notice is :found(id, _) | :gone(id, _) and @subscriptions.has(id)
  }

  claim if succeeds and not @is_empty() { @seen.revision == max(latest.revision, seen.revision) }

  if @is_empty() or latest.revision <= @seen.revision { return }

  for (id, count) in @tell_of_losses(latest, tell) { @losses.get_or_insert(id, 0) += count }
  @tell_of_new_singles(latest, tell)

  prove every _, subscription in @subscriptions {
    if subscription.is_valid(seen) and latest.follows(seen) {
      every found: Match {
        subscription.holds(found, latest)
          == (subscription.keeps(found, seen, latest) or subscription.gains(found, seen, latest))
      }
    }
  }

  prove every _, subscription in @subscriptions {
    if subscription.is_valid(seen) and latest.follows(seen) and latest.is_numbered() {
      subscription.is_valid(latest)
    }
  } by {
    subscription_stays_valid(subscription, seen, latest)
  }

  @seen = latest
}

// Returns how many pairs each need has lost, for those that have lost any.
fn Feed.tell_of_losses<E>(
  self,
  latest: Catalog,
  tell: fn(Announcement) fails E,
) -> List<(Name, Int)> {
  claim if succeeds and latest.follows(@seen) {
    every serial: Serial {
      every id, subscription in @subscriptions {
        @seen.row(serial) is none
          or latest.row(serial) is not none
          or subscription.was_told_of_loss(id, @seen, latest, serial)
      }
    }
  }

  claim every announce(notice) returned _ {
    notice is :gone(id, found)
      and @subscriptions.get(id) is some(subscription)
      and subscription.loses(found, @seen, latest)
  }

  withdrawn = latest.withdrawn_since(@seen)
  var halves = List<Serial>()
  for at, serial in withdrawn {
    invariant every earlier in withdrawn[..at] {
      every id, subscription in @subscriptions {
        subscription.was_told_of_loss_at_once(id, @seen, latest, earlier)
          and (halves.has(earlier) or subscription.was_told_of_loss(id, @seen, latest, earlier))
      }
    }

    invariant every half in halves { withdrawn.has(half) }

    offer = @seen.offer(serial)
    @tell_of_loss(latest, serial, offer, tell)
    if @subscriptions.any((_, it) => it.may_hold_pairs_of(serial, offer)) { halves.push(serial) }
    pacing.let_others_run()
  }

  var counts = List<(Name, Int)>()
  for id, subscription in @subscriptions {
    invariant every other, done in @subscriptions {
      _rest.has(other) or every half in halves { done.was_told_of_loss(other, @seen, latest, half) }
    }

    var tally = Tally {}
    subscription.tell_of_lost_pairs(edit tally, id, @seen, latest, halves, tell)
    if tally.sent > 0 { counts.push((id, tally.sent)) }
  }

  prove every serial in withdrawn {
    every id, subscription in @subscriptions {
      subscription.was_told_of_loss(id, @seen, latest, serial)
    }
  }

  counts
}

fn Feed.tell_of_new_singles<E>(self, latest: Catalog, tell: fn(Announcement) fails E) {
  claim if succeeds {
    every id, subscription in @subscriptions {
      every found: Match {
        if subscription.gains(found, @seen, latest) { was_told(:found(id, found)) }
      }
    }
  }

  claim every announce(notice) returned _ {
    notice is :found(id, found)
      and @subscriptions.get(id) is some(subscription)
      and subscription.gains(found, @seen, latest)
  }

  for row in latest.published_after(@seen.revision) {
    invariant every serial: Serial {
      every id, subscription in @subscriptions {
        if serial > @seen.revision and subscription.told_at_once(latest, serial) is some(found) {
          _rest.rows_left().has(serial) or was_told(:found(id, found))
        }
      }
    }

    offer = row.value()
    prove identical(latest.row(row.key()), some(offer))
    for id, subscription in @subscriptions {
      invariant every other, done in @subscriptions {
        if done.told_at_once(latest, row.key()) is some(found) {
          _rest.has(other) or was_told(:found(other, found))
        }
      }

      if subscription.stage is :new or subscription.shortlist is not none { continue }
      single = matching.single(subscription.need, offer)
      if single is some(found) { announce(:found(id, found), tell) }
    }

    pacing.let_others_run()
  }
}

fn Feed.tell_of_loss<E>(
  self,
  latest: Catalog,
  serial: Serial,
  offer: Offer,
  tell: fn(Announcement) fails E,
) {
  proved require @seen.row(serial) == offer
  claim if succeeds {
    every id, subscription in @subscriptions {
      subscription.was_told_of_loss_at_once(id, @seen, latest, serial)
    }
  }

  claim every announce(notice) returned _ {
    notice is :gone(id, found)
      and @subscriptions.get(id) is some(subscription)
      and subscription.holds_using(found, @seen, serial)
  }

  for id, subscription in @subscriptions {
    invariant every other, done in @subscriptions {
      _rest.has(other) or done.was_told_of_loss_at_once(other, @seen, latest, serial)
    }

    subscription.tell_of_loss(id, @seen, latest, serial, offer, tell)
  }
}

fn Subscription.tell_of_loss<E>(
  self,
  id: Name,
  seen: Catalog,
  latest: Catalog,
  serial: Serial,
  offer: Offer,
  tell: fn(Announcement) fails E,
) {
  proved require seen.row(serial) == offer
  claim if succeeds { @was_told_of_loss_at_once(id, seen, latest, serial) }
  claim every announce(notice) returned _ {
    notice is :gone(need, found) and need == id and @holds_using(found, seen, serial)
  }

  if @stage is :new { return }
  if @shortlist is not none { return @tell_of_listed_loss(id, seen, latest, serial, tell) }
  if matching.single(@need, offer) is some(found) { announce(:gone(id, found), tell) }
}

// Finds some of the matches that the buyer hasn't been told of. The needs take turns, and the next
// call goes on from where this one reached the limit. A new need starts at once, and if
// `is_brief`, no other gets a turn.
pub fn Feed.search<E>(
  edit self,
  tell: fn(Announcement) fails E,
  limit: Int = turn_size,
  is_brief: Bool = false,
) {
  // The matches that a buyer is taken to hold are those that it held, and those that it's sent,
  // less any that were outbid.
  claim if succeeds and (old self).is_valid() {
    @is_valid() and every id, before in old @subscriptions {
      @subscriptions.get(id) is some(after)
        and if before.need.best is none {
          after.has_added_what_was_told(before, id, @seen)
        } else {
          after.has_swapped_what_was_told(before, id, @seen)
        }
    }
  }

  // At each READY, a shortlist is exactly the best matches.
  claim if succeeds and (old self).is_valid() {
    every id, subscription in @subscriptions {
      if subscription.need.best is not none and was_told(:ready(id)) {
        subscription.has_the_best(@seen)
      }
    }
  }

  claim every announce(notice) returned _ {
    if notice is :outbid(id, _) {
      (old @subscriptions).get(id) is some(before) and before.shortlist is not none
    }
  }

  // It withdraws nothing, and stays on one version of the catalog.
  claim identical(@seen, old @seen)
  claim every announce(notice) returned _ {
    notice is :found(id, _) | :outbid(id, _) | :ready(id) and (old @subscriptions).has(id)
  }

  first = if is_brief { @subscriptions.size } else { replace(edit @next_to_search, 0) }
  var at = 0, looked_at = 0
  for id, edit subscription in @subscriptions {
    invariant every announce(notice) returned _ {
      notice is :found(to, _) | :outbid(to, _) | :ready(to)
        and (old @subscriptions).get(to) is some(before)
        and not _rest.has(to)
        and (notice is not :outbid(_, _) or before.shortlist is not none)
    }

    invariant if (old self).is_valid() {
      every other, before in old @subscriptions {
        @subscriptions.get(other) is some(after)
          and if _rest.has(other) {
            identical(after, before)
          } else if before.need.best is none {
            after.has_added_what_was_told(before, other, @seen)
          } else {
            after.has_swapped_what_was_told(before, other, @seen)
          }
      }
    }

    if subscription.stage is :new or (at >= first and looked_at < limit) {
      looked_at += if subscription.shortlist is none {
        subscription.search(id, @seen, limit, @losses.swap_remove(id) else 0, tell)
      } else {
        subscription.search_for_best(id, @seen, limit, tell)
      }
    } else if at >= first and @next_to_search == 0 {
      @next_to_search = at
    }

    at += 1
  }
}

// Returns how many offers it looked at for pairs.
fn Subscription.search<E>(
  edit self,
  id: Name,
  catalog: Catalog,
  limit: Int,
  lost: Int,
  tell: fn(Announcement) fails E,
) -> Int {
  proved require @shortlist is none
  claim @shortlist is none and identical(@need, (old self).need)
  claim if succeeds and (old self).is_valid(catalog) {
    @has_added_what_was_told(old self, id, catalog)
  }

  claim every announce(notice) returned _ {
    notice is :found(need, _) | :ready(need) and need == id
  }

  var tally = Tally {}
  if @stage is :new {
    each_single(catalog, @need, id, tell)
    @stage = :searching

    // A first turn has no sift, since a buyer may have sent a thousand needs ahead.
    @find_pairs(edit tally, catalog, limit, limit, id, tell)
  } else {
    @take_turn(edit tally, catalog, limit, lost, id, tell)
  }

  prove if (old self).is_valid(catalog) { @has_added_what_was_told(old self, id, catalog) }
  @revision = catalog.revision
  if @stage is :searching and @paired_through == catalog.revision {
    @stage = :ready
    announce(:ready(id), tell)
  }

  tally.looked_at
}

fn Subscription.is_done(self, catalog: Catalog) -> Bool {
  @stage is :ready
    and (@shortlist?.search.is_done(catalog) else (@paired_through == catalog.revision))
}

fn each_single<E>(catalog: Catalog, need: Need, id: Name, tell: fn(Announcement) fails E) {
  claim if succeeds {
    every serial: Serial {
      if single_of(catalog, need, serial) is some(found) { was_told(:found(id, found)) }
    }
  }

  claim every announce(notice) returned _ {
    any serial: Serial {
      single_of(catalog, need, serial) is some(found) and notice == :found(id, found)
    }
  }

  for size in need.sizes {
    for row in catalog.with_low_in(need.kind, size, need.range) {
      offer = row.value()
      single = matching.single(need, offer)
      if single is some(found) { announce(:found(id, found), tell) }
      pacing.let_others_run()
    }
  }
}
