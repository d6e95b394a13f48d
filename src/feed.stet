// Works out what one buyer has yet to be told.
//
// A feed doesn't remember the matches that it has sent. It keeps the version of the catalog that
// they came from, which is shared with the store, and works them out again when an offer is
// withdrawn. So nothing queues up for a slow buyer, and no supplier waits for one.
part feed_full_list, feed_pairs, feed_shortlist, feed_terms

import tasks
import ./announcement { Announcement, announce }
import ./best_search { BestSearch }
import ./catalog { Catalog, Serial }
import ./matching { Match, Need }
import ./news { Edition }
import ./pacing
import ./parts { Name, Offer }
import ./ranking { ListSize, Serials }
import ./rejection { Rejection }
import ./seekers { Seeker }
import ./sieve { Couple }

pub const max_needs = 1_000

// A wide range can have millions of pairs, so searching stops after a while, and the buyer's
// commands and withdrawals get a turn. This is the `limit` on each kind of work that a search may
// do:
// - One call of `search` gives needs their turns until they've looked at this many offers.
// - A full list's turn sends this many pairs, and finishes those of the offer in hand. Its first
//   turn also ends once it has wasted this many looks.
// - A shortlist's turn goes through this many offers.
// Either kind of turn does more to make up for changes since its last.
const turn_size = 1_000

pub type Notice =
  | found(need: Name, Match)
  | gone(need: Name, Match)
  | outbid(need: Name, Match)
  | ready(need: Name)

// A need wants either every match or only the best few.
type Subscription = full(FullList) | short(Shortlist)

// A need is new until its first turn, and ready from its first READY on.
type Stage = new | searching | ready

fn Subscription.need(self) -> read Need {
  match self {
    :full(list) => list.need
    :short(list) => list.need
  }
}

fn Subscription.is_new(self) -> Bool {
  match self {
    :full(list) => list.stage is :new
    :short(list) => list.stage is :new
  }
}

fn Subscription.is_done(self, catalog: Catalog) -> Bool {
  match self {
    :full(list) => list.is_done(catalog)
    :short(list) => list.is_done(catalog)
  }
}

pub type Feed {
  subscriptions: Map<Name, Subscription> = Map(),
  seen: Frozen<Catalog> = Frozen.of(Catalog()),
  next_to_search: Int = 0,  // a position in `subscriptions`
}

pub fn Feed.new() -> Feed { Feed {} }

pub fn Feed.is_empty(self) -> Bool { @subscriptions.is_empty() }

pub fn Feed.revision(self) -> Int { @seen.revision }

// Whether `search` has anything to do.
pub fn Feed.is_searching(self) -> Bool {
  // Once it hasn't, each need holds every match in the catalog, or else the best of them.
  claim if @is_valid() and not result {
    every _, subscription in @subscriptions {
      match subscription {
        :full(list) => list.has_every_match(@seen)
        :short(list) => list.has_the_best(@seen)
      }
    }
  }

  @subscriptions.any((_, subscription) => not subscription.is_done(@seen))
}

// With `best`, the need gets a shortlist of that size.
pub fn Feed.subscribe(
  edit self,
  id: Name,
  need: Need,
  latest: Frozen<Catalog>,
  best: ListSize? = none,
) {
  claim if (old self).is_valid() and latest.is_numbered() { @is_valid() }
  claim @has_left_others_alone(old self, id)

  // A new need holds nothing yet.
  claim if succeeds {
    @subscriptions.get(id) is some(added)
      and added.asks_for(need, best)
      and added.is_new()
      and every found: Match { not added.holds(found, @seen) }
  }

  if @subscriptions.has(id) { fail Rejection.exists }
  if @subscriptions.size >= max_needs { fail Rejection.full }
  if @is_empty() { @seen = latest }
  @subscriptions[id] = match best {
    none => :full(FullList { need })
    some(size) => :short(Shortlist { need, search: BestSearch(size) })
  }
}

pub fn Feed.cancel(edit self, id: Name) {
  claim if (old self).is_valid() { @is_valid() }
  claim @has_left_others_alone(old self, id) and not @subscriptions.has(id)

  if @subscriptions.swap_remove(id) is none { fail Rejection.missing }

  // An empty feed isn't kept up to date, so it mustn't keep an old catalog in memory.
  if @is_empty() { self = Feed() }
}

// Moves on to an edition's catalog without reading it, if there can be nothing in it to tell or to
// search. Otherwise it leaves that to `catch_up`.
pub fn Feed.pass_over(edit self, edition: Edition) {
  spec seen = old @seen

  // Each need has the same matches in both versions, and the buyer holds just what it held.
  claim if (old self).is_valid()
      and seen.follows(edition.earlier)
      and edition.catalog.follows(seen)
      and edition.catalog.is_numbered() {
    @is_valid() and every id, before in old @subscriptions {
      @subscriptions.get(id) is some(after) and after.holds_the_same(@seen, before, seen)
    }
  }

  if @is_empty() or @seen.revision != edition.earlier_revision or @is_searching() { return }
  for _, subscription in @subscriptions {
    if edition.changed.any(offer => matching.may_use(subscription.need(), offer)) { return }
  }

  prove every _, subscription in @subscriptions {
    if seen.is_numbered() and seen.follows(edition.earlier) and edition.catalog.follows(seen) {
      has_same_matches(edition.catalog, seen, subscription.need())
    }
  } by {
    unused_offers_change_no_match(edition, seen, subscription.need())
  }

  for _, edit subscription in @subscriptions {
    subscription.pass_over(proof_only(seen), edition.catalog)
  }

  @seen = edition.catalog
}

fn Subscription.pass_over(edit self, seen: ProofOnly<Catalog>, latest: Catalog) {
  spec before = old self
  claim if before.is_valid(seen)
      and before.is_done(seen)
      and latest.follows(seen)
      and latest.is_numbered()
      and has_same_matches(latest, seen, @need()) {
    @is_valid(latest) and @holds_the_same(latest, before, seen)
  }

  match edit self {
    :full(list) => list.pass_over(latest)
    :short(list) => list.search.pass_over(latest)
  }
}

// Moves on to a later version of the catalog. What's gone is told first, since a new offer may
// have the name of one that it replaced. New pairs, and whatever is new to a shortlist, are left
// for `search`.
pub fn Feed.catch_up<E>(edit self, latest: Frozen<Catalog>, tell: fn(Announcement) fails E) {
  spec seen = old @seen

  // Withdrawing an offer withdraws every match that used it.
  claim if succeeds and latest.follows(seen) {
    every id, subscription in old @subscriptions {
      every found: Match {
        if subscription.loses(found, seen, latest) { was_told(:gone(id, found)) }
      }
    }
  }

  // It withdraws no other.
  claim every announce(notice) returned _ {
    if notice is :gone(id, found) {
      (old @subscriptions).get(id) is some(subscription) and subscription.loses(found, seen, latest)
    }
  }

  // The matches that a buyer is taken to hold are those that it keeps, and those that it's sent.
  claim if succeeds and (old self).is_valid() and latest.follows(seen) and latest.is_numbered() {
    @is_valid() and every id, subscription in @subscriptions {
      every found: Match {
        subscription.holds(found, @seen)
          == (subscription.keeps(found, seen, latest) or was_told(:found(id, found)))
      }
    }
  }

  claim @has_only_counted_losses(old self)
  claim every announce(notice) returned _ {
    notice is :found(id, _) | :gone(id, _) and @subscriptions.has(id)
  }

  claim if succeeds and not @is_empty() { @seen.revision == max(latest.revision, seen.revision) }

  if @is_empty() or latest.revision <= @seen.revision { return }

  @tell_of_losses(latest, tell)
  @tell_of_new_singles(latest, tell)

  prove every _, subscription in @subscriptions {
    if subscription.is_valid(seen) and latest.follows(seen) {
      every found: Match {
        subscription.holds(found, latest)
          == (subscription.keeps(found, seen, latest) or subscription.gains(found, seen, latest))
      }
    }
  }

  prove every _, subscription in @subscriptions {
    if subscription.is_valid(seen) and latest.follows(seen) and latest.is_numbered() {
      subscription.is_valid(latest)
    }
  } by {
    subscription_stays_valid(subscription, seen, latest)
  }

  @seen = latest
}

// Tells of every match that goes with an offer that isn't in the latest catalog. Singles and
// shortlists' entries go an offer at a time. Full lists' pairs come after all of those, since one
// pass over the catalog can find them for many offers.
fn Feed.tell_of_losses<E>(edit self, latest: Catalog, tell: fn(Announcement) fails E) {
  spec before = old self
  claim @has_only_counted_losses(before) and identical(@seen, before.seen)
  claim if succeeds and latest.follows(before.seen) {
    every serial: Serial {
      every id, subscription in before.subscriptions {
        before.seen.row(serial) is none
          or latest.row(serial) is not none
          or subscription.was_told_of_loss(id, before.seen, latest, serial)
      }
    }
  }

  claim every announce(notice) returned _ {
    notice is :gone(id, found)
      and before.subscriptions.get(id) is some(subscription)
      and subscription.loses(found, before.seen, latest)
  }

  withdrawn = latest.withdrawn_since(@seen)
  var halves = List<Serial>()
  for at, serial in withdrawn {
    invariant every earlier in withdrawn[..at] {
      every id, subscription in @subscriptions {
        subscription.was_told_of_singles_and_entries(id, @seen, latest, earlier)
          and (halves.has(earlier) or subscription.was_told_of_loss(id, @seen, latest, earlier))
      }
    }

    invariant every half in halves { withdrawn.has(half) }

    offer = @seen.offer(serial)
    @tell_of_lost_singles_and_entries(latest, serial, offer, tell)
    if @subscriptions.any((_, it) => it is :full(list) and list.may_hold_pairs_of(serial, offer)) {
      halves.push(serial)
    }

    pacing.let_others_run()
  }

  @tell_of_lost_pairs(latest, halves, tell)
  prove every serial in withdrawn {
    every id, subscription in before.subscriptions {
      subscription.was_told_of_loss(id, before.seen, latest, serial)
    }
  }
}

fn Feed.tell_of_lost_singles_and_entries<E>(
  self,
  latest: Catalog,
  serial: Serial,
  offer: Offer,
  tell: fn(Announcement) fails E,
) {
  proved require @seen.row(serial) == offer
  claim if succeeds {
    every id, subscription in @subscriptions {
      subscription.was_told_of_singles_and_entries(id, @seen, latest, serial)
    }
  }

  claim every announce(notice) returned _ {
    notice is :gone(id, found)
      and @subscriptions.get(id) is some(subscription)
      and subscription.holds_using(found, @seen, serial)
  }

  for id, subscription in @subscriptions {
    invariant every other, done in @subscriptions {
      _rest.has(other) or done.was_told_of_singles_and_entries(other, @seen, latest, serial)
    }

    match subscription {
      :full(list) => if list.single(offer) is some(found) { announce(:gone(id, found), tell) }
      :short(list) => list.tell_of_lost_entries(id, @seen, latest, serial, tell)
    }
  }
}

fn Feed.tell_of_lost_pairs<E>(
  edit self,
  latest: Catalog,
  halves: [Serial],
  tell: fn(Announcement) fails E,
) {
  spec before = old self
  claim @has_only_counted_losses(before) and identical(@seen, before.seen)
  claim if succeeds {
    every id, subscription in before.subscriptions {
      if subscription is :full(_) {
        every half in halves {
          subscription.was_told_of_lost_pairs(id, before.seen, latest, half)
        }
      }
    }
  }

  claim every announce(notice) returned _ {
    notice is :gone(id, found)
      and before.subscriptions.get(id) is some(subscription)
      and any half in halves { subscription.holds_using(found, before.seen, half) }
  }

  for id, edit subscription in @subscriptions {
    invariant @has_only_counted_losses(before)
    invariant every other, done in before.subscriptions {
      if _rest.has(other) {
        identical(@subscriptions.get(other), some(done))
      } else if done is :full(_) {
        every half in halves {
          done.was_told_of_lost_pairs(other, before.seen, latest, half)
        }
      } else {
        true
      }
    }

    if edit subscription is :full(list) {
      list.lost_pairs += list.tell_of_lost_pairs(id, @seen, latest, halves, tell)
    }
  }
}

fn Feed.tell_of_new_singles<E>(self, latest: Catalog, tell: fn(Announcement) fails E) {
  claim if succeeds {
    every id, subscription in @subscriptions {
      every found: Match {
        if subscription.gains(found, @seen, latest) { was_told(:found(id, found)) }
      }
    }
  }

  claim every announce(notice) returned _ {
    notice is :found(id, found)
      and @subscriptions.get(id) is some(subscription)
      and subscription.gains(found, @seen, latest)
  }

  for row in latest.published_after(@seen.revision) {
    invariant every serial: Serial {
      every id, subscription in @subscriptions {
        if serial > @seen.revision and subscription.told_at_once(latest, serial) is some(found) {
          _rest.rows_left().has(serial) or was_told(:found(id, found))
        }
      }
    }

    offer = row.value()
    prove identical(latest.row(row.key()), some(offer))
    for id, subscription in @subscriptions {
      invariant every other, done in @subscriptions {
        if done.told_at_once(latest, row.key()) is some(found) {
          _rest.has(other) or was_told(:found(other, found))
        }
      }

      if subscription is :full(list) and list.single(offer) is some(found) {
        announce(:found(id, found), tell)
      }
    }

    pacing.let_others_run()
  }
}

// Finds some of the matches that the buyer hasn't been told of. The needs take turns, and the next
// call goes on from where this one reached the limit. A new need starts at once, and if
// `is_brief`, no other gets a turn.
pub fn Feed.search<E>(
  edit self,
  tell: fn(Announcement) fails E,
  limit: Int = turn_size,
  is_brief: Bool = false,
) {
  // The matches that a buyer is taken to hold are those that it held, and those that it's sent,
  // less any that were outbid.
  claim if succeeds and (old self).is_valid() {
    @is_valid() and every id, before in old @subscriptions {
      @subscriptions.get(id) is some(after) and after.has_changed_as_told(before, id, @seen)
    }
  }

  // At each READY, a shortlist is exactly the best matches.
  claim if succeeds and (old self).is_valid() {
    every id, subscription in @subscriptions {
      if subscription is :short(list) and was_told(:ready(id)) { list.has_the_best(@seen) }
    }
  }

  claim every announce(notice) returned _ {
    if notice is :outbid(id, _) {
      (old @subscriptions).get(id) is some(before) and before is :short(_)
    }
  }

  // It withdraws nothing, and stays on one version of the catalog.
  claim identical(@seen, old @seen)
  claim every announce(notice) returned _ {
    notice is :found(id, _) | :outbid(id, _) | :ready(id) and (old @subscriptions).has(id)
  }

  first = if is_brief { @subscriptions.size } else { replace(edit @next_to_search, 0) }
  var at = 0, looked_at = 0
  for id, edit subscription in @subscriptions {
    invariant every announce(notice) returned _ {
      notice is :found(to, _) | :outbid(to, _) | :ready(to)
        and (old @subscriptions).get(to) is some(before)
        and not _rest.has(to)
        and (notice is not :outbid(_, _) or before is :short(_))
    }

    invariant if (old self).is_valid() {
      every other, before in old @subscriptions {
        @subscriptions.get(other) is some(after)
          and if _rest.has(other) {
            identical(after, before)
          } else {
            after.has_changed_as_told(before, other, @seen)
          }
      }
    }

    if subscription.is_new() or (at >= first and looked_at < limit) {
      looked_at += subscription.take_turn(id, @seen, limit, tell)
    } else if at >= first and @next_to_search == 0 {
      @next_to_search = at
    }

    at += 1
  }
}

// Returns how many offers it looked at.
fn Subscription.take_turn<E>(
  edit self,
  id: Name,
  catalog: Catalog,
  limit: Int,
  tell: fn(Announcement) fails E,
) -> Int {
  spec before = old self
  claim if succeeds and before.is_valid(catalog) {
    @has_changed_as_told(before, id, catalog)
      and (if self is :short(list) and was_told(:ready(id)) { list.has_the_best(catalog) })
  }

  claim every announce(notice) returned _ {
    notice is :found(need, _) | :outbid(need, _) | :ready(need)
      and need == id
      and (notice is not :outbid(_, _) or before is :short(_))
  }

  match edit self {
    :full(list) => list.take_turn(id, catalog, limit, tell)
    :short(list) => list.take_turn(id, catalog, limit, tell)
  }
}
