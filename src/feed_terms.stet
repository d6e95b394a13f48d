// The terms that the feed's claims use, and lemmas about them.
part of feed

spec fn was_told(notice: Notice) -> Bool { announce(notice) returned _ }

spec fn single_of(catalog: Catalog, need: Need, serial: Serial) -> Match? {
  matching.single(need, try catalog.row(serial))
}

// The two may be in either order, or be the same offer.
spec fn pair_of(catalog: Catalog, need: Need, one: Serial, other: Serial) -> Match? {
  matching.pair(need, try catalog.row(min(one, other)), try catalog.row(max(one, other)))
}

spec fn has_no_pairs(catalog: Catalog, need: Need, through: Serial) -> Bool {
  every one: Serial {
    every other: Serial {
      max(one, other) > through or pair_of(catalog, need, one, other) is none
    }
  }
}

spec fn has_same_matches(catalog: Catalog, earlier: Catalog, need: Need) -> Bool {
  best_search.has_same_matches(catalog, earlier, need) and every one: Serial {
    single_of(catalog, need, one) == single_of(earlier, need, one) and every other: Serial {
      pair_of(catalog, need, one, other) == pair_of(earlier, need, one, other)
    }
  }
}

// A feed with no needs is valid, and each method claims that it stays so.
spec fn Feed.is_valid(self) -> Bool {
  every _, subscription in @subscriptions { subscription.is_valid(@seen) }
}

spec fn Subscription.is_valid(self, seen: Catalog) -> Bool {
  match self {
    :full(list) => list.is_valid(seen)
    :short(list) => list.is_valid(seen)
  }
}

spec fn FullList.is_valid(self, seen: Catalog) -> Bool {
  seen.is_numbered()
    and 0 <= @paired_through <= (if @stage is :new { 0 } else { seen.revision })
    and (@has_had_pairs or has_no_pairs(seen, @need, @paired_through))
}

spec fn Shortlist.is_valid(self, seen: Catalog) -> Bool {
  @search.is_valid(seen, @need)
    and @sent.size <= @search.size
    and (every serials in @sent { serials.newer <= seen.revision })
    and (@stage is :ready or @sent.size == 0)
    and (if @stage is :ready and @search.is_done(seen) { @sent == @search.leaders })
}

// The size of its shortlist, if it has one.
spec fn Subscription.best(self) -> ListSize? {
  if self is :short(list) { list.search.size } else { none }
}

spec fn Subscription.asks_for(self, need: Need, best: ListSize?) -> Bool {
  identical(@need(), need) and @best() == best
}

// It has the same needs, and each is as it was, apart from a full list's count of lost pairs.
spec fn Feed.has_only_counted_losses(self, before: Feed) -> Bool {
  @subscriptions.keys() == before.subscriptions.keys()
    and every id, subscription in before.subscriptions {
      @subscriptions.get(id) is some(after)
        and identical(after.uncounted(), subscription.uncounted())
    }
}

spec fn Subscription.uncounted(self) -> Subscription {
  if self is :full(list) { :full(FullList { ..list, lost_pairs: 0 }) } else { self }
}

// Every other need is as it was, and still has the same withdrawals to hear of.
spec fn Feed.has_left_others_alone(self, before: Feed, id: Name) -> Bool {
  every other, subscription in before.subscriptions {
    other == id
      or (identical(@subscriptions.get(other), some(subscription))
        and identical(@seen, before.seen))
  }
}

// ## The matches that a buyer is taken to hold

spec fn FullList.held_single(self, seen: Catalog, serial: Serial) -> Match? {
  if @stage is :new { none } else { single_of(seen, @need, serial) }
}

spec fn FullList.held_pair(self, seen: Catalog, one: Serial, other: Serial) -> Match? {
  if @has_had_pairs and max(one, other) <= @paired_through {
    pair_of(seen, @need, one, other)
  } else {
    none
  }
}

spec fn Shortlist.has_entry(self, one: Serial, other: Serial) -> Bool {
  @sent.has(Serials { older: min(one, other), newer: max(one, other) })
}

spec fn Shortlist.held_single(self, seen: Catalog, serial: Serial) -> Match? {
  if @has_entry(serial, serial) { single_of(seen, @need, serial) } else { none }
}

spec fn Shortlist.held_pair(self, seen: Catalog, one: Serial, other: Serial) -> Match? {
  if @has_entry(one, other) { pair_of(seen, @need, one, other) } else { none }
}

spec fn Subscription.held_single(self, seen: Catalog, serial: Serial) -> Match? {
  match self {
    :full(list) => list.held_single(seen, serial)
    :short(list) => list.held_single(seen, serial)
  }
}

spec fn Subscription.held_pair(self, seen: Catalog, one: Serial, other: Serial) -> Match? {
  match self {
    :full(list) => list.held_pair(seen, one, other)
    :short(list) => list.held_pair(seen, one, other)
  }
}

// Whether the buyer holds this match, and one of its parts comes from that offer.
spec fn Subscription.holds_using(self, found: Match, seen: Catalog, serial: Serial) -> Bool {
  @held_single(seen, serial) == found
    or any other: Serial { @held_pair(seen, serial, other) == found }
}

spec fn Subscription.holds(self, found: Match, seen: Catalog) -> Bool {
  any serial: Serial { @holds_using(found, seen, serial) }
}

// ## How those change from one catalog to a later one

// It held the match, and one of the offers is gone.
spec fn Subscription.loses(self, found: Match, seen: Catalog, latest: Catalog) -> Bool {
  any serial: Serial {
    latest.row(serial) is none and @holds_using(found, seen, serial)
  }
}

// It held the match, and all of the offers still stand.
spec fn Subscription.keeps(self, found: Match, seen: Catalog, latest: Catalog) -> Bool {
  any one: Serial {
    latest.row(one) is not none
      and (@held_single(seen, one) == found or any other: Serial {
        latest.row(other) is not none and @held_pair(seen, one, other) == found
      })
  }
}

// The match is a new offer that would do alone.
spec fn Subscription.gains(self, found: Match, seen: Catalog, latest: Catalog) -> Bool {
  any serial: Serial {
    serial > seen.revision and @told_at_once(latest, serial) == found
  }
}

// A shortlist leaves a new offer to its search.
spec fn Subscription.told_at_once(self, latest: Catalog, serial: Serial) -> Match? {
  if self is :full(list) { list.held_single(latest, serial) } else { none }
}

// It was told of the matches that go with this withdrawn offer.
spec fn Subscription.was_told_of_loss(
  self,
  id: Name,
  seen: Catalog,
  latest: Catalog,
  serial: Serial,
) -> Bool {
  @was_told_of_singles_and_entries(id, seen, latest, serial)
    and @was_told_of_lost_pairs(id, seen, latest, serial)
}

// That's all of them but a full list's pairs.
spec fn Subscription.was_told_of_singles_and_entries(
  self,
  id: Name,
  seen: Catalog,
  latest: Catalog,
  serial: Serial,
) -> Bool {
  (if @held_single(seen, serial) is some(found) { was_told(:gone(id, found)) })
    and (self is :full(_) or @was_told_of_lost_pairs(id, seen, latest, serial))
}

spec fn Subscription.was_told_of_lost_pairs(
  self,
  id: Name,
  seen: Catalog,
  latest: Catalog,
  serial: Serial,
) -> Bool {
  every other: Serial {
    if @held_pair(seen, serial, other) is some(found)
        and (other >= serial or latest.row(other) is not none) {
      was_told(:gone(id, found))
    }
  }
}

spec fn Subscription.holds_the_same(
  self,
  seen: Catalog,
  before: Subscription,
  earlier: Catalog,
) -> Bool {
  @asks_for(before.need(), before.best()) and every one: Serial {
    @held_single(seen, one) == before.held_single(earlier, one) and every other: Serial {
      @held_pair(seen, one, other) == before.held_pair(earlier, one, other)
    }
  }
}

proof fn unused_offers_change_no_match(edition: Edition, seen: Catalog, need: Need) {
  claim if seen.is_numbered()
      and seen.revision == edition.earlier_revision
      and seen.follows(edition.earlier)
      and edition.catalog.follows(seen)
      and every offer in edition.changed { not matching.may_use(need, offer) } {
    has_same_matches(edition.catalog, seen, need)
  } by {
    prove every offer in edition.changed {
      matching.single(need, offer) is none and every other: Offer {
        matching.pair(need, offer, other) is none and matching.pair(need, other, offer) is none
      }
    } by {
      matching.no_pair_without_partners(need, offer)
    }
  }
}

// ## How they change in a search

spec fn Subscription.has_changed_as_told(
  self,
  before: Subscription,
  id: Name,
  seen: Catalog,
) -> Bool {
  match (self, before) {
    (:full(list), :full(earlier)) => list.has_added_what_was_told(earlier, id, seen)
    (:short(list), :short(earlier)) => list.has_swapped_what_was_told(earlier, id, seen)
    else => false
  }
}

// ## Full lists

spec fn FullList.holds(self, found: Match, seen: Catalog) -> Bool {
  Subscription.full(self).holds(found, seen)
}

spec fn FullList.has_every_match(self, seen: Catalog) -> Bool {
  every one: Serial {
    @held_single(seen, one) == single_of(seen, @need, one) and every other: Serial {
      @held_pair(seen, one, other) == pair_of(seen, @need, one, other)
    }
  }
}

spec fn FullList.has_added_what_was_told(self, before: FullList, id: Name, seen: Catalog) -> Bool {
  identical(@need, before.need) and @is_valid(seen) and every found: Match {
    @holds(found, seen) == (before.holds(found, seen) or was_told(:found(id, found)))
  }
}

// They're the offers after one serial, and up to another, that may be half of a pair.
spec fn are_the_seekers(
  batch: [Seeker],
  catalog: Catalog,
  need: Need,
  after: Serial,
  through: Serial,
) -> Bool {
  (every seeker in batch {
    seeker.is_true(catalog, need) and after < seeker.serial <= through
  })
    and every serial: Serial {
      if after < serial <= through
          and catalog.row(serial) is some(offer)
          and matching.partner_lows(need, offer) is not none {
        any seeker in batch { seeker.serial == serial }
      }
    }
}

proof fn pair_is_a_seekers(catalog: Catalog, need: Need, serial: Serial, other: Serial) {
  claim if pair_of(catalog, need, serial, other) is not none {
    seekers.are_a_pair(catalog, need, serial, other)
      and catalog.row(serial) is some(offer)
      and matching.partner_lows(need, offer) is not none
  }

  if catalog.row(serial) is some(offer) { matching.no_pair_without_partners(need, offer) }
}

// The offers after one serial, and up to another, make this pair with offers that are no newer.
spec fn is_pair_between(
  found: Match,
  seen: Catalog,
  need: Need,
  after: Serial,
  through: Serial,
) -> Bool {
  any serial: Serial {
    any other: Serial {
      after < serial <= through and other <= serial and pair_of(seen, need, serial, other) == found
    }
  }
}

proof fn next_offers_add_their_pairs(before: FullList, after: FullList, seen: Catalog) {
  require identical(before.need, after.need), before.stage == after.stage, after.stage is not :new
  require before.is_valid(seen), before.paired_through <= after.paired_through <= seen.revision
  require after.has_had_pairs or not before.has_had_pairs
  require after.has_had_pairs or every serial: Serial {
    every other: Serial {
      if before.paired_through < serial <= after.paired_through and other <= serial {
        pair_of(seen, after.need, serial, other) is none
      }
    }
  }

  claim after.is_valid(seen) and every found: Match {
    after.holds(found, seen)
      == (before.holds(found, seen)
        or is_pair_between(found, seen, after.need, before.paired_through, after.paired_through))
  }

  prove every one: Serial {
    every other: Serial {
      pair_of(seen, after.need, one, other)
        == pair_of(seen, after.need, max(one, other), min(one, other))
    }
  }

  prove after.has_had_pairs or has_no_pairs(seen, after.need, after.paired_through)
}

// ## Shortlists

spec fn is_listed(found: Match, list: [Serials], catalog: Catalog, need: Need) -> Bool {
  any serials in list { best_search.match_at(catalog, need, serials) == found }
}

spec fn Shortlist.holds(self, found: Match, seen: Catalog) -> Bool {
  Subscription.short(self).holds(found, seen)
}

// What it was last sent is the best in this catalog.
spec fn Shortlist.has_the_best(self, seen: Catalog) -> Bool {
  best_search.are_the_best(@sent, @search.size, seen, @need)
}

// It was sent a MATCH for just what it has gained, and an OUTBID for just what it has lost.
spec fn Shortlist.has_swapped_what_was_told(
  self,
  before: Shortlist,
  id: Name,
  seen: Catalog,
) -> Bool {
  identical(@need, before.need)
    and @search.size == before.search.size
    and @is_valid(seen)
    and every found: Match {
      was_told(:found(id, found)) == (@holds(found, seen) and not before.holds(found, seen))
        and was_told(:outbid(id, found)) == (before.holds(found, seen) and not @holds(found, seen))
    }
}

proof fn shortlist_holds_what_is_listed(list: Shortlist, seen: Catalog) {
  claim every found: Match {
    list.holds(found, seen) == is_listed(found, list.sent, seen, list.need)
  } by {
    prove every serials in list.sent {
      if best_search.match_at(seen, list.need, serials) == found {
        Subscription.short(list).holds_using(found, seen, serials.older)
      }
    } by {
      prove list.held_single(seen, serials.older) == found
        or list.held_pair(seen, serials.older, serials.newer) == found
    }
  }
}

proof fn match_has_one_place(catalog: Catalog, need: Need) {
  require catalog.is_numbered()
  claim every one: Serials {
    every other: Serials {
      if best_search.match_at(catalog, need, one) is some(found)
          and best_search.match_at(catalog, need, other) == found {
        one == other
      }
    }
  }
}

proof fn subscription_stays_valid(subscription: Subscription, seen: Catalog, latest: Catalog) {
  require subscription.is_valid(seen), latest.follows(seen), latest.is_numbered()
  claim subscription.is_valid(latest)

  if subscription is :short(list) {
    best_search.search_stays_valid(list.search, seen, latest, list.need)
  }
}
