// Finds the pairs that a full list gains and loses.
part of feed

// How many offers some work has gone through, how many it has looked at with their partners, and
// how many pairs it has sent.
data Tally { offers: Int = 0, looked_at: Int = 0, sent: Size = 0 }

// Going an offer at a time is the quickest way, so long as one look in 16 finds a pair.
fn Tally.wasted(self) -> Int { @looked_at - 16 * @sent }

// ## Searching

// A turn makes up twice over for the offers that have changed and the pairs that were lost since
// the last, so that it gains on a busy supplier. But it sends no more than a hundred turns' worth,
// since a need may have billions of pairs.
fn FullList.gain_on_suppliers<E>(
  edit self,
  edit tally: Tally,
  catalog: Catalog,
  limit: Int,
  id: Name,
  tell: fn(Announcement) fails E,
) {
  spec before = old self
  proved require @stage is not :new
  claim @stage == before.stage and identical(@need, before.need)
  claim if succeeds and before.is_valid(catalog) { @has_added_what_was_told(before, id, catalog) }
  claim every announce(notice) returned _ { notice is :found(need, _) and need == id }

  changes = catalog.revision - @revision
  most = min(limit + 2 * @lost_pairs, 100 * limit)

  // A sift reads each partner once for its whole batch, so larger batches cost less for each offer.
  // Ten times the usual limit is as many as fit, and a test's small limit gets small batches.
  batch_size = min(10 * limit, seekers.batch_size)
  while @paired_through < catalog.revision and tally.offers <= 2 * changes and tally.sent < most {
    // It wastes about as many looks as a sift would take, before it turns to one.
    @find_pairs(edit tally, catalog, most, min(batch_size, catalog.size()), id, tell)
    if tally.sent < most { @sift(edit tally, catalog, batch_size, most, id, tell) }
  }
}

// A pair is found from the newer of its two offers. This goes an offer at a time, until the turn
// has sent `most` pairs or this has wasted `patience` looks.
fn FullList.find_pairs<E>(
  edit self,
  edit tally: Tally,
  catalog: Catalog,
  most: Int,
  patience: Int,
  id: Name,
  tell: fn(Announcement) fails E,
) {
  spec before = old self
  proved require @stage is not :new
  claim @stage == before.stage and identical(@need, before.need)
  claim if succeeds and before.is_valid(catalog) { @has_added_what_was_told(before, id, catalog) }
  claim every announce(notice) returned _ { notice is :found(need, _) and need == id }

  give_up_at = tally.wasted() + patience
  if @need.has_room_for_pairs and catalog.has_newer(@need.kind, @need.sizes, @paired_through) {
    for row in catalog.published_after(@paired_through) {
      invariant every serial: Serial {
        _rest.rows_left().has(serial)
          == (serial > @paired_through and catalog.row(serial) is not none)
      }

      invariant if before.is_valid(catalog) { @has_added_what_was_told(before, id, catalog) }

      if tally.sent >= most or tally.wasted() >= give_up_at { return }
      serial = row.key()
      tally.offers += 1
      tally.looked_at += 1
      each_pair(
        edit tally,
        catalog,
        @need,
        serial,
        row.value(),
        other => other <= serial,
        found => :found(id, found),
        tell,
      )
      prove every between: Serial {
        if @paired_through < between < serial { catalog.row(between) is none }
      }

      spec earlier = self
      @paired_through = serial
      if tally.sent > 0 { @has_had_pairs = true }
      proof if before.is_valid(catalog) { next_offers_add_their_pairs(earlier, self, catalog) }
      pacing.let_others_run()
    }
  }

  @paired_through = catalog.revision
}

// Goes through the next `count` offers all at once, or fewer if the turn would send over `most`
// pairs.
fn FullList.sift<E>(
  edit self,
  edit tally: Tally,
  catalog: Catalog,
  count: Int,
  most: Int,
  id: Name,
  tell: fn(Announcement) fails E,
) {
  spec before = old self
  proved require @stage is not :new
  claim @stage == before.stage and identical(@need, before.need)
  claim if succeeds and before.is_valid(catalog) { @has_added_what_was_told(before, id, catalog) }
  claim every announce(notice) returned _ { notice is :found(need, _) and need == id }

  var (batch, through) = next_seekers(catalog, @need, @paired_through, count)
  while through > @paired_through {
    invariant are_the_seekers(batch, catalog, @need, @paired_through, through)

    room = min(most - tally.sent, seekers.batch_size)
    few = sieve.couples(catalog, @need, batch, through, :newly_made, room)
    if few is some(couples) {
      each_couple(edit tally, catalog, @need, couples, found => :found(id, found), tell)
      prove every serial: Serial {
        every other: Serial {
          if @paired_through < serial <= through
              and other <= serial
              and pair_of(catalog, @need, serial, other) is not none {
            couples.has(Couple { seeker: serial, partner: other })
          }
        }
      } by {
        pair_is_a_seekers(catalog, @need, serial, other)
      }

      prove every found: Match {
        was_told(:found(id, found))
          == is_pair_between(found, catalog, @need, @paired_through, through)
      }

      tally.offers += catalog.published_after(@paired_through).through(through).count()
      @paired_through = through
      if tally.sent > 0 { @has_had_pairs = true }
      proof if before.is_valid(catalog) { next_offers_add_their_pairs(before, self, catalog) }
      return
    }

    // There were too many, and that pass was wasted. Quartering the batch wastes half as many
    // passes as halving would, and what's left out is only put off until a later sift.
    through = @paired_through + (through - @paired_through) / 4
    batch.retain(seeker => seeker.serial <= through)
  }
}

// Returns the seekers among the next `count` offers, and the serial that it has got through.
fn next_seekers(catalog: Catalog, need: Need, after: Serial, count: Int) -> (List<Seeker>, Serial) {
  claim if succeeds {
    are_the_seekers(result.0, catalog, need, after, result.1)
      and (result.1 <= max(after, catalog.revision) or not catalog.is_numbered())
  }

  var batch = List<Seeker>(), through = after, left = count
  for row in catalog.published_after(after) {
    invariant every serial: Serial {
      _rest.rows_left().get(serial) == if serial > through { catalog.row(serial) } else { none }
    }

    invariant after <= through and are_the_seekers(batch, catalog, need, after, through)

    if left == 0 { return (batch, row.key() - 1) }
    left -= 1
    through = row.key()
    if seekers.of(need, through, row.value()) is some(seeker) { batch.push(seeker) }
    pacing.let_others_run()
  }

  (batch, max(through, catalog.revision))
}

// ## Withdrawing

fn FullList.may_hold_pairs_of(self, serial: Serial, offer: Offer) -> Bool {
  claim result or every seen: Catalog {
    seen.row(serial) != offer or every other: Serial { @held_pair(seen, serial, other) is none }
  }

  proof matching.no_pair_without_partners(@need, offer)
  @has_had_pairs and serial <= @paired_through and matching.partner_lows(@need, offer) is not none
}

// Returns how many there were.
fn FullList.tell_of_lost_pairs<E>(
  self,
  id: Name,
  seen: Catalog,
  latest: Catalog,
  withdrawn: [Serial],
  tell: fn(Announcement) fails E,
) -> Int {
  claim if succeeds {
    every serial in withdrawn {
      Subscription.full(self).was_told_of_lost_pairs(id, seen, latest, serial)
    }
  }

  claim every announce(notice) returned _ {
    notice is :gone(need, found)
      and need == id
      and any serial in withdrawn { Subscription.full(self).holds_using(found, seen, serial) }
  }

  if not @has_had_pairs { return 0 }
  var tally = Tally {}, start = 0
  while start < withdrawn.size {
    end = min(start + seekers.batch_size, withdrawn.size)
    @tell_of_lost_batch(
      edit tally,
      id,
      seen,
      latest,
      @seekers_among(withdrawn[start..end], seen),
      tell,
    )
    start = end
  }

  tally.sent
}

// Returns those of the offers that may be in a pair that the buyer holds.
fn FullList.seekers_among(self, serials: [Serial], seen: Catalog) -> List<Seeker> {
  claim if succeeds {
    every seeker in result {
      seeker.is_true(seen, @need)
        and seeker.serial <= @paired_through
        and serials.has(seeker.serial)
    }
  }

  claim if succeeds {
    every serial in serials {
      every other: Serial {
        @held_pair(seen, serial, other) is none or any seeker in result { seeker.serial == serial }
      }
    }
  }

  var batch = List<Seeker>()
  for serial in serials {
    if serial > @paired_through { continue }
    offer = seen.offer(serial)
    proof matching.no_pair_without_partners(@need, offer)
    if seekers.of(@need, serial, offer) is some(seeker) { batch.push(seeker) }
    pacing.let_others_run()
  }

  batch
}

// A batch's pairs are kept until its pass has ended, so one that has many is split.
fn FullList.tell_of_lost_batch<E>(
  self,
  edit tally: Tally,
  id: Name,
  seen: Catalog,
  latest: Catalog,
  batch: [Seeker],
  tell: fn(Announcement) fails E,
) {
  proved require @has_had_pairs
  proved require every seeker in batch {
    seeker.is_true(seen, @need) and seeker.serial <= @paired_through
  }

  claim if succeeds {
    every seeker in batch {
      Subscription.full(self).was_told_of_lost_pairs(id, seen, latest, seeker.serial)
    }
  }

  claim every announce(notice) returned _ {
    notice is :gone(need, found) and need == id and any seeker in batch {
      Subscription.full(self).holds_using(found, seen, seeker.serial)
    }
  }

  if batch is [only] {
    return each_pair(
      edit tally,
      seen,
      @need,
      only.serial,
      seen.offer(only.serial),
      other => other <= @paired_through
        and Serials.of(only.serial, other).goes_with(only.serial, latest),
      found => :gone(id, found),
      tell,
    )
  }

  few = sieve.couples(seen, @need, batch, @paired_through, :lost_in(latest), seekers.batch_size)
  if few is some(couples) {
    return each_couple(edit tally, seen, @need, couples, found => :gone(id, found), tell)
  }

  middle = batch.size / 2

  // allow(may-not-terminate): each call halves the batch, and an empty one has no couples
  @tell_of_lost_batch(edit tally, id, seen, latest, batch[..middle], tell)
  @tell_of_lost_batch(edit tally, id, seen, latest, batch[middle..], tell)
}

// ## Telling of pairs

fn each_couple<E>(
  edit tally: Tally,
  catalog: Catalog,
  need: Need,
  couples: [Couple],
  as_notice: fn(Match) -> Notice,
  tell: fn(Announcement) fails E,
) {
  claim if succeeds {
    every couple in couples {
      if pair_of(catalog, need, couple.seeker, couple.partner) is some(found) {
        was_told(as_notice(found))
      }
    }
  }

  claim if succeeds and tally.sent == 0 {
    every couple in couples {
      pair_of(catalog, need, couple.seeker, couple.partner) is none
    }
  }

  claim every announce(notice) returned _ {
    any couple in couples {
      pair_of(catalog, need, couple.seeker, couple.partner) is some(found)
        and notice == as_notice(found)
    }
  }

  for couple in couples {
    serials = Serials.of(couple.seeker, couple.partner)
    pair = matching.pair(need, catalog.offer(serials.older), catalog.offer(serials.newer))
    if pair is some(found) {
      announce(as_notice(found), tell)
      tally.sent += 1
    }

    tally.looked_at += 1
    pacing.let_others_run()
  }
}

// Visits the pairs of one offer with the partners that `includes` accepts. The older offer comes
// first, so a pair has one name however it's reached.
//
// This doesn't use `seekers.collect_pairs`, since one offer may have more pairs than a Sieve has
// room for. It sends each as it's found, and keeps none.
fn each_pair<E>(
  edit tally: Tally,
  catalog: Catalog,
  need: Need,
  serial: Serial,
  offer: Offer,
  includes: fn(Serial) -> Bool,
  as_notice: fn(Match) -> Notice,
  tell: fn(Announcement) fails E,
) {
  proved require catalog.row(serial) == offer
  claim if succeeds {
    every other: Serial {
      if includes(other) and pair_of(catalog, need, serial, other) is some(found) {
        was_told(as_notice(found))
      }
    }
  }

  claim if succeeds and tally.sent == 0 {
    every other: Serial {
      not includes(other) or pair_of(catalog, need, serial, other) is none
    }
  }

  claim every announce(notice) returned _ {
    any other: Serial {
      includes(other)
        and pair_of(catalog, need, serial, other) is some(found)
        and notice == as_notice(found)
    }
  }

  prove every other: Serial {
    if pair_of(catalog, need, serial, other) is not none {
      catalog.row(other) is some(partner)
        and need.kind == partner.kind
        and need.sizes.has(partner.size)
        and matching.partner_lows(need, offer) is some(lows)
        and lows.low <= partner.extremes.low <= lows.high
    }
  } by {
    if catalog.row(other) is some(partner) { matching.no_partner_is_missed(need, offer, partner) }
  }

  lows = matching.partner_lows(need, offer) else return
  for at, size in need.sizes {
    invariant every other: Serial {
      if includes(other)
          and pair_of(catalog, need, serial, other) is some(found)
          and catalog.row(other) is some(partner) {
        need.sizes[at..].has(partner.size) or was_told(as_notice(found))
      }
    }

    invariant tally.sent > 0 or every other: Serial {
      if includes(other) and catalog.row(other) is some(partner) {
        need.sizes[at..].has(partner.size) or pair_of(catalog, need, serial, other) is none
      }
    }

    for row in catalog.with_low_in(need.kind, size, lows) {
      invariant tally.sent > 0 or every other: Serial {
        if includes(other) and catalog.row(other) is some(partner) {
          need.sizes[at + 1..].has(partner.size)
            or (partner.size == size and _rest.rows_left().has(other))
            or pair_of(catalog, need, serial, other) is none
        }
      }

      invariant every other: Serial {
        if includes(other)
            and pair_of(catalog, need, serial, other) is some(found)
            and catalog.row(other)?.size == size {
          _rest.rows_left().has(other) or was_told(as_notice(found))
        }
      }

      tally.looked_at += 1
      pacing.let_others_run()
      if not includes(row.key()) { continue }

      partner = row.value()
      pair = if row.key() < serial {
        matching.pair(need, partner, offer)
      } else {
        matching.pair(need, offer, partner)
      }

      prove pair == pair_of(catalog, need, serial, row.key())
      if pair is some(found) {
        announce(as_notice(found), tell)
        tally.sent += 1
      }
    }
  }
}
