// What a buyer is told of the pairs of a need that wants them all.
part of feed

// How many offers some work has gone through, how many it has looked at with their partners, and
// how many pairs it has sent.
data Tally { offers: Int = 0, looked_at: Int = 0, sent: Int = 0 }

// Going an offer at a time is the quickest way, so long as one look in 32 finds a pair.
fn Tally.wasted(self) -> Int { @looked_at - 32 * @sent }

// ## Searching

// A turn makes up twice over for the offers that have changed and the pairs that were lost since
// the last, so that it gains on a busy supplier. But it sends no more than a hundred turns' worth,
// since a need may have billions of pairs.
fn Subscription.take_turn<E>(
  edit self,
  edit tally: Tally,
  catalog: Catalog,
  limit: Int,
  lost: Int,
  id: Name,
  tell: fn(Announcement) fails E,
) {
  changes = catalog.revision - @revision
  most = min(limit + 2 * lost, 100 * limit)
  batch_size = min(10 * limit, seekers.batch_size)
  while @paired_through < catalog.revision and tally.offers <= 2 * changes and tally.sent < most {
    // It wastes about as many looks as a sift would take, before it turns to one.
    @find_pairs(edit tally, catalog, most, min(batch_size, catalog.size()), id, tell)
    if tally.sent < most { @sift(edit tally, catalog, batch_size, most, id, tell) }
  }
}

// A pair is found from the newer of its two offers. This goes an offer at a time, until the turn
// has sent `most` pairs or this has wasted `patience` looks.
fn Subscription.find_pairs<E>(
  edit self,
  edit tally: Tally,
  catalog: Catalog,
  most: Int,
  patience: Int,
  id: Name,
  tell: fn(Announcement) fails E,
) {
  spec before = old self
  proved require @stage is not :new, @shortlist is none
  claim @stage == before.stage
  claim if succeeds and before.is_valid(catalog) { @has_added_what_was_told(before, id, catalog) }
  claim every announce(notice) returned _ { notice is :found(need, _) and need == id }

  give_up_at = tally.wasted() + patience
  if @need.has_room_for_pairs and catalog.has_newer(@need.kind, @need.sizes, @paired_through) {
    for row in catalog.published_after(@paired_through) {
      invariant every serial: Serial {
        _rest.rows_left().has(serial)
          == (serial > @paired_through and catalog.row(serial) is not none)
      }

      invariant if before.is_valid(catalog) { @has_added_what_was_told(before, id, catalog) }

      if tally.sent >= most or tally.wasted() >= give_up_at { return }
      serial = row.key()
      tally.offers += 1
      tally.looked_at += 1
      each_pair(
        edit tally,
        catalog,
        @need,
        serial,
        row.value(),
        other => other <= serial,
        found => :found(id, found),
        tell,
      )
      spec earlier = self
      @paired_through = serial
      if tally.sent > 0 { @has_had_pairs = true }
      proof if before.is_valid(catalog) { next_offer_adds_its_pairs(earlier, self, catalog) }
      pacing.let_others_run()
    }
  }

  @paired_through = catalog.revision
}

// Goes through the next `count` offers all at once, or fewer if the turn would send over `most`
// pairs.
fn Subscription.sift<E>(
  edit self,
  edit tally: Tally,
  catalog: Catalog,
  count: Int,
  most: Int,
  id: Name,
  tell: fn(Announcement) fails E,
) {
  var batch = List<Seeker>(), through = catalog.revision, left = count
  for row in catalog.published_after(@paired_through) {
    if left == 0 {
      through = row.key() - 1
      break
    }

    left -= 1
    if seekers.of(@need, row.key(), row.value()) is some(seeker) { batch.push(seeker) }
    pacing.let_others_run()
  }

  while through > @paired_through {
    room = min(most - tally.sent, seekers.batch_size)
    few = sieve.couples(catalog, @need, batch, through, (own, other) => other <= own, room)
    if few is some(couples) {
      each_couple(edit tally, catalog, @need, couples, found => :found(id, found), tell)
      tally.offers += catalog.published_after(@paired_through).through(through).count()
      @paired_through = through
      if tally.sent > 0 { @has_had_pairs = true }
    } else {
      through = @paired_through + (through - @paired_through) / 4
      batch.retain(seeker => seeker.serial <= through)
    }
  }
}

// ## Withdrawing

fn Subscription.may_hold_pairs_of(self, serial: Serial, offer: Offer) -> Bool {
  @has_had_pairs and serial <= @paired_through and matching.partner_lows(@need, offer) is not none
}

fn Subscription.tell_of_lost_pairs<E>(
  self,
  edit tally: Tally,
  id: Name,
  seen: Catalog,
  latest: Catalog,
  withdrawn: [Serial],
  tell: fn(Announcement) fails E,
) {
  if not @has_had_pairs { return }
  for serials in withdrawn.chunks(seekers.batch_size) {
    var batch = List<Seeker>()
    for serial in serials {
      if serial > @paired_through { continue }
      if seekers.of(@need, serial, seen.offer(serial)) is some(seeker) { batch.push(seeker) }
      pacing.let_others_run()
    }

    @tell_of_lost_batch(edit tally, id, seen, latest, batch, tell)
  }
}

// A batch's pairs are kept until its pass has ended, so one that has many is split.
fn Subscription.tell_of_lost_batch<E>(
  self,
  edit tally: Tally,
  id: Name,
  seen: Catalog,
  latest: Catalog,
  batch: [Seeker],
  tell: fn(Announcement) fails E,
) {
  claim terminates

  if batch is [only] {
    return each_pair(
      edit tally,
      seen,
      @need,
      only.serial,
      seen.offer(only.serial),
      other => other <= @paired_through and loses_with(only.serial, other, latest),
      found => :gone(id, found),
      tell,
    )
  }

  few = sieve.couples(
    seen,
    @need,
    batch,
    @paired_through,
    (own, other) => loses_with(own, other, latest),
    seekers.batch_size,
  )
  if few is some(couples) {
    return each_couple(edit tally, seen, @need, couples, found => :gone(id, found), tell)
  }

  middle = batch.size / 2

  // allow(deep-input): each call halves the batch
  @tell_of_lost_batch(edit tally, id, seen, latest, batch[..middle], tell)
  @tell_of_lost_batch(edit tally, id, seen, latest, batch[middle..], tell)
}

// If both of a pair's offers are withdrawn, it goes with the older one.
fn loses_with(withdrawn: Serial, partner: Serial, latest: Catalog) -> Bool {
  partner >= withdrawn or latest.has(partner)
}

// ## Telling of pairs

fn each_couple<E>(
  edit tally: Tally,
  catalog: Catalog,
  need: Need,
  couples: [Couple],
  as_notice: fn(Match) -> Notice,
  tell: fn(Announcement) fails E,
) {
  for couple in couples {
    (older, newer) = (min(couple.seeker, couple.partner), max(couple.seeker, couple.partner))
    pair = matching.pair(need, catalog.offer(older), catalog.offer(newer))
    if pair is some(found) {
      announce(as_notice(found), tell)
      tally.sent += 1
    }

    tally.looked_at += 1
    pacing.let_others_run()
  }
}

// Visits the pairs of one offer with the partners that `includes` accepts. The older offer comes
// first, so a pair has one name however it's reached.
fn each_pair<E>(
  edit tally: Tally,
  catalog: Catalog,
  need: Need,
  serial: Serial,
  offer: Offer,
  includes: fn(Serial) -> Bool,
  as_notice: fn(Match) -> Notice,
  tell: fn(Announcement) fails E,
) {
  proved require catalog.row(serial) == offer
  claim if succeeds {
    every other: Serial {
      if includes(other) and pair_of(catalog, need, serial, other) is some(found) {
        was_told(as_notice(found))
      }
    }
  }

  claim every announce(notice) returned _ {
    any other: Serial {
      includes(other)
        and pair_of(catalog, need, serial, other) is some(found)
        and notice == as_notice(found)
    }
  }

  prove every other: Serial {
    if pair_of(catalog, need, serial, other) is not none {
      catalog.row(other) is some(partner)
        and need.kind == partner.kind
        and need.sizes.has(partner.size)
        and matching.partner_lows(need, offer) is some(lows)
        and lows.low <= partner.extremes.low <= lows.high
    }
  } by {
    if catalog.row(other) is some(partner) { matching.no_partner_is_missed(need, offer, partner) }
  }

  lows = matching.partner_lows(need, offer) else return
  for at, size in need.sizes {
    invariant every other: Serial {
      if includes(other)
          and pair_of(catalog, need, serial, other) is some(found)
          and catalog.row(other) is some(partner) {
        need.sizes[at..].has(partner.size) or was_told(as_notice(found))
      }
    }

    for row in catalog.with_low_in(need.kind, size, lows) {
      invariant every other: Serial {
        if includes(other)
            and pair_of(catalog, need, serial, other) is some(found)
            and catalog.row(other)?.size == size {
          _rest.rows_left().has(other) or was_told(as_notice(found))
        }
      }

      tally.looked_at += 1
      pacing.let_others_run()
      if not includes(row.key()) { continue }

      partner = row.value()
      pair = if row.key() < serial {
        matching.pair(need, partner, offer)
      } else {
        matching.pair(need, offer, partner)
      }

      prove pair == pair_of(catalog, need, serial, row.key())
      if pair is some(found) {
        announce(as_notice(found), tell)
        tally.sent += 1
      }
    }
  }
}
