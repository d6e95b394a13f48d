// What a buyer is told of the pairs of a need that wants them all.
part of feed

// How many offers some work has looked at, and how many pairs it has sent.
data Tally { looked_at: Int = 0, sent: Int = 0 }

// Going an offer at a time is the quickest way, so long as one look in 32 finds a pair.
fn Tally.wasted(self) -> Int { @looked_at - 32 * @sent }

// ## Searching

// A pair is found from the newer of its two offers. This goes an offer at a time, until it has sent
// `most` pairs or wasted `patience` looks.
fn Subscription.find_pairs<E>(
  edit self,
  catalog: Catalog,
  most: Int,
  patience: Int,
  id: Name,
  tell: fn(Announcement) fails E,
) -> Tally {
  spec before = old self
  proved require @stage is not :new, @shortlist is none
  claim @stage == before.stage
  claim if succeeds and before.is_valid(catalog) { @has_added_what_was_told(before, id, catalog) }
  claim every announce(notice) returned _ { notice is :found(need, _) and need == id }

  var tally = Tally {}
  if @need.has_room_for_pairs {
    for row in catalog.published_after(@paired_through) {
      invariant every serial: Serial {
        _rest.rows_left().has(serial)
          == (serial > @paired_through and catalog.row(serial) is not none)
      }

      invariant if before.is_valid(catalog) { @has_added_what_was_told(before, id, catalog) }

      if tally.sent >= most or tally.wasted() >= patience { return tally }
      serial = row.key()
      tally.looked_at += 1
      each_pair(
        edit tally,
        catalog,
        @need,
        serial,
        row.value(),
        other => other <= serial,
        found => :found(id, found),
        tell,
      )
      spec earlier = self
      @paired_through = serial
      if tally.sent > 0 { @has_had_pairs = true }
      proof if before.is_valid(catalog) { next_offer_adds_its_pairs(earlier, self, catalog) }
      pacing.let_others_run()
    }
  }

  @paired_through = catalog.revision
  tally
}

// Goes through the next `count` offers all at once, or fewer if the turn would send over `most`
// pairs.
fn Subscription.sift<E>(
  edit self,
  edit tally: Tally,
  catalog: Catalog,
  count: Int,
  most: Int,
  id: Name,
  tell: fn(Announcement) fails E,
) {
  var batch = List<Seeker>(), through = catalog.revision, left = count
  for row in catalog.published_after(@paired_through) {
    if left == 0 {
      through = row.key() - 1
      break
    }

    left -= 1
    if seekers.of(@need, row.key(), row.value()) is some(seeker) { batch.push(seeker) }
    pacing.let_others_run()
  }

  while through > @paired_through {
    room = most - tally.sent
    few = sieve.couples(catalog, @need, batch, through, (own, other) => other <= own, room)
    if few is some(couples) {
      each_couple(catalog, @need, couples, found => :found(id, found), tell)
      @paired_through = through
      tally.looked_at += couples.size
      tally.sent += couples.size
      if not couples.is_empty() { @has_had_pairs = true }
    } else {
      through = @paired_through + (through - @paired_through) / 4
      batch.retain(seeker => seeker.serial <= through)
    }
  }
}

// ## Withdrawing

fn Subscription.may_hold_pairs_of(self, serial: Serial, offer: Offer) -> Bool {
  @has_had_pairs and serial <= @paired_through and matching.partner_lows(@need, offer) is not none
}

fn Subscription.tell_of_lost_pairs<E>(
  self,
  id: Name,
  seen: Catalog,
  latest: Catalog,
  withdrawn: [Serial],
  tell: fn(Announcement) fails E,
) {
  if not @has_had_pairs { return }
  for serials in withdrawn.chunks(seekers.batch_size) {
    var batch = List<Seeker>()
    for serial in serials {
      if serial > @paired_through { continue }
      if seekers.of(@need, serial, seen.offer(serial)) is some(seeker) { batch.push(seeker) }
      pacing.let_others_run()
    }

    @tell_of_lost_batch(id, seen, latest, batch, tell)
  }
}

// A batch's pairs are kept until its pass has ended, so one that has many is split.
fn Subscription.tell_of_lost_batch<E>(
  self,
  id: Name,
  seen: Catalog,
  latest: Catalog,
  batch: [Seeker],
  tell: fn(Announcement) fails E,
) {
  claim terminates

  if batch is [only] {
    var tally = Tally {}
    return each_pair(
      edit tally,
      seen,
      @need,
      only.serial,
      seen.offer(only.serial),
      other => other <= @paired_through and loses_with(only.serial, other, latest),
      found => :gone(id, found),
      tell,
    )
  }

  few = sieve.couples(
    seen,
    @need,
    batch,
    @paired_through,
    (own, other) => loses_with(own, other, latest),
    seekers.batch_size,
  )
  if few is some(couples) {
    return each_couple(seen, @need, couples, found => :gone(id, found), tell)
  }

  middle = batch.size / 2

  // allow(deep-input): each call halves the batch
  @tell_of_lost_batch(id, seen, latest, batch[..middle], tell)
  @tell_of_lost_batch(id, seen, latest, batch[middle..], tell)
}

// If both of a pair's offers are withdrawn, it goes with the older one.
fn loses_with(withdrawn: Serial, partner: Serial, latest: Catalog) -> Bool {
  partner >= withdrawn or latest.has(partner)
}

// ## Telling of pairs

fn each_couple<E>(
  catalog: Catalog,
  need: Need,
  couples: [Couple],
  as_notice: fn(Match) -> Notice,
  tell: fn(Announcement) fails E,
) {
  for couple in couples {
    (older, newer) = (min(couple.seeker, couple.partner), max(couple.seeker, couple.partner))
    pair = matching.pair(need, catalog.offer(older), catalog.offer(newer))
    if pair is some(found) { announce(as_notice(found), tell) }
    pacing.let_others_run()
  }
}

// Visits the pairs of one offer with the partners that `includes` accepts. The older offer comes
// first, so a pair has one name however it's reached.
fn each_pair<E>(
  edit tally: Tally,
  catalog: Catalog,
  need: Need,
  serial: Serial,
  offer: Offer,
  includes: fn(Serial) -> Bool,
  as_notice: fn(Match) -> Notice,
  tell: fn(Announcement) fails E,
) {
  proved require catalog.row(serial) == offer
  claim if succeeds {
    every other: Serial {
      if includes(other) and pair_of(catalog, need, serial, other) is some(found) {
        was_told(as_notice(found))
      }
    }
  }

  claim every announce(notice) returned _ {
    any other: Serial {
      includes(other)
        and pair_of(catalog, need, serial, other) is some(found)
        and notice == as_notice(found)
    }
  }

  prove every other: Serial {
    if pair_of(catalog, need, serial, other) is not none {
      catalog.row(other) is some(partner)
        and need.kind == partner.kind
        and need.sizes.has(partner.size)
        and matching.partner_lows(need, offer) is some(lows)
        and lows.low <= partner.extremes.low <= lows.high
    }
  } by {
    if catalog.row(other) is some(partner) { matching.no_partner_is_missed(need, offer, partner) }
  }

  lows = matching.partner_lows(need, offer) else return
  for at, size in need.sizes {
    invariant every other: Serial {
      if includes(other)
          and pair_of(catalog, need, serial, other) is some(found)
          and catalog.row(other) is some(partner) {
        need.sizes[at..].has(partner.size) or was_told(as_notice(found))
      }
    }

    for row in catalog.with_low_in(need.kind, size, lows) {
      invariant every other: Serial {
        if includes(other)
            and pair_of(catalog, need, serial, other) is some(found)
            and catalog.row(other)?.size == size {
          _rest.rows_left().has(other) or was_told(as_notice(found))
        }
      }

      tally.looked_at += 1
      pacing.let_others_run()
      if not includes(row.key()) { continue }

      partner = row.value()
      pair = if row.key() < serial {
        matching.pair(need, partner, offer)
      } else {
        matching.pair(need, offer, partner)
      }

      prove pair == pair_of(catalog, need, serial, row.key())
      if pair is some(found) {
        announce(as_notice(found), tell)
        tally.sent += 1
      }
    }
  }
}
