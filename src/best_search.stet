// Finds a need's best matches, a turn at a time, and keeps them as the catalog changes.
//
// It goes through the offers from oldest to newest, and finds each pair from its newer offer. So a
// new offer is just more to go through, and only losing one of the best can make it start again.
part best_search_terms

import ./catalog { Catalog, Serial }
import ./matching { Match, Need }
import ./pacing { let_others_run }
import ./parts { Offer }
import ./prices
import ./ranking { Board, ListSize, Rank, Serials, best_pair_rank }
import ./seekers { Seeker }

// `leaders` is in rank order, and has every match that beats `cutoff` among the offers up to
// `searched_through`. A connection may have a thousand of these, so it keeps no more than serials.
pub type BestSearch {
  pub readonly size: ListSize,
  pub readonly leaders: List<Serials> = [],
  cutoff: Rank? = none,
  searched_through: Serial = 0,
  revision: Int = 0,         // the catalog's, at the last turn
  is_settled: Bool = false,  // Since it last started, a turn has ended with nothing left to do.
}

pub fn BestSearch.new(size: ListSize) -> BestSearch { BestSearch { size } }

// Whether the leaders are the best matches in this catalog.
pub fn BestSearch.is_done(self, catalog: Catalog) -> Bool {
  @searched_through == catalog.revision and (@cutoff is none or @leaders.size == @size)
}

// Moves a finished search on to a later catalog, in which no offer that it may use has changed.
pub fn BestSearch.pass_over(edit self, catalog: Catalog) {
  claim @size == old @size and @leaders == old @leaders
  claim every seen: Catalog {
    every need: Need {
      if (old self).is_valid(seen, need)
          and (old self).is_done(seen)
          and catalog.is_numbered()
          and has_same_matches(catalog, seen, need) {
        @is_valid(catalog, need) and @is_done(catalog)
      }
    }
  }

  @searched_through = catalog.revision
  @revision = catalog.revision
}

// Goes through about `limit` more offers, and returns how many it looked at with their partners.
pub fn BestSearch.take_turn(edit self, catalog: Catalog, need: Need, limit: Int) -> Int {
  claim @size == old @size
  claim if succeeds and (old self).is_valid(catalog, need) { @is_valid(catalog, need) }

  @leaders.retain(serials => serials.are_in(catalog))
  looked_at = @advance(catalog, need, limit)
  if @searched_through < catalog.revision { return looked_at }
  if @is_done(catalog) {
    @is_settled = true
    return looked_at
  }

  // The next best was cut off. Starting again any sooner would let changes to dear offers, which
  // lead until better ones are found, keep a search from ending.
  //
  // Unless it had settled, the best are going faster than turns can find them. So this time it goes
  // through the whole catalog in one turn, during which that can't change.
  count = if @is_settled { limit } else { catalog.size() }
  self = BestSearch(@size)
  looked_at + @advance(catalog, need, count)
}

fn BestSearch.advance(edit self, catalog: Catalog, need: Need, limit: Int) -> Int {
  proved require every serials in @leaders { serials.are_in(catalog) }
  spec before = old self
  spec was_valid = before.is_valid(catalog, need)
  claim @size == before.size
  claim if succeeds and was_valid { @is_valid(catalog, need) }

  changes = if @searched_through == 0 { 0 } else { catalog.revision - @revision }
  @revision = catalog.revision

  var board = Board(@size, @cutoff), through = @searched_through, looked_at = 0
  if not catalog.has_newer(need.kind, need.sizes, through) {
    through = catalog.revision
  } else if through == 0 and not need.has_room_for_pairs {
    looked_at = add_every_single(edit board, catalog, need)
    through = catalog.revision
  }

  // A turn makes up for the changes since the last, and only gains by what it does beyond that. If
  // that were just `limit`, a busy supplier would take nearly all of each turn. With a third more,
  // at least a quarter of the work is a gain.
  var left = changes + max(limit, changes / 3)
  while left > 0 and through < catalog.revision {
    invariant if was_valid {
      before.searched_through <= through <= catalog.revision
        and has_grown(board, Board(@size, @cutoff), catalog, need)
        and has_seen(board, catalog, need, before.searched_through, through)
    }

    count = min(left, seekers.batch_size)
    (reached, looks) = add_next_offers(edit board, catalog, need, through, count)
    through = reached
    looked_at += looks
    left -= count
  }

  @searched_through = through
  if board.ranks.is_empty() { return looked_at }

  spec found = board
  add_each(edit board, catalog, need, @leaders)
  @leaders = board.ranks.map(rank => rank.serials)
  @cutoff = board.cutoff
  proof if was_valid {
    merging_misses_nothing(before, found, board, catalog, need, through)
  }

  looked_at
}

fn add_each(edit board: Board, catalog: Catalog, need: Need, matches: [Serials]) {
  claim has_grown(board, old board, catalog, need)
  claim every serials in matches { has_tried(board, catalog, need, serials) }

  for at, serials in matches {
    invariant has_grown(board, old board, catalog, need)
    invariant every earlier in matches[..at] { has_tried(board, catalog, need, earlier) }

    board.add(rank_of(match_of(catalog, need, serials), serials))
  }
}

// The serials have to be those of a match in this catalog.
pub fn match_of(catalog: Catalog, need: Need, serials: Serials) -> Match {
  claim match_at(catalog, need, serials) == result

  (older, newer) = (catalog.offer(serials.older), catalog.offer(serials.newer))
  found = if serials.older == serials.newer {
    from_one_offer(need, newer)
  } else {
    matching.pair(need, older, newer)
  }

  found else panic("these offers were found to match")
}

// A part that would do alone isn't paired, so an offer makes at most one match by itself.
fn from_one_offer(need: Need, offer: Offer) -> Match? {
  matching.single(need, offer) else matching.pair(need, offer, offer)
}

fn rank_of(found: Match, serials: Serials) -> Rank {
  Rank { cost: found.cost, is_pair: found.wiring is not none, serials }
}

fn add_by_itself(edit board: Board, catalog: Catalog, need: Need, serial: Serial, offer: Offer) {
  proved require catalog.row(serial) == offer
  claim has_grown(board, old board, catalog, need)
  claim has_tried(board, catalog, need, Serials { older: serial, newer: serial })

  found = from_one_offer(need, offer) else return
  board.add(rank_of(found, Serials { older: serial, newer: serial }))
}

// Returns how many offers it looked at.
fn add_every_single(edit board: Board, catalog: Catalog, need: Need) -> Int {
  proved require not need.has_room_for_pairs
  claim has_grown(board, old board, catalog, need)
  claim if succeeds {
    every serials: Serials { has_tried(board, catalog, need, serials) }
  }

  prove every serials: Serials {
    if rank_at(catalog, need, serials) is not none {
      serials.older == serials.newer
        and catalog.row(serials.newer) is some(offer)
        and offer.kind == need.kind
        and need.sizes.has(offer.size)
        and need.range.low <= offer.extremes.low <= need.range.high
    }
  }

  var looked_at = 0
  for at, size in need.sizes {
    invariant every serials: Serials {
      if catalog.row(serials.newer) is some(offer) and need.sizes[..at].has(offer.size) {
        has_tried(board, catalog, need, serials)
      }
    }

    for row in catalog.with_low_in(need.kind, size, need.range) {
      invariant every serials: Serials {
        if catalog.row(serials.newer)?.size == size {
          _rest.rows_left().has(serials.newer) or has_tried(board, catalog, need, serials)
        }
      }

      looked_at += 1
      add_by_itself(edit board, catalog, need, row.key(), row.value())
      let_others_run()
    }
  }

  looked_at
}

// Adds the matches whose newer offer is one of the next `count`. Returns the serial that it has got
// through, and how many offers it looked at.
fn add_next_offers(
  edit board: Board,
  catalog: Catalog,
  need: Need,
  after: Serial,
  count: Int,
) -> (Serial, Int) {
  claim if succeeds and catalog.is_numbered() and after <= catalog.revision {
    after <= result.0 <= catalog.revision
      and has_grown(board, old board, catalog, need)
      and has_seen(board, catalog, need, after, result.0)
  }

  var batch = List<Seeker>(), through = catalog.revision, looked_at = 0
  for row in catalog.published_after(after) {
    invariant every seeker in batch { seeker.is_true(catalog, need) }
    invariant every serial: Serial {
      if catalog.is_numbered() and serial > after and not _rest.rows_left().has(serial) {
        has_tried_or_left(board, catalog, need, serial, batch)
      }
    }

    serial = row.key()
    if looked_at >= count {
      through = serial - 1
      break
    }

    looked_at += 1
    let_others_run()
    look_at(edit board, edit batch, catalog, need, serial, row.value())
  }

  prove every serial: Serial {
    if catalog.is_numbered() and after < serial <= through {
      has_tried_or_left(board, catalog, need, serial, batch)
    }
  }

  spec unpaired = board
  spec all = batch
  looked_at += seekers.collect_pairs(edit board, catalog, need, batch)
  proof if catalog.is_numbered() { seekers_finish_the_job(board, unpaired, catalog, need, all) }

  (through, looked_at)
}

// Adds the match that an offer makes by itself, and makes it a seeker unless it's too dear.
fn look_at(
  edit board: Board,
  edit batch: List<Seeker>,
  catalog: Catalog,
  need: Need,
  serial: Serial,
  offer: Offer,
) {
  proved require catalog.row(serial) == offer
  claim has_grown(board, old board, catalog, need)
  claim every seeker in old batch { batch.has(seeker) }
  claim every seeker in batch { (old batch).has(seeker) or seeker.is_true(catalog, need) }
  claim if catalog.is_numbered() { has_tried_or_left(board, catalog, need, serial, batch) }

  // No pair costs less than one of its halves.
  prove every serials: Serials {
    if catalog.is_numbered()
        and serials.older < serials.newer
        and serials.newer == serial
        and rank_at(catalog, need, serials) is some(rank) {
      matching.partner_lows(need, offer) is not none
        and matching.half(need, offer) is some(half)
        and ranking.comes_before(best_pair_rank(half.cost, serial), rank)
    }
  } by {
    pair_is_of_halves(catalog, need, serials)
  }

  add_by_itself(edit board, catalog, need, serial, offer)
  half = matching.half(need, offer) else return
  if not board.admits(best_pair_rank(half.cost, serial)) { return }
  if seekers.of_half(need, serial, offer, half) is some(seeker) { batch.push(seeker) }
}
