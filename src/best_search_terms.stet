// The terms that the search's claims use, and lemmas about them.
part of best_search

pub spec fn match_at(catalog: Catalog, need: Need, serials: Serials) -> Match? {
  (older, newer) = (try catalog.row(serials.older), try catalog.row(serials.newer))
  if serials.older == serials.newer and matching.single(need, newer) is some(found) {
    found
  } else {
    matching.pair(need, older, newer)
  }
}

pub spec fn rank_at(catalog: Catalog, need: Need, serials: Serials) -> Rank? {
  opaque
  found = try match_at(catalog, need, serials)
  Rank { cost: found.cost, is_pair: found.wiring is not none, serials }
}

pub spec fn has_same_matches(catalog: Catalog, other: Catalog, need: Need) -> Bool {
  every serials: Serials {
    match_at(catalog, need, serials) == match_at(other, need, serials)
  }
}

// If both are matches, the first has the better rank.
spec fn is_ahead(catalog: Catalog, need: Need, first: Serials, second: Serials) -> Bool {
  if rank_at(catalog, need, first) is some(a) and rank_at(catalog, need, second) is some(b) {
    ranking.comes_before(a, b)
  } else {
    true
  }
}

spec fn is_in_order(list: [Serials], catalog: Catalog, need: Need) -> Bool {
  every later in 0..list.size {
    every earlier in 0..later { is_ahead(catalog, need, list[earlier], list[later]) }
  }
}

// The list is of matches in rank order. One is left out only if the list is full of better ones.
pub spec fn are_the_best(list: [Serials], size: Int, catalog: Catalog, need: Need) -> Bool {
  list.size <= size
    and is_in_order(list, catalog, need)
    and (every listed in list { rank_at(catalog, need, listed) is not none })
    and every other: Serials {
      if rank_at(catalog, need, other) is not none and not list.has(other) {
        list.size == size and every listed in list { is_ahead(catalog, need, listed, other) }
      }
    }
}

// A leader's offers may have been withdrawn since the last turn.
pub spec fn BestSearch.is_valid(self, catalog: Catalog, need: Need) -> Bool {
  catalog.is_numbered()
    and 0 <= @searched_through <= catalog.revision
    and @leaders.size <= @size
    and is_in_order(@leaders, catalog, need)
    and (every serials in @leaders {
      if serials.are_in(catalog) {
        rank_at(catalog, need, serials) is some(rank) and ranking.is_above(rank, @cutoff)
      } else {
        serials.newer <= catalog.revision and @searched_through < catalog.revision
      }
    })
    and every serials: Serials {
      if rank_at(catalog, need, serials) is some(rank) and serials.newer <= @searched_through {
        @leaders.has(serials) or not ranking.is_above(rank, @cutoff)
      }
    }
}

pub proof fn new_search_is_valid(size: ListSize, catalog: Catalog, need: Need) {
  claim if catalog.is_numbered() { BestSearch(size).is_valid(catalog, need) }
}

pub proof fn finished_search_has_the_best(search: BestSearch, catalog: Catalog, need: Need) {
  require search.is_valid(catalog, need), search.is_done(catalog)
  claim are_the_best(search.leaders, search.size, catalog, need)
}

pub proof fn search_stays_valid(search: BestSearch, seen: Catalog, latest: Catalog, need: Need) {
  require search.is_valid(seen, need), latest.follows(seen), latest.is_numbered()
  claim search.is_valid(latest, need)

  prove every serials: Serials {
    if serials.newer <= seen.revision {
      if serials.are_in(latest) {
        serials.are_in(seen) and rank_at(latest, need, serials) == rank_at(seen, need, serials)
      } else {
        rank_at(latest, need, serials) is none
      }
    }
  }
}

// ## The board during a turn

spec fn is_sound(board: Board, catalog: Catalog, need: Need) -> Bool {
  every rank in board.ranks { rank_at(catalog, need, rank.serials) == rank }
}

// It has been given nothing but real matches since then.
spec fn has_grown(board: Board, earlier: Board, catalog: Catalog, need: Need) -> Bool {
  board.follows(earlier)
    and (if is_sound(earlier, catalog, need) { is_sound(board, catalog, need) })
}

spec fn has_tried(board: Board, catalog: Catalog, need: Need, serials: Serials) -> Bool {
  if rank_at(catalog, need, serials) is some(rank) { board.has_dealt_with(rank) } else { true }
}

// It has tried every match whose newer offer is in that range.
spec fn has_seen(board: Board, catalog: Catalog, need: Need, after: Int, through: Int) -> Bool {
  every serials: Serials {
    if after < serials.newer <= through { has_tried(board, catalog, need, serials) }
  }
}

proof fn merging_misses_nothing(
  search: BestSearch,
  found: Board,
  merged: Board,
  catalog: Catalog,
  need: Need,
  through: Int,
) {
  require search.is_valid(catalog, need)
  require found.follows(Board(search.size, search.cutoff)), merged.follows(found)
  require has_seen(found, catalog, need, search.searched_through, through)
  require every serials in search.leaders { has_tried(merged, catalog, need, serials) }
  claim has_seen(merged, catalog, need, 0, through)
}

// ## Seekers and their partners

// It has tried the matches whose newer offer is this one, except any that are left to a seeker.
spec fn has_tried_or_left(
  board: Board,
  catalog: Catalog,
  need: Need,
  serial: Serial,
  batch: [Seeker],
) -> Bool {
  every serials: Serials {
    serials.newer != serial
      or has_tried(board, catalog, need, serials)
      or (serials.older < serial and any seeker in batch { seeker.serial == serial })
  }
}

proof fn seekers_finish_the_job(
  board: Board,
  earlier: Board,
  catalog: Catalog,
  need: Need,
  batch: [Seeker],
) {
  require catalog.is_numbered(), every seeker in batch { seeker.is_true(catalog, need) }
  require board.has_collected(earlier, catalog, need, batch)
  require seekers.has_paired(board, catalog, need, batch)
  claim has_grown(board, earlier, catalog, need)
  claim every serials: Serials {
    if has_tried_or_left(earlier, catalog, need, serials.newer, batch) {
      has_tried(board, catalog, need, serials)
    }
  }

  prove every older: Serial {
    every seeker in batch {
      if older < seeker.serial {
        rank_at(catalog, need, Serials { older, newer: seeker.serial })
          == if seekers.half_at(catalog, need, older) is some(partner)
              and matching.go_together(need, partner, seeker.half) {
                some(ranking.pair_rank(seeker, older, partner))
              } else {
                none
              }
      }
    }
  } by {
    if older < seeker.serial {
      pair_is_of_halves(catalog, need, Serials { older, newer: seeker.serial })
    }
  }
}

proof fn pair_is_of_halves(catalog: Catalog, need: Need, serials: Serials) {
  require catalog.is_numbered(), serials.older < serials.newer
  claim if catalog.row(serials.older) is some(a) and catalog.row(serials.newer) is some(b) {
    if matching.half(need, a) is some(x)
        and matching.half(need, b) is some(y)
        and matching.go_together(need, x, y) {
      rank_at(catalog, need, serials)
          == Rank { cost: prices.total(x.cost, y.cost), is_pair: true, serials }
        and a.kind == need.kind
        and need.sizes.has(a.size)
        and matching.partner_lows(need, b) is some(lows)
        and lows.low <= a.extremes.low <= lows.high
    } else {
      rank_at(catalog, need, serials) is none
    }
  } else {
    rank_at(catalog, need, serials) is none
  }

  if catalog.row(serials.older) is some(a) and catalog.row(serials.newer) is some(b) {
    matching.halves_decide(need, a, b)
    matching.no_partner_is_missed(need, b, a)
  }
}
