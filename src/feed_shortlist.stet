// What a buyer is told of a need that wants only its best matches.
part of feed

// `sent` is the list as of the last READY, in rank order. The buyer holds those of them whose
// offers are all in the catalog that the feed has seen.
type Shortlist { need: Need, stage: Stage = :new, search: BestSearch, sent: List<Serials> = [] }

fn Shortlist.is_done(self, catalog: Catalog) -> Bool {
  @stage is :ready and @search.is_done(catalog)
}

// Tells of the entries that go with one withdrawn offer.
fn Shortlist.tell_of_lost_entries<E>(
  self,
  id: Name,
  seen: Catalog,
  latest: Catalog,
  serial: Serial,
  tell: fn(Announcement) fails E,
) {
  claim if succeeds {
    Subscription.short(self).was_told_of_loss(id, seen, latest, serial)
  }

  claim every announce(notice) returned _ {
    notice is :gone(need, found)
      and need == id
      and Subscription.short(self).holds_using(found, seen, serial)
  }

  for at, serials in @sent {
    invariant every earlier in @sent[..at] {
      if earlier.goes_with(serial, latest)
          and best_search.match_at(seen, @need, earlier) is some(found) {
        was_told(:gone(id, found))
      }
    }

    if serials.goes_with(serial, latest) and serials.are_in(seen) {
      found = best_search.match_of(seen, @need, serials)
      prove @held_single(seen, serial) == found
        or @held_pair(seen, serial, serials.older) == found
        or @held_pair(seen, serial, serials.newer) == found
      announce(:gone(id, found), tell)
    }
  }
}

// It sends nothing until its search is done. Returns how many offers it looked at.
fn Shortlist.take_turn<E>(
  edit self,
  id: Name,
  catalog: Catalog,
  limit: Int,
  tell: fn(Announcement) fails E,
) -> Int {
  spec before = old self
  claim if succeeds and before.is_valid(catalog) {
    @has_swapped_what_was_told(before, id, catalog)
      and (if was_told(:ready(id)) { @has_the_best(catalog) })
  }

  claim every announce(notice) returned _ {
    notice is :found(need, _) | :outbid(need, _) | :ready(need) and need == id
  }

  if @is_done(catalog) { return 0 }
  looked_at = @search.take_turn(catalog, @need, limit)
  if @search.is_done(catalog) and (@stage is not :ready or @sent != @search.leaders) {
    // This is why the list is right at each READY.
    proof if before.is_valid(catalog) {
      best_search.finished_search_has_the_best(@search, catalog, @need)
    }

    send_update(id, @need, catalog, @sent, @search.leaders, tell)
    @sent = @search.leaders
    @stage = :ready
  } else if @stage is :new {
    @stage = :searching
  }

  proof shortlist_holds_what_is_listed(before, catalog)
  proof shortlist_holds_what_is_listed(self, catalog)
  looked_at
}

// Swaps the list that the buyer holds for another.
fn send_update<E>(
  id: Name,
  need: Need,
  catalog: Catalog,
  held: [Serials],
  best: [Serials],
  tell: fn(Announcement) fails E,
) {
  claim if succeeds and catalog.is_numbered() {
    every found: Match {
      was_told(:outbid(id, found))
          == (is_listed(found, held, catalog, need) and not is_listed(found, best, catalog, need))
        and was_told(:found(id, found))
          == (is_listed(found, best, catalog, need) and not is_listed(found, held, catalog, need))
    }
  }

  claim every announce(notice) returned _ {
    notice is :found(to, _) | :outbid(to, _) | :ready(to) and to == id
  }

  // Every OUTBID comes before any MATCH, so the buyer never holds too many, and READY comes last.
  claim before announce(notice) {
    every announce(earlier) returned _ {
      earlier is :outbid(_, _) or (earlier is :found(_, _) and notice is not :outbid(_, _))
    }
  }

  proof if catalog.is_numbered() { match_has_one_place(catalog, need) }
  each_left_out(held, best, catalog, need, found => :outbid(id, found), tell)
  each_left_out(best, held, catalog, need, found => :found(id, found), tell)
  announce(:ready(id), tell)
}

// Visits the matches of one list that still stand, and that the other list leaves out.
fn each_left_out<E>(
  list: [Serials],
  other: [Serials],
  catalog: Catalog,
  need: Need,
  as_notice: fn(Match) -> Notice,
  tell: fn(Announcement) fails E,
) {
  claim if succeeds {
    every serials in list {
      if not other.has(serials) and best_search.match_at(catalog, need, serials) is some(found) {
        was_told(as_notice(found))
      }
    }
  }

  claim every announce(notice) returned _ {
    any serials in list {
      not other.has(serials)
        and best_search.match_at(catalog, need, serials) is some(found)
        and notice == as_notice(found)
    }
  }

  for serials in list {
    if not other.has(serials) and serials.are_in(catalog) {
      announce(as_notice(best_search.match_of(catalog, need, serials)), tell)
    }
  }
}
