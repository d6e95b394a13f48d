// What a buyer is told of a need that wants only its best matches.
part of feed

// `sent` is the list as of the last READY, in rank order. The buyer holds those of them whose
// offers are all in the catalog that the feed has seen.
type Shortlist { search: Search, sent: List<Serials> = [] }

fn Shortlist.tell_of_loss<E>(
  self,
  id: Name,
  need: Need,
  seen: Catalog,
  latest: Catalog,
  serial: Serial,
  tell: fn(Announcement) fails E,
) {
  for serials in @sent {
    // If both of a pair's offers are withdrawn, it goes with the older one.
    is_lost = serials.older == serial or (serials.newer == serial and latest.has(serials.older))
    if is_lost and serials.are_in(seen) {
      announce(:gone(id, search.match_of(seen, need, serials)), tell)
    }
  }
}

// Swaps the list that the buyer holds for the one that the search has found. What's pushed off goes
// first, so that the buyer never holds too many.
fn Shortlist.send<E>(
  edit self,
  id: Name,
  need: Need,
  catalog: Catalog,
  tell: fn(Announcement) fails E,
) {
  for serials in @sent {
    if not @search.leaders.has(serials) and serials.are_in(catalog) {
      announce(:outbid(id, search.match_of(catalog, need, serials)), tell)
    }
  }

  for serials in @search.leaders {
    if not @sent.has(serials) {
      announce(:found(id, search.match_of(catalog, need, serials)), tell)
    }
  }

  @sent = @search.leaders
}

// Takes a turn at a shortlist's search, and sends nothing until that's done. Returns how many
// offers it looked at.
fn Subscription.search_for_best<E>(
  edit self,
  id: Name,
  catalog: Catalog,
  limit: Int,
  tell: fn(Announcement) fails E,
) -> Int {
  if @is_done(catalog) { return 0 }
  if @stage is :new { @stage = :searching }

  edit list = @shortlist else panic("the need has a shortlist")
  looked_at = list.search.take_turn(catalog, @need, limit)
  if list.search.is_done(catalog) and (@stage is :searching or list.sent != list.search.leaders) {
    list.send(id, @need, catalog, tell)
    @stage = :ready
    announce(:ready(id), tell)
  }

  looked_at
}
