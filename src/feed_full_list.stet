// What a buyer is told of a need that wants every match. feed_pairs.stet finds its pairs.
part of feed

// Once it's past :new, the buyer holds every single match in the catalog that the feed has seen,
// and every pair there whose two serials are at most `paired_through`.
type FullList {
  need: Need,
  stage: Stage = :new,
  paired_through: Serial = 0,
  has_had_pairs: Bool = false,  // Until it has, no withdrawal has any to take away.
  revision: Int = 0,            // the catalog's, at its last turn
  lost_pairs: Int = 0,          // how many it has lost since its last turn
}
  claim if @has_had_pairs { @stage is not :new }

fn FullList.is_done(self, catalog: Catalog) -> Bool {
  @stage is :ready and @paired_through == catalog.revision
}

fn FullList.pass_over(edit self, catalog: Catalog) {
  @paired_through = catalog.revision
  @revision = catalog.revision
}

// Returns the match to tell of when this offer comes or goes. A new need leaves its singles to its
// first turn.
fn FullList.single(self, offer: Offer) -> Match? {
  if @stage is :new { none } else { matching.single(@need, offer) }
}

// Returns how many offers it looked at for pairs.
fn FullList.take_turn<E>(
  edit self,
  id: Name,
  catalog: Catalog,
  limit: Int,
  tell: fn(Announcement) fails E,
) -> Int {
  claim identical(@need, (old self).need)
  claim if succeeds and (old self).is_valid(catalog) {
    @has_added_what_was_told(old self, id, catalog)
  }

  claim every announce(notice) returned _ {
    notice is :found(need, _) | :ready(need) and need == id
  }

  var tally = Tally {}
  if @stage is :new {
    each_single(catalog, @need, id, tell)
    @stage = :searching

    // A first turn has no sift, since a buyer may have sent a thousand needs ahead.
    @find_pairs(edit tally, catalog, limit, limit, id, tell)
  } else {
    @gain_on_suppliers(edit tally, catalog, limit, id, tell)
  }

  prove if (old self).is_valid(catalog) { @has_added_what_was_told(old self, id, catalog) }
  @revision = catalog.revision
  @lost_pairs = 0
  if @stage is :searching and @paired_through == catalog.revision {
    @stage = :ready
    announce(:ready(id), tell)
  }

  tally.looked_at
}

fn each_single<E>(catalog: Catalog, need: Need, id: Name, tell: fn(Announcement) fails E) {
  claim if succeeds {
    every serial: Serial {
      if single_of(catalog, need, serial) is some(found) { was_told(:found(id, found)) }
    }
  }

  claim every announce(notice) returned _ {
    any serial: Serial {
      single_of(catalog, need, serial) is some(found) and notice == :found(id, found)
    }
  }

  for size in need.sizes {
    for row in catalog.with_low_in(need.kind, size, need.range) {
      offer = row.value()
      single = matching.single(need, offer)
      if single is some(found) { announce(:found(id, found), tell) }
      pacing.let_others_run()
    }
  }
}
