// The standing offers, which are all that the broker saves.
import tasks
import server/saved_state
import server/store
import ./parts { Footprint, Kind, Name, Offer, Span }
import ./rejection { Rejection }

pub const max_offers_per_supplier = 100_000

// An offer's serial is the revision of the catalog that added it.
pub type Serial = Int

// A number for a kind and a size, and then a low extreme. It's never saved.
pub type Shelf = (Int, Int)

fn shelf_number(kind: Kind, size: Footprint) -> Int { Int(kind) * Footprint.all.size + Int(size) }

// The last two both go by kind and size, but in different orders. `shelf` has the offers by their
// low extremes, for `with_low_in`. `shelf_number` has them by serial, so that `has_newer` can
// answer without reading a whole shelf.
data OfferIndexes {
  name: store.Index<(Name, Name)>,
  supplier: store.Index<Name>,
  shelf: store.Index<Shelf>,
  shelf_number: store.Index<Int>,
}

OfferIndexes is store.Indexes<Serial, Offer> {
  fn add_keys(edit self, _serial: Serial, offer: Offer) {
    @name.add_unique((offer.supplier, offer.id))
    @supplier.add(offer.supplier)
    @shelf.add((shelf_number(offer.kind, offer.size), offer.extremes.low))
    @shelf_number.add(shelf_number(offer.kind, offer.size))
  }
}

pub type Catalog {
  offers: store.Table<Serial, Offer, store.InMemory, OfferIndexes> =
    store.Table(max_key_bytes: 16, max_history: 10_000),
  pub readonly revision: Int = 0,
}

pub Catalog is store.Tables

pub const database = saved_state.Database<Catalog>.new()

// Waits until a version other than that one is on disk. Returns false if the task is canceled.
pub fn wait_for_change(revision: Int) -> Bool {
  store.on_sync.wait_until(forever, () => database.state().revision != revision)
    and not tasks.is_canceled()
}

pub fn Catalog.new() -> Catalog { Catalog {} }

pub Catalog is saved_state.Stored {
  fn rules(before: Catalog, after: Catalog, edit tx: saved_state.Tx) {
    // No name is empty, so a change that's made for nobody can't touch an offer.
    is_by_supplier = after.offers.all_changes(before.offers, (_, was, now) => {
      is_free_or_owned_by(was, tx.user_id) and is_free_or_owned_by(now, tx.user_id)
    })

    kept_is_by_supplier = tx.keeps_rule("only its supplier can change an offer", is_by_supplier)
    proved require kept_is_by_supplier

    // A feed finds what has changed from revisions and serials alone, which takes these two rules.
    has_new_revision = after.revision > before.revision
      or (after.revision == before.revision
        and after.offers.all_changes(before.offers, (_, _, _) => false))
    kept_has_new_revision = tx.keeps_rule("each change makes a later revision", has_new_revision)
    proved require kept_has_new_revision

    serials_are_new = after.offers.all_changes(
      before.offers,
      (serial, _, offer) => offer is none or before.revision < serial <= after.revision,
    )
    kept_serials_are_new =
      tx.keeps_rule("an offer is never edited, and a new one has a new serial", serials_are_new)
    proved require kept_serials_are_new

    if not tx.skips_proof {
      proved require after.follows(before)
      proved require if before.is_numbered() { after.is_numbered() }
    }
  }
}

fn is_free_or_owned_by(row: Offer?, user: Str) -> Bool {
  if row is some(offer) { offer.supplier == user } else { true }
}

// Adds an offer, and withdraws the supplier's earlier one with that id. If the two are the same,
// nothing changes, so a supplier can send its whole list again without disturbing any buyer.
pub fn Catalog.publish(edit self, offer: Offer, quota: Int = max_offers_per_supplier) {
  claim if succeeds {
    any serial: Serial { @row(serial) == offer }
  }

  claim every serial: Serial {
    if (old self).row(serial) is some(other) and not is_called(other, offer.supplier, offer.id) {
      @row(serial) == other
    }
  }

  // The offer that it replaces is withdrawn, and nothing else is added.
  claim if succeeds {
    every serial: Serial {
      if @row(serial) is some(other) and other != offer {
        (old self).row(serial) == other and not is_called(other, offer.supplier, offer.id)
      }
    }
  }

  if @offers.find(it => it.name, (offer.supplier, offer.id)) is some((serial, earlier)) {
    if earlier == offer { return }
    @offers.remove(serial)
  } else if @offers.count_by(it => it.supplier, offer.supplier) >= quota {
    fail Rejection.full
  }

  @revision += 1
  @offers.insert(@revision, offer)
}

pub fn Catalog.withdraw(edit self, supplier: Name, id: Name) {
  // That offer goes, and no other.
  claim every serial: Serial {
    if (old self).row(serial) is some(offer) {
      if is_called(offer, supplier, id) {
        succeeds and @row(serial) is none
      } else {
        @row(serial) == offer
      }
    } else {
      @row(serial) is none
    }
  }

  (serial, _) = @offers.find(it => it.name, (supplier, id)) else fail Rejection.missing
  @offers.remove(serial)
  @revision += 1
}

// The ids are in the order that they were published.
pub fn Catalog.ids_of(self, supplier: Name) -> List<Name> {
  @offers.all_with_key(it => it.supplier, supplier).map(row => row.value().id)
}

pub fn Catalog.size(self) -> Size { @offers.size() }

pub fn Catalog.has(self, serial: Serial) -> Bool { @offers.has(serial) }

pub fn Catalog.offer(self, serial: Serial) -> Offer {
  @offers.get(serial) else panic("the serial is of an offer in this catalog")
}

pub fn Catalog.published_after(self, revision: Int) -> store.Iter<Serial, Offer> {
  claim every serial: Serial {
    result.rows_left().get(serial) == if serial > revision { @row(serial) } else { none }
  }

  @offers.all().after(revision)
}

// Whether any offer of that kind, and of one of those sizes, was published after the revision.
pub fn Catalog.has_newer(self, kind: Kind, sizes: [Footprint], revision: Int) -> Bool {
  claim result or every serial: Serial {
    if @row(serial) is some(offer) and serial > revision {
      offer.kind != kind or not sizes.has(offer.size)
    }
  }

  sizes.any(size => {
    shelf = @offers.all_with_key(it => it.shelf_number, shelf_number(kind, size))
    not shelf.after(revision).limit(1).keys().is_empty()
  })
}

// Returns the offers of an earlier version that aren't in this one, oldest first.
pub fn Catalog.withdrawn_since(self, earlier: Catalog) -> List<Serial> {
  claim every serial in result { earlier.row(serial) is not none and @row(serial) is none }
  claim if @follows(earlier) {
    every serial: Serial {
      if earlier.row(serial) is not none and @row(serial) is none { result.has(serial) }
    }
  }

  // The table's history is quick, but it's short, and outside the store it's empty without saying
  // so. A count shows whether it had them all.
  serials = @withdrawn_in_history(earlier)
  kept = @offers.all().through(earlier.revision)
  spec kept_serials = kept.rows_left().keys()
  if serials.size + kept.count() == earlier.offers.size() {
    proof if @follows(earlier) {
      pigeonhole(serials + kept_serials, serial => serial, earlier.offers.contents().keys())
    }

    return serials.sorted()
  }

  earlier.offers.all().keys().filter(serial => not @offers.has(serial))
}

fn Catalog.withdrawn_in_history(self, earlier: Catalog) -> List<Serial> {
  claim result.all_distinct(serial => serial)
  claim every serial in result { earlier.row(serial) is not none and @row(serial) is none }

  var edited = Set<Serial>()
  _ = @offers.edits_since(earlier.offers.watch_position(), (serial, _) => { edited.add(serial) })
  edited.keys().filter(serial => earlier.offers.has(serial) and not @offers.has(serial))
}

// Returns the offers of one kind and size whose low extreme is in the span.
pub fn Catalog.with_low_in(
  self,
  kind: Kind,
  size: Footprint,
  lows: Span,
) -> store.Iter<Serial, Offer, store.InMemory, store.ByIndex<Shelf>> {
  claim every serial: Serial {
    if result.rows_left().get(serial) is some(offer) { @row(serial) == offer }
  }

  claim every serial: Serial {
    if @row(serial) is some(offer)
        and offer.kind == kind
        and offer.size == size
        and lows.low <= offer.extremes.low <= lows.high {
      result.rows_left().has(serial)
    }
  }

  shelf = shelf_number(kind, size)
  @offers.all_by(it => it.shelf).from((shelf, lows.low)).through((shelf, lows.high))
}

// ## The terms that the claims use

pub spec fn Catalog.row(self, serial: Serial) -> Offer? { @offers.row(serial) }

// Each offer has just one serial, from 1 to the revision. A new catalog has this, and the store's
// rules keep it.
pub spec fn Catalog.is_numbered(self) -> Bool {
  @revision >= 0
    and every serial: Serial { @row(serial) is none or 1 <= serial <= @revision }
    and every one: Serial {
      every other: Serial {
        @row(one) is none or @row(one) != @row(other) or one == other
      }
    }
}

pub proof fn new_catalog_is_numbered() { claim Catalog {}.is_numbered() }

// The store's rules make this true of each version and every earlier one.
pub spec fn Catalog.follows(self, earlier: Catalog) -> Bool {
  if @revision == earlier.revision {
    every serial: Serial { @row(serial) == earlier.row(serial) }
  } else {
    @revision > earlier.revision and every serial: Serial {
      if @row(serial) is some(offer) and serial <= earlier.revision { earlier.row(serial) == offer }
    }
  }
}

pub proof fn follows_across_changes(first: Catalog, middle: Catalog, last: Catalog) {
  require middle.follows(first), last.follows(middle)
  claim last.follows(first)
}

spec fn is_called(offer: Offer, supplier: Name, id: Name) -> Bool {
  offer.supplier == supplier and offer.id == id
}
