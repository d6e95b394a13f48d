// The standing offers, which are all that the broker saves.
import server/saved_state
import server/store
import ./parts { Name, Offer }
import ./rejection { Rejection }

pub const max_offers_per_supplier = 100_000

// Offers are numbered from 1 as they're published, and a number is never used again.
pub type Serial = Int

data OfferIndexes { name: store.Index<(Name, Name)>, supplier: store.Index<Name> }

OfferIndexes is store.Indexes<Serial, Offer> {
  fn add_keys(edit self, _serial: Serial, offer: Offer) {
    @name.add_unique((offer.supplier, offer.id))
    @supplier.add(offer.supplier)
  }
}

pub type Catalog {
  offers: store.Table<Serial, Offer, store.InMemory, OfferIndexes> = store.Table(),
  pub readonly last_serial: Serial = 0,
}

pub Catalog is store.Tables

pub const database = saved_state.Database<Catalog>.new()

pub fn Catalog.new() -> Catalog { Catalog {} }

pub Catalog is saved_state.Stored {
  // A buyer's connection finds what has changed from serial numbers alone, which takes these rules.
  fn rules(before: Catalog, after: Catalog, edit tx: saved_state.Tx) {
    serials_are_new = after.offers.all_changes(
      before.offers,
      (serial, _, offer) => offer is none or before.last_serial < serial <= after.last_serial,
    )
    tx.guard_rule("an offer is never edited, and a new one has a new serial", serials_are_new)
    tx.guard_rule("serials never go back", after.last_serial >= before.last_serial)
  }
}

// Adds an offer, and withdraws the supplier's earlier one with that id. If the two are the same,
// nothing changes, so a supplier can send its whole list again without disturbing any buyer.
pub fn Catalog.publish(edit self, offer: Offer, quota: Int = max_offers_per_supplier) {
  if @offers.find(it => it.name, (offer.supplier, offer.id)) is some((serial, earlier)) {
    if earlier == offer { return }
    @offers.remove(serial)
  } else if @offers.count_by(it => it.supplier, offer.supplier) >= quota {
    fail Rejection.full
  }

  @last_serial += 1
  @offers.insert(@last_serial, offer)
}

pub fn Catalog.withdraw(edit self, supplier: Name, id: Name) {
  (serial, _) = @offers.find(it => it.name, (supplier, id)) else fail Rejection.missing
  @offers.remove(serial)
}

// The ids are in the order that they were published.
pub fn Catalog.ids_of(self, supplier: Name) -> List<Name> {
  @offers.all_with_key(it => it.supplier, supplier).map(row => row.value().id)
}
