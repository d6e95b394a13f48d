// The standing offers, which are all that the broker saves.
import server/saved_state
import server/store
import ./parts { Offer }

// Offers are numbered from 1 as they're published, and a number is never used again.
pub type Serial = Int

pub type Catalog {
  offers: store.Table<Serial, Offer> = store.Table(),
  pub readonly last_serial: Serial = 0,
}

pub Catalog is store.Tables

pub const database = saved_state.Database<Catalog>.new()

pub Catalog is saved_state.Stored {
  fn rules(_before: Catalog, _after: Catalog, edit _tx: saved_state.Tx) {}
}

pub fn Catalog.publish(edit self, offer: Offer) {
  @last_serial += 1
  @offers.insert(@last_serial, offer)
}
