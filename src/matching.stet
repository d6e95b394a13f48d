// Decides what would do a buyer's job. No other module can make a Match.
import ./parts { Footprint, Kind, Offer, Pieces, Span }
import ./units { Value }

pub data Need { kind: Kind, range: Span, sizes: Set<Footprint>, volts: Value, quantity: Pieces }

// What to order from one offer.
pub data Lot { offer: Offer, pieces: Int }

pub type Match { pub readonly extremes: Span, pub readonly lots: List<Lot> }

pub fn single(need: Need, offer: Offer) -> Match? {
  claim (result is not none)
    == (is_rated(need, offer) and has_packs(offer, need.quantity) and is_inside(need, offer))
  claim if result is some(found) {
    found.extremes == offer.extremes
      and found.lots.size == 1
      and is_quote(found.lots[0], offer, need.quantity)
  }

  // No part that's within its tolerance is outside the buyer's range.
  claim if result is not none {
    every value: Value {
      if can_be(offer, value) { need.range.low <= value <= need.range.high }
    }
  }

  if not has_ratings(need, offer) or not need.range.covers(offer.extremes) { return none }
  Match { extremes: offer.extremes, lots: [try quote(offer, need.quantity)] }
}

fn has_ratings(need: Need, offer: Offer) -> Bool {
  offer.kind == need.kind and need.sizes.has(offer.size) and offer.volts >= need.volts
}

fn quote(offer: Offer, wanted: Int) -> Lot? {
  require 1 <= wanted <= 2 * parts.max_pieces

  pieces = wanted.round_up(offer.pack)
  if pieces > offer.stock { none } else { Lot { offer, pieces } }
}

// ## The terms that the claims use

spec fn is_rated(need: Need, offer: Offer) -> Bool {
  need.kind == offer.kind and need.volts <= offer.volts and need.sizes.has(offer.size)
}

spec fn can_be(offer: Offer, value: Int) -> Bool {
  offer.extremes.low <= value <= offer.extremes.high
}

spec fn is_inside(need: Need, offer: Offer) -> Bool {
  need.range.low <= offer.extremes.low and offer.extremes.high <= need.range.high
}

// The whole packs that are in stock hold enough.
spec fn has_packs(offer: Offer, wanted: Int) -> Bool {
  offer.stock / offer.pack * offer.pack >= wanted
}

// The lot is whole packs that are in stock and cover what's wanted, with no pack to spare.
spec fn is_quote(lot: Lot, offer: Offer, wanted: Int) -> Bool {
  lot.offer == offer
    and lot.pieces % offer.pack == 0
    and wanted <= lot.pieces <= offer.stock
    and lot.pieces - offer.pack < wanted
}
