// Decides what would do a buyer's job. No other module can make a Match.
import ./parts { Footprint, Kind, Offer, Pieces, Span }
import ./prices { Cost, LotCost }
import ./units { Value }
import ./wiring { Wiring, is_within }

// A Set of every size would take as much memory as half of a full shortlist.
pub type Sizes = List<Footprint> where it.all(size => it.count(other => other == size) == 1)

pub data Need {
  kind: Kind,
  range: Span,
  sizes: Sizes,
  volts: Value,
  quantity: Pieces,
  has_room_for_pairs: Bool = false,
}

// What to order from one offer.
pub data Lot { offer: Offer, pieces: Pieces }

// A single part has no wiring. A pair has one lot if both of its parts come from the same offer.
pub type Match {
  pub readonly wiring: Wiring?,
  pub readonly extremes: Span,
  pub readonly lots: List<Lot>,
  pub readonly cost: Cost?,  // It has one if all of its offers have prices.
}
  // No buyer is quoted an order that the supplier would turn down as too small.
  claim every lot in @lots { lot.pieces >= lot.offer.minimum }

pub fn single(need: Need, offer: Offer) -> Match? {
  claim (result is not none)
    == (is_rated(need, offer) and has_packs(offer, need.quantity) and is_inside(need, offer))
  claim if result is some(found) {
    found.wiring is none
      and found.extremes == offer.extremes
      and found.lots.size == 1
      and is_quote(found.lots[0], offer, need.quantity)
      and is_total(found.cost, found.lots)
  }

  // No part that's within its tolerance is outside the buyer's range.
  claim if result is not none {
    every value: Value {
      if can_be(offer, value) { need.range.low <= value <= need.range.high }
    }
  }

  if not has_ratings(need, offer) or not need.range.covers(offer.extremes) { return none }
  pieces = try quote(offer, need.quantity)
  lots: List<Lot> = [Lot { offer, pieces }]
  Match { wiring: none, extremes: offer.extremes, lots, cost: cost_of(offer, pieces) }
}

// a and b may be the same offer. If either would do alone, the pair is left out.
pub fn pair(need: Need, a: Offer, b: Offer) -> Match? {
  spec wanted = if a == b { 2 * need.quantity } else { need.quantity }

  claim (result is not none)
    == (need.has_room_for_pairs
      and is_half(need, a, wanted)
      and is_half(need, b, wanted)
      and (is_inside_wired(need, :series, a, b) or is_inside_wired(need, :parallel, a, b)))
  claim if result is some(found) {
    found.lots.size == (if a == b { 1 } else { 2 })
      and is_quote(found.lots[0], a, wanted)
      and is_quote(found.lots[found.lots.size - 1], b, wanted)
      and is_total(found.cost, found.lots)
  }

  claim if result is some(found) {
    found.wiring is some(way)
      and need.range.low <= found.extremes.low
      and found.extremes.high <= need.range.high
      and is_within(found.extremes, need.kind, way, a.extremes.low, b.extremes.low)
      and is_within(found.extremes, need.kind, way, a.extremes.high, b.extremes.high)
      and wiring.is_tight(found.extremes, need.kind, way, a.extremes, b.extremes)
  }

  if not (may_be_half(need, a) and may_be_half(need, b)) { return none }
  (way, extremes) = try (wired(need, :series, a, b) else wired(need, :parallel, a, b))
  if a == b {
    pieces = try quote(a, 2 * need.quantity)
    lots: List<Lot> = [Lot { offer: a, pieces }]
    return Match { wiring: way, extremes, lots, cost: cost_of(a, pieces) }
  }

  (of_a, of_b) = (try quote(a, need.quantity), try quote(b, need.quantity))
  lots: List<Lot> = [Lot { offer: a, pieces: of_a }, Lot { offer: b, pieces: of_b }]
  Match { wiring: way, extremes, lots, cost: prices.total(cost_of(a, of_a), cost_of(b, of_b)) }
}

// Wherever each part is within its tolerance, the pair is inside the extremes that the buyer was
// told, and so inside the buyer's range.
pub proof fn pair_stays_in_range(need: Need, a: Offer, b: Offer, x: Value, y: Value) {
  require can_be(a, x), can_be(b, y)
  claim if pair(need, a, b) is some(found) {
    found.wiring is some(way)
      and is_within(found.extremes, need.kind, way, x, y)
      and is_within(need.range, need.kind, way, x, y)
  }

  if pair(need, a, b) is some(found) and found.wiring is some(way) {
    wiring.extremes_are_worst(found.extremes, need.kind, way, a.extremes, b.extremes, x, y)
  }
}

// A buyer can't pay less than its quote by asking for more than it needs.
pub proof fn asking_for_more_saves_nothing(need: Need, more: Pieces, a: Offer, b: Offer) {
  require more >= need.quantity

  spec padded = Need { ..need, quantity: more }

  claim if single(padded, a)?.cost is some(other) {
    single(need, a)?.cost is some(quoted) and quoted <= other
  }

  claim if pair(padded, a, b)?.cost is some(other) {
    pair(need, a, b)?.cost is some(quoted) and quoted <= other
  }
}

// A buyer who would be sold more is never left out for needing fewer.
pub proof fn needing_fewer_loses_nothing(need: Need, more: Pieces, a: Offer, b: Offer) {
  require more >= need.quantity

  spec padded = Need { ..need, quantity: more }

  claim if single(padded, a) is not none { single(need, a) is not none }
  claim if pair(padded, a, b) is not none { pair(need, a, b) is not none }
}

// An offer with no minimum is quoted by its packs, stock and prices alone. This spells that out, so
// that a slip in how the other claims' terms treat a minimum can't hide here too.
pub proof fn no_minimum_changes_nothing(offer: Offer, wanted: Int) {
  require offer.minimum == 1, 1 <= wanted <= 2 * parts.max_pieces

  spec fewest = wanted.round_up(offer.pack)

  claim (quote(offer, wanted) is not none) == (fewest <= offer.stock)
  claim if quote(offer, wanted) is some(pieces) {
    if offer.prices is some(list) {
      pieces % offer.pack == 0 and wanted <= pieces <= offer.stock and every other: Pieces {
        if other % offer.pack == 0 and wanted <= other <= offer.stock {
          prices.is_no_worse(list, pieces, other)
        }
      }
    } else {
      pieces == fewest
    }
  }
}

// Returns where the low extreme of an offer has to be for it to pair with `a`, or none if no offer
// can. It only narrows the search, and `pair` decides.
pub fn partner_lows(need: Need, a: Offer) -> Span? {
  // No time is spent on the partners of an offer that couldn't be half of any pair.
  claim if result is not none { need.has_room_for_pairs and is_half(need, a, need.quantity) }

  if not may_be_half(need, a) or quote(a, need.quantity) is none { return none }
  wiring.partner_lows(need.range, a.extremes)
}

pub proof fn no_partner_is_missed(need: Need, a: Offer, b: Offer) {
  claim if pair(need, a, b) is not none or pair(need, b, a) is not none {
    partner_lows(need, a) is some(lows) and lows.low <= b.extremes.low <= lows.high
  }

  if pair(need, a, b) is not none or pair(need, b, a) is not none {
    way: Wiring = if is_inside_wired(need, :series, a, b) { :series } else { :parallel }
    wiring.partner_is_in_reach(need.range, need.kind, way, a.extremes, b.extremes)
  }
}

// If this is false, the offer is in none of the need's matches.
pub fn may_use(need: Need, offer: Offer) -> Bool {
  offer.kind == need.kind
    and (single(need, offer) is not none or partner_lows(need, offer) is not none)
}

pub proof fn no_pair_without_partners(need: Need, offer: Offer) {
  claim every other: Offer {
    partner_lows(need, offer) is not none
      or (pair(need, offer, other) is none and pair(need, other, offer) is none)
  } by {
    no_partner_is_missed(need, offer, other)
  }
}

// All that decides whether an offer pairs with another one, and at what cost. It's much quicker to
// compare two of these than to make a Match.
pub data Half { low: Value, high: Value, cost: LotCost? }

pub fn half(need: Need, offer: Offer) -> Half? {
  claim if result is some(part) { part.low > 0 }

  if not may_be_half(need, offer) { return none }
  cost = cost_of(offer, try quote(offer, need.quantity))
  Half { low: offer.extremes.low, high: offer.extremes.high, cost }
}

pub fn go_together(need: Need, a: Half, b: Half) -> Bool {
  wiring.fit_either_way(need.range, (a.low, b.low), (a.high, b.high))
}

// Returns one that goes with whatever either of these does, for no more. It may be too good to be a
// real part, with its low extreme above its high one.
pub fn Half.best_of_both(self, other: Half) -> Half {
  claim result.is_as_good_as(self) and result.is_as_good_as(other)

  cost = if prices.is_cheaper(other.cost, @cost) { other.cost } else { @cost }
  Half { low: max(@low, other.low), high: min(@high, other.high), cost }
}

// Two different offers pair just when their halves go together, and at the total of their costs.
pub proof fn halves_decide(need: Need, a: Offer, b: Offer) {
  require a != b
  claim (pair(need, a, b) is not none)
    == (half(need, a) is some(x) and half(need, b) is some(y) and go_together(need, x, y))
  claim if pair(need, a, b) is some(found)
      and half(need, a) is some(x)
      and half(need, b) is some(y) {
    found.cost == prices.total(x.cost, y.cost)
  }

  wiring.fitting_is_being_within(need.range, need.kind, a.extremes, b.extremes)
}

pub proof fn better_half_goes_too(need: Need, partner: Half, half: Half, better: Half) {
  require better.is_as_good_as(half), partner.low > 0
  claim if go_together(need, partner, half) { go_together(need, partner, better) }
}

fn may_be_half(need: Need, offer: Offer) -> Bool {
  need.has_room_for_pairs and not need.range.covers(offer.extremes) and has_ratings(need, offer)
}

fn wired(need: Need, way: Wiring, a: Offer, b: Offer) -> (Wiring, Span)? {
  (way, try wiring.extremes_within(need.range, need.kind, way, a.extremes, b.extremes))
}

fn has_ratings(need: Need, offer: Offer) -> Bool {
  offer.kind == need.kind and need.sizes.has(offer.size) and offer.volts >= need.volts
}

// Returns how many pieces to buy.
fn quote(offer: Offer, wanted: Int) -> Pieces? {
  require 1 <= wanted <= 2 * parts.max_pieces
  claim (result is not none) == has_packs(offer, wanted)
  claim if result is some(pieces) { is_quote(Lot { offer, pieces }, offer, wanted) }

  fewest = max(wanted, offer.minimum).round_up(offer.pack)
  if fewest > offer.stock { return none }
  offer.prices?.cheapest(fewest, offer.pack, offer.stock) else fewest
}

fn cost_of(offer: Offer, pieces: Pieces) -> LotCost? { offer.prices?.cost(pieces) }

// ## The terms that the claims use

spec fn is_rated(need: Need, offer: Offer) -> Bool {
  need.kind == offer.kind and need.volts <= offer.volts and need.sizes.has(offer.size)
}

spec fn can_be(offer: Offer, value: Int) -> Bool {
  offer.extremes.low <= value <= offer.extremes.high
}

spec fn is_inside(need: Need, offer: Offer) -> Bool {
  need.range.low <= offer.extremes.low and offer.extremes.high <= need.range.high
}

spec fn is_half(need: Need, offer: Offer, wanted: Int) -> Bool {
  is_rated(need, offer) and has_packs(offer, wanted) and not is_inside(need, offer)
}

spec fn is_inside_wired(need: Need, way: Wiring, a: Offer, b: Offer) -> Bool {
  is_within(need.range, need.kind, way, a.extremes.low, b.extremes.low)
    and is_within(need.range, need.kind, way, a.extremes.high, b.extremes.high)
}

// The whole packs that are in stock hold enough for the buyer, and for the supplier's minimum.
spec fn has_packs(offer: Offer, wanted: Int) -> Bool {
  in_packs = offer.stock / offer.pack * offer.pack
  in_packs >= wanted and in_packs >= offer.minimum
}

// The pieces are whole packs that are in stock, are for sale and cover what's wanted.
spec fn would_cover(pieces: Int, offer: Offer, wanted: Int) -> Bool {
  pieces % offer.pack == 0 and wanted <= pieces <= offer.stock and pieces >= offer.minimum
}

// The lot would cover what's wanted. Any other that would costs more, or the same for more pieces.
// Without a price, one pack fewer would be too few for the buyer or for the supplier.
spec fn is_quote(lot: Lot, offer: Offer, wanted: Int) -> Bool {
  lot.offer == offer
    and would_cover(lot.pieces, offer, wanted)
    and if offer.prices is some(list) {
      every other: Pieces {
        if would_cover(other, offer, wanted) { prices.is_no_worse(list, lot.pieces, other) }
      }
    } else {
      lot.pieces - offer.pack < wanted or lot.pieces - offer.pack < offer.minimum
    }
}

// The cost is that of the one lot or of both, or none if one of them has no price.
spec fn is_total(cost: Cost?, lots: [Lot]) -> Bool {
  (first, last) = (lots[0], lots[lots.size - 1])
  if first.offer.prices is some(one) and last.offer.prices is some(other) {
    rest = if lots.size == 1 { 0 } else { prices.cost_by_list(other, last.pieces) }
    cost is some(total) and total == prices.cost_by_list(one, first.pieces) + rest
  } else {
    cost is none
  }
}

pub spec fn Half.is_as_good_as(self, other: Half) -> Bool {
  @low >= other.low and @high <= other.high and not prices.is_cheaper(other.cost, @cost)
}
