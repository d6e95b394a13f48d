// Offers that are looking for partners, arranged so that one pass over the catalog serves them all.
//
// An offer can be the right value for thousands of others and pair with none. Here each of those is
// read once, and not once for each offer, so the work is in proportion to the offers and the pairs.
part seekers_terms

import ./catalog { Catalog, Serial }
import ./matching { Half, Need }
import ./pacing { let_others_run }
import ./parts { Footprint, Offer, Span }
import ./wiring

// The most offers that share a pass. As seekers, they take about a megabyte.
pub const batch_size = 10_000

// The low extremes of its partners are in `lows`.
pub type Seeker { pub readonly serial: Serial, pub readonly half: Half, pub readonly lows: Span }

// Returns none if the offer can't be half of any pair.
pub fn of(need: Need, serial: Serial, offer: Offer) -> Seeker? {
  claim (result is none) == (matching.partner_lows(need, offer) is none)
  claim if result is some(seeker) {
    seeker.serial == serial
      and matching.half(need, offer) == seeker.half
      and matching.partner_lows(need, offer) == seeker.lows
  }

  of_half(need, serial, offer, try matching.half(need, offer))
}

// For a caller who has already worked out the offer's half.
pub fn of_half(need: Need, serial: Serial, offer: Offer, half: Half) -> Seeker? {
  proved require matching.half(need, offer) == half
  claim result?.lows == matching.partner_lows(need, offer)

  Seeker { serial, half, lows: try wiring.partner_lows(need.range, offer.extremes) }
}

// Neighbors whose spans overlap are a group, and share one pass over their partners. So if the
// seekers are sorted by their spans, no offer is read twice, however many there are.
fn end_of_group(seekers: [Seeker], start: Int) -> Int {
  require 0 <= start < seekers.size
  claim start < result <= seekers.size

  var end = start + 1, reach = seekers[start].lows.high
  while end < seekers.size and seekers[end].lows.low <= reach {
    reach = max(reach, seekers[end].lows.high)
    end += 1
  }

  end
}

// Some seekers, and enough about them to rule out most partners for all of them at once.
pub data Bundle {
  seekers: [Seeker],
  lows: Span,
  ideal: Half,  // None of them is cheaper, or has a higher low extreme or a lower high one.
  oldest: Serial,
  newest: Serial,
  parts: List<Bundle>,  // The same seekers in two bundles, unless they're few.
}

const few = 16

fn Bundle.new(seekers: [Seeker]) -> Bundle {
  require not seekers.is_empty()
  claim result.seekers == seekers and result.is_true()
  claim terminates

  first = seekers[0]
  var lows = first.lows, ideal = first.half, oldest = first.serial, newest = first.serial
  for seeker in seekers {
    lows = Span { low: min(lows.low, seeker.lows.low), high: max(lows.high, seeker.lows.high) }
    ideal = ideal.best_of_both(seeker.half)
    oldest = min(oldest, seeker.serial)
    newest = max(newest, seeker.serial)
  }

  middle = seekers.size / 2
  parts: List<Bundle> = if seekers.size <= few {
    []
  } else {
    // allow(deep-input): each call halves the seekers
    [Bundle(seekers[..middle]), Bundle(seekers[middle..])]
  }

  Bundle { seekers, lows, ideal, oldest, newest, parts }
}

// ## Finding their pairs

// What a search does with the pairs that are found. A shortlist's Board keeps only the best, so it
// can rule pairs out by their cost, and is never full. A full list's Sieve has to keep them all,
// so it rules none out by cost, and gives up when it has too many.
pub trait Collector {
  // A partner that's too new for a seeker is too new for any older seeker.
  is_too_new(self, partner: Serial, seeker: Serial) -> Bool

  // It's false only if no pair of that partner with one of these seekers is wanted.
  may_want(self, bundle: Bundle, partner: Half) -> Bool

  // The two halves go together.
  add_pair(edit self, seeker: Seeker, serial: Serial, partner: Half)

  is_full(self) -> Bool

  // It has the pair, or has no use for it.
  spec has_dealt_with_pair(self, seeker: Seeker, serial: Serial, partner: Half) -> Bool

  // Since then, it has been given nothing but pairs of these seekers.
  spec has_collected(self, earlier: Self, catalog: Catalog, need: Need, batch: [Seeker]) -> Bool
}

// Gives the collector the seekers' pairs, until it's full. Returns how many offers it looked at.
pub fn collect_pairs<C: Collector>(
  edit collector: C,
  catalog: Catalog,
  need: Need,
  take batch: List<Seeker>,
) -> Int {
  spec all = old batch
  proved require every seeker in batch { seeker.is_true(catalog, need) }
  claim if succeeds {
    collector.has_collected(old collector, catalog, need, all)
      and (collector.is_full() or has_paired(collector, catalog, need, all))
  }

  var sorted = take batch, start = 0, looked_at = 0
  sorted.sort_by_int(seeker => seeker.lows.low)
  while start < sorted.size and not collector.is_full() {
    invariant collector.has_collected(old collector, catalog, need, all)
      and (collector.is_full() or has_paired(collector, catalog, need, sorted[..start]))

    end = end_of_group(sorted, start)
    looked_at += pair_group(edit collector, catalog, need, Bundle(sorted[start..end]))
    start = end
  }

  looked_at
}

// Returns how many offers it looked at.
fn pair_group<C: Collector>(edit collector: C, catalog: Catalog, need: Need, group: Bundle) -> Int {
  proved require group.is_true(), every seeker in group.seekers { seeker.is_true(catalog, need) }
  claim if succeeds {
    collector.has_collected(old collector, catalog, need, group.seekers)
      and (collector.is_full() or has_paired(collector, catalog, need, group.seekers))
  }

  proof partners_are_in_reach(group, catalog, need)
  var looked_at = 0
  for at, size in need.sizes {
    invariant collector.has_collected(old collector, catalog, need, group.seekers)
      and every serial: Serial {
        if catalog.row(serial) is some(offer) and need.sizes[..at].has(offer.size) {
          has_met(collector, catalog, need, group.seekers, serial)
        }
      }

    looked_at += pair_with_size(edit collector, catalog, need, group, size)
    if collector.is_full() { break }
  }

  looked_at
}

// Returns how many offers it looked at.
fn pair_with_size<C: Collector>(
  edit collector: C,
  catalog: Catalog,
  need: Need,
  group: Bundle,
  size: Footprint,
) -> Int {
  proved require group.is_true(), every seeker in group.seekers { seeker.is_true(catalog, need) }
  claim if succeeds {
    collector.has_collected(old collector, catalog, need, group.seekers)
      and (collector.is_full() or every serial: Serial {
        if catalog.row(serial)?.size == size {
          has_met(collector, catalog, need, group.seekers, serial)
        }
      })
  }

  proof partners_are_in_reach(group, catalog, need)
  var looked_at = 0
  for row in catalog.with_low_in(need.kind, size, group.lows) {
    invariant every serial: Serial {
      if _rest.rows_left().get(serial) is some(offer) { catalog.row(serial) == offer }
    }

    invariant collector.has_collected(old collector, catalog, need, group.seekers)
    invariant every serial: Serial {
      if catalog.row(serial)?.size == size {
        _rest.rows_left().has(serial) or has_met(collector, catalog, need, group.seekers, serial)
      }
    }

    looked_at += 1
    let_others_run()
    if collector.is_too_new(row.key(), group.newest) { continue }
    partner = matching.half(need, row.value()) else continue
    pair_bundle(edit collector, proof_only(catalog), need, group, row.key(), partner)
    if collector.is_full() { break }
  }

  looked_at
}

fn pair_bundle<C: Collector>(
  edit collector: C,
  catalog: ProofOnly<Catalog>,
  need: Need,
  bundle: Bundle,
  serial: Serial,
  partner: Half,
) {
  proved require bundle.is_true(), half_at(catalog, need, serial) == partner, partner.low > 0
  claim collector.has_collected(old collector, catalog, need, bundle.seekers)
  claim has_met_half(collector, need, bundle.seekers, serial, partner)

  if not matching.go_together(need, partner, bundle.ideal) { return }
  if not collector.may_want(bundle, partner) { return }
  if bundle.parts.is_empty() {
    for seeker in bundle.seekers {
      if collector.is_too_new(serial, seeker.serial) { continue }
      if matching.go_together(need, partner, seeker.half) {
        collector.add_pair(seeker, serial, partner)
      }
    }

    return
  }

  for part in bundle.parts {
    pair_bundle(edit collector, catalog, need, part, serial, partner)
  }
}
