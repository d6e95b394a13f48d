// Finds the pairs of many offers in one pass over their partners.
//
// An offer can be the right value for thousands of others and pair with none. Here each of those is
// read once, and not once for each offer, so the work is in proportion to the offers and the pairs.
import ./catalog { Catalog, Serial }
import ./matching { Half, Need }
import ./pacing { let_others_run }
import ./parts { Footprint }
import ./seekers { Bundle, Seeker, end_of_group }

// A seeker and an offer that may pair with it. `matching.pair` decides.
pub data Couple { seeker: Serial, partner: Serial }

// Returns the couples that `includes` accepts, by their seekers' serials, or none if there are more
// than `most`. It ignores partners that are newer than `newest`.
pub fn couples(
  catalog: Catalog,
  need: Need,
  all: [Seeker],
  newest: Serial,
  includes: pure fn(Serial, Serial) -> Bool,
  most: Int,
) -> List<Couple>? {
  proved require every seeker in all { seeker.is_true(catalog, need) }
  claim if succeeds and result is some(found) {
    has_only(found, all, newest, includes)
      and every other: Serial { has_met(found, catalog, need, all, newest, includes, other) }
  }

  var sorted = copy all, found = List<Couple>(), start = 0
  sorted.sort_by_int(seeker => seeker.lows.low)
  while start < sorted.size {
    invariant has_only(found, all, newest, includes)
    invariant every other: Serial {
      has_met(found, catalog, need, sorted[..start], newest, includes, other)
    }

    end = end_of_group(sorted, start)
    group = Bundle(sorted[start..end])
    for at, size in need.sizes {
      invariant every other: Serial {
        if catalog.row(other) is some(offer) and need.sizes[..at].has(offer.size) {
          has_met(found, catalog, need, group.seekers, newest, includes, other)
        }
      }

      add_couples_with_size(edit found, catalog, need, group, size, newest, includes, most)
      if found.size > most { return none }
    }

    start = end
  }

  found.sort_by_int(couple => couple.seeker)
  found
}

// It stops early if it has found more than `most`.
fn add_couples_with_size(
  edit found: List<Couple>,
  catalog: Catalog,
  need: Need,
  group: Bundle,
  size: Footprint,
  newest: Serial,
  includes: pure fn(Serial, Serial) -> Bool,
  most: Int,
) {
  proved require group.is_true(), every seeker in group.seekers { seeker.is_true(catalog, need) }
  claim has_added(found, old found, group.seekers, newest, includes)
  claim if succeeds and found.size <= most {
    every other: Serial {
      if catalog.row(other)?.size == size {
        has_met(found, catalog, need, group.seekers, newest, includes, other)
      }
    }
  }

  proof partners_are_in_reach(group, catalog, need)
  for row in catalog.with_low_in(need.kind, size, group.lows) {
    invariant every other: Serial {
      if _rest.rows_left().get(other) is some(offer) { catalog.row(other) == offer }
    }

    invariant has_added(found, old found, group.seekers, newest, includes)
    invariant every other: Serial {
      if catalog.row(other)?.size == size {
        _rest.rows_left().has(other)
          or has_met(found, catalog, need, group.seekers, newest, includes, other)
      }
    }

    let_others_run()
    if row.key() > newest { continue }
    partner = matching.half(need, row.value()) else continue
    add_couples(edit found, need, group, row.key(), partner, includes)
    if found.size > most { return }
  }
}

fn add_couples(
  edit found: List<Couple>,
  need: Need,
  bundle: Bundle,
  serial: Serial,
  partner: Half,
  includes: pure fn(Serial, Serial) -> Bool,
) {
  proved require bundle.is_true(), partner.low > 0
  claim has_added(found, old found, bundle.seekers, serial, includes)
  claim has_tried(found, need, bundle.seekers, serial, partner, includes)

  if not matching.go_together(need, partner, bundle.ideal) { return }
  if bundle.parts.is_empty() {
    for seeker in bundle.seekers {
      if matching.go_together(need, partner, seeker.half) and includes(seeker.serial, serial) {
        found.push(Couple { seeker: seeker.serial, partner: serial })
      }
    }

    return
  }

  for part in bundle.parts {
    add_couples(edit found, need, part, serial, partner, includes)
  }
}

// ## The terms that the claims use

pub spec fn are_a_pair(catalog: Catalog, need: Need, one: Serial, other: Serial) -> Bool {
  catalog.row(one) is some(a)
    and catalog.row(other) is some(b)
    and (matching.pair(need, a, b) is not none or matching.pair(need, b, a) is not none)
}

pub spec fn is_wanted(
  couple: Couple,
  seekers: [Seeker],
  newest: Serial,
  includes: pure fn(Serial, Serial) -> Bool,
) -> Bool {
  couple.partner <= newest
    and includes(couple.seeker, couple.partner)
    and any seeker in seekers { seeker.serial == couple.seeker }
}

pub spec fn has_only(
  found: [Couple],
  seekers: [Seeker],
  newest: Serial,
  includes: pure fn(Serial, Serial) -> Bool,
) -> Bool {
  every couple in found { is_wanted(couple, seekers, newest, includes) }
}

// It has lost no couple, and each that it has gained is wanted.
spec fn has_added(
  found: [Couple],
  earlier: [Couple],
  seekers: [Seeker],
  newest: Serial,
  includes: pure fn(Serial, Serial) -> Bool,
) -> Bool {
  (every couple in earlier { found.has(couple) }) and every couple in found {
    earlier.has(couple) or is_wanted(couple, seekers, newest, includes)
  }
}

// It has each wanted pair of these seekers with that offer.
pub spec fn has_met(
  found: [Couple],
  catalog: Catalog,
  need: Need,
  seekers: [Seeker],
  newest: Serial,
  includes: pure fn(Serial, Serial) -> Bool,
  other: Serial,
) -> Bool {
  every seeker in seekers {
    if other <= newest
        and includes(seeker.serial, other)
        and are_a_pair(catalog, need, seeker.serial, other) {
      found.has(Couple { seeker: seeker.serial, partner: other })
    }
  }
}

spec fn has_tried(
  found: [Couple],
  need: Need,
  seekers: [Seeker],
  serial: Serial,
  partner: Half,
  includes: pure fn(Serial, Serial) -> Bool,
) -> Bool {
  every seeker in seekers {
    if matching.go_together(need, partner, seeker.half) and includes(seeker.serial, serial) {
      found.has(Couple { seeker: seeker.serial, partner: serial })
    }
  }
}

proof fn partners_are_in_reach(group: Bundle, catalog: Catalog, need: Need) {
  require group.is_true(), every seeker in group.seekers { seeker.is_true(catalog, need) }
  claim every other: Serial {
    every seeker in group.seekers {
      if are_a_pair(catalog, need, seeker.serial, other) {
        catalog.row(other) is some(offer)
          and offer.kind == need.kind
          and need.sizes.has(offer.size)
          and group.lows.low <= offer.extremes.low <= group.lows.high
          and matching.half(need, offer) is some(partner)
          and matching.go_together(need, partner, seeker.half)
      }
    }
  } by {
    if catalog.row(seeker.serial) is some(own) and catalog.row(other) is some(offer) {
      matching.no_partner_is_missed(need, own, offer)
    }
  }
}
