// Finds the pairs of many offers in one pass over their partners.
//
// An offer can be the right value for thousands of others and pair with none. Here each of those is
// read once, and not once for each offer, so the work is in proportion to the offers and the pairs.
import ./catalog { Catalog, Serial }
import ./matching { Half, Need }
import ./pacing { let_others_run }
import ./parts { Footprint }
import ./seekers { Bundle, Seeker, end_of_group }

// A seeker and an offer that may pair with it. `matching.pair` decides.
pub data Couple { seeker: Serial, partner: Serial }

// Returns the couples that `includes` accepts, by their seekers' serials, or none if there are more
// than `most`. It ignores partners that are newer than `newest`.
pub fn couples(
  catalog: Catalog,
  need: Need,
  all: [Seeker],
  newest: Serial,
  includes: pure fn(Serial, Serial) -> Bool,
  most: Int,
) -> List<Couple>? {
  var sorted = copy all, found = List<Couple>(), start = 0
  sorted.sort_by_int(seeker => seeker.lows.low)
  while start < sorted.size {
    end = end_of_group(sorted, start)
    group = Bundle(sorted[start..end])
    for size in need.sizes {
      for row in catalog.with_low_in(need.kind, size, group.lows) {
        let_others_run()
        if row.key() > newest { continue }
        partner = matching.half(need, row.value()) else continue
        add_couples(edit found, need, group, row.key(), partner, includes)
        if found.size > most { return none }
      }
    }

    start = end
  }

  found.sort_by_int(couple => couple.seeker)
  found
}

fn add_couples(
  edit found: List<Couple>,
  need: Need,
  bundle: Bundle,
  serial: Serial,
  partner: Half,
  includes: pure fn(Serial, Serial) -> Bool,
) {
  if not matching.go_together(need, partner, bundle.ideal) { return }
  if bundle.parts.is_empty() {
    for seeker in bundle.seekers {
      if matching.go_together(need, partner, seeker.half) and includes(seeker.serial, serial) {
        found.push(Couple { seeker: seeker.serial, partner: serial })
      }
    }
  }

  for part in bundle.parts {
    add_couples(edit found, need, part, serial, partner, includes)
  }
}
