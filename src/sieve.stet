// Lists all the pairs of many offers, for a need that wants every match.
import ./catalog { Catalog, Serial }
import ./matching { Half, Need }
import ./ranking { Serials }
import ./seekers { Bundle, Collector, Seeker }

// A seeker and an offer that may pair with it. `matching.pair` decides.
pub data Couple { seeker: Serial, partner: Serial }

// Which of the seekers' pairs are wanted. Either way, a pair of two seekers is only listed once.
pub type Wanted =
  | newly_made                     // those in which the seeker is the newer offer
  | lost_in(latest: read Catalog)  // those that go with the seeker, which has been withdrawn

pub fn Wanted.includes(self, seeker: Serial, partner: Serial) -> Bool {
  match self {
    :newly_made => partner <= seeker
    :lost_in(latest) => Serials.of(seeker, partner).goes_with(seeker, latest)
  }
}

// Returns the couples that are wanted, by their seekers' serials, or none if there are more than
// `most`. It ignores partners that are newer than `newest`.
pub fn couples(
  catalog: Catalog,
  need: Need,
  batch: [Seeker],
  newest: Serial,
  wanted: Wanted,
  most: Int,
) -> List<Couple>? {
  proved require every seeker in batch { seeker.is_true(catalog, need) }
  claim if succeeds and result is some(found) {
    every couple in found { is_wanted(couple, batch, newest, wanted) }
  }

  claim if succeeds and result is some(found) {
    every seeker in batch {
      every partner: Serial {
        if partner <= newest
            and wanted.includes(seeker.serial, partner)
            and seekers.are_a_pair(catalog, need, seeker.serial, partner) {
          found.has(Couple { seeker: seeker.serial, partner })
        }
      }
    }
  }

  var sieve = Sieve { newest, wanted, most }
  _ = seekers.collect_pairs(edit sieve, catalog, need, batch)
  if sieve.is_full() { return none }
  sieve.found.sort_by_int(couple => couple.seeker)
  sieve.found
}

type Sieve { newest: Serial, wanted: Wanted, most: Int, found: List<Couple> = [] }

Sieve is Collector {
  fn is_too_new(self, partner: Serial, _seeker: Serial) -> Bool { partner > @newest }

  fn may_want(self, _bundle: Bundle, _partner: Half) -> Bool { true }

  fn add_pair(edit self, seeker: Seeker, serial: Serial, _partner: Half) {
    if @wanted.includes(seeker.serial, serial) {
      @found.push(Couple { seeker: seeker.serial, partner: serial })
    }
  }

  fn is_full(self) -> Bool { @found.size > @most }

  spec fn has_dealt_with_pair(self, seeker: Seeker, serial: Serial, _partner: Half) -> Bool {
    if serial <= @newest and @wanted.includes(seeker.serial, serial) {
      @found.has(Couple { seeker: seeker.serial, partner: serial })
    } else {
      true
    }
  }

  // It has lost no couple, and each that it has gained is wanted.
  spec fn has_collected(
    self,
    earlier: Sieve,
    _catalog: Catalog,
    _need: Need,
    batch: [Seeker],
  ) -> Bool {
    identical(self, Sieve { ..earlier, found: @found })
      and (every couple in earlier.found { @found.has(couple) })
      and every couple in @found {
        earlier.found.has(couple) or is_wanted(couple, batch, @newest, @wanted)
      }
  }
}

spec fn is_wanted(couple: Couple, batch: [Seeker], newest: Serial, wanted: Wanted) -> Bool {
  couple.partner <= newest
    and wanted.includes(couple.seeker, couple.partner)
    and any seeker in batch { seeker.serial == couple.seeker }
}
