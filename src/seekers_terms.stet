// The terms that the seekers' claims use, and a lemma about them.
part of seekers

pub spec fn Seeker.is_true(self, catalog: Catalog, need: Need) -> Bool {
  catalog.row(@serial) is some(offer)
    and matching.half(need, offer) == @half
    and matching.partner_lows(need, offer) == @lows
}

pub spec fn Bundle.is_true(self) -> Bool {
  (every seeker in @seekers {
    @lows.covers(seeker.lows)
      and @ideal.is_as_good_as(seeker.half)
      and @oldest <= seeker.serial <= @newest
  })
    and (every part in @parts {
      part.is_true() and every seeker in part.seekers { @seekers.has(seeker) }
    })
    and (@parts.size == 0 or every seeker in @seekers {
      any part in @parts { part.seekers.has(seeker) }
    })
}

pub spec fn are_a_pair(catalog: Catalog, need: Need, one: Serial, other: Serial) -> Bool {
  catalog.row(one) is some(a)
    and catalog.row(other) is some(b)
    and (matching.pair(need, a, b) is not none or matching.pair(need, b, a) is not none)
}

pub spec fn half_at(catalog: Catalog, need: Need, serial: Serial) -> Half? {
  matching.half(need, try catalog.row(serial))
}

// It has dealt with each of the seekers that goes with that half.
spec fn has_met_half<C: Collector>(
  collector: C,
  need: Need,
  batch: [Seeker],
  serial: Serial,
  partner: Half,
) -> Bool {
  every seeker in batch {
    if matching.go_together(need, partner, seeker.half) {
      collector.has_dealt_with_pair(seeker, serial, partner)
    }
  }
}

// It has dealt with the seekers' pairs with that offer.
pub spec fn has_met<C: Collector>(
  collector: C,
  catalog: Catalog,
  need: Need,
  batch: [Seeker],
  serial: Serial,
) -> Bool {
  every seeker in batch {
    if are_a_pair(catalog, need, seeker.serial, serial) {
      half_at(catalog, need, serial) is some(partner)
        and collector.has_dealt_with_pair(seeker, serial, partner)
    }
  }
}

pub spec fn has_paired<C: Collector>(
  collector: C,
  catalog: Catalog,
  need: Need,
  batch: [Seeker],
) -> Bool {
  every serial: Serial { has_met(collector, catalog, need, batch, serial) }
}

proof fn partners_are_in_reach(group: Bundle, catalog: Catalog, need: Need) {
  require group.is_true(), every seeker in group.seekers { seeker.is_true(catalog, need) }
  claim every other: Serial {
    every seeker in group.seekers {
      if are_a_pair(catalog, need, seeker.serial, other) {
        catalog.row(other) is some(offer)
          and offer.kind == need.kind
          and need.sizes.has(offer.size)
          and group.lows.low <= offer.extremes.low <= group.lows.high
          and matching.half(need, offer) is some(partner)
          and matching.go_together(need, partner, seeker.half)
      }
    }
  } by {
    if catalog.row(seeker.serial) is some(own) and catalog.row(other) is some(offer) {
      matching.no_partner_is_missed(need, own, offer)
    }
  }
}
