// Offers that are looking for partners, arranged so that one pass over the catalog serves them all.
import ./catalog { Catalog, Serial }
import ./matching { Half, Need }
import ./parts { Offer, Span }

// The most offers that share a pass. As seekers, they take about a megabyte.
pub const batch_size = 10_000

// The low extremes of its partners are in `lows`.
pub data Seeker { serial: Serial, half: Half, lows: Span }

// Returns none if the offer can't be half of any pair.
pub fn of(need: Need, serial: Serial, offer: Offer) -> Seeker? {
  claim (result is none) == (matching.partner_lows(need, offer) is none)
  claim if result is some(seeker) {
    seeker.serial == serial
      and matching.half(need, offer) == seeker.half
      and matching.partner_lows(need, offer) == seeker.lows
  }

  lows = try matching.partner_lows(need, offer)
  Seeker { serial, half: try matching.half(need, offer), lows }
}

// Neighbors whose spans overlap are a group, and share one pass over their partners. So if the
// seekers are sorted by their spans, no offer is read twice, however many there are.
pub fn end_of_group(seekers: [Seeker], start: Int) -> Int {
  require 0 <= start < seekers.size
  claim start < result <= seekers.size

  var end = start + 1, reach = seekers[start].lows.high
  while end < seekers.size and seekers[end].lows.low <= reach {
    reach = max(reach, seekers[end].lows.high)
    end += 1
  }

  end
}

// Some seekers, and enough about them to rule out most partners for all of them at once.
pub data Bundle {
  seekers: [Seeker],
  lows: Span,
  ideal: Half,  // None of them is cheaper, or has a higher low extreme or a lower high one.
  oldest: Serial,
  newest: Serial,
  parts: List<Bundle>,  // The same seekers in two bundles, unless they're few.
}

const few = 16

pub fn Bundle.new(seekers: [Seeker]) -> Bundle {
  require not seekers.is_empty()
  claim result.seekers == seekers and result.is_true()
  claim terminates

  first = seekers[0]
  var lows = first.lows, ideal = first.half, oldest = first.serial, newest = first.serial
  for seeker in seekers {
    lows = Span { low: min(lows.low, seeker.lows.low), high: max(lows.high, seeker.lows.high) }
    ideal = ideal.best_of_both(seeker.half)
    oldest = min(oldest, seeker.serial)
    newest = max(newest, seeker.serial)
  }

  middle = seekers.size / 2
  parts: List<Bundle> = if seekers.size <= few {
    []
  } else {
    // allow(deep-input): each call halves the seekers
    [Bundle(seekers[..middle]), Bundle(seekers[middle..])]
  }

  Bundle { seekers, lows, ideal, oldest, newest, parts }
}

// ## The terms that the claims use

pub spec fn Seeker.is_true(self, catalog: Catalog, need: Need) -> Bool {
  catalog.row(@serial) is some(offer)
    and matching.half(need, offer) == @half
    and matching.partner_lows(need, offer) == @lows
}

pub spec fn Bundle.is_true(self) -> Bool {
  (every seeker in @seekers {
    @lows.covers(seeker.lows)
      and @ideal.is_as_good_as(seeker.half)
      and @oldest <= seeker.serial <= @newest
  })
    and (every part in @parts {
      part.is_true() and every seeker in part.seekers { @seekers.has(seeker) }
    })
    and (@parts.size == 0 or every seeker in @seekers {
      any part in @parts { part.seekers.has(seeker) }
    })
}
