// Finds a need's best matches, a turn at a time, and keeps them as the catalog changes.
//
// It goes through the offers from oldest to newest, and finds each pair from its newer offer. So a
// new offer is just more to go through, and only losing one of the best can make it start again.
import ./catalog { Catalog, Serial }
import ./matching { Half, Match, Need }
import ./pacing { let_others_run }
import ./parts { Offer, Span }
import ./prices
import ./ranking { Board, ListSize, Rank, Serials }

// `leaders` is in rank order, and has every match that beats `cutoff` among the offers up to
// `searched_through`. A connection may have a thousand of these, so it keeps no more than serials.
pub type Search {
  size: ListSize,
  pub readonly leaders: List<Serials> = [],
  cutoff: Rank? = none,
  searched_through: Serial = 0,
  revision: Int = 0,  // the catalog's, at the last turn
}

pub fn Search.new(size: ListSize) -> Search { Search { size } }

// Whether the leaders are the best matches in this catalog.
pub fn Search.is_done(self, catalog: Catalog) -> Bool {
  @searched_through == catalog.revision and (@cutoff is none or @leaders.size == @size)
}

// Goes through about `limit` more offers, and returns how many it looked at with their partners.
pub fn Search.take_turn(edit self, catalog: Catalog, need: Need, limit: Int) -> Int {
  @leaders.retain(serials => serials.are_in(catalog))
  looked_at = @advance(catalog, need, limit)
  if @searched_through < catalog.revision or @is_done(catalog) { return looked_at }

  // The next best was cut off. Starting again any sooner would let changes to dear offers, which
  // lead until better ones are found, keep a search from ending.
  self = Search(@size)
  looked_at + @advance(catalog, need, limit)
}

fn Search.advance(edit self, catalog: Catalog, need: Need, limit: Int) -> Int {
  // A turn makes up for the changes since the last, so that it gains on a busy supplier.
  changes = if @searched_through == 0 { 0 } else { catalog.revision - @revision }
  @revision = catalog.revision

  var board = Board(@size, @cutoff)
  (through, looked_at) = if @searched_through == 0 and not need.has_room_for_pairs {
    (catalog.revision, add_every_single(edit board, catalog, need))
  } else {
    add_next_offers(edit board, catalog, need, @searched_through, limit + min(changes, 10 * limit))
  }

  @searched_through = through
  if board.ranks.is_empty() { return looked_at }

  for serials in @leaders {
    board.add(rank_of(match_of(catalog, need, serials), serials))
  }

  @leaders = board.ranks.map(rank => rank.serials)
  @cutoff = board.cutoff
  looked_at
}

// The serials have to be those of a match in this catalog.
pub fn match_of(catalog: Catalog, need: Need, serials: Serials) -> Match {
  (older, newer) = (catalog.offer(serials.older), catalog.offer(serials.newer))
  found = if serials.older == serials.newer {
    from_one_offer(need, newer)
  } else {
    matching.pair(need, older, newer)
  }

  found else panic("these offers were found to match")
}

// A part that would do alone isn't paired, so an offer makes at most one match by itself.
fn from_one_offer(need: Need, offer: Offer) -> Match? {
  matching.single(need, offer) else matching.pair(need, offer, offer)
}

fn rank_of(found: Match, serials: Serials) -> Rank {
  Rank { cost: found.cost, is_pair: found.wiring is not none, serials }
}

fn add_by_itself(edit board: Board, need: Need, serial: Serial, offer: Offer) {
  found = from_one_offer(need, offer) else return
  board.add(rank_of(found, Serials { older: serial, newer: serial }))
}

// Returns how many offers it looked at.
fn add_every_single(edit board: Board, catalog: Catalog, need: Need) -> Int {
  var looked_at = 0
  for size in need.sizes {
    for row in catalog.with_low_in(need.kind, size, need.range) {
      looked_at += 1
      add_by_itself(edit board, need, row.key(), row.value())
      let_others_run()
    }
  }

  looked_at
}

// An offer whose pairs with older ones may be good enough. Their low extremes are in `lows`.
data Seeker { serial: Serial, half: Half, lows: Span }

// Adds the matches whose newer offer is one of the next `count`. Returns the serial that it has got
// through, and how many offers it looked at.
fn add_next_offers(
  edit board: Board,
  catalog: Catalog,
  need: Need,
  after: Serial,
  count: Int,
) -> (Serial, Int) {
  var seekers = List<Seeker>(), through = catalog.revision, looked_at = 0
  for row in catalog.published_after(after) {
    serial = row.key()
    if looked_at >= count {
      through = serial - 1
      break
    }

    looked_at += 1
    let_others_run()
    offer = row.value()
    add_by_itself(edit board, need, serial, offer)
    half = matching.half(need, offer) else continue
    if not board.admits(pair_rank(half.cost, 0, serial)) { continue }
    if matching.partner_lows(need, offer) is some(lows) {
      seekers.push(Seeker { serial, half, lows })
    }
  }

  (through, looked_at + add_pairs(edit board, catalog, need, seekers))
}

fn pair_rank(cost: prices.Cost?, older: Serial, newer: Serial) -> Rank {
  Rank { cost, is_pair: true, serials: Serials { older, newer } }
}

// Seekers whose spans overlap share one pass over their partners, so however many there are, no
// offer is read twice. Returns how many offers it looked at.
fn add_pairs(edit board: Board, catalog: Catalog, need: Need, take seekers: List<Seeker>) -> Int {
  seekers.sort_by_int(seeker => seeker.lows.low)
  var start = 0, looked_at = 0
  while start < seekers.size {
    var end = start + 1, reach = seekers[start].lows.high
    while end < seekers.size and seekers[end].lows.low <= reach {
      reach = max(reach, seekers[end].lows.high)
      end += 1
    }

    looked_at += add_pairs_of_group(edit board, catalog, need, seekers[start..end])
    start = end
  }

  looked_at
}

// Some seekers, and enough about them to rule out most partners for all of them at once.
data Bundle {
  seekers: [Seeker],
  lows: Span,
  ideal: Half,  // None of them is cheaper, or has a higher low extreme or a lower high one.
  oldest: Serial,
  newest: Serial,
}

const bundle_size = 32

fn Bundle.new(seekers: [Seeker]) -> Bundle {
  require not seekers.is_empty()

  first = seekers[0]
  var lows = first.lows, ideal = first.half, oldest = first.serial, newest = first.serial
  for seeker in seekers {
    lows = Span { low: min(lows.low, seeker.lows.low), high: max(lows.high, seeker.lows.high) }
    ideal = ideal.best_of_both(seeker.half)
    oldest = min(oldest, seeker.serial)
    newest = max(newest, seeker.serial)
  }

  Bundle { seekers, lows, ideal, oldest, newest }
}

// Whether one of these seekers might make a pair with that partner that the board would take.
fn Bundle.may_place(self, board: Board, need: Need, serial: Serial, partner: Half) -> Bool {
  matching.go_together(need, partner, @ideal)
    and board.admits(pair_rank(prices.total(partner.cost, @ideal.cost), serial, @oldest))
}

fn Bundle.add_pairs(self, edit board: Board, need: Need, serial: Serial, partner: Half) {
  if not @may_place(board, need, serial, partner) { return }
  for seeker in @seekers {
    if serial < seeker.serial and matching.go_together(need, partner, seeker.half) {
      board.add(pair_rank(prices.total(partner.cost, seeker.half.cost), serial, seeker.serial))
    }
  }
}

fn add_pairs_of_group(edit board: Board, catalog: Catalog, need: Need, group: [Seeker]) -> Int {
  whole = Bundle(group)
  bundles = group.chunks(bundle_size).map(seekers => Bundle(seekers))
  var looked_at = 0
  for size in need.sizes {
    for row in catalog.with_low_in(need.kind, size, whole.lows) {
      looked_at += 1
      let_others_run()
      if row.key() >= whole.newest { continue }

      partner = matching.half(need, row.value()) else continue
      if not whole.may_place(board, need, row.key(), partner) { continue }
      for bundle in bundles { bundle.add_pairs(edit board, need, row.key(), partner) }
    }
  }

  looked_at
}
