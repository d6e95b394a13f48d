// Ranks a need's matches, and keeps the best few.
import ./catalog { Catalog, Serial }
import ./matching { Half, Need }
import ./prices { Cost }
import ./seekers { Bundle, Collector, Seeker }

// How many matches a buyer wants to hold.
pub type ListSize = Int where 1 <= it <= 20

// The offers of a match. A single, or two of the same part, has one serial twice.
pub data Serials { older: Serial, newer: Serial } where older <= newer

pub fn Serials.of(one: Serial, other: Serial) -> Serials {
  Serials { older: min(one, other), newer: max(one, other) }
}

// Whether the match is told of as gone along with that offer, which the latest catalog doesn't
// have. If both of a pair's offers are withdrawn, it goes with the older one, so it's told of once.
pub fn Serials.goes_with(self, withdrawn: Serial, latest: Catalog) -> Bool {
  @older == withdrawn or (@newer == withdrawn and latest.has(@older))
}

pub fn Serials.are_in(self, catalog: Catalog) -> Bool {
  catalog.has(@older) and catalog.has(@newer)
}

pub data Rank { cost: Cost?, is_pair: Bool, serials: Serials }

pub fn Rank.beats(self, other: Rank) -> Bool {
  claim result == comes_before(self, other)

  if @cost != other.cost { return prices.is_cheaper(@cost, other.cost) }
  if @is_pair != other.is_pair { return other.is_pair }
  (@serials.newer, @serials.older) < (other.serials.newer, other.serials.older)
}

// The best of the ranks that it has been given, in order. It has all of them that beat `cutoff`,
// which is the best one that there was no room for.
pub type Board {
  pub readonly size: ListSize,
  pub readonly ranks: List<Rank> = [],
  pub readonly cutoff: Rank?,
}
  claim @ranks.size <= @size
  claim every rank in @ranks { is_above(rank, @cutoff) }
  claim every later in 0..@ranks.size {
    every earlier in 0..later { comes_before(@ranks[earlier], @ranks[later]) }
  }

pub fn Board.new(size: ListSize, cutoff: Rank?) -> Board { Board { size, cutoff } }

pub fn Board.admits(self, rank: Rank) -> Bool {
  claim result == is_above(rank, @cutoff)

  if @cutoff is some(cutoff) { rank.beats(cutoff) } else { true }
}

pub fn Board.add(edit self, rank: Rank) {
  claim @has_dealt_with(rank) and @follows(old self)
  claim every kept in @ranks { kept == rank or (old @ranks).has(kept) }

  if not @admits(rank) or @ranks.has(rank) { return }
  @ranks.insert(@ranks.find_where(other => rank.beats(other)) else @ranks.size, rank)
  if @ranks.size > @size { @cutoff = @ranks.pop() }
}

// ## Pairs

// It beats every pair that costs at least that much, and whose newer offer is at least that new.
pub fn best_pair_rank(cost: Cost?, newer: Serial) -> Rank {
  Rank { cost, is_pair: true, serials: Serials { older: min(0, newer), newer } }
}

// The partner has to be the older of the two.
pub fn pair_rank(seeker: Seeker, serial: Serial, partner: Half) -> Rank {
  serials = Serials { older: serial, newer: seeker.serial }
  Rank { cost: prices.total(partner.cost, seeker.half.cost), is_pair: true, serials }
}

// It takes each pair from its newer offer. Two of the same part are priced as one purchase, so
// they aren't ranked from their halves.
pub Board is Collector {
  fn is_too_new(self, partner: Serial, seeker: Serial) -> Bool { partner >= seeker }

  fn may_want(self, bundle: Bundle, partner: Half) -> Bool {
    @admits(best_pair_rank(prices.total(partner.cost, bundle.ideal.cost), bundle.oldest))
  }

  fn add_pair(edit self, seeker: Seeker, serial: Serial, partner: Half) {
    @add(pair_rank(seeker, serial, partner))
  }

  fn is_full(self) -> Bool { false }

  spec fn has_dealt_with_pair(self, seeker: Seeker, serial: Serial, partner: Half) -> Bool {
    if 0 < serial < seeker.serial {
      @has_dealt_with(pair_rank(seeker, serial, partner))
    } else {
      true
    }
  }

  spec fn has_collected(
    self,
    earlier: Board,
    catalog: Catalog,
    need: Need,
    batch: [Seeker],
  ) -> Bool {
    @follows(earlier) and every rank in @ranks {
      earlier.ranks.has(rank) or any seeker in batch {
        rank.serials.older < seeker.serial
          and seekers.half_at(catalog, need, rank.serials.older) is some(partner)
          and matching.go_together(need, partner, seeker.half)
          and rank == pair_rank(seeker, rank.serials.older, partner)
      }
    }
  }
}

// ## The terms that the claims use

// Lower cost comes first, and no cost last. Then singles, and then age.
pub spec fn comes_before(a: Rank, b: Rank) -> Bool {
  match (a.cost, b.cost) {
    (some(x), some(y)) if x != y => x < y
    (some(_), none) => true
    (none, some(_)) => false
    _ if a.is_pair != b.is_pair => not a.is_pair
    _ if a.serials.newer != b.serials.newer => a.serials.newer < b.serials.newer
    else => a.serials.older < b.serials.older
  }
}

pub spec fn is_above(rank: Rank, cutoff: Rank?) -> Bool {
  if cutoff is some(last) { comes_before(rank, last) } else { true }
}

// Adding it would change nothing.
pub spec fn Board.has_dealt_with(self, rank: Rank) -> Bool {
  @ranks.has(rank) or not is_above(rank, @cutoff)
}

// The cutoff has only risen, and only by filling the board, and nothing above it was lost.
pub spec fn Board.follows(self, earlier: Board) -> Bool {
  @size == earlier.size
    and @ranks.size >= earlier.ranks.size
    and (@cutoff == earlier.cutoff
      or (@ranks.size > 0 and @cutoff is some(last) and is_above(last, earlier.cutoff)))
    and every rank in earlier.ranks { @has_dealt_with(rank) }
}
