// Ranks a need's matches, and keeps the best few.
import ./catalog { Catalog, Serial }
import ./prices { Cost }

// How many matches a buyer wants to hold.
pub type ListSize = Int where 1 <= it <= 20

// The offers of a match. A single, or two of the same part, has one serial twice.
pub data Serials { older: Serial, newer: Serial }

pub fn Serials.are_in(self, catalog: Catalog) -> Bool {
  catalog.has(@older) and catalog.has(@newer)
}

pub data Rank { cost: Cost?, is_pair: Bool, serials: Serials }

pub fn Rank.beats(self, other: Rank) -> Bool {
  if @cost != other.cost { return prices.is_cheaper(@cost, other.cost) }
  if @is_pair != other.is_pair { return other.is_pair }
  (@serials.newer, @serials.older) < (other.serials.newer, other.serials.older)
}

// The best of the ranks that it has been given, in order. It has all of them that beat `cutoff`,
// which is the best one that there was no room for.
pub type Board { size: ListSize, pub readonly ranks: List<Rank> = [], pub readonly cutoff: Rank? }

pub fn Board.new(size: ListSize, cutoff: Rank?) -> Board { Board { size, cutoff } }

pub fn Board.admits(self, rank: Rank) -> Bool {
  if @cutoff is some(cutoff) { rank.beats(cutoff) } else { true }
}

pub fn Board.add(edit self, rank: Rank) {
  if not @admits(rank) or @ranks.has(rank) { return }
  @ranks.insert(@ranks.find_where(other => rank.beats(other)) else @ranks.size, rank)
  if @ranks.size > @size { @cutoff = @ranks.pop() }
}
