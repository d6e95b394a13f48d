// What a supplier charges. Every amount is a whole number of millionths of the broker's currency.
import ./parts { Pieces, Stock }

pub const places = 6
pub const max_breaks = 10

// The price of one piece, which is at most 1,000,000.
pub type Price = Int where 1 <= it <= 1_000_000_000_000

// Whoever buys at least this many pieces pays this price for all of them.
pub data Break { pieces: Pieces, price: Price } where pieces >= 2

pub data Prices { first: Price, breaks: List<Break> = [] }
  where breaks.size <= max_breaks and are_rising(breaks)

pub fn are_rising(breaks: [Break]) -> Bool {
  every later in 0..breaks.size {
    every earlier in 0..later { breaks[earlier].pieces < breaks[later].pieces }
  }
}

// What some pieces cost. It can be too large for an Int.
pub type Cost = i128

// What one offer's pieces cost, which is at most the most pieces at the highest price.
pub type LotCost = Cost where 0 <= it <= 1_000_000_000_000_000_000_000_000

pub fn Prices.cost(self, pieces: Pieces) -> LotCost {
  claim result == cost_by_list(self, pieces)

  price = @breaks.last_where(step => step.pieces <= pieces)?.price else @first
  Cost(pieces) * price
}

// Returns the cheapest whole packs in stock that hold at least `fewest` pieces, and of those the
// fewest. Between two breaks more pieces only cost more, so it tries just the first pack at each.
pub fn Prices.cheapest(self, fewest: Pieces, pack: Pieces, stock: Stock) -> Pieces {
  require fewest <= stock, fewest % pack == 0
  claim result % pack == 0 and fewest <= result <= stock
  claim every other: Pieces {
    if other % pack == 0 and fewest <= other <= stock { is_no_worse(self, result, other) }
  }

  var best = fewest
  for at, step in @breaks {
    invariant best % pack == 0 and fewest <= best <= stock
    invariant best == fewest or (at > 0 and best <= @breaks[at - 1].pieces.round_up(pack))
    invariant is_no_worse(self, best, fewest)
    invariant every earlier in @breaks[..at] {
      if fewest < earlier.pieces.round_up(pack) <= stock {
        is_no_worse(self, best, earlier.pieces.round_up(pack))
      }
    }

    pieces = step.pieces.round_up(pack)
    if fewest < pieces <= stock and @cost(pieces) < @cost(best) { best = pieces }
  }

  prove every other: Pieces {
    if other % pack == 0 and fewest <= other <= stock { is_no_worse(self, best, other) }
  } by {
    if @breaks.last_where(step => step.pieces <= other) is some(step) {
      start = max(fewest, step.pieces.round_up(pack))
      prove start <= other
      prove price_by_list(self, start) == price_by_list(self, other)
      prove is_no_worse(self, start, other)
      prove is_no_worse(self, best, start)
    } else {
      prove price_by_list(self, fewest) == price_by_list(self, other)
      prove is_no_worse(self, fewest, other)
    }
  }

  best
}

// Two purchases have a total only if each has a cost.
pub fn total(a: LotCost?, b: LotCost?) -> Cost? { (try a) + (try b) }

// Any cost is less than none.
pub fn is_cheaper(cost: Cost?, other: Cost?) -> Bool {
  amount = cost else return false
  if other is some(more) { amount < more } else { true }
}

// Writes a cost exactly, with two decimals or as many more as it takes.
pub fn show(cost: Cost) -> Text {
  require cost >= 0

  one = 10.pow(places)
  var decimals = Int(cost % one).zero_pad(places)
  while decimals.size > 2 and decimals.ends_with("0") { _ = decimals.pop() }
  "{cost / one}.{decimals}"
}

// ## The terms that the claims use

// Every piece costs the price of the last break that the purchase reaches, or else the first price.
pub spec fn cost_by_list(prices: Prices, pieces: Int) -> Int {
  pieces * price_by_list(prices, pieces)
}

spec fn price_by_list(prices: Prices, pieces: Int) -> Int {
  at = prices.breaks.find_last_where(step => pieces >= step.pieces) else return prices.first
  prices.breaks[at].price
}

// Buying `pieces` costs less than buying `other`, or the same and it's no more.
pub spec fn is_no_worse(prices: Prices, pieces: Int, other: Int) -> Bool {
  cost_by_list(prices, pieces) < cost_by_list(prices, other)
    or (cost_by_list(prices, pieces) == cost_by_list(prices, other) and pieces <= other)
}
