// What a supplier charges. Every amount is a whole number of millionths of the broker's currency.
import ./parts { Pieces }

pub const places = 6
pub const max_breaks = 10

// The price of one piece, which is at most 1,000,000.
pub type Price = Int where 1 <= it <= 1_000_000_000_000

// Whoever buys at least this many pieces pays this price for all of them.
pub data Break { pieces: Pieces, price: Price } where pieces >= 2

pub data Prices { first: Price, breaks: List<Break> = [] }
  where breaks.size <= max_breaks and are_rising(breaks)

pub fn are_rising(breaks: [Break]) -> Bool {
  every later in 0..breaks.size {
    every earlier in 0..later { breaks[earlier].pieces < breaks[later].pieces }
  }
}
