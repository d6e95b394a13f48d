// A list in which offer n is exactly n ohms, so it's easy to work out what should match.

pub const ratings = "size=0603 volts=50"

pub fn offer_of_ohms(n: Int, terms: Str = "pack=10 stock=100") -> Text {
  "OFFER p{n} resistor {n} tol=0% {ratings} {terms}"
}
