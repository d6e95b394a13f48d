// The lists and needs of a shortage, in which suppliers keep sending their lists again.

pub const list_size = 100_000

const e24 = [
  10, 11, 12, 13, 15, 16, 18, 20, 22, 24, 27, 30, 33, 36, 39, 43, 47, 51, 56, 62, 68, 75, 82, 91,
]

const sizes: List<Text> = ["0402", "0603", "0805", "1206"]

// They go round the 120 E24 values from 10 ohms to 910k, and then round the sizes.
pub fn resistor(i: Int, terms: Str, stock: Int = 5_000) -> Text {
  (value, size) = (e24[i % 24] * 10.pow(i % 120 / 24), sizes[i / 120 % 4])
  "OFFER p{i} resistor {value} size={size} volts=50 pack=100 stock={stock} {terms}"
}

pub fn capacitor(i: Int, stock: Int = 5_000) -> Text {
  "OFFER c{i} capacitor {e24[i % 24]}n tol=10% size=0603 volts=50 pack=100 stock={stock}"
}

pub const any_size = "size=0402,0603,0805,1206"

// Needs with room for pairs, which go round the E24 values from 1k to 9k1, give or take 2%.
pub fn needs(count: Int, terms: Str) -> Text {
  List
    .filled_by(count, i => {
      (value, round) = (e24[i % 24], if i < 24 { "" } else { "-{i / 24}" })
      range = "{98 * value}..{102 * value}"
      "NEED n{100 * value}{round} resistor {range} volts=25 qty=100 pairs=yes {terms}"
    })
    .join("\n")
}
