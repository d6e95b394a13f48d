import random

fn rank(cost: Cost?, is_pair: Bool, older: Serial, newer: Serial) -> Rank {
  Rank { cost, is_pair, serials: Serials { older, newer } }
}

const best_first: List<Rank> = [
  rank(1, true, 8, 9),
  rank(2, false, 6, 6),
  rank(2, false, 7, 7),
  rank(2, true, 2, 3),
  rank(2, true, 3, 3),
  rank(2, true, 1, 4),
  rank(2, true, 2, 4),
  rank(Cost.max_value(), true, 1, 2),
  rank(none, false, 5, 5),
  rank(none, true, 1, 1),
]

test "matches rank by cost, then singles first, then by their newer and their older offer" {
  for i, one in best_first {
    for j, other in best_first { expect one.beats(other) == (i < j) }
  }
}

test "a board keeps the best, in whatever order and however often they come" (
  size: ListSize,
  seed: u64,
) {
  var given = best_first + best_first, rng = random.new(seed), board = Board(size, none)
  rng.shuffle(edit given)
  for one in given { board.add(one) }
  expect board.ranks == best_first.first_items(size)
  expect board.cutoff == best_first.get(size)
}

test "a board with room takes nothing that doesn't beat its cutoff" {
  var board = Board(20, best_first[3])
  for one in best_first { board.add(one) }
  expect board.ranks == best_first[..3]
}
