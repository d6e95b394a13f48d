import sim

type Crowd = Int where 1 <= it <= 20
type Millis = Int where 1 <= it <= 30

// Each buyer searches without end. A turn holds the core for a millisecond at a time.
fn search_until(end: MonotonicTime, turn: Millis, is_changing: Bool) -> Int {
  var rest = Rest(Clock.monotonic()), turns = 0
  while Clock.monotonic() < end {
    start = Clock.monotonic()
    for _ in 0..turn {
      sim.block_core(1ms)
      _ = tasks.sleep(0s)
    }

    turns += 1
    revision = if is_changing { turns } else { 0 }
    rest.begin(Mark { time: start, revision }, Mark { time: Clock.monotonic(), revision })
    left = rest.time_left(Clock.monotonic(), has_requests: false)
    if left > 0s { _ = tasks.sleep(left) }
  }

  turns
}

test "while offers change, searches leave half of the time free, and each gets its turns" (
  buyers: Crowd,
  turn: Millis,
  is_changing: Bool,
) {
  sim.set_max_delay(0ms)
  start = Clock.monotonic()
  rounds = 30
  end = start + 1ms * (rounds * buyers * turn)
  turns = tasks.map_index(buyers, _ => search_until(end, turn, is_changing))

  (worked, elapsed) = (1ms * (turns.sum() * turn), Clock.monotonic() - start)
  if is_changing { expect worked * 2 <= elapsed } else { expect worked == elapsed }
  expect turns.all(count => count >= rounds / 5)
}

test "a turn that didn't hold suppliers up isn't followed by a rest" {
  (changes, expected) = each((10, 15ms), (99, 15ms), (100, 0s))
  now = Clock.monotonic()
  var rest = Rest(now)
  rest.begin(Mark { time: now - 10ms, revision: 1 }, Mark { time: now, revision: 1 + changes })
  expect rest.time_left(now, has_requests: false) == expected
}
