import sim
import tasks

test "a place is free again when its holder panics" with Buyers = Places(2) {
  sim.allow_panics(1)
  expect tasks.isolated(() => {
    place = Buyers.admit()
    if Buyers.admit() is none and place is not none { panic("it holds the only place") }
  }) fails tasks.StopReport { .. }

  expect Buyers.admit() is not none
}
