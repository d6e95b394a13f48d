// Limits how many connections hold needs, so that there's always room for a supplier.

pub shared port Buyers = Places { admit, release }

pub type Places { size: Size, taken: Set<Int> = Set(), last_id: Int = 0 }
  claim @taken.size <= @size
  claim every id in @taken { id <= @last_id }

// A buyer holds one of these. Dropping it frees the place, even after a panic.
pub unique type Place { id: Int } cleanup Buyers.release(id)

// `room` is how many connections the broker can have.
pub fn Places.new(room: Size) -> Places {
  // An eighth of the room is kept from buyers, and less than one connection more.
  claim room <= 8 * (room - result.size) < room + 8

  Places { size: room - room.ceil_div(8) }
}

pub fn Places.admit(edit self) -> Place? {
  claim (result is none) == (old @taken.size == @size)
  claim if result is some(place) { @taken.has(place.id) and @taken.size == old @taken.size + 1 }

  if @taken.size == @size { return none }
  @last_id += 1
  @taken.add(@last_id)
  Place { id: @last_id }
}

// A cleanup may run twice, so this goes by id and doesn't just count.
fn Places.release(edit self, id: Int) { @taken.swap_remove(id) }
