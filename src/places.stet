// Limits the connections that students hold, so that there's room left for captioners.
must only panic explicitly

pub shared port Places = Quota { reserve, release }

pub type Quota {
  room: Size,  // How many connections the broker can have, of any kind.
  held: Set<Int> = Set(),
  last_id: Int = 0,
}
  // Students never hold more than nine tenths of the connections, and so never all of them.
  claim 10 * @held.size <= 9 * @room
  claim @held.size < @room or @room == 0

  claim every id in @held { id <= @last_id }

// One student's right to a connection. It's given back however that ends.
pub unique type Place { id: Int } cleanup Places.release(id)

pub fn Quota.new(room: Size) -> Quota { Quota { room } }

fn Quota.reserve(edit self) -> Place? {
  // A student is refused only if they'd be one too many, and takes nobody else's place.
  claim (result is none) == (10 * ((old @held).size + 1) > 9 * @room)
  claim every id: Int { @held.has(id) == ((old @held).has(id) or result?.id == id) }
  claim if result is some(place) { not (old @held).has(place.id) }

  if @held.size >= @room * 9 / 10 { return none }
  @last_id += 1
  @held.add(@last_id)
  Place { id: @last_id }
}

fn Quota.release(edit self, id: Int) {
  claim every other: Int { @held.has(other) == ((old @held).has(other) and other != id) }

  @held.swap_remove(id)
}
