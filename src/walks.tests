import ./formula { positive }

test "each door is left by the guest who had it, and reached by one other" (
  earlier: List<Arrival>,
  arrival: Arrival,
  far: Positive,
) {
  before = earlier.first_items(4)
  history = before + [arrival]
  doors: List<Positive> = [positive(1), positive(2), positive(3), far]
  walks = during_last(history, doors, [])
  for door in doors {
    leaving = walks.filter(walk => walk.source == :moved_from(door))
    expect leaving.map(walk => walk.guest) == [hotel.guest_in(before, door)]
    expect walks.count(walk => walk.room == door) == 1
  }

  for walk in walks { expect hotel.room_of(history, walk.guest) == walk.room }
}

test "a passenger who can be seen walks even to a room that can't" {
  ticket = Ticket { bus: positive(1), seat: positive(50) }
  expect during_last([:buses(positive(1))], [], [ticket])
    == [Walk { guest: :newcomer(0, ticket), source: :arrived(ticket), room: positive(99) }]
}
