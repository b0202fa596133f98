// Who walks where during one arrival.
import ./arrivals { Arrival, Source }
import ./diagonals { Ticket }
import ./formula { Positive }
import ./hotel { Guest }

pub data Walk { guest: Guest, source: Source, room: Positive }

// Whether this walk starts where its guest was before the last arrival, in a room or on the street,
// and ends in the room that they have after it.
spec fn Walk.is_true_to(self, history: [Arrival]) -> Bool {
  if history.size == 0 { return false }
  earlier = history[..history.size - 1]
  starts_right = match @source {
    :moved_from(room) =>
      hotel.is_staying(earlier, @guest) and hotel.final_room(earlier, @guest) == room.value()
    :arrived(ticket) => @guest is :newcomer(at, own) and at == earlier.size and own == ticket
  }

  starts_right
    and hotel.is_staying(history, @guest)
    and hotel.final_room(history, @guest) == @room.value()
}

// The walks that the last arrival in `history` causes, in the order of the rooms that they end in.
// They cover everyone who leaves or reaches one of these doors, and everyone with these tickets.
pub fn during_last(history: [Arrival], doors: [Positive], tickets: [Ticket]) -> List<Walk> {
  require history.size > 0
  claim every walk in result { walk.is_true_to(history) }
  claim every door in doors {
    any walk in result { walk.room == door }
  }

  claim every door in doors {
    any walk in result { walk.source == :moved_from(door) }
  }

  claim every ticket in tickets {
    if history[history.size - 1].brings(ticket) {
      any walk in result { walk.source == :arrived(ticket) }
    }
  }

  // No two walks end in the same room.
  claim every at in 1..result.size { result[at - 1].room.value() < result[at].room.value() }

  arrival = history[history.size - 1]
  found = last_rooms(arrival, doors, tickets).map(room => walk_to(history, room))
  prove every door in doors {
    any walk in found { walk.source == :moved_from(door) }
  } by {
    source_is_covered(arrival, found, arrival.moved(door.value()), :moved_from(door))
  }

  prove every ticket in tickets {
    if arrival.brings(ticket) {
      any walk in found { walk.source == :arrived(ticket) }
    }
  } by {
    source_is_covered(arrival, found, arrival.seated(ticket), :arrived(ticket))
  }

  found
}

fn last_rooms(arrival: Arrival, doors: [Positive], tickets: [Ticket]) -> List<Positive> {
  claim every door in doors { result.has(door) }
  claim every door in doors {
    any room in result { room.value() == arrival.moved(door.value()) }
  }

  claim every ticket in tickets {
    any room in result { room.value() == arrival.seated(ticket) }
  }

  claim every at in 1..result.size { result[at - 1].value() < result[at].value() }

  var rooms = copy doors
  rooms.append(doors.map(door => arrival.move(door)))
  rooms.append(tickets.map(ticket => arrival.room_for(ticket)))
  rooms.sort_with((a, b) => a.compare(b) < 0)
  rooms.dedup()
  prove every at in 1..rooms.size { rooms[at - 1].value() <= rooms[at].value() }
  prove every at in 1..rooms.size { rooms[at - 1].value() != rooms[at].value() } by {
    rooms[at - 1].equals_by_value(rooms[at])
  }

  rooms
}

fn walk_to(history: [Arrival], room: Positive) -> Walk {
  require history.size > 0
  claim result.is_true_to(history) and result.room == room
  claim history[history.size - 1].fills(room.value(), result.source)

  arrival = history[history.size - 1]
  walk = Walk { guest: hotel.guest_in(history, room), source: arrival.source_of(room), room }
  proof the_guest_came_from_the_source(history, walk)
  walk
}

proof fn the_guest_came_from_the_source(history: [Arrival], walk: Walk) {
  require history.size > 0, history[history.size - 1].fills(walk.room.value(), walk.source)
  require hotel.is_staying(history, walk.guest)
  require hotel.final_room(history, walk.guest) == walk.room.value()
  claim walk.is_true_to(history)

  earlier = history[..history.size - 1]
  arrival = history[history.size - 1]
  if walk.guest is :newcomer(at, ticket) and at == earlier.size {
    arrivals.a_room_has_one_source(arrival, walk.room.value(), walk.source, :arrived(ticket))
  } else {
    hotel.one_more_arrival(history, walk.guest)
    had = hotel.final_room(earlier, walk.guest)
    match walk.source {
      :moved_from(room) => arrivals.residents_stay_apart(arrival, had, room.value())
      :arrived(ticket) => arrivals.newcomers_take_vacated_rooms(arrival, ticket, had)
    }
  }
}

proof fn source_is_covered(arrival: Arrival, walks: [Walk], room: Int, source: Source) {
  require every walk in walks { arrival.fills(walk.room.value(), walk.source) }
  require arrival.fills(room, source), any walk in walks { walk.room.value() == room }
  claim any walk in walks { walk.source == source }

  if walks.first_where(walk => walk.room.value() == room) is some(found) {
    arrivals.a_room_has_one_source(arrival, room, found.source, source)
  }
}
