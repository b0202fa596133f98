// Who walks where during one arrival.
import ./arrivals { Arrival, Source }
import ./diagonals { Ticket }
import ./formula { Positive }
import ./hotel { Guest }

pub data Walk { guest: Guest, source: Source, room: Positive }

// The walks that the last arrival in `history` causes, in the order of the rooms that they end in.
// They cover everyone who leaves or reaches one of these doors, and everyone with these tickets.
pub fn during_last(history: [Arrival], doors: [Positive], tickets: [Ticket]) -> List<Walk> {
  require history.size > 0

  arrival = history[history.size - 1]
  var rooms = copy doors
  rooms.append(doors.map(door => arrival.move(door)))
  rooms.append(tickets.map(ticket => arrival.room_for(ticket)))
  rooms.sort_with((a, b) => a.compare(b) < 0)
  rooms.dedup()
  rooms.map(room => {
    Walk { guest: hotel.guest_in(history, room), source: arrival.source_of(room), room }
  })
}
