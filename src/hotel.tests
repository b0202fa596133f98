import ./formula { positive }

const lesson: List<Arrival> = [:party(positive(5)), :buses(positive(1)), :endless_buses]

fn passenger(arrival: Size, bus: Int, seat: Int) -> Guest {
  :newcomer(arrival, Ticket { bus: positive(bus), seat: positive(seat) })
}

test "guests are followed through five guests, a bus and endlessly many buses" {
  expect "{journey(lesson, :original(positive(1)))}" == "[1, 6, 12, 24]"
  expect "{journey(lesson, passenger(0, 1, 5))}" == "[5, 10, 20]"
  expect "{journey(lesson, passenger(1, 1, 7))}" == "[13, 26]"
  expect "{journey(lesson, passenger(2, 3, 2))}" == "[17]"
}

test "with no arrivals, everyone is where they started" {
  expect guest_in([], positive(9)) == :original(positive(9))
  expect not is_staying([], passenger(0, 1, 1))
}

type Few = Int where 1 <= it <= 6
type SmallArrival = party(Few) | buses(Few) | endless_buses

fn SmallArrival.in_full(self) -> Arrival {
  match self {
    :party(size) => :party(positive(size))
    :buses(count) => :buses(positive(count))
    :endless_buses => :endless_buses
  }
}

// A porter who knows no formulas, and hands out the first rooms in order from the queues.
fn refill(inside: [Guest], at: Size, arrival: SmallArrival) -> List<Guest> {
  var rooms = List<Guest>(), bus = 1, seat = 1
  if arrival is :party(size) {
    for number in 1..=size { rooms.push(passenger(at, 1, number)) }
  }

  for row, resident in inside {
    match arrival {
      :party(_) => {}
      :buses(count) => for number in 1..=count { rooms.push(passenger(at, number, row + 1)) }
      :endless_buses => {
        rooms.push(passenger(at, bus, seat))
        if seat > 1 {
          bus += 1
          seat -= 1
        } else {
          seat = bus + 1
          bus = 1
        }
      }
    }

    rooms.push(resident)
  }

  rooms.truncate(inside.size)
  rooms
}

test "the first rooms match a porter's, after each arrival" (script: List<SmallArrival>) {
  var inside = List.filled_by(60, at => Guest.original(positive(at + 1)))
  var history = List<Arrival>()
  for at, arrival in script {
    history.push(arrival.in_full())
    inside = refill(inside, at, arrival)
    for index, guest in inside {
      expect guest_in(history, positive(index + 1)) == guest
      expect room_of(history, guest) == positive(index + 1)
    }
  }
}

test "a guest with a huge ticket is traced back" (script: List<SmallArrival>, bus: u8, seat: u8) {
  history = [Arrival.endless_buses] + script.map(arrival => arrival.in_full())
  guest = Guest.newcomer(0, Ticket { bus: positive(10).pow(bus), seat: positive(3).pow(seat) })
  expect guest_in(history, room_of(history, guest)) == guest
}

test "the moves since each stage compose into one formula" {
  expect composed_moves(lesson).map(move => "{move.scale}n+{move.offset}")
    == ["4n+20", "4n+0", "2n+0", "1n+0"]
}
