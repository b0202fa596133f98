// The moving rule for each kind of arrival: where the guests inside go, and which room each
// newcomer takes.
must only panic explicitly

import big { Integer }
import ./diagonals { Ticket }
import ./formula { Formula, Positive, divide, positive }

// Every bus has endlessly many seats.
pub type Arrival = party(size: Positive) | buses(count: Positive) | endless_buses

// How a room's guest came to be there after one arrival.
pub type Source = moved_from(Positive) | arrived(Ticket)

pub spec fn Arrival.moved(self, room: Int) -> Int {
  match self {
    :party(size) => room + size.value()
    :buses(count) => (count.value() + 1) * room
    :endless_buses => 2 * room
  }
}

pub spec fn Arrival.seated(self, ticket: Ticket) -> Int {
  match self {
    :party(_) => ticket.seat.value()
    :buses(count) => (count.value() + 1) * (ticket.seat.value() - 1) + ticket.bus.value()
    :endless_buses => 2 * diagonals.place(ticket) - 1
  }
}

// Whether someone with this ticket is part of the arrival.
pub fn Arrival.brings(self, ticket: Ticket) -> Bool {
  claim result == match self {
    :party(size) => ticket.bus.value() == 1 and ticket.seat.value() <= size.value()
    :buses(count) => ticket.bus.value() <= count.value()
    :endless_buses => true
  }

  match self {
    :party(size) => ticket.bus.compare(positive(1)) == 0 and ticket.seat.compare(size) <= 0
    :buses(count) => ticket.bus.compare(count) <= 0
    :endless_buses => true
  }
}

// Chooses how the guests who are already inside make room.
pub fn Arrival.moving_rule(self) -> Formula {
  claim every room: Integer { result.at(room.value()) == @moved(room.value()) }
  claim if self is :party(size) { result.scale.value() == 1 and result.offset == size }

  match self {
    :party(size) => Formula { scale: positive(1), offset: size }
    :buses(count) => Formula { scale: count.add_int(1), offset: Integer.from_int(0) }
    :endless_buses => Formula { scale: positive(2), offset: Integer.from_int(0) }
  }
}

pub fn Arrival.move(self, room: Positive) -> Positive {
  claim result.value() == @moved(room.value())

  @moving_rule().forward(room)
}

pub fn Arrival.room_for(self, ticket: Ticket) -> Positive {
  claim result.value() == @seated(ticket)

  match self {
    :party(_) => ticket.seat
    :buses(count) => count.add_int(1).mul(ticket.seat.sub_int(1)).add(ticket.bus)
    :endless_buses => diagonals.place_in_queue(ticket).mul_int(2).sub_int(1)
  }
}

// Whether someone comes from this source, and takes this room.
pub spec fn Arrival.fills(self, room: Int, source: Source) -> Bool {
  match source {
    :moved_from(before) => @moved(before.value()) == room
    :arrived(ticket) => @brings(ticket) and @seated(ticket) == room
  }
}

// Runs the arrival backward. It has an answer for every room, so no room is left empty.
pub fn Arrival.source_of(self, room: Positive) -> Source {
  claim @fills(room.value(), result)

  if @moving_rule().backward(room) is some(before) { return :moved_from(before) }
  match self {
    :party(_) => :arrived(Ticket { bus: positive(1), seat: room })
    :buses(count) => {
      division = divide(room, count.add_int(1))
      :arrived(Ticket { bus: division.remainder, seat: division.quotient.add_int(1) })
    }
    :endless_buses => :arrived(diagonals.ticket_at(divide(room.add_int(1), positive(2)).quotient))
  }
}

pub proof fn residents_stay_apart(arrival: Arrival, a: Int, b: Int) {
  require 1 <= a, 1 <= b
  claim arrival.moved(a) >= 1
  claim if a != b { arrival.moved(a) != arrival.moved(b) }
}

pub proof fn newcomers_take_vacated_rooms(arrival: Arrival, ticket: Ticket, room: Int) {
  require arrival.brings(ticket), room >= 1
  claim arrival.seated(ticket) >= 1
  claim arrival.seated(ticket) != arrival.moved(room)
}

pub proof fn newcomers_stay_apart(arrival: Arrival, a: Ticket, b: Ticket) {
  require arrival.brings(a), arrival.brings(b)
  claim if arrival.seated(a) == arrival.seated(b) { a == b }

  diagonals.nobody_shares_a_place(a, b)
}

pub proof fn a_room_has_one_source(arrival: Arrival, room: Int, a: Source, b: Source) {
  require arrival.fills(room, a), arrival.fills(room, b)
  claim a == b

  match (a, b) {
    (:moved_from(one), :moved_from(other)) => {
      // Two guests who move to the same room came from the same one.
      residents_stay_apart(arrival, one.value(), other.value())
      one.equals_by_value(other)
    }
    (:arrived(one), :arrived(other)) => newcomers_stay_apart(arrival, one, other)
    (:arrived(ticket), :moved_from(before)) | (:moved_from(before), :arrived(ticket)) =>
      newcomers_take_vacated_rooms(arrival, ticket, before.value())
  }
}
