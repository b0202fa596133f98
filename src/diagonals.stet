// Puts the passengers of endlessly many endless buses in a single queue. It takes them a diagonal
// at a time, where diagonal 0 holds place 1, diagonal 1 holds places 2 and 3, and so on:
//
//     seat    1   2   3   4
//     bus 1   1   2   4   7
//     bus 2   3   5   8
//     bus 3   6   9
must only panic explicitly

import big { Integer }
import ./formula { Positive, divide, positive }

// Where a newcomer sat. A party counts as bus 1, with a seat for each of its guests.
pub data Ticket { bus: Positive, seat: Positive }

// How many passengers are on the diagonals before this one.
pub spec fn triangle(diagonal: Int) -> Int { diagonal * (diagonal + 1) / 2 }

pub spec fn place(ticket: Ticket) -> Int {
  triangle(ticket.bus.value() + ticket.seat.value() - 2) + ticket.bus.value()
}

fn count_before(diagonal: Integer) -> Integer {
  claim result.value() == triangle(diagonal.value())

  divide(diagonal.mul(diagonal.add_int(1)), positive(2)).quotient
}

pub fn place_in_queue(ticket: Ticket) -> Positive {
  claim result.value() == place(ticket)

  count_before(ticket.bus.add(ticket.seat).sub_int(2)).add(ticket.bus)
}

pub fn ticket_at(wanted: Positive) -> Ticket {
  claim place(result) == wanted.value()

  // The square root is never too low, and at most one too high. The loops make the answer right
  // without relying on that.
  var diagonal = wanted.mul_int(2).magnitude.sqrt().to_integer()
  while count_before(diagonal.add_int(1)).compare(wanted) < 0 {
    invariant diagonal.value() >= 0
    decreases wanted.value() - triangle(diagonal.value())

    diagonal = diagonal.add_int(1)
  }

  while count_before(diagonal).compare(wanted) >= 0 {
    invariant diagonal.value() >= 0 and wanted.value() <= triangle(diagonal.value() + 1)
    decreases diagonal.value()

    diagonal = diagonal.sub_int(1)
  }

  bus = wanted.sub(count_before(diagonal))
  Ticket { bus, seat: diagonal.add_int(2).sub(bus) }
}

proof fn triangle_grows(low: Int, high: Int) {
  require 0 <= low < high
  claim triangle(low) + low + 1 <= triangle(high)
}

pub proof fn nobody_shares_a_place(a: Ticket, b: Ticket) {
  claim place(a) >= 1
  claim if place(a) == place(b) { a == b }

  first = a.bus.value() + a.seat.value() - 2
  second = b.bus.value() + b.seat.value() - 2
  if first < second { triangle_grows(first, second) }
  if second < first { triangle_grows(second, first) }
  a.bus.equals_by_value(b.bus)
  a.seat.equals_by_value(b.seat)
}
