// The hotel through a whole list of arrivals. Stage 0 is the full hotel before anyone arrives, and
// stage k is the hotel after k arrivals. To ask about an earlier stage, pass fewer arrivals.
must only panic explicitly

import ./arrivals { Arrival }
import ./diagonals { Ticket }
import ./formula { Formula, Positive }

// An original guest is known by the room that they started in. `arrival` counts from 0.
pub type Guest = original(room: Positive) | newcomer(arrival: Size, ticket: Ticket)

// The first stage at which this guest has a room.
pub fn Guest.first_stage(self) -> Int {
  match self {
    :original(_) => 0
    :newcomer(arrival, _) => arrival + 1
  }
}

pub fn is_staying(history: [Arrival], guest: Guest) -> Bool {
  match guest {
    :original(_) => true
    :newcomer(arrival, ticket) => arrival < history.size and history[arrival].brings(ticket)
  }
}

// Where the guest who has `room` at this stage ends up.
spec fn carried(history: [Arrival], stage: Int, room: Int) -> Int {
  decreases history.size - stage
  claim if room >= 1 { result >= 1 }

  if stage < 0 or stage >= history.size { return room }
  carried(history, stage + 1, history[stage].moved(room))
}

pub spec fn final_room(history: [Arrival], guest: Guest) -> Int {
  match guest {
    :original(room) => carried(history, 0, room.value())
    :newcomer(arrival, ticket) => {
      if arrival >= history.size { return 0 }
      carried(history, arrival + 1, history[arrival].seated(ticket))
    }
  }
}

// Whether `rooms` has this guest's room at each stage, from their first to the last.
pub spec fn is_journey(history: [Arrival], guest: Guest, rooms: [Positive]) -> Bool {
  first = guest.first_stage()
  rooms.size == history.size + 1 - first and every at in 0..rooms.size {
    rooms[at].value() == final_room(history[..first + at], guest)
  }
}

// Follows a guest: returns their room at each stage, from their first to the last.
pub fn journey(history: [Arrival], guest: Guest) -> List<Positive> {
  require is_staying(history, guest)
  claim terminates
  claim is_journey(history, guest, result)
  claim result[result.size - 1].value() == final_room(history, guest)

  // Each room is on the way to the last, so by the lemmas below it's this guest's and nobody
  // else's.
  claim every at in 0..result.size {
    carried(history, guest.first_stage() + at, result[at].value()) == final_room(history, guest)
  }

  first = guest.first_stage()
  var rooms: List<Positive> = [
    match guest {
      :original(room) => room
      :newcomer(arrival, ticket) => history[arrival].room_for(ticket)
    },
  ]

  for stage in first..history.size {
    invariant is_journey(history[..stage], guest, rooms)

    proof one_more_arrival(history[..stage + 1], guest)
    next = history[stage].move(rooms[stage - first])
    rooms.push(next)
  }

  rooms
}

pub fn room_of(history: [Arrival], guest: Guest) -> Positive {
  require is_staying(history, guest)
  claim result.value() == final_room(history, guest)

  rooms = journey(history, guest)
  rooms[rooms.size - 1]
}

// Traces a room backward to its guest. Every room has one.
pub fn guest_in(history: [Arrival], room: Positive) -> Guest {
  claim terminates
  claim is_staying(history, result)
  claim final_room(history, result) == room.value()

  var current = room
  for stage in reverse 0..history.size {
    // Whoever has `current` at this stage is the guest who ends up in `room`.
    invariant carried(history, stage, current.value()) == room.value()

    match history[stage].source_of(current) {
      :moved_from(before) => current = before
      :arrived(ticket) => return :newcomer(stage, ticket)
    }
  }

  :original(current)
}

// The guests of `count` rooms in a row.
pub fn guests_from(history: [Arrival], first: Positive, count: Size) -> List<Guest> {
  claim result.size == count
  claim every at, guest in result {
    is_staying(history, guest) and final_room(history, guest) == first.value() + at
  }

  List.filled_by(count, at => guest_in(history, first.add_int(at)))
}

proof fn last_move_comes_last(history: [Arrival], stage: Int, room: Int) {
  require 0 <= stage < history.size
  decreases history.size - stage
  claim carried(history, stage, room)
    == history[history.size - 1].moved(carried(history[..history.size - 1], stage, room))

  if stage + 1 < history.size {
    last_move_comes_last(history, stage + 1, history[stage].moved(room))
  }
}

// An arrival moves each guest who's inside from the room that they had before it.
pub proof fn one_more_arrival(history: [Arrival], guest: Guest) {
  require guest.first_stage() < history.size
  claim final_room(history, guest)
    == history[history.size - 1].moved(final_room(history[..history.size - 1], guest))

  match guest {
    :original(room) => last_move_comes_last(history, 0, room.value())
    :newcomer(at, ticket) => last_move_comes_last(history, at + 1, history[at].seated(ticket))
  }
}

pub proof fn every_guest_has_a_room(history: [Arrival], guest: Guest) {
  require is_staying(history, guest)
  claim final_room(history, guest) >= 1
}

// How far apart two guests end up if they're neighbors at this stage.
spec fn spread(history: [Arrival], stage: Int) -> Int {
  decreases history.size - stage

  if stage < 0 or stage >= history.size { return 1 }
  spread(history, stage + 1) * (history[stage].moved(1) - history[stage].moved(0))
}

spec fn does_the_rest(history: [Arrival], stage: Int, move: Formula) -> Bool {
  move.scale.value() == spread(history, stage) and move.offset.value() == carried(history, stage, 0)
}

// Composes the room changes. Returns a formula for each stage, which sends a room at that stage
// straight to where its guest ends up.
pub fn composed_moves(history: [Arrival]) -> List<Formula> {
  claim result.size == history.size + 1
  claim every stage in 0..result.size { does_the_rest(history, stage, result[stage]) }

  var moves = List.filled(history.size + 1, formula.stay())
  for stage in reverse 0..history.size {
    invariant every later in stage..moves.size { does_the_rest(history, later, moves[later]) }

    moves[stage] = one_stage_earlier(history, stage, moves[stage + 1])
  }

  moves
}

fn one_stage_earlier(history: [Arrival], stage: Int, rest: Formula) -> Formula {
  require 0 <= stage < history.size
  proved require does_the_rest(history, stage + 1, rest)
  claim does_the_rest(history, stage, result)

  proof moves_are_linear(history, stage + 1, history[stage].moved(0))
  history[stage].moving_rule().then(rest)
}

proof fn moves_are_linear(history: [Arrival], stage: Int, room: Int) {
  require 0 <= stage <= history.size
  decreases history.size - stage
  claim carried(history, stage, room) == spread(history, stage) * room + carried(history, stage, 0)

  if stage < history.size {
    arrival = history[stage]
    moves_are_linear(history, stage + 1, arrival.moved(room))
    moves_are_linear(history, stage + 1, arrival.moved(0))
  }
}

pub proof fn composed_moves_go_the_whole_way(history: [Arrival], stage: Int, room: Positive) {
  require 0 <= stage <= history.size
  claim composed_moves(history)[stage].at(room.value()) == carried(history, stage, room.value())

  moves_are_linear(history, stage, room.value())
}

proof fn rooms_stay_apart(history: [Arrival], stage: Int, a: Int, b: Int) {
  require 0 <= stage <= history.size, a >= 1, b >= 1, a != b
  decreases history.size - stage
  claim carried(history, stage, a) != carried(history, stage, b)

  if stage < history.size {
    arrival = history[stage]
    rooms_stay_apart(history, stage + 1, arrival.moved(a), arrival.moved(b))
  }
}

// Whoever has `room` at this stage never meets someone who arrives later.
proof fn stays_apart_from_later(
  history: [Arrival],
  stage: Int,
  room: Int,
  later: Int,
  ticket: Ticket,
) {
  require 0 <= stage <= later < history.size, room >= 1, history[later].brings(ticket)
  decreases later - stage
  claim carried(history, stage, room) != carried(history, later + 1, history[later].seated(ticket))

  arrival = history[stage]
  if stage < later {
    stays_apart_from_later(history, stage + 1, arrival.moved(room), later, ticket)
  } else {
    rooms_stay_apart(history, stage + 1, arrival.moved(room), arrival.seated(ticket))
  }
}

proof fn ends_apart(history: [Arrival], a: Guest, b: Guest) {
  require is_staying(history, a), is_staying(history, b), a != b
  require a.first_stage() <= b.first_stage()
  claim final_room(history, a) != final_room(history, b)

  if a is :original(room) {
    if b is :original(other) {
      room.equals_by_value(other)
      rooms_stay_apart(history, 0, room.value(), other.value())
    }

    if b is :newcomer(later, ticket) {
      stays_apart_from_later(history, 0, room.value(), later, ticket)
    }
  }

  if a is :newcomer(at, ticket) and b is :newcomer(later, other) {
    arrival = history[at]

    // Either one was inside when the other came, or they came together and got different rooms.
    if at < later {
      stays_apart_from_later(history, at + 1, arrival.seated(ticket), later, other)
    } else {
      arrivals.newcomers_stay_apart(arrival, ticket, other)
      rooms_stay_apart(history, at + 1, arrival.seated(ticket), arrival.seated(other))
    }
  }
}

pub proof fn no_two_guests_share_a_room(history: [Arrival], a: Guest, b: Guest) {
  require is_staying(history, a), is_staying(history, b), a != b
  claim room_of(history, a) != room_of(history, b)
  claim final_room(history, a) != final_room(history, b)

  // The lemma takes the earlier guest first.
  if a.first_stage() <= b.first_stage() {
    ends_apart(history, a, b)
  } else {
    ends_apart(history, b, a)
  }
}

pub proof fn every_room_is_full(history: [Arrival], room: Positive, guest: Guest, found: Positive) {
  require guest == guest_in(history, room)
  require is_staying(history, guest), found == room_of(history, guest)
  claim found == room

  room.equals_by_value(found)
}

pub proof fn tracing_recovers_the_guest(history: [Arrival], guest: Guest, found: Guest) {
  require is_staying(history, guest), found == guest_in(history, room_of(history, guest))
  claim found == guest

  if found != guest { no_two_guests_share_a_room(history, found, guest) }
}

// Asking about a stage finds a guest in the room that their whole journey gives them then, whatever
// arrives later.
pub proof fn stages_agree(history: [Arrival], guest: Guest, stage: Int, found: Guest) {
  require is_staying(history, guest), guest.first_stage() <= stage <= history.size
  require found == guest_in(history[..stage], journey(history, guest)[stage - guest.first_stage()])
  claim found == guest

  if found != guest { no_two_guests_share_a_room(history[..stage], found, guest) }
}
