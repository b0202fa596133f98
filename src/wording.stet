// The rules as a class reads them. In a formula, n is a room before a move and r a room after it,
// g is a guest of a party, b a bus, s a seat, and q a place in the diagonal queue.
import big { Integer }
import printf
import ./arrivals { Arrival }
import ./formula { Formula, Positive, positive }
import ./guests
import ./numbers { exact }

pub const queue_formula = "q = (b + s − 2)(b + s − 1) / 2 + b"

// Writes a sum such as "8s + 2b − 8".
fn sum(terms: [(Integer, Str)], constant: Integer) -> Text {
  letters = terms
    .map(((factor, letter)) => if factor == positive(1) {
      "{letter}"
    } else {
      exact(factor) + letter
    })
    .join(" + ")
  if constant.is_zero() { return letters }
  "{letters} {if constant.negative { "−" } else { "+" }} {exact(constant.abs())}"
}

pub fn moved_room(move: Formula) -> Text { sum([(move.scale, "n")], move.offset) }

// The room that a newcomer has once they've come in and then made the `later` moves.
pub fn newcomer_room(arrival: Arrival, later: Formula) -> Text {
  match arrival {
    :party(_) => sum([(later.scale, "g")], later.offset)
    :buses(count) if not guests.is_one_bus(arrival) => {
      step = later.scale.mul(count.add_int(1))
      sum([(step, "s"), (later.scale, "b")], later.offset.sub(step))
    }
    :buses(_) => sum([(later.scale.mul_int(2), "s")], later.offset.sub(later.scale))
    :endless_buses => sum([(later.scale.mul_int(2), "q")], later.offset.sub(later.scale))
  }
}

fn any_newcomer(arrival: Arrival) -> Text {
  guests.describe_ticket(arrival, "b", if arrival is :party(_) { "g" } else { "s" })
}

// One arrival's rule: the idea, each half of it run forward, and each half run backward.
pub data Rule { idea: Text, moving: Text, seating: Text, moved_from: Text, arrived_from: Text }

pub fn rule(arrival: Arrival) -> Rule {
  moving = "room n moves to room {moved_room(arrival.moving_rule())}"
  seating = "{any_newcomer(arrival)} takes room {newcomer_room(arrival, formula.stay())}"
  from_even = "an even room r came from room r / 2"
  match arrival {
    :party(size) => Rule {
      idea: "Shift everyone along, to free the first "
        + if size == positive(1) { "room." } else { "{exact(size)} rooms." },
      moving,
      seating,
      moved_from: "a room r above {exact(size)} came from room r − {exact(size)}",
      arrived_from: "any other room r holds guest r",
    }
    :buses(count) if not guests.is_one_bus(arrival) => {
      step = exact(count.add_int(1))
      Rule {
        idea: "Spread everyone out, to free a room for each bus in between.",
        moving,
        seating,
        moved_from: "a room r that's a multiple of {step} came from room r / {step}",
        arrived_from: "any other room r holds bus r mod {step}, seat r / {step} rounded up",
      }
    }
    :buses(_) => Rule {
      idea: "Double every room number, to free all the odd rooms.",
      moving,
      seating,
      moved_from: from_even,
      arrived_from: "an odd room r holds seat (r + 1) / 2",
    }
    :endless_buses => Rule {
      idea: "Queue the passengers along diagonals, and give the queue the odd rooms.",
      moving,
      seating: "{seating}, where {queue_formula}",
      moved_from: from_even,
      arrived_from: "an odd room r holds whoever has place q = (r + 1) / 2 in the queue",
    }
  }
}

// An arrival's or a guest's name, as it's shown anywhere. A control character or a direction mark
// could garble the words around it, so those are replaced.
pub fn shown_name(name: Str) -> Text { printf.replace_control_chars(name) }

// What follows an arrival's description: its name, if it has one.
pub fn name_suffix(name: Text?) -> Text {
  if name is some(given) { " ({shown_name(given)})" } else { "" }
}

// Describes a room that's traced from this stage. The last stage goes without saying.
pub fn traced_room(room: Positive, stage: Int, last_stage: Int) -> Text {
  if stage == last_stage {
    "room {exact(room)}"
  } else {
    "room {exact(room)} after arrival {stage}"
  }
}

// The guests who first had a room at this stage, and one formula for where they all are now.
pub data Group { stage: Int, who: Text, room: Text }

// `moves` are the composed moves of this history.
pub fn group(history: [Arrival], moves: [Formula], stage: Int) -> Group {
  if stage == 0 {
    return Group { stage, who: "original guest n", room: moved_room(moves[0]) }
  }

  arrival = history[stage - 1]
  Group {
    stage,
    who: "arrival {stage}, {any_newcomer(arrival)}",
    room: newcomer_room(arrival, moves[stage]),
  }
}
