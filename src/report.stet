// What the command prints as text.
import ./arrivals { Arrival }
import ./formula { Positive }
import ./guests
import ./hotel { Guest }
import ./numbers { exact }
import ./script { Script }
import ./wording

// Each arrival's rule, then all of them composed, and then the guests that the script follows.
pub fn explain(lesson: Script) -> Text {
  var text = "The hotel starts full, with original guest n in room n.\n"
  for at, arrival in lesson.history {
    rule = wording.rule(arrival)
    text.add("""

      Arrival {at + 1}: {guests.describe_arrival(arrival)}{wording.name_suffix(lesson.names[at])}
        {rule.idea}
        forward   {rule.moving}
                  {rule.seating}
        backward  {rule.moved_from}
                  {rule.arrived_from}

      """)
  }

  text.add("\nWhere everyone ends up\n")
  moves = hotel.composed_moves(lesson.history)
  for stage in 0..moves.size {
    group = wording.group(lesson.history, moves, stage)
    text.add("  {group.who.pad_end(24)}  room {group.room}\n")
  }

  for followed in lesson.followed {
    text.add("\n")
    if followed.name is some(name) { text.add("{wording.shown_name(name)}: ") }
    text.add(
      if followed.traced_at is some(stage) {
        trace_from(lesson.history, stage, hotel.room_of(lesson.history[..stage], followed.guest))
      } else {
        follow(lesson.history, followed.guest)
      }
    )
  }

  text
}

// A guest's rooms, from their first to their last.
pub fn follow(history: [Arrival], guest: Guest) -> Text {
  require hotel.is_staying(history, guest)

  "{guests.describe(history, guest)}\n" + journey_lines(history, guest).join("")
}

// The rooms of whoever ends up in this one, from their last to their first, and who they are.
pub fn trace_back(history: [Arrival], room: Positive) -> Text {
  trace_from(history, history.size, room)
}

// The same for whoever has the room at this stage, followed by their later rooms.
fn trace_from(history: [Arrival], stage: Int, room: Positive) -> Text {
  guest = hotel.guest_in(history[..stage], room)
  lines = journey_lines(history, guest)
  reached = stage + 1 - guest.first_stage()
  "{wording.traced_room(room, stage, history.size)}\n"
    + lines[..reached].reversed().join("")
    + "  That's {guests.describe(history, guest)}.\n"
    + lines[reached..].join("")
}

fn journey_lines(history: [Arrival], guest: Guest) -> List<Text> {
  require hotel.is_staying(history, guest)

  var lines = List<Text>()
  for at, room in hotel.journey(history, guest) {
    lines.push("  {when(guest.first_stage() + at).pad_end(16)}  room {exact(room)}\n")
  }

  lines
}

// Who is in `count` rooms in a row. It's passed on a line at a time, since with long numbers the
// whole list can run to gigabytes.
pub fn list_rooms<E>(history: [Arrival], first: Positive, count: Size, add: fn([u8]) fails E) {
  add("{when(history.size)}\n")
  width = exact(first.add_int(count - 1)).size
  for at, guest in hotel.guests_from(history, first, count) {
    add("  room {exact(first.add_int(at)).pad_end(width)}  {guests.describe(history, guest)}\n")
  }
}

fn when(stage: Int) -> Text {
  if stage == 0 { "at the start" } else { "after arrival {stage}" }
}
