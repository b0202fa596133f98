// What the command prints as text.
import ./guests
import ./hotel
import ./script { Script }
import ./wording

// Each arrival's rule, and then all of them composed.
pub fn explain(lesson: Script) -> Text {
  var text = "The hotel starts full, with original guest n in room n.\n"
  for at, arrival in lesson.history {
    rule = wording.rule(arrival)
    text.add("""

      Arrival {at + 1}: {guests.describe_arrival(arrival)}
        {rule.idea}
        forward   {rule.moving}
                  {rule.seating}
        backward  {rule.moved_from}
                  {rule.arrived_from}

      """)
  }

  text.add("\nWhere everyone ends up\n")
  moves = hotel.composed_moves(lesson.history)
  for stage in 0..moves.size {
    group = wording.group(lesson.history, moves, stage)
    text.add("  {group.who.pad_end(24)}  room {group.room}\n")
  }

  text
}
