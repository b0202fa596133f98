import ./hotel

const lesson: List<Arrival> = [
  :party(positive(5)),
  :buses(positive(1)),
  :buses(positive(3)),
  :endless_buses,
  :party(positive(1)),
]

test "each rule is written as formulas" {
  expect lesson.map(arrival => "{rule(arrival).moving}; {rule(arrival).seating}") == [
    "room n moves to room n + 5; guest g takes room g",
    "room n moves to room 2n; seat s takes room 2s − 1",
    "room n moves to room 4n; bus b, seat s takes room 4s + b − 4",
    "room n moves to room 2n; bus b, seat s takes room 2q − 1, where {queue_formula}",
    "room n moves to room n + 1; guest g takes room g",
  ]
}

test "each rule is written backward too" {
  expect lesson.map(arrival => "{rule(arrival).moved_from}; {rule(arrival).arrived_from}") == [
    "a room r above 5 came from room r − 5; any other room r holds guest r",
    "an even room r came from room r / 2; an odd room r holds seat (r + 1) / 2",
    "a room r that's a multiple of 4 came from room r / 4; "
      + "any other room r holds bus r mod 4, seat r / 4 rounded up",
    "an even room r came from room r / 2; "
      + "an odd room r holds whoever has place q = (r + 1) / 2 in the queue",
    "a room r above 1 came from room r − 1; any other room r holds guest r",
  ]
}

test "each group's moves are composed into one formula" {
  moves = hotel.composed_moves(lesson)
  groups = List.filled_by(6, stage => group(lesson, moves, stage))
  expect groups.map(found => "{found.who}: {found.room}") == [
    "original guest n: 16n + 81",
    "arrival 1, guest g: 16g + 1",
    "arrival 2, seat s: 16s − 7",
    "arrival 3, bus b, seat s: 8s + 2b − 7",
    "arrival 4, bus b, seat s: 2q",
    "arrival 5, guest g: g",
  ]
}

test "a name keeps its letters, but can't send a terminal commands or turn a line around" {
  expect name_suffix("שם 👩\u{200d}🏫 <&>") == " (שם 👩\u{200d}🏫 <&>)"
  expect name_suffix("a\u{1b}[2J\u{202e}b") == " (a\u{fffd}[2J\u{fffd}b)"
}
