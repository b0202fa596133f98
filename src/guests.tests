const lesson: List<Arrival> = [
  :party(positive(5)),
  :buses(positive(1)),
  :buses(positive(3)),
  :endless_buses,
]

fn as_described(phrase: Str) -> Text { describe(lesson, read(lesson, phrase)) }

expect as_described("Guest  10^3") == "original guest 1,000"
expect as_described("arrival 1 guest five") == "arrival 1, guest 5"
expect as_described("arrival 2 bus 1 seat 8") == "arrival 2, seat 8"
expect as_described("arrival 4, bus 1,000, seat 2") == "arrival 4, bus 1,000, seat 2"

fn complaint(phrase: Str) -> Text {
  _ = read(lesson, phrase) catch mistake { return mistake.message }
  "none"
}

expect complaint("arrival 1 guest 6") == "arrival 1 is only 5 guests"
expect complaint("arrival 2 bus 2 seat 1") == "arrival 2 is only an endless bus"
expect complaint("arrival 3 bus 4 seat 1") == "arrival 3 is only 3 endless buses"
expect complaint("arrival 5 seat 1") == "there's no arrival 5, as the script has 4 arrivals"
expect complaint("arrival 1 seat 1") == "arrival 1 is 5 guests, so write \"arrival 1 guest NUMBER\""
expect complaint("arrival 4 seat 1").ends_with("\"arrival 4 bus NUMBER, seat NUMBER\"")
expect complaint("arrival 10^30 seat 1").starts_with("there's no arrival 1,000,000,")
expect complaint("").starts_with("name a guest as in")

test "the guest in any room is found again by their description" (room: u32) {
  guest = hotel.guest_in(lesson, positive(Int(room) + 1))
  expect read(lesson, describe(lesson, guest)) == guest
}
