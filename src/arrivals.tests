// Lists the first rooms after an arrival. "3" came from room 3, and "2.1" from bus 2, seat 1.
fn first_rooms(arrival: Arrival) -> Text {
  sources = List.filled_by(9, at => arrival.source_of(positive(at + 1)))
  sources
    .map(source => match source {
      :moved_from(room) => "{room}"
      :arrived(ticket) => "{ticket.bus}.{ticket.seat}"
    })
    .join(" ")
}

expect first_rooms(:party(positive(5))) == "1.1 1.2 1.3 1.4 1.5 1 2 3 4"
expect first_rooms(:buses(positive(1))) == "1.1 1 1.2 2 1.3 3 1.4 4 1.5"
expect first_rooms(:buses(positive(3))) == "1.1 2.1 3.1 1 1.2 2.2 3.2 2 1.3"
expect first_rooms(:endless_buses) == "1.1 1 1.2 2 2.1 3 1.3 4 2.2"

test "a party of any size shifts everyone by that size" {
  size = positive(10).pow(each(0, 3, 200))
  expect Arrival.party(size).move(positive(7)) == size.add_int(7)
}

test "an arrival brings only the guests and buses that it has" {
  sixth = Ticket { bus: positive(1), seat: positive(6) }
  expect Arrival.party(positive(6)).brings(sixth)
  expect not Arrival.party(positive(5)).brings(sixth)

  third_bus = Ticket { bus: positive(3), seat: positive(1) }
  expect Arrival.buses(positive(3)).brings(third_bus)
  expect not Arrival.buses(positive(2)).brings(third_bus)
  expect not Arrival.party(positive(5)).brings(third_bus)
}
