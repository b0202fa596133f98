expect shown_tickets(:party(positive(5))).size == 5
expect shown_tickets(:party(positive(500))).size == 12
expect shown_tickets(:buses(positive(2))).size == 24
expect shown_tickets(:endless_buses).size == 48

test "no two waiting newcomers stand in the same spot" {
  expect Set.of(shown_tickets(:endless_buses).map(ticket => spot(ticket))).size == 48
}

test "a newcomer who can't be seen comes from the dots" {
  far = positive(10).pow(each(2, 50))
  expect spot(Ticket { bus: positive(2), seat: far }) == seat_spot(2, 13)
  expect spot(Ticket { bus: far, seat: positive(1) }) == seat_spot(5, 1)
}

test "the street says how many more there are, only if there are more" {
  expect not draw(:buses(positive(4)), "red").text().contains("up to")
  expect draw(:buses(positive(5)), "red").text().contains("up to bus 5")
  expect not draw(:party(positive(12)), "red").text().contains("up to")
  expect draw(:party(positive(13)), "red").text().contains("up to guest 13")
}
