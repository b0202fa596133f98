test "the queue walks along each diagonal in turn" {
  var count = 0
  for diagonal in 0..40 {
    for bus in 1..=diagonal + 1 {
      count += 1
      ticket = Ticket { bus: positive(bus), seat: positive(diagonal + 2 - bus) }
      expect place_in_queue(ticket) == positive(count)
      expect ticket_at(positive(count)) == ticket
    }
  }
}

test "both ends and the middle of a huge diagonal are found again" {
  ticket = Ticket {
    bus: positive(10).pow(each(0, 19, 300)),
    seat: positive(7).pow(each(0, 23, 400)),
  }

  expect ticket_at(place_in_queue(ticket)) == ticket
}
