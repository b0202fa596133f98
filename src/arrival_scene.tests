import ./script

test "a scene shows its arrival's rule" {
  plan = film.plan(script.read("5 guests\n3 buses"))
  drawn = draw(plan, Staging(plan, 2), Scene { number: 3, length }).text()
  expect drawn.contains(">Arrival 2 of 2: 3 endless buses<")
  expect drawn.contains("room n moves to room 4n<") and drawn.contains("takes room 4s + b − 4<")
}

test "halfway, the guests inside have their new rooms, and nothing gives a newcomer's away" {
  plan = film.plan(script.read("a bus\nfollow guest 40\nfollow arrival 1 seat 50"))
  drawn = draw_halfway(plan, Staging(plan, 1)).text()
  expect drawn.contains("room n moves to room 2n<") and not drawn.contains("takes room")
  expect drawn.contains("<title>room 80<") and drawn.contains(">not here yet<")
  expect not drawn.contains("room 99") and not drawn.contains("<animate")

  // Six of the first twelve doors, guest 40's two, and twelve seats on the bus.
  expect drawn.count("class=\"guest\"") == 6 + 2 + 12
}
