import ./formula { positive }
import ./script

test "a walk to a folded room ends unseen in its fold, and one to a door ends there" {
  plan = film.plan(script.read("a bus\nfollow guest 100"))
  (open, after) = (plan.slots(0, 1), plan.slots(1, 1))
  spots = [50, 100, 200].map(room => {
    room_spot(positive(room), open, after, corridor.squeezed(open, after))
  })

  expect spots.map(spot => spot.is_seen) == [false, true, true]
  expect spots.map(spot => spot.is_seen_at_rest) == [false, false, true]
  expect spots[0].x < spots[1].x < spots[2].x
}

test "a scene shows its arrival's rule" {
  plan = film.plan(script.read("5 guests\n3 buses"))
  drawn = draw(plan, 2, Scene { number: 3, length }).text()
  expect drawn.contains(">Arrival 2 of 2: 3 endless buses<")
  expect drawn.contains("room n moves to room 4n<") and drawn.contains("takes room 4s + b − 4<")
}

test "halfway, the guests inside have their new rooms, and nothing gives a newcomer's away" {
  plan = film.plan(script.read("a bus\nfollow guest 40\nfollow arrival 1 seat 50"))
  drawn = draw_halfway(plan, 1).text()
  expect drawn.contains("room n moves to room 2n<") and not drawn.contains("takes room")
  expect drawn.contains("<title>room 80<") and drawn.contains(">not here yet<")
  expect not drawn.contains("room 99") and not drawn.contains("<animate")

  // Six of the first twelve doors, guest 40's two, and twelve seats on the bus.
  expect drawn.count("class=\"guest\"") == 6 + 2 + 12
}
