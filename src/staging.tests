import ./formula { positive }
import ./script

test "a walk to a folded room ends unseen in its fold, and one to a door ends there" {
  plan = film.plan(script.read("a bus\nfollow guest 100"))
  (open, after) = (plan.slots(0, 1), plan.slots(1, 1))
  spots = [50, 100, 200].map(room => {
    room_spot(positive(room), open, after, corridor.squeezed(open, after))
  })

  expect spots.map(spot => spot.is_seen) == [false, true, true]
  expect spots.map(spot => spot.is_seen_at_rest) == [false, false, true]
  expect spots[0].x < spots[1].x < spots[2].x
}

test "each trip is over by the halfway stop just if its guest was already inside" {
  plan = film.plan(script.read("{each("5 guests", "a bus", "9 buses")}\ntrace room 10^9"))
  for trip in Staging(plan, 1).trips {
    if trip.guest is :original(_) {
      expect trip.arrives + timeline.fade_duration <= timeline.halfway_time
    } else {
      expect trip.departs - timeline.fade_duration >= timeline.halfway_time
    }
  }
}
