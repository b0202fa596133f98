// Works out one arrival's scene: how the corridor opens, and who walks where and when. Both the
// moving scene and its halfway stop are drawn from this.
import ./arrivals { Arrival }
import ./corridor { Slot, Span }
import ./diagonals { Ticket }
import ./film { Film }
import ./formula { Positive }
import ./hotel { Guest }
import ./motion { Curve }
import ./scenery { floor_y }
import ./street
import ./timeline { last_seating_time, moved_time, moving_time, seating_duration, seating_time }
import ./walks { Walk }

// How far the newcomers come along the street as the scene opens.
pub const drive_distance = 160.0

// How far a walker's feet stay from the cards, as they pass to the left of them and above them.
const gap_beside_cards = 30
const gap_above_cards = 6

pub data Staging { stage: Int, arrival: Arrival, corridors: Corridors, trips: List<Trip> }

// The corridor while people walk (`open`), and as it is before and after.
pub data Corridors {
  before: List<Slot>,
  open: List<Slot>,
  after: List<Slot>,
  spans_before: List<Span>,
  spans_after: List<Span>,
}

// A walk as it's drawn. For a followed guest, `star` is their position among the film's stars.
pub data Trip {
  guest: Guest,
  star: Int?,
  start: Spot,
  end: Spot,
  way: List<Curve>,
  departs: Int,
  arrives: Int,
}

// Where a walk starts or ends. `drift` is how far to the right of that it is at the nearer end of
// the scene, and `is_seen_at_rest` whether someone there can be seen then.
pub data Spot { x: Int, y: Int, is_seen: Bool, drift: F64, is_seen_at_rest: Bool }

// Stages the arrival that leads to this stage.
pub fn Staging.new(plan: Film, stage: Int) -> Staging {
  require 1 <= stage <= plan.history.size

  corridors = corridors_for(plan, stage)
  trips = trips_for(plan, stage, corridors)
  Staging { stage, arrival: plan.history[stage - 1], corridors, trips }
}

fn corridors_for(plan: Film, stage: Int) -> Corridors {
  before = plan.slots(stage - 1, stage - 1)
  open = plan.slots(stage - 1, stage)
  after = plan.slots(stage, stage)
  Corridors {
    spans_before: corridor.squeezed(open, before),
    spans_after: corridor.squeezed(open, after),
    before,
    open,
    after,
  }
}

fn trips_for(plan: Film, stage: Int, corridors: Corridors) -> List<Trip> {
  tickets = street.shown_tickets(plan.history[stage - 1])
  doors = corridor.doors(corridors.open)
  all = walks.during_last(plan.history[..stage], doors, tickets)
  times = timetable(all, doors)
  var trips = List<Trip>()
  for at, walk in take all {
    (start, end) = ends_of(plan, walk, corridors, tickets)
    (departs, arrives) = times[at]
    star = plan.stars.find_where(followed => followed.guest == walk.guest)
    way = route(start, end, plan.cards_x())
    trips.push(Trip { guest: walk.guest, star, start, end, way, departs, arrives })
  }

  trips
}

// When each of these walks starts and ends.
fn timetable(all: [Walk], doors: [Positive]) -> List<(Int, Int)> {
  whole_queue = all.sum(walk => turn_length(walk, doors))
  var times = List<(Int, Int)>(), queue = 0
  for walk in all {
    match walk.source {
      :moved_from(_) => times.push((moving_time, moved_time))
      :arrived(_) => {
        departs = seating_time + (last_seating_time - seating_time) * queue / whole_queue
        times.push((departs, departs + seating_duration))
      }
    }

    queue += turn_length(walk, doors)
  }

  times
}

// Newcomers come in one by one, and those who are bound for a fold hurry.
fn turn_length(walk: Walk, doors: [Positive]) -> Int {
  if walk.source is :moved_from(_) { 0 } else if doors.has(walk.room) { 6 } else { 1 }
}

// Where this walk starts and ends. `tickets` are those of the newcomers who can be seen waiting.
fn ends_of(plan: Film, walk: Walk, corridors: Corridors, tickets: [Ticket]) -> (Spot, Spot) {
  start = match walk.source {
    :moved_from(room) => room_spot(room, corridors.open, corridors.before, corridors.spans_before)
    :arrived(ticket) => {
      (x, y) = street.spot(ticket)
      Spot {
        x: plan.lower_left() + x,
        y: film.lower_top + y,
        is_seen: tickets.has(ticket),
        drift: drive_distance,
        is_seen_at_rest: false,
      }
    }
  }

  (start, room_spot(walk.room, corridors.open, corridors.after, corridors.spans_after))
}

fn room_spot(room: Positive, open: [Slot], folded: [Slot], squeezed: [Span]) -> Spot {
  at = corridor.find(open, room)
  span = open[at].span
  x = if open[at].part is :rest(_) { span.left + 40 } else { span.middle() }
  Spot {
    x,
    y: floor_y,
    is_seen: open[at].part is :door(_),
    drift: F64(squeezed[at].middle() - x),
    is_seen_at_rest: folded[corridor.find(folded, room)].part is :door(_),
  }
}

// Along the corridor that's a hop, and from the street it's a climb that ends straight at the door.
// For a door that's over the cards or beyond them, the climb goes around their top left corner.
fn route(start: Spot, end: Spot, cards_x: Int) -> List<Curve> {
  (x, y) = (end.x - start.x, end.y - start.y)
  if y == 0 {
    return [Curve { bend_x: x / 2, bend_y: -min(60 + x / 2, 260), x, y }]
  }

  corner_x = cards_x - gap_beside_cards - start.x
  if x <= corner_x { return [Curve { bend_x: x, bend_y: y / 4, x, y }] }

  corner_y = film.lower_top - gap_above_cards - start.y
  [
    Curve { bend_x: 0, bend_y: corner_y, x: corner_x, y: corner_y },
    Curve { bend_x: x, bend_y: corner_y, x, y },
  ]
}
