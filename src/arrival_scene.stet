// The scene in which one arrival comes in. It starts just as the still before it looks, and ends
// as the next one does.
import markup
import ./arrivals { Arrival }
import ./cast
import ./corridor { Slot, Span }
import ./diagonals { Ticket }
import ./distance { Crowd }
import ./film { Film }
import ./formula { Positive }
import ./motion { Curve, Key, Scene }
import ./panels { Sentence }
import ./scenery { floor_y, placed }
import ./street
import ./walks { Walk }
import ./wording { Rule }

// The corridor unfolds, the guests inside all move at once, the newcomers follow in order, and
// then the corridor folds up again.
const unfolded_time = 1400
const moving_time = 2800
const moved_time = 4800
const seating_time = 5800
const last_seating_time = 9000
const folding_time = 10_800
pub const length = 12_000

// The guests inside have moved and their cards say so, and the newcomers' formula is about to show.
pub const halfway_time = 5200

const seating_duration = 1200
const fade_duration = 300
const drive_distance = 160.0

// How far a walker's feet stay from the cards, as they pass to the left of them and above them.
const gap_beside_cards = 30
const gap_above_cards = 6

// The corridor while people walk (`open`), and as it is before and after.
data Corridors {
  before: List<Slot>,
  open: List<Slot>,
  after: List<Slot>,
  spans_before: List<Span>,
  spans_after: List<Span>,
}

fn corridors_for(plan: Film, stage: Int) -> Corridors {
  before = plan.slots(stage - 1, stage - 1)
  open = plan.slots(stage - 1, stage)
  after = plan.slots(stage, stage)
  Corridors {
    spans_before: corridor.squeezed(open, before),
    spans_after: corridor.squeezed(open, after),
    before,
    open,
    after,
  }
}

// Draws the arrival that leads to this stage.
pub fn draw(plan: Film, stage: Int, scene: Scene) -> Html {
  require 1 <= stage <= plan.history.size

  arrival = plan.history[stage - 1]
  corridors = corridors_for(plan, stage)
  Html.join([
    captions(plan, stage, scene),
    walls(corridors, scene),
    moved_crowd(arrival, corridors.open, scene),
    vehicles(plan, arrival, stage, scene),
    people(plan, stage, corridors, scene),
  ])
}

// What that scene shows at `halfway_time`. It has nothing that's only hidden then, since hovering
// over a hidden card would give its room away.
pub fn draw_halfway(plan: Film, stage: Int) -> Html {
  require 1 <= stage <= plan.history.size

  arrival = plan.history[stage - 1]
  rule = wording.rule(arrival)
  corridors = corridors_for(plan, stage)
  crowd = Crowd.moved_for(arrival)
  parts = corridors.open.map(slot => {
    placed(slot.span.left, 0, scenery.corridor_part(slot.part, slot.span.width, crowd))
  })

  waiting = street.draw(arrival, scenery.group_color(stage))
  (old_cards, new_cards) = (plan.cards(stage - 1), plan.cards(stage))
  cards: List<Html> = List.filled_by(plan.stars.size, at => {
    if plan.stars[at].guest.first_stage() < stage { new_cards[at] } else { old_cards[at] }
  })

  Html.join([
    heading(plan, stage, rule),
    moving_caption(rule),
    Html.join(parts),
    placed(plan.lower_left(), film.lower_top, waiting),
    Html.join(cards),
    people_halfway(plan, stage, corridors),
  ])
}

fn appearing(time: Int) -> List<Key> { [(time - fade_duration, 0.0), (time, 1.0)] }

fn disappearing(time: Int) -> List<Key> { [(time - fade_duration, 1.0), (time, 0.0)] }

fn heading(plan: Film, stage: Int, rule: Rule) -> Html {
  title = plan.about_arrival(stage, "Arrival {stage} of {plan.history.size}:")
  plan.heading(title, Sentence { start: rule.idea })
}

fn moving_caption(rule: Rule) -> Html {
  panels.line("1. {rule.moving}", film.margin, 168, 24, scenery.paper, 490)
}

fn captions(plan: Film, stage: Int, scene: Scene) -> Html {
  rule = wording.rule(plan.history[stage - 1])
  seating = panels.line("2. {rule.seating}", 560, 168, 24, scenery.group_color(stage), 1010)
  """
    {heading(plan, stage, rule)}
    <g>{scene.fade(appearing(unfolded_time + fade_duration))}{moving_caption(rule)}</g>
    <g>{scene.fade(appearing(seating_time - fade_duration))}{seating}</g>
    """
}

// The open corridor is squeezed at each end of the scene, and covered then by the folds of the
// corridor before or after.
fn walls(corridors: Corridors, scene: Scene) -> Html {
  var drawn = List<Html>()
  for at, slot in corridors.open {
    spans = [
      (0, corridors.spans_before[at]),
      (unfolded_time, slot.span),
      (folding_time, slot.span),
      (length, corridors.spans_after[at]),
    ]
    drawn.push(moving_part(slot, spans, [], scene))
  }

  for at, wide in corridor.stretched(corridors.before, corridors.open) {
    slot = corridors.before[at]
    if slot.part is :door(_) { continue }
    spans = [(0, slot.span), (unfolded_time, wide)]
    drawn.push(moving_part(slot, spans, [(0, 1.0), (unfolded_time, 0.0)], scene))
  }

  for at, wide in corridor.stretched(corridors.after, corridors.open) {
    slot = corridors.after[at]
    if slot.part is :door(_) { continue }
    spans = [(folding_time, wide), (length, slot.span)]
    drawn.push(moving_part(slot, spans, [(folding_time, 0.0), (length, 1.0)], scene))
  }

  Html.join(drawn)
}

fn moving_part(slot: Slot, spans: [(Int, Span)], opacity: [Key], scene: Scene) -> Html {
  home = slot.span
  slide = scene.slide(spans.map(((time, span)) => (time, F64(span.left - home.left))))
  stretch = scene.stretch(spans.map(((time, span)) => (time, F64(span.width) / F64(home.width))))
  part = scenery.corridor_part(slot.part, home.width, :everyone, crowd_fade(:everyone, scene))
  placed(home.left, 0, "{slide}{stretch}{scene.fade(opacity)}{part}")
}

// This goes over the endless end, whose own crowd is hidden while it shows.
fn moved_crowd(arrival: Arrival, open: [Slot], scene: Scene) -> Html {
  rest = open[open.size - 1]
  crowd = Crowd.moved_for(arrival)
  fade = crowd_fade(crowd, scene)
  guests = scenery.distant_guests(rest.part.first_room(), rest.span.width, crowd, fade)
  placed(rest.span.left, 0, guests)
}

// The guests in the distance leave their doors and reach their new ones when the others do. As the
// newcomers join them, the one crowd fades into the other.
fn crowd_fade(crowd: Crowd, scene: Scene) -> Html {
  (moving, once_moved) = match crowd {
    :everyone => (disappearing(moving_time + fade_duration), 0.0)
    :moved_for(_) => (appearing(moved_time), 1.0)
  }

  scene.fade(moving + [(last_seating_time, once_moved), (folding_time, 1.0 - once_moved)])
}

fn vehicles(plan: Film, arrival: Arrival, stage: Int, scene: Scene) -> Html {
  slide = scene.slide([(0, drive_distance), (unfolded_time, 0.0)])
  fade = scene.fade([(0, 0.0), (unfolded_time, 1.0), (folding_time, 1.0), (length, 0.0)])
  drawing = street.draw(arrival, scenery.group_color(stage))
  placed(plan.lower_left(), film.lower_top, "{slide}{fade}{drawing}")
}

// Where a walk starts or ends. `drift` is how far to the right of that it is at the nearer end of
// the scene, and `is_seen_at_rest` whether someone there can be seen then.
data Spot { x: Int, y: Int, is_seen: Bool, drift: F64, is_seen_at_rest: Bool }

fn room_spot(room: Positive, open: [Slot], folded: [Slot], squeezed: [Span]) -> Spot {
  at = corridor.find(open, room)
  span = open[at].span
  x = if open[at].part is :rest(_) { span.left + 40 } else { span.middle() }
  Spot {
    x,
    y: floor_y,
    is_seen: open[at].part is :door(_),
    drift: F64(squeezed[at].middle() - x),
    is_seen_at_rest: folded[corridor.find(folded, room)].part is :door(_),
  }
}

// Where this walk starts and ends. `tickets` are those of the newcomers who can be seen waiting.
fn ends_of(plan: Film, walk: Walk, corridors: Corridors, tickets: [Ticket]) -> (Spot, Spot) {
  start = match walk.source {
    :moved_from(room) => room_spot(room, corridors.open, corridors.before, corridors.spans_before)
    :arrived(ticket) => {
      (x, y) = street.spot(ticket)
      Spot {
        x: plan.lower_left() + x,
        y: film.lower_top + y,
        is_seen: tickets.has(ticket),
        drift: drive_distance,
        is_seen_at_rest: false,
      }
    }
  }

  (start, room_spot(walk.room, corridors.open, corridors.after, corridors.spans_after))
}

// Everyone who walks, with the followed guests' paths and cards.
fn people(plan: Film, stage: Int, corridors: Corridors, scene: Scene) -> Html {
  tickets = street.shown_tickets(plan.history[stage - 1])
  doors = corridor.doors(corridors.open)
  all = walks.during_last(plan.history[..stage], doors, tickets)
  whole_queue = all.sum(walk => turn_length(walk, doors))
  new_cards = plan.cards(stage)
  var cards = plan.cards(stage - 1)
  var queue = 0, trails = List<Html>(), crowd = List<Html>(), stars = List<Html>()
  for walk in all {
    var departs = moving_time, arrives = moved_time
    if walk.source is :arrived(_) {
      departs = seating_time + (last_seating_time - seating_time) * queue / whole_queue
      arrives = departs + seating_duration
    }

    queue += turn_length(walk, doors)
    (start, end) = ends_of(plan, walk, corridors, tickets)
    way = route(start, end, plan.cards_x())
    drawn = walker(plan.person(walk.guest), start, end, way, departs, arrives, scene)
    if plan.stars.find_where(star => star.guest == walk.guest) is some(at) {
      stars.push(drawn)
      shown = appearing(departs) + disappearing(folding_time)
      trails.push(trail(start, way, scene.fade(shown)))
      cards[at] = changing_card(cards[at], new_cards[at], arrives, scene)
    } else {
      crowd.push(drawn)
    }
  }

  "{cards}{trails}{crowd}{stars}"
}

// A card mustn't give the room away, so the new one only starts to cover the old once its guest is
// there. Each can be hovered over only while it's the one that's seen.
fn changing_card(before: Html, after: Html, arrives: Int, scene: Scene) -> Html {
  changed = arrives + fade_duration
  """
    <g>{scene.ignore_pointer(arrives, length)}{before}</g>
    <g>{scene.ignore_pointer(0, changed)}{scene.fade(appearing(changed))}{after}</g>
    """
}

// The guests inside at the ends of their walks, and the newcomers at the starts of theirs.
fn people_halfway(plan: Film, stage: Int, corridors: Corridors) -> Html {
  tickets = street.shown_tickets(plan.history[stage - 1])
  var trails = List<Html>(), standing = List<Html>()
  for walk in walks.during_last(plan.history[..stage], corridor.doors(corridors.open), tickets) {
    (start, end) = ends_of(plan, walk, corridors, tickets)
    has_moved = walk.source is :moved_from(_)
    spot = if has_moved { end } else { start }
    if spot.is_seen {
      standing.push(placed(spot.x, spot.y, plan.person(walk.guest)))
    }

    if has_moved and plan.stars.any(star => star.guest == walk.guest) {
      trails.push(trail(start, route(start, end, plan.cards_x())))
    }
  }

  "{trails}{standing}"
}

// Newcomers come in one by one, and those who are bound for a fold hurry.
fn turn_length(walk: Walk, doors: [Positive]) -> Int {
  if walk.source is :moved_from(_) { 0 } else if doors.has(walk.room) { 6 } else { 1 }
}

// Along the corridor that's a hop, and from the street it's a climb that ends straight at the door.
// For a door that's over the cards or beyond them, the climb goes around their top left corner.
fn route(start: Spot, end: Spot, cards_x: Int) -> List<Curve> {
  (x, y) = (end.x - start.x, end.y - start.y)
  if y == 0 {
    return [Curve { bend_x: x / 2, bend_y: -min(60 + x / 2, 260), x, y }]
  }

  corner_x = cards_x - gap_beside_cards - start.x
  if x <= corner_x { return [Curve { bend_x: x, bend_y: y / 4, x, y }] }

  corner_y = film.lower_top - gap_above_cards - start.y
  [
    Curve { bend_x: 0, bend_y: corner_y, x: corner_x, y: corner_y },
    Curve { bend_x: x, bend_y: corner_y, x, y },
  ]
}

fn opacity(is_seen: Bool) -> F64 {
  if is_seen { 1.0 } else { 0.0 }
}

fn walker(
  person: Html,
  start: Spot,
  end: Spot,
  way: [Curve],
  departs: Int,
  arrives: Int,
  scene: Scene,
) -> Html {
  slide =
    scene.slide([(0, start.drift), (unfolded_time, 0.0), (folding_time, 0.0), (length, end.drift)])
  fade = scene.fade([
    (0, opacity(start.is_seen_at_rest)),
    (unfolded_time, opacity(start.is_seen)),
    (departs, opacity(start.is_seen)),
    (departs + fade_duration, 1.0),
    (arrives - fade_duration, 1.0),
    (arrives, opacity(end.is_seen)),
    (folding_time, opacity(end.is_seen)),
    (length, opacity(end.is_seen_at_rest)),
  ])
  travel = scene.travel(way, departs, arrives)
  placed(start.x, start.y, "{slide}{fade}<g>{travel}{person}</g>")
}

// A dotted line that shows where a followed guest goes.
fn trail(start: Spot, way: [Curve], fade: Html = "") -> Html {
  placed(start.x, start.y - 24, """
    {fade}<path d="{motion.path(way)}" fill="none" stroke="#e8890c" stroke-width="4" stroke-linecap="round" stroke-dasharray="0 9"/>
    """)
}
