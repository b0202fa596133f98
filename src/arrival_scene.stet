// The scene in which one arrival comes in. It starts just as the still before it looks, and ends
// as the next one does.
import markup
import ./corridor { Slot, Span }
import ./distance { Crowd }
import ./film { Film }
import ./hovering
import ./motion { Key, Scene }
import ./panels
import ./scenery { placed }
import ./sentence { Sentence }
import ./staging { Corridors, Staging, Trip, drive_distance }
import ./street
import ./timeline {
  fade_duration, folding_time, halfway_time, last_seating_time, length, moved_time, moving_time,
  seating_time, unfolded_time,
}
import ./wording { Rule }

pub fn draw(plan: Film, staged: Staging, scene: Scene) -> Html {
  Html.join([
    captions(plan, staged, scene),
    walls(staged.corridors, scene),
    moved_crowd(staged, scene),
    vehicles(plan, staged, driving(scene)),
    changing_cards(plan, staged, scene),
    dotted_paths(staged.trips, scene),
    walkers(plan, staged.trips, scene),
  ])
}

// What that scene shows at `halfway_time`, as a still.
pub fn draw_halfway(plan: Film, staged: Staging) -> Html {
  rule = wording.rule(staged.arrival)
  crowd = Crowd.moved_for(staged.arrival)
  parts = staged.corridors.open.map(slot => {
    placed(slot.span.left, 0, scenery.corridor_part(slot.part, slot.span.width, crowd))
  })

  new_cards = plan.cards(staged.stage)
  var cards = plan.cards(staged.stage - 1), paths = List<Html>(), standing = List<Html>()
  for trip in staged.trips {
    is_over = trip.arrives <= halfway_time
    spot = if is_over { trip.end } else { trip.start }
    if spot.is_seen {
      standing.push(placed(spot.x, spot.y, plan.person(trip.guest)))
    }

    if is_over and trip.star is some(at) {
      cards[at] = new_cards[at]
      paths.push(dotted_path(trip))
    }
  }

  title = heading(plan, staged.stage, rule)
  "{title}{moving_caption(rule)}{parts}{vehicles(plan, staged)}{cards}{paths}{standing}"
}

fn appearing(time: Int) -> List<Key> { [(time - fade_duration, 0.0), (time, 1.0)] }

fn disappearing(time: Int) -> List<Key> { [(time - fade_duration, 1.0), (time, 0.0)] }

fn heading(plan: Film, stage: Int, rule: Rule) -> Html {
  title = plan.about_arrival(stage, "Arrival {stage} of {plan.history.size}:")
  plan.heading(title, Sentence(rule.idea))
}

fn moving_caption(rule: Rule) -> Html {
  panels.line("1. {rule.moving}", film.margin, 168, 24, scenery.paper, 490)
}

fn captions(plan: Film, staged: Staging, scene: Scene) -> Html {
  (stage, rule) = (staged.stage, wording.rule(staged.arrival))
  seating = panels.line("2. {rule.seating}", 560, 168, 24, scenery.group_color(stage), 1010)
  """
    {heading(plan, stage, rule)}
    <g>{scene.fade(appearing(unfolded_time + fade_duration))}{moving_caption(rule)}</g>
    <g>{scene.fade(appearing(seating_time - fade_duration))}{seating}</g>
    """
}

// The open corridor is squeezed at each end of the scene, and covered then by the folds of the
// corridor before or after.
fn walls(corridors: Corridors, scene: Scene) -> Html {
  distant_fade = crowd_fade(:everyone, scene)
  var drawn = List<Html>()
  for at, slot in corridors.open {
    spans = [
      (0, corridors.spans_before[at]),
      (unfolded_time, slot.span),
      (folding_time, slot.span),
      (length, corridors.spans_after[at]),
    ]
    drawn.push(moving_part(slot, spans, [], distant_fade, scene))
  }

  for at, wide in corridor.stretched(corridors.before, corridors.open) {
    slot = corridors.before[at]
    if slot.part is :door(_) { continue }
    spans = [(0, slot.span), (unfolded_time, wide)]
    drawn.push(moving_part(slot, spans, [(0, 1.0), (unfolded_time, 0.0)], distant_fade, scene))
  }

  for at, wide in corridor.stretched(corridors.after, corridors.open) {
    slot = corridors.after[at]
    if slot.part is :door(_) { continue }
    spans = [(folding_time, wide), (length, slot.span)]
    drawn.push(moving_part(slot, spans, [(folding_time, 0.0), (length, 1.0)], distant_fade, scene))
  }

  Html.join(drawn)
}

fn moving_part(
  slot: Slot,
  spans: [(Int, Span)],
  opacity: [Key],
  distant_fade: Html,
  scene: Scene,
) -> Html {
  home = slot.span
  slide = scene.slide(spans.map(((time, span)) => (time, F64(span.left - home.left))))
  stretch = scene.stretch(spans.map(((time, span)) => (time, F64(span.width) / F64(home.width))))
  part = scenery.corridor_part(slot.part, home.width, :everyone, distant_fade)
  placed(home.left, 0, "{slide}{stretch}{scene.fade(opacity)}{part}")
}

// This goes over the endless end, whose own crowd is hidden while it shows.
fn moved_crowd(staged: Staging, scene: Scene) -> Html {
  rest = staged.corridors.open[staged.corridors.open.size - 1]
  crowd = Crowd.moved_for(staged.arrival)
  fade = crowd_fade(crowd, scene)
  guests = scenery.distant_guests(rest.part.first_room(), rest.span.width, crowd, fade)
  placed(rest.span.left, 0, guests)
}

// The guests in the distance leave their doors and reach their new ones when the others do. As the
// newcomers join them, the one crowd fades into the other.
fn crowd_fade(crowd: Crowd, scene: Scene) -> Html {
  (moving, once_moved) = match crowd {
    :everyone => (disappearing(moving_time + fade_duration), 0.0)
    :moved_for(_) => (appearing(moved_time), 1.0)
  }

  scene.fade(moving + [(last_seating_time, once_moved), (folding_time, 1.0 - once_moved)])
}

// The buses or the sidewalk. `animation` moves them.
fn vehicles(plan: Film, staged: Staging, animation: Html = "") -> Html {
  drawing = street.draw(staged.arrival, scenery.group_color(staged.stage))
  placed(plan.lower_left(), film.lower_top, "{animation}{drawing}")
}

fn driving(scene: Scene) -> Html {
  slide = scene.slide([(0, drive_distance), (unfolded_time, 0.0)])
  fade = scene.fade([(0, 0.0), (unfolded_time, 1.0), (folding_time, 1.0), (length, 0.0)])
  "{slide}{fade}"
}

// A card mustn't give the room away, so it only starts to change once its guest is there.
fn changing_cards(plan: Film, staged: Staging, scene: Scene) -> Html {
  new_cards = plan.cards(staged.stage)
  var cards = plan.cards(staged.stage - 1)
  for trip in staged.trips {
    at = trip.star else continue
    changed = trip.arrives + fade_duration
    cards[at] = hovering.change_card(scene, cards[at], new_cards[at], trip.arrives, changed)
  }

  Html.join(cards)
}

fn dotted_paths(trips: [Trip], scene: Scene) -> Html {
  var paths = List<Html>()
  for trip in trips {
    if trip.star is none { continue }
    paths.push(dotted_path(trip, scene.fade(appearing(trip.departs) + disappearing(folding_time))))
  }

  Html.join(paths)
}

// Shows where a followed guest goes.
fn dotted_path(trip: Trip, fade: Html = "") -> Html {
  placed(trip.start.x, trip.start.y - 24, """
    {fade}<path d="{motion.path(trip.way)}" fill="none" stroke="#e8890c" stroke-width="4" stroke-linecap="round" stroke-dasharray="0 9"/>
    """)
}

// The followed guests are drawn in front of the others.
fn walkers(plan: Film, trips: [Trip], scene: Scene) -> Html {
  var others = List<Html>(), stars = List<Html>()
  for trip in trips {
    drawn = walker(plan.person(trip.guest), trip, scene)
    if trip.star is none { others.push(drawn) } else { stars.push(drawn) }
  }

  "{others}{stars}"
}

fn walker(person: Html, trip: Trip, scene: Scene) -> Html {
  (start, end, departs, arrives) = (trip.start, trip.end, trip.departs, trip.arrives)
  slide =
    scene.slide([(0, start.drift), (unfolded_time, 0.0), (folding_time, 0.0), (length, end.drift)])
  fade = scene.fade([
    (0, opacity(start.is_seen_at_rest)),
    (unfolded_time, opacity(start.is_seen)),
    (departs, opacity(start.is_seen)),
    (departs + fade_duration, 1.0),
    (arrives - fade_duration, 1.0),
    (arrives, opacity(end.is_seen)),
    (folding_time, opacity(end.is_seen)),
    (length, opacity(end.is_seen_at_rest)),
  ])
  travel = scene.travel(trip.way, departs, arrives)
  placed(start.x, start.y, "{slide}{fade}<g>{travel}{person}</g>")
}

fn opacity(is_seen: Bool) -> F64 {
  if is_seen { 1.0 } else { 0.0 }
}
