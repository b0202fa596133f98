// Puts the scenes together as one SVG file.
import markup
import ./arrival_scene
import ./film { Film }
import ./hotel
import ./looping
import ./motion { Scene }
import ./panels
import ./scenery { placed }
import ./script { Script }
import ./sentence { Sentence }
import ./staging { Staging }
import ./stepping
import ./timeline

const still_length = 4000
const last_still_length = 8000

// The buttons are in the top right corner, where nothing else is ever drawn.
const button_top = 10

pub fn draw(lesson: Script) -> Text {
  plan = film.plan(lesson)
  framed(plan, looping.play(scenes(plan))).xml()
}

// What the animation shows at rest at this stage. It's planned for the whole lesson too, so that
// its size, tags and cards are the animation's.
pub fn draw_still(lesson: Script, stage: Int) -> Text {
  plan = film.plan(lesson)
  framed(plan, [still(plan, stage)]).xml()
}

// A picture that waits for a click at each stage, and halfway through each arrival.
pub fn draw_steps(lesson: Script) -> Text {
  plan = film.plan(lesson)
  var stops: List<Html> = [still(plan, 0)], between = List<(Scene, Html)>()
  for stage in 1..=plan.history.size {
    scene = stepping.scene_from(stops.size - 1, timeline.length, timeline.halfway_time)
    staged = Staging(plan, stage)
    between.push((scene, arrival_scene.draw(plan, staged, scene)))
    stops.push(arrival_scene.draw_halfway(plan, staged))
    stops.push(still(plan, stage))
  }

  next_x = plan.width - film.margin - panels.button_width
  back = placed(next_x - panels.button_gap - panels.button_width, button_top, panels.button("Back"))
  next = placed(next_x, button_top, panels.button("Next"))
  framed(plan, stepping.play(stops, between, stepping.Controls { back, next })).xml()
}

fn framed(plan: Film, drawings: [Html]) -> Html {
  """
    <svg xmlns="http://www.w3.org/2000/svg" viewBox="0 0 {plan.width} {plan.height}" style="background: #171a33" font-family="DejaVu Sans, Verdana, sans-serif">
    <title>Room at the Infinite Hotel</title>
    {panels.clips(plan.names, plan.width)}
    <rect width="{plan.width}" height="{plan.height}" fill="{scenery.night}"/>
    <text x="{film.margin}" y="40" font-size="15" letter-spacing="4" fill="{scenery.gold}">ROOM AT THE INFINITE HOTEL</text>
    {drawings}
    </svg>

    """
}

// A still of each stage, with each arrival's scene between two of them.
fn scenes(plan: Film) -> List<(Scene, Html)> {
  var drawn = List<(Scene, Html)>()
  for stage in 0..=plan.history.size {
    if stage > 0 {
      scene = Scene { number: drawn.size, length: timeline.length }
      drawn.push((scene, arrival_scene.draw(plan, Staging(plan, stage), scene)))
    }

    length = if stage == plan.history.size { last_still_length } else { still_length }
    drawn.push((Scene { number: drawn.size, length }, still(plan, stage)))
  }

  drawn
}

// The full hotel at one stage, with everyone at their door.
fn still(plan: Film, stage: Int) -> Html {
  history = plan.history[..stage]
  var walls = List<Html>(), people = List<Html>()
  for slot in plan.slots(stage, stage) {
    walls.push(placed(slot.span.left, 0, scenery.corridor_part(slot.part, slot.span.width)))
    if slot.part is :door(room) {
      guest = hotel.guest_in(history, room)
      people.push(placed(slot.span.middle(), scenery.floor_y, plan.person(guest)))
    }
  }

  heading = if stage > 0 {
    plan.heading(
      Sentence("After arrival {stage} of {plan.history.size}: every room is full again"),
      plan.about_arrival(stage, "The hotel made room for")
        .then(". Nobody left, and nobody shares."),
    )
  } else {
    plan.heading(
      Sentence("Every room is full"),
      Sentence("The corridor never ends, and room n holds guest n."),
    )
  }

  summary = placed(plan.lower_left(), film.lower_top, panels.summary(history))
  "{heading}{walls}{people}{summary}{plan.cards(stage)}"
}
