// The player that shows one stop at a time, until one of its buttons is clicked. Next plays half a
// scene, which leads to the next stop, and Back jumps to the one before. Half n starts from stop n.
//
// Only a click ends a stop, and the buttons are part of it, so there are none while a scene plays.
// No animation outlasts its own half, so a stop looks the same however it's reached.
import markup
import ./hovering
import ./motion { Event, Scene, end_of, set_between, start_of }

table Button | id: Literal {
  back       | "back"
  next       | "next"
}

// How the buttons are drawn.
pub data Controls { back: Html, next: Html }

// The scene that starts from this stop, and has another at its pause. Only stops can be hovered
// over.
pub fn scene_from(stop: Int, length: Int, pause: Int) -> Scene {
  Scene { number: stop, length, pause, can_be_hovered: false }
}

// Each drawing has to be made for the scene beside it. A viewer that doesn't animate shows only the
// first stop.
pub fn play(stops: [Html], scenes: [(Scene, Html)], controls: Controls) -> List<Html> {
  require stops.size == 2 * scenes.size + 1

  if stops.size == 1 { return [stops[0]] }

  var groups = List.filled_by(stops.size, at => {
    Stop { number: at, last: stops.size - 1 }.group(stops[at], controls)
  })

  for (scene, drawing) in scenes { groups.push(scene_group(scene, drawing)) }
  groups
}

// The stops are numbered from 0 to `last`.
data Stop { number: Int, last: Int }

fn Stop.group(self, drawing: Html, controls: Controls) -> Html {
  (hide, overtaken) = @giving_way()
  ways_in = @ways_in()
  ways_out = @buttons().flat_map(button => ending_click(button, @number)) + overtaken
  buttons = @buttons().map(button => draw_button(button, @number, controls))

  // The first stop shows from the start, so it's hidden while the teacher is elsewhere.
  if @number == 0 {
    "<g>{set_between("display", "none", ways_out, ways_in)}{hide}{drawing}{buttons}</g>\n"
  } else {
    show = set_between("display", "inline", ways_in, ways_out)
    "<g display=\"none\">{show}{hide}{drawing}{buttons}</g>\n"
  }
}

fn Stop.buttons(self) -> List<Button> {
  if @number == 0 { [:next] } else if @number == @last { [:back] } else { [:back, :next] }
}

// A stop is reached by the half before it, or by Back from the stop after it.
fn Stop.ways_in(self) -> List<Event> {
  var events = List<Event>()
  if @number > 0 { events.push(end_of(@number - 1)) }
  if @number < @last { events.push(click(:back, @number + 1)) }
  events
}

fn draw_button(button: Button, stop: Int, controls: Controls) -> Html {
  drawing = match button {
    :back => controls.back
    :next => controls.next
  }

  "<g id=\"{button.id}{stop}\" cursor=\"pointer\">{drawing}</g>"
}

fn click(button: Button, stop: Int) -> Event { motion.click_on(button.id, stop) }

fn scene_group(scene: Scene, drawing: Html) -> Html {
  (first, second) = scene.halves()
  hovering.scene_group(scene, "{show_on_click(first)}{show_on_click(second)}{drawing}")
}

// The rest of this file is for hasty clicks, which come before the buttons have gone.

// A double click mustn't start the half again.
fn show_on_click(half: Scene) -> Html { half.show([click(:next, half.number)], may_restart: false) }

// Chromium ignores an end that comes at the very time of the beginning, as when two clicks fall in
// one frame. So a click ends its stop a moment later too.
fn ending_click(button: Button, stop: Int) -> List<Event> {
  [click(button, stop), click(button, stop).after(1)]
}

// If both of the next stop's buttons are clicked, Next wins. So this stop is hidden while that half
// plays, and ends with it. Returns what hides it, and that way out.
fn Stop.giving_way(self) -> (Html, List<Event>) {
  half = @number + 1
  if half >= @last { return ("", []) }
  (set_between("visibility", "hidden", [start_of(half)], [end_of(half)]), [end_of(half)])
}
