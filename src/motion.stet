// SVG's own animation elements (SMIL), which need no script. Each one moves its parent element.
// Times are in milliseconds from the start of a scene.
import markup

// The scenes play in turn, numbered from 0. One with a `pause` is played in two halves, which take
// its number and the next. Nothing may be changing at the time of the pause. hovering.stet acts on
// `can_be_hovered`.
pub data Scene { number: Int, length: Int, pause: Int? = none, can_be_hovered: Bool = true }

// A time and the value then. Values ease from one key to the next, and hold at both ends.
pub type Key = (Int, F64)

const ease = ".4 0 .2 1"

// Html's templates refuse any data in an animation's values. Only numbers and literals get into
// these.
fn element(source: Str) -> Html { markup.any_html(source) }

fn number(value: F64) -> Text { "{(value * 1000.0).round() / 1000.0}" }

fn Scene.fraction(self, time: Int) -> Text { number(F64(time) / F64(@length)) }

// The attributes that pass through these keys in this scene. `suffix` follows each value.
fn Scene.through(self, keys: [Key], name: Literal, suffix: Literal) -> Text {
  require keys.size > 0

  held = [(0, keys[0].1)] + keys + [(@length, keys[keys.size - 1].1)]
  values = held.map(key => "{number(key.1)}{suffix}").join(";")
  times = held.map(key => @fraction(key.0)).join(";")
  splines = List.filled(held.size - 1, ease).join(";")
  """
    {name}="{values}" keyTimes="{times}" calcMode="spline" keySplines="{splines}" begin="scene{@number}.begin" dur="{@length}ms"
    """
}

pub fn Scene.halves(self) -> (Scene, Scene) {
  pause = @pause else panic("only a scene with a pause has halves")
  (Scene { number: @number, length: pause }, Scene { number: @number + 1, length: @length - pause })
}

// What's played without a pause, which is the scene or each of its halves, with the keys for each.
fn Scene.runs(self, keys: [Key]) -> List<(Scene, List<Key>)> {
  require keys.size > 0

  pause = @pause else return [(self, keys)]
  before = keys.filter(key => key.0 <= pause)
  after = keys.filter(key => key.0 >= pause).map(((time, value)) => (time - pause, value))
  held = (before.last() else after[0]).1
  if after.first() is some(next) and next.1 != held { panic("nothing changes during a pause") }

  (first, second) = @halves()
  [(first, before + [(pause, held)]), (second, [(0, held)] + after)]
}

fn is_always(keys: [Key], value: F64) -> Bool { keys.all(key => key.1 == value) }

// An element for each run in which the value isn't just `usual`. `start` is how it begins.
fn Scene.animate(
  self,
  start: Str,
  keys: [Key],
  usual: F64,
  name: Literal = "values",
  suffix: Literal = "",
) -> Html {
  if is_always(keys, usual) { return "" }

  var source = ""
  for (run, own_keys) in @runs(keys) {
    if is_always(own_keys, usual) { continue }
    source.add("<{start} {run.through(own_keys, name, suffix)}/>")
  }

  element(source)
}

pub fn Scene.fade(self, keys: [Key]) -> Html {
  @animate(`animate attributeName="opacity"`, keys, 1.0)
}

// Moves the parent sideways from where it's been placed.
pub fn Scene.slide(self, keys: [Key]) -> Html {
  start = `animateTransform attributeName="transform" type="translate" additive="sum"`
  @animate(start, keys, 0.0, suffix: " 0")
}

// Scales the parent's width. This has to come after its `slide`.
pub fn Scene.stretch(self, keys: [Key]) -> Html {
  start = `animateTransform attributeName="transform" type="scale" additive="sum"`
  @animate(start, keys, 1.0, suffix: " 1")
}

// A curve to (x, y), which bends toward (bend_x, bend_y).
pub data Curve { bend_x: Int, bend_y: Int, x: Int, y: Int }

// A path from the origin, along each of these curves in turn.
pub fn path(curves: [Curve]) -> Text {
  "M0 0" + curves.map(curve => "Q{curve.bend_x} {curve.bend_y} {curve.x} {curve.y}").join("")
}

pub fn Scene.travel(self, curves: [Curve], departs: Int, arrives: Int) -> Html {
  keys: List<Key> = [(departs, 0.0), (arrives, 1.0)]
  @animate("animateMotion path=\"{path(curves)}\"", keys, 0.0, "keyPoints")
}

// Something that can begin or end a `set`.
pub type Event { source: Text }

// When the picture is opened.
pub fn opening() -> Event { Event { source: "0s" } }

pub fn start_of(scene: Int) -> Event { Event { source: "scene{scene}.begin" } }
pub fn end_of(scene: Int) -> Event { Event { source: "scene{scene}.end" } }

// A click on the element whose id is this prefix and then this number.
pub fn click_on(prefix: Literal, id: Int) -> Event { Event { source: "{prefix}{id}.click" } }

pub fn Event.after(self, delay: Int) -> Event { Event { source: "{@source}+{delay}ms" } }

fn any_of(events: [Event]) -> Text { events.map(event => event.source[..]).join(";") }

// Plays this scene from any of these events, and displays the parent while it lasts.
pub fn Scene.show(self, begin: [Event], may_restart: Bool = true) -> Html {
  restart = if may_restart { "" } else { ` restart="whenNotActive"` }
  element("""
    <set id="scene{@number}" attributeName="display" to="inline" begin="{any_of(begin)}" dur="{@length}ms"{restart}/>
    """)
}

// Sets an attribute of the parent, for this long after an event.
pub fn set_for(name: Literal, value: Literal, begin: Event, duration: Int) -> Html {
  element("""
    <set attributeName="{name}" to="{value}" begin="{begin.source}" dur="{duration}ms"/>
    """)
}

// Sets an attribute of the parent, from any of the events in `begin` until any of those in `end`.
pub fn set_between(name: Literal, value: Literal, begin: [Event], end: [Event]) -> Html {
  element("""
    <set attributeName="{name}" to="{value}" begin="{any_of(begin)}" end="{any_of(end)}"/>
    """)
}
