// SVG's own animation elements (SMIL), which need no script. Each one moves its parent element.
// Times are in milliseconds from the start of a scene.
import markup

// The scenes play in turn, numbered from 0. One with a `pause` is played in two halves, which take
// its number and the next. Nothing may be changing at the time of the pause.
pub data Scene { number: Int, length: Int, pause: Int? = none }

// A time and the value then. Values ease from one key to the next, and hold at both ends.
pub type Key = (Int, F64)

const ease = ".4 0 .2 1"

// Html's templates refuse any data in an animation's values. Only numbers get into these.
fn element(source: Str) -> Html { markup.any_html(source) }

fn number(value: F64) -> Text { "{(value * 1000.0).round() / 1000.0}" }

fn Scene.fraction(self, time: Int) -> Text { number(F64(time) / F64(@length)) }

// The attributes that pass through these keys in this scene. `suffix` follows each value.
fn Scene.through(self, keys: [Key], name: Literal, suffix: Literal) -> Text {
  require keys.size > 0

  held = [(0, keys[0].1)] + keys + [(@length, keys[keys.size - 1].1)]
  values = held.map(key => "{number(key.1)}{suffix}").join(";")
  times = held.map(key => @fraction(key.0)).join(";")
  splines = List.filled(held.size - 1, ease).join(";")
  """
    {name}="{values}" keyTimes="{times}" calcMode="spline" keySplines="{splines}" begin="scene{@number}.begin" dur="{@length}ms"
    """
}

fn Scene.halves(self, pause: Int) -> (Scene, Scene) {
  (Scene { number: @number, length: pause }, Scene { number: @number + 1, length: @length - pause })
}

// What's played without a pause, which is the scene or each of its halves, with the keys for each.
fn Scene.runs(self, keys: [Key]) -> List<(Scene, List<Key>)> {
  require keys.size > 0

  pause = @pause else return [(self, keys)]
  before = keys.filter(key => key.0 <= pause)
  after = keys.filter(key => key.0 >= pause).map(((time, value)) => (time - pause, value))
  held = (before.last() else after[0]).1
  if after.first() is some(next) and next.1 != held { panic("nothing changes during a pause") }

  (first, second) = @halves(pause)
  [(first, before + [(pause, held)]), (second, [(0, held)] + after)]
}

fn is_always(keys: [Key], value: F64) -> Bool { keys.all(key => key.1 == value) }

// An element for each run in which the value isn't just `usual`. `start` is how it begins.
fn Scene.animate(
  self,
  start: Str,
  keys: [Key],
  usual: F64,
  name: Literal = "values",
  suffix: Literal = "",
) -> Html {
  if is_always(keys, usual) { return "" }

  var source = ""
  for (run, own_keys) in @runs(keys) {
    if is_always(own_keys, usual) { continue }
    source.add("<{start} {run.through(own_keys, name, suffix)}/>")
  }

  element(source)
}

pub fn Scene.fade(self, keys: [Key]) -> Html {
  @animate(`animate attributeName="opacity"`, keys, 1.0)
}

// Even what's transparent or faint can be hovered over. This lets the pointer through the parent
// between these times. A scene with a pause needs none of it, since `step` has it ignore the
// pointer.
pub fn Scene.ignore_pointer(self, from: Int, until: Int) -> Html {
  if @pause is not none { return "" }

  element("""
    <set attributeName="pointer-events" to="none" begin="scene{@number}.begin+{from}ms" dur="{until - from}ms"/>
    """)
}

// Moves the parent sideways from where it's been placed.
pub fn Scene.slide(self, keys: [Key]) -> Html {
  start = `animateTransform attributeName="transform" type="translate" additive="sum"`
  @animate(start, keys, 0.0, suffix: " 0")
}

// Scales the parent's width. This has to come after its `slide`.
pub fn Scene.stretch(self, keys: [Key]) -> Html {
  start = `animateTransform attributeName="transform" type="scale" additive="sum"`
  @animate(start, keys, 1.0, suffix: " 1")
}

// A curve to (x, y), which bends toward (bend_x, bend_y).
pub data Curve { bend_x: Int, bend_y: Int, x: Int, y: Int }

// A path from the origin, along each of these curves in turn.
pub fn path(curves: [Curve]) -> Text {
  "M0 0" + curves.map(curve => "Q{curve.bend_x} {curve.bend_y} {curve.x} {curve.y}").join("")
}

pub fn Scene.travel(self, curves: [Curve], departs: Int, arrives: Int) -> Html {
  keys: List<Key> = [(departs, 0.0), (arrives, 1.0)]
  @animate("animateMotion path=\"{path(curves)}\"", keys, 0.0, "keyPoints")
}

// Plays the drawings one after another, forever. Each has to be made for the scene beside it. A
// viewer that doesn't animate shows only the last.
pub fn play(scenes: [(Scene, Html)]) -> List<Html> {
  require scenes.size > 0

  if scenes.size == 1 { return [scenes[0].1] }

  last = scenes.size - 1
  wait = scenes[..last].sum(((scene, _)) => scene.length)
  scenes.map(((scene, drawing)) => {
    begin = if scene.number == 0 { "0s;scene{last}.end" } else { "scene{scene.number - 1}.end" }
    show = element("""
      <set id="scene{scene.number}" attributeName="display" to="inline" begin="{begin}" dur="{scene.length}ms"/>
      """)
    if scene.number < last { return "<g display=\"none\">{show}{drawing}</g>\n" }

    hide = element(
      "<set attributeName=\"display\" to=\"none\" begin=\"scene0.begin\" dur=\"{wait}ms\"/>"
    )
    "<g>{hide}{show}{drawing}</g>\n"
  })
}

// Shows one stop at a time, until one of its buttons is clicked. `next` plays half a scene, which
// leads to the next stop, and `back` jumps to the one before. Half n starts from stop n.
//
// Only a click ends a stop, and the buttons are part of it, so there are none while a scene plays.
// No animation outlasts its own half, so a stop looks the same however it's reached. A viewer that
// doesn't animate shows only the first.
pub fn step(stops: [Html], scenes: [(Scene, Html)], back: Html, next: Html) -> List<Html> {
  require stops.size == 2 * scenes.size + 1

  if stops.size == 1 { return [stops[0]] }

  var groups = List<Html>()
  for at, drawing in stops {
    var buttons = List<Html>(), arrive = List<Text>(), leave = List<Text>()
    if at > 0 {
      buttons.push(button("back{at}", back))
      arrive.push("scene{at - 1}.end")
      leave.append(ending_click("back{at}"))
    }

    if at < stops.size - 1 {
      buttons.push(button("next{at}", next))
      arrive.push("back{at + 1}.click")
      leave.append(ending_click("next{at}"))
    }

    // Both of the next stop's buttons can be clicked before they've gone. Then `next` wins, so this
    // stop is hidden while that scene plays, and ends with it.
    var give_way: Html = ""
    if at < stops.size - 2 {
      give_way = set("visibility", "hidden", ["scene{at + 1}.begin"], ["scene{at + 1}.end"])
      leave.push("scene{at + 1}.end")
    }

    // The first stop shows from the start, so it's hidden while the teacher is elsewhere.
    content: Html = "{give_way}{drawing}{buttons}"
    groups.push(
      if at == 0 {
        "<g>{set("display", "none", leave, arrive)}{content}</g>\n"
      } else {
        "<g display=\"none\">{set("display", "inline", arrive, leave)}{content}</g>\n"
      }
    )
  }

  // A scene ignores the pointer, or hovering would find the rooms on its hidden cards.
  for (scene, drawing) in scenes {
    (first, second) = scene.halves(scene.pause else panic("a stepped scene has a pause"))
    groups.push("""
      <g display="none" pointer-events="none">{first.show_on_click()}{second.show_on_click()}{drawing}</g>

      """)
  }

  groups
}

// Sets an attribute of the parent, from any of the events in `begin` until any of those in `end`.
fn set(name: Literal, value: Literal, begin: [Text], end: [Text]) -> Html {
  element("""
    <set attributeName="{name}" to="{value}" begin="{begin.join(";")}" end="{end.join(";")}"/>
    """)
}

// Chromium ignores an end that comes at the very time of the beginning, as when two clicks fall in
// one frame. So a click ends its stop a moment later too.
fn ending_click(id: Str) -> List<Text> { ["{id}.click", "{id}.click+1ms"] }

fn button(id: Str, drawing: Html) -> Html { "<g id=\"{id}\" cursor=\"pointer\">{drawing}</g>" }

// A double click can come before the button has gone, and mustn't start the scene again.
fn Scene.show_on_click(self) -> Html {
  element("""
    <set id="scene{@number}" attributeName="display" to="inline" begin="next{@number}.click" dur="{@length}ms" restart="whenNotActive"/>
    """)
}
