// SVG's own animation elements (SMIL), which need no script. Each one moves its parent element.
// Times are in milliseconds from the start of a scene.
import markup

// The scenes play in turn, numbered from 0, and then start again.
pub data Scene { number: Int, length: Int }

// A time and the value then. Values ease from one key to the next, and hold at both ends.
pub type Key = (Int, F64)

const ease = ".4 0 .2 1"

// Html's templates refuse any data in an animation's values. Only numbers get into these.
fn element(source: Str) -> Html { markup.any_html(source) }

fn number(value: F64) -> Text { "{(value * 1000.0).round() / 1000.0}" }

fn Scene.fraction(self, time: Int) -> Text { number(F64(time) / F64(@length)) }

// The attributes that pass through these keys in this scene. `suffix` follows each value.
fn Scene.through(self, keys: [Key], name: Literal, suffix: Literal = "") -> Text {
  require keys.size > 0

  held = [(0, keys[0].1)] + keys + [(@length, keys[keys.size - 1].1)]
  values = held.map(key => "{number(key.1)}{suffix}").join(";")
  times = held.map(key => @fraction(key.0)).join(";")
  splines = List.filled(held.size - 1, ease).join(";")
  """
    {name}="{values}" keyTimes="{times}" calcMode="spline" keySplines="{splines}" begin="scene{@number}.begin" dur="{@length}ms"
    """
}

fn is_always(keys: [Key], value: F64) -> Bool { keys.all(key => key.1 == value) }

pub fn Scene.fade(self, keys: [Key]) -> Html {
  if is_always(keys, 1.0) { return "" }
  element("<animate attributeName=\"opacity\" {@through(keys, "values")}/>")
}

// Moves the parent sideways from where it's been placed.
pub fn Scene.slide(self, keys: [Key]) -> Html {
  if is_always(keys, 0.0) { return "" }
  element("""
    <animateTransform attributeName="transform" type="translate" additive="sum" {@through(keys, "values", " 0")}/>
    """)
}

// Scales the parent's width. This has to come after its `slide`.
pub fn Scene.stretch(self, keys: [Key]) -> Html {
  if is_always(keys, 1.0) { return "" }
  element("""
    <animateTransform attributeName="transform" type="scale" additive="sum" {@through(keys, "values", " 1")}/>
    """)
}

// A curve to (x, y), which bends toward (bend_x, bend_y).
pub data Curve { bend_x: Int, bend_y: Int, x: Int, y: Int }

// A path from the origin, along each of these curves in turn.
pub fn path(curves: [Curve]) -> Text {
  "M0 0" + curves.map(curve => "Q{curve.bend_x} {curve.bend_y} {curve.x} {curve.y}").join("")
}

pub fn Scene.travel(self, curves: [Curve], departs: Int, arrives: Int) -> Html {
  keys: List<Key> = [(departs, 0.0), (arrives, 1.0)]
  element("<animateMotion path=\"{path(curves)}\" {@through(keys, "keyPoints")}/>")
}

// Plays the drawings one after another, forever. Each has to be made for the scene beside it. A
// viewer that doesn't animate shows only the last.
pub fn play(scenes: [(Scene, Html)]) -> List<Html> {
  require scenes.size > 0

  if scenes.size == 1 { return [scenes[0].1] }

  last = scenes.size - 1
  wait = scenes[..last].sum(((scene, _)) => scene.length)
  scenes.map(((scene, drawing)) => {
    begin = if scene.number == 0 { "0s;scene{last}.end" } else { "scene{scene.number - 1}.end" }
    show = element("""
      <set id="scene{scene.number}" attributeName="display" to="inline" begin="{begin}" dur="{scene.length}ms"/>
      """)
    if scene.number < last { return "<g display=\"none\">{show}{drawing}</g>\n" }

    hide = element(
      "<set attributeName=\"display\" to=\"none\" begin=\"scene0.begin\" dur=\"{wait}ms\"/>"
    )
    "<g>{hide}{show}{drawing}</g>\n"
  })
}
