// The things in the picture: people, doors and folds. Each is drawn around its own origin.
import big
import markup
import ./corridor { Part }
import ./distance { Crowd }
import ./formula { Positive, positive }
import ./numbers

pub const night = "#171a33"
pub const ink = "#241f33"
pub const paper = "#fbf3df"
pub const muted = "#a9aed3"
pub const gold = "#ffcf4a"
pub const digits_font = "DejaVu Sans Mono, Menlo, Consolas, monospace"

// A character's width in that font, as a share of the font's size, with a little to spare.
const digit_aspect = 0.63

// Heights in the corridor, in pixels from the top of the picture.
const ceiling_y = 196
const door_top_y = 300
const horizon_y = 340
pub const floor_y = 412
const carpet_end_y = 452

const arrival_colors: List<Text> = [
  "#ff8a70", "#6fdc9a", "#c7a2ff", "#5fdcdc", "#ff9ad1", "#c9e265", "#ffb45c",
]

// Everyone who first had a room at the same stage wears the same color.
pub fn group_color(stage: Int) -> Str {
  if stage == 0 { "#8db9ff" } else { arrival_colors[(stage - 1) % arrival_colors.size] }
}

// A person standing at the origin, with `badge` on their coat. A followed guest also has a `tag`.
pub fn person(stage: Int, badge: Str, tag: Text?) -> Html {
  font_size = if badge.char_count() > 3 { 10 } else { 14 }
  flag: Html = if tag is some(name) { name_flag(name) } else { "" }
  """
    <g class="guest"><g fill="{group_color(stage)}" stroke="{ink}" stroke-width="2"><path d="M-17 0V-20Q-17 -34 0 -34T17 -20V0Z"/><circle cy="-43" r="10"/></g>
    <text y="-9" font-size="{font_size}" font-weight="bold" text-anchor="middle" fill="{ink}">{badge}</text>{flag}</g>
    """
}

fn name_flag(name: Str) -> Html {
  // The width is fixed, so that wide letters can't spill out of the flag.
  width = min(9 * name.char_count(), 44)
  """
    <path d="M-19 -81H19Q25 -81 25 -75V-68Q25 -62 19 -62H5L0 -56L-5 -62H-19Q-25 -62 -25 -68V-75Q-25 -81 -19 -81Z" fill="{gold}" stroke="{ink}"/>
    <text y="-67" textLength="{width}" lengthAdjust="spacingAndGlyphs" font-size="12" font-weight="bold" text-anchor="middle" fill="{ink}">{name}</text>
    """
}

// Draws a part of the corridor from x = 0 to `width`. The endless end has `crowd` at its doors, and
// `fade` animates them.
pub fn corridor_part(part: Part, width: Int, crowd: Crowd = :everyone, fade: Html = "") -> Html {
  match part {
    :door(room) => "<g class=\"door\">{door(room, width)}</g>"
    :fold(first, last) => "<g class=\"fold\">{fold(last.sub(first).add_int(1), width)}</g>"
    :rest(first) => rest(width, distant_guests(first, width, crowd, fade))
  }
}

fn door(room: Positive, width: Int) -> Html {
  lines = numbers.in_three_lines(room, 3)
  is_short = room.compare(positive(1000)) < 0
  plate_width = if is_short { 38 } else { width - 4 }
  plate_top = door_top_y - 18 - 14 * lines.size
  middle = width / 2
  """
    <rect y="{ceiling_y}" width="{width + 1}" height="{floor_y - ceiling_y}" fill="#ecd9b4"/>
    <rect y="{ceiling_y}" width="{width + 1}" height="12" fill="#b98d5a"/>
    <rect y="{floor_y}" width="{width + 1}" height="{carpet_end_y - floor_y}" fill="#9c2f45"/>
    <rect y="{carpet_end_y - 9}" width="{width + 1}" height="2" fill="#d9a441"/>
    <path d="M{middle} {ceiling_y + 12}v8" stroke="#7a5632" stroke-width="2"/><circle cx="{middle}" cy="{ceiling_y + 24}" r="6" fill="#fffbe6" stroke="#d9a441"/>
    <path d="M{middle - 21} {floor_y}V{door_top_y + 20}a21 21 0 0 1 42 0V{floor_y}" fill="#3b2d4a" stroke="#7a5632" stroke-width="3"/>
    <rect x="{middle - plate_width / 2}" y="{plate_top}" width="{plate_width}" height="{14 * lines.size + 9}" rx="4" fill="{paper}" stroke="#b98d5a"/>
    {number_lines(lines, middle, plate_top + 17, if is_short { 15 } else { 12 }, plate_width)}
    """
}

// Centers the lines on `x`. One that's too long for `width`, such as a count of digits, shrinks.
fn number_lines(lines: [Text], x: Int, y: Int, font_size: Int, width: Int) -> Html {
  spans: List<Html> = List.filled_by(lines.size, at => {
    fitting_size = F64(width) / (digit_aspect * F64(lines[at].char_count()))
    size = min(F64(font_size), fitting_size).to_fixed(1)
    "<tspan x=\"{x}\" y=\"{y + 14 * at}\" font-size=\"{size}\">{lines[at]}</tspan>"
  })

  """
    <text font-family="{digits_font}" font-weight="bold" text-anchor="middle" fill="{ink}">{spans}</text>
    """
}

// The wall and the carpet, pleated like an accordion, with a label that counts the hidden rooms.
fn fold(hidden: big.Integer, width: Int) -> Html {
  pleats = 8
  var shapes = List<Html>()
  for at in 0..pleats {
    left = width * at / pleats
    right = width * (at + 1) / pleats
    is_shaded = at % 2 == 0
    (near, far) = if is_shaded { (0, 12) } else { (12, 0) }
    shapes.push("""
      <path d="M{left} {ceiling_y + near}L{right} {ceiling_y + far}V{floor_y + far}L{left} {floor_y + near}Z" fill="{if is_shaded { "#bfa67c" } else { "#f5e7c8" }}"/>
      <path d="M{left} {floor_y + near}L{right} {floor_y + far}V{carpet_end_y + far}L{left} {carpet_end_y + near}Z" fill="{if is_shaded { "#6f1f31" } else { "#b03a52" }}"/>
      """)
  }

  (groups_per_line, font_size, label_width) = if width < 104 { (2, 10, 62) } else { (3, 12, 96) }
  lines = numbers.in_three_lines(hidden, groups_per_line)
  middle = width / 2
  """
    {backdrop(width)}{shapes}
    <rect x="{middle - label_width / 2}" y="262" width="{label_width}" height="{14 * lines.size + 38}" rx="4" fill="{paper}" stroke="#b98d5a"/>
    {number_lines(lines, middle, 279, font_size, label_width)}
    <text font-size="12" text-anchor="middle" fill="{ink}"><tspan x="{middle}" y="{279 + 14 * lines.size}">rooms</tspan><tspan x="{middle}" dy="13">folded</tspan></text>
    """
}

// Hides whatever a fold or the rest is drawn over.
fn backdrop(width: Int) -> Html {
  """
    <rect y="{ceiling_y - 1}" width="{width}" height="{carpet_end_y - ceiling_y + 14}" fill="{night}"/>
    """
}

fn distant_depth(width: Int) -> Int { width - 40 }

// The scales at the near and the far side of each distant door. Each door is smaller than the one
// before by the same ratio, so that together they fill `depth`.
fn distant_doors(depth: Int) -> List<(F64, F64)> {
  ratio = F64(depth) / F64(depth + 44)
  var doors = List<(F64, F64)>(), scale = 1.0
  while scale > 0.08 {
    doors.push((scale, scale * ratio))
    scale *= ratio
  }

  doors
}

// This crowd, at the doors of an endless end that starts with room `first`. `fade` animates them.
pub fn distant_guests(first: Positive, width: Int, crowd: Crowd, fade: Html) -> Html {
  depth = distant_depth(width)
  doors = distant_doors(depth)
  doorways = crowd.doorways(first, doors.size)
  var people = "", dots = List<Html>()
  for at, (near, far) in doors {
    match doorways[at] {
      :taken => people.add(
        arch(depth, near, far, 0.6, 0.0, 33.0) + arch(depth, near, far, 0.34, 35.0, 52.0)
      )
      :free => {}
      :skipped => {
        (left, right) = (0.8 * near + 0.2 * far, 0.2 * near + 0.8 * far)
        line =
          [left, (left + right) / 2.0, right].map(scale => "M{distant_point(depth, scale, 40.0)}h0")
        dots.push("""
          <path d="{line.join("")}" stroke="{gold}" stroke-width="4" stroke-linecap="round"/>
          """)
      }
    }
  }

  "<g>{fade}<path d=\"{people}\" fill=\"#9d97b8\"/>{dots}</g>"
}

// The corridor running on to a vanishing point, with these `distant_guests` at its doors.
fn rest(width: Int, people: Html) -> Html {
  depth = distant_depth(width)
  doors =
    distant_doors(depth).map(((near, far)) => arch(depth, near, far, 0.78, 0.0, 112.0)).join("")
  """
    {backdrop(width)}
    <path d="M0 {ceiling_y}L{depth} {horizon_y}L0 {floor_y}Z" fill="#ecd9b4"/>
    <path d="M0 {ceiling_y}L{depth} {horizon_y}L0 {ceiling_y + 12}Z" fill="#b98d5a"/>
    <path d="M0 {floor_y}L{depth} {horizon_y}L0 {carpet_end_y}Z" fill="#9c2f45"/>
    <path d="{doors}" fill="#3b2d4a"/>{people}
    <text x="{depth + 20}" y="{horizon_y + 11}" font-size="36" text-anchor="middle" fill="{gold}">∞</text>
    """
}

// A point on the receding wall. `scale` is how small things look there, and `height` is above the
// floor, at full size.
fn distant_point(depth: Int, scale: F64, height: F64) -> Text {
  y = F64(horizon_y) + (F64(floor_y - horizon_y) - height) * scale
  "{(F64(depth) * (1.0 - scale)).to_fixed(1)} {y.to_fixed(1)}"
}

// A path with a round top, in the middle of the wall between the scales `near` and `far`.
fn arch(depth: Int, near: F64, far: F64, breadth: F64, bottom: F64, top: F64) -> Text {
  inset = (near - far) * (1.0 - breadth) / 2.0
  (left, right) = (near - inset, far + inset)
  shoulder = max(top - 26.0 * breadth, bottom)
  crown = top + 9.0 * breadth
  "M{distant_point(depth, left, bottom)}L{distant_point(depth, left, shoulder)}"
    + "C{distant_point(depth, left, crown)} {distant_point(depth, right, crown)} "
    + "{distant_point(depth, right, shoulder)}L{distant_point(depth, right, bottom)}Z"
}

pub fn placed(x: Int, y: Int, drawing: Html) -> Html {
  "<g transform=\"translate({x} {y})\">{drawing}</g>\n"
}
