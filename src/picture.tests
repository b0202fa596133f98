import ./arrivals { Arrival }
import ./formula { Positive, positive }
import ./guests

const lesson = "5 guests\na bus\nendlessly many buses\nfollow guest 1\ntrace room 10^20 as Ada"

test "a still has a followed guest at the door with their room's number" {
  plan = film.plan(script.read(lesson))
  slot = plan.slots(3, 3).first_where(each_slot => each_slot.part == :door(positive(24)))
  expect slot is some(door)
    and still(plan, 3)
      .text()
      .contains(placed(door.span.middle(), scenery.floor_y, scenery.person(0, "1", "A")).text())
}

test "with no arrivals, the picture is one still" {
  drawn = draw(script.read(""))
  expect drawn.contains(">Every room is full<") and drawn.contains(">A: original guest 1<")
  expect not drawn.contains("<set") and not drawn.contains("<animate")
}

test "a stage's still has no animation, and nothing of a later stage" {
  drawn = draw_still(script.read(lesson), each(0..3))
  expect not drawn.contains("<set") and not drawn.contains("<animate")
  expect not drawn.contains("100,000,000,000,000,000,000")
}

test "with no arrivals, there's nothing to step through" {
  expect draw_steps(script.read("")) == draw(script.read(""))
}

test "a pile of accents is clipped to its card" {
  drawn = draw(script.read("follow guest 1 as Z{"\u{301}".repeat(40)}"))
  caption = drawn.lines().first_where(line => line.contains(": original guest 1<")) else ""
  expect caption.contains("clip-path=\"url(#caption)\"")
  expect drawn.count("<clipPath id=\"caption\">") == 1
}

test "a pile of accents in an arrival's name is clipped to its line of the heading" {
  drawn = draw(script.read("a bus as Z{"\u{301}".repeat(40)}"))
  (clip, start) = each(("title", ">Arrival 1 of 1"), ("subtitle", ">The hotel made room"))
  heading = drawn.lines().first_where(line => line.contains(start)) else ""
  expect heading.contains("clip-path=\"url(#{clip})\"")
  expect drawn.count("<clipPath id=\"{clip}\">") == 1
}

test "a picture has just the clips that it uses" {
  drawn = draw(script.read(each("a bus", "a bus\nfollow guest 1 as Ada", "a bus\na bus as X")))
  id = each("title", "subtitle", "caption")
  expect drawn.contains("<clipPath id=\"{id}\">") == drawn.contains("url(#{id})")
}

test "a name is in its own arrival's headings, and nowhere else" {
  named = script.read("a guest, five guests as the Smiths\na bus\nfollow arrival 2 guest 2")
  title = ">Arrival 2 of 3: 5 guests (the Smiths)<"
  subtitle = ">The hotel made room for 5 guests (the Smiths). Nobody left, and nobody shares.<"
  (drawn, titles, subtitles) = each(
    (draw(named), 1, 1),
    (draw_steps(named), 2, 1),
    (draw_still(named, 0), 0, 0),
    (draw_still(named, 1), 0, 0),
    (draw_still(named, 2), 0, 1),
    (draw_still(named, 3), 0, 0),
  )
  expect drawn.count(title) == titles and drawn.count(subtitle) == subtitles
  expect drawn.count("Smiths") == titles + subtitles
}

test "an arrival's name can't add markup, or a character that XML forbids" {
  drawn = draw(script.read("a bus as </text><R&D>\u{0}\u{ffff}"))
  expect drawn.count("bus (&lt;/text&gt;&lt;R&amp;D&gt;\u{fffd}\u{fffd})") == 2
}

test "a long number is shortened in an arrival, but not in its name" {
  name = "1{",000".repeat(10)}"
  expect draw(script.read("10^30 guests as {name}")).count("[1,000…000: 31 digits] guests ({name})")
    == 2
}

test "a direction mark in a guest's name can't turn their card or their tag around" {
  drawn = draw(script.read("follow guest 123 as \u{202e}Emmy"))
  expect drawn.contains(">\u{fffd}Emmy: original guest 123<") and drawn.contains(">\u{fffd}Emmy<")
}

test "a long number is shortened on a card, but not in its guest's name" {
  (name, short) = ("1{",000".repeat(10)}", "[1,000…000: 31 digits]")
  drawn = draw(script.read("trace room 10^30 as {name}"))
  expect drawn.contains(">{name}: original guest {short}, traced from room {short}<")
  expect drawn.contains(">1,000…<")
}

type NamePiece = char(Char) | mark(u8) | number(groups: u8)

const marks: List<Text> = [
  "\u{0}",
  "\u{1b}",
  "\u{7f}",
  "\u{9b}",
  "\u{61c}",
  "\u{200f}",
  "\u{202b}",
  "\u{202e}",
  "\u{2067}",
]

fn NamePiece.text(self) -> Text {
  match self {
    :char(char) => "{char}"
    :mark(pick) => marks[Int(pick) % marks.size]
    :number(groups) => "1" + ",000".repeat(Int(groups))
  }
}

test "any name shows on a card as it does in a heading, and garbles nothing anywhere" (
  pieces: List<NamePiece>,
) {
  name = "N" + pieces.map(piece => piece.text()).join("")
  named = Script {
    history: [:party(positive(1))],
    names: [name],
    followed: [script.Followed { guest: :original(positive(1)), name, traced_at: none }],
  }

  drawn = each(draw(named), draw_steps(named), draw_still(named, 1))
  heading = drawn.cut_text("made room for 1 guest (").1 else panic("the arrival has a heading")
  expect drawn.contains(">{heading.cut_text("). Nobody left").0}: original guest 1<")
  expect not drawn.char_list().any(char => char != '\n' and char.is_unsafe_to_print())
}

test "the frame grows to fit many followed guests" {
  followed = List.filled_by(30, at => "follow guest 10^{at + 3}\n").join("")
  plan = film.plan(script.read("a bus\n{followed}"))
  expect plan.width > 60 * 150 and plan.height > 30 * 70
  expect draw(script.read("a bus\n{followed}")).contains("0 0 {plan.width} {plan.height}")
}

test "any script can be drawn, with two scenes for each arrival" (
  arrivals: List<Arrival>,
  rooms: List<Positive>,
) {
  history = arrivals.first_items(3)
  lines = history.map(arrival => guests.describe_arrival(arrival))
    + rooms.first_items(4).map(room => "trace room {room}")
  expect scenes(film.plan(script.read(lines.join("\n")))).size == 2 * history.size + 1
}
