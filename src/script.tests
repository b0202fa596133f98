import unicode
import ./formula { positive }
import ./script/naming

test "the spec's own words are a script" {
  between = each("\n", ", ")
  expect read("five guests{between}an endless bus{between}endlessly many buses.\n").history
    == [:party(positive(5)), :buses(positive(1)), :endless_buses]
}

test "comments, blank lines, capitals and Windows' line ends are allowed" {
  expect read("\u{feff}# Monday\r\n\r\n  A Guest # alone\r\n1,000 Buses\r\n").history
    == [:party(positive(1)), :buses(positive(1000))]
}

test "a comment ends with its line, however lines end" {
  end = each("\n", "\r\n", "\r")
  expect read("# Monday{end}5 guests{end}a bus{end}").history
    == [:party(positive(5)), :buses(positive(1))]
  expect read("# Monday{end}{end}a train{end}") fails BadLine { number: 3, .. }
}

test "a comment ends at a word processor's line break" {
  expect read("# Monday\u{2028}5 guests\na bus").history
    == [:party(positive(5)), :buses(positive(1))]
}

// Unicode's mandatory breaks: LF, VT, FF, CR, NEL, and the line and paragraph separators.
fn breaks_a_line(char: Char) -> Bool {
  char is '\n'..='\r' | '\u{85}' or unicode.category(char) is :line_separator | :paragraph_separator
}

test "a comment ends at each character that breaks a line, and at no other" {
  for code in 0..=0xffff {
    char = Char.of(u32(code)) else continue
    expect read("# Monday{char}5 guests").history.size == if breaks_a_line(char) { 1 } else { 0 }
    if breaks_a_line(char) {
      expect read("a bus{char}{char}a train") fails BadLine { number: 3, .. }
    }
  }
}

test "an empty script is a hotel where nobody arrives" {
  expect read("") == Script { history: [], names: [], followed: [] }
}

test "an arrival's description is a line that brings it" (arrival: Arrival) {
  expect read(guests.describe_arrival(arrival)).history == [arrival]
}

fn reading_of(text: Str) -> Text {
  "{read(text).history}" catch e { e.message }
}

test "infinite and infinitely are read just as endless and endlessly are" {
  first = each("", "a", "an", "one", "3", "endlessly")
  second = each("endless", "endlessly", "endlessly many", "endless many", "many endless")
  line = "{first} {second} {each("bus", "buses", "guests")}"

  // A message may quote the word that was typed.
  expect reading_of(line.replace("endless", "infinite")).replace("\"infinite", "\"endless")
    == reading_of(line)
}

test "a no-break space counts as a space anywhere" {
  lesson = " five guests \n \n3 endless buses # hi\nfollow guest 1 as Ada King # C\ntrace room 9 "
  space = each("\u{a0}", "\u{202f}")
  expect read(lesson.replace(" ", space)) == read(lesson)
  expect read("1{space}000 guests") fails BadLine { number: 1, .. }
}

table Filler | text: Str {
  nothing    | ""
  blank      | "\n \t\n"
  comment    | "# 3 buses\r"
  choice     | "follow guest 2 as the bus\r\n"
}

test "every arrival is kept in order, whatever is between them" (
  lines: List<(Filler, Arrival, Bool)>,
) {
  written = lines.map(((filler, arrival, has_comment)) => {
    filler.text + guests.describe_arrival(arrival) + if has_comment { "#a guest" } else { "" }
  })

  expect read(written.join("\n")).history == lines.map(line => line.1)
}

// What comes between one arrival and the next.
table Separator    | text: Str {
  comma            | ", "
  wide_comma       | ", \t"
  no_break_comma   | ",\u{a0}"
  line             | "\n"
  comma_and_line   | ",\n"
  full_stop        | ".\r\n"
  stop_and_comment | ". # a guest, a bus.\n"
  choice           | ".#\nfollow guest 1 as C#, my guests.\n"
}

test "every arrival is kept in order, however they're spread over lines" (
  parts: List<(Arrival, Bool, Separator)>,
) {
  written = parts.map(((arrival, has_inner_commas, separator)) => {
    guests.describe_arrival(arrival).replace(" ", if has_inner_commas { ", " } else { " " })
      + separator.text
  })

  expect read(written.join("")).history == parts.map(part => part.0)
}

test "a comma inside an arrival or a name doesn't make a list" {
  expect read("5, guests").history == [:party(positive(5))]
  expect read("1,200 guests, 1,000 buses").history
    == [:party(positive(1200)), :buses(positive(1000))]

  lesson = read("follow guest 1 as Dr. Ada, my guests.")
  expect lesson.history.is_empty() and lesson.followed[0].name == "Dr. Ada, my guests."
}

test "a mistake in a list is reported with its line" {
  line = each(
    "five guests a bus",
    "five guests and a bus",
    "five guests, and a bus",
    "five guests,a bus",
    "five guests , a bus",
    "five guests,, a bus",
    "five guests, , a bus",
    "five guests. a bus",
    "five guests., a bus",
    "five guests..",
    ".",
    ", a bus",
    "1, 200 guests",
    "a bus, 5",
    "a bus, 0 guests, a bus",
    "five guests, follow guest 1",
    "five guests, trace room 1",
    "follow guest 1, five guests",
    "trace room 1, five guests",
    "follow guest 1.",
  )
  expect read("a guest, a bus, 3 buses\n{line}\n") fails BadLine { number: 2, .. }
}

test "guests are chosen by who they are or by their last room, anywhere in the script" {
  expect read("trace room 14 as Ada  Lovelace\n5 guests\nfollow guest 1\na bus").followed == [
    Followed { guest: :original(positive(2)), name: "Ada Lovelace", traced_at: 2 },
    Followed { guest: :original(positive(1)), name: none, traced_at: none },
  ]
}

test "a # straight after a character of a name is part of it" {
  lesson = read("5 guests#note\nfollow guest 1 as C#\nfollow arrival 1, guest 2 as Ada # the first")
  expect lesson.history == [:party(positive(5))]
  expect lesson.followed.map(chosen => chosen.name) == ["C#", "Ada"]
}

// What a word of a name may start with. Any of these or a # may follow.
table NamePiece | text: Str {
  letter        | "C"
  accented      | "é"
  digit         | "1"
  comma         | ","
  stop          | "."
  keyword       | "as"
  arrival       | "bus"
}

table Gap  | text: Str {
  space    | " "
  tab      | "\t"
  wide     | " \t "
  no_break | "\u{a0}"
  narrow   | "\u{202f}"
}

// In `rest`, none stands for a #.
data NameWord { first: NamePiece, rest: List<NamePiece?> }

fn NameWord.text(self) -> Text {
  @first.text + @rest.map(piece => "{piece?.text else "#"}").join("")
}

// The pieces can spell an arrival, such as "1 bus".
fn is_refused(name: Str) -> Bool {
  _ = naming.read("as {name}") catch _ { return true }
  false
}

test "a name is read whole, and the comment after it isn't" (
  first: NameWord,
  more: List<NameWord>,
  gap: Gap,
  comment: NameWord?,
) {
  choice = each("follow guest 1 as", "Trace Room 1, AS,")
  words = ([first] + more).map(word => word.text())
  end = if comment is some(word) { "{gap.text}#{word.text()}" } else { "" }
  line = "{choice}{gap.text}{words.join(gap.text)}{end}"
  if is_refused(words.join(" ")) {
    expect read(line) fails BadLine { number: 1, .. }
  } else {
    expect read(line).followed[0].name == words.join(" ")
  }
}

test "an arrival's name is read as a guest's is, but for one full stop at its end" (
  first: NameWord,
  more: List<NameWord>,
  gap: Gap,
  comment: NameWord?,
) {
  list = each("5 guests as", "5 Guests, AS,")
  words = ([first] + more).map(word => word.text())
  name = words.join(gap.text)
  end = if comment is some(word) { "{gap.text}#{word.text()}" } else { "" }
  text = "{list}{gap.text}{name}.{end}\nfollow guest 1 as {name}{end}"
  if is_refused(words.join(" ")) {
    expect read(text) fails BadLine { number: 1, .. }
    return
  }

  lesson = read(text)
  expect lesson.history == [:party(positive(5))] and lesson.names == [lesson.followed[0].name]
}

test "an arrival's name is the rest of its line" {
  (written, name) = each(
    ("the Smiths", "the Smiths"),
    (" Class   7B.", "Class 7B"),
    ("the Smiths . # hi", "the Smiths"),
    ("Smith & Co..", "Smith & Co."),
    ("Mr. Smith,", "Mr. Smith,"),
    ("the C# <R&D> club # they come twice", "the C# <R&D> club"),
    ("as", "as"),
    ("the Smiths, known as The Choir", "the Smiths, known as The Choir"),
  )
  lesson = read("a guest, 3 buses as {written}")
  expect lesson.history == [:party(positive(1)), :buses(positive(3))]
  expect lesson.names.size == 2 and lesson.names[0] is none and lesson.names[1] == name
}

// Each line that can end with a name.
const named_lines: List<Text> = [
  "five guests as",
  "a guest, a bus, AS,",
  "follow guest 1 as",
  "trace room 7 after arrival 1 as",
]

// What may be next to a word, with no effect on whether it's part of an instruction.
table Pause    | text: Str {
  space        | " "
  comma        | ", "
  stop         | ". "
  tight_comma  | ","
  tight_stop   | "."
  spaced_comma | " , "
  dots         | "... "
  no_break     | "\u{a0}"
}

const key_phrases: List<Text> = [
  "follow guest",
  "follow original guest",
  "follow arrival",
  "trace room",
  "after arrival",
]

const wordy_arrivals: List<Text> = [
  "a guest",
  "a bus",
  "an infinite bus",
  "twelve guests",
  "one bus",
  "10^100 infinite buses",
  "007 guests",
  "1000 buses",
  "infinitely many buses",
]

test "no arrival, choice or stage is taken as part of a name, wherever it is in one" (
  arrival: Arrival,
  pick: u8,
  pauses: [Pause; 4],
  has_start: Bool,
  has_end: Bool,
  is_upper: Bool,
) {
  phrases = key_phrases + wordy_arrivals
  phrase = each(guests.describe_arrival(arrival), phrases[Int(pick) % phrases.size])
  var name = if has_start { "the Smiths" } else { "" }
  for at, word in phrase.words().list() { name.add("{pauses[at].text}{word}") }
  if has_end { name.add("{pauses[3].text}as Bob") }
  if is_upper { name = name.upper_ascii() }

  // The mistake is on its own line, even if one above needs the arrival that it hides.
  expect read("a bus\nfollow arrival 2 guest 1\n{each(named_lines)} {name}\n") fails BadLine {
    number: 3,
    message: "a name can't have \"{phrase}\" in it, so move those words or reword the name",
  }
}

test "a name is a mistake just if some of its words are a line of arrivals or a key phrase" {
  first = each(
    "a",
    "an",
    "the",
    "extra",
    "0",
    "5",
    "1,20",
    "2.5",
    "thirteen",
    "9^99999999999",
    "endlessly",
    "follow",
    "trace",
    "after",
  )
  second = each("", "endless ", "many ", "original ", "school ")
  name = "{first} {second}{each("guest", "guests", "bus", "buses", "busker", "room", "arrival")}"
  is_lesson = key_phrases.has(name) or ((read(name).history.size > 0) catch _ { false })
  if is_lesson {
    expect read("a bus as {name}") fails BadLine { number: 1, .. }
  } else {
    expect read("a bus as {name}").names == [name]
  }
}

test "a name stays with its own arrival, however they're spread over lines" (
  parts: List<(Arrival, u8?, Separator)>,
) {
  names = parts.map(part => part.1.map(number => "Class {number % 3}"))
  written = List.filled_by(parts.size, at => {
    (arrival, _, separator) = parts[at]
    guests.describe_arrival(arrival)
      + if names[at] is some(name) { " as {name}\n" } else { "{separator.text}" }
  })

  lesson = read(written.join(""))
  expect lesson.history == parts.map(part => part.0) and lesson.names == names
}

test "an as with no name after it is a mistake" {
  end = each("", " ", ",", ".", " .", ", .", "#1", " #1", " . # hi", "\u{a0}")
  expect read("5 guests as the Smiths\na bus as{end}\nthe Choir") fails BadLine {
    number: 2,
    message: "expected a name after \"as\"",
  }
}

test "a name needs an arrival just before it" {
  line = each("as the Smiths", "5 as guests", "a bus, 5 as guests", "a bus. as X", "a bus,as X")
  expect read("5 guests\n{line}") fails BadLine { number: 2, .. }
}

test "a # anywhere before a name starts a comment" {
  line = each("follow guest 12 as C", "trace room 12 as, C", "12 guests as C")
  before = line[..each(0..line.size)]
  expect (read("{before}#x as D#") catch _ { none }) == (read(before) catch _ { none })
}

test "a mistake is reported with its line" {
  line = each(
    "0 guests",
    "-2 buses",
    "endless buses",
    "a train",
    "5 guests please",
    "follow",
    "trace 7",
    "trace room 0",
    "trace room 0 after arrival 1",
    "trace room 7 after arrival 0",
    "trace room 7 after arrival 2",
    "trace room 7 after arrival 10^30",
    "trace room 7 after arrival",
    "trace room 7 after 1",
    "trace room 7 after arrival 1 as",
    "follow guest 7 after arrival 1",
    "follow guest 1 as",
    "follow as Ada",
    "follow arrival 1 guest 6",
  )
  expect read("5 guests\n\n{line}\n") fails BadLine { number: 3, .. }
}

test "arrivals and what names hide are checked first, and then choices, each from the top" {
  (text, number, start) = each(
    ("a train\nfollow guest 1 as a bus", 1, "expected a line"),
    ("follow guest 1 as a bus\na train", 1, "a name can't"),
    ("a train as a bus.", 1, "a name can't"),
    ("a train as.", 1, "expected a name"),
    ("follow guest 1 as\na train", 2, "expected a line"),
    ("follow guest 0\nfollow guest 1 as", 1, "numbers start"),
    ("follow guest 0 as", 1, "expected a name"),
  )
  expect read(text) fails BadLine { number: found, message }
    and found == number
    and message.starts_with(start)
}

test "a guest who is chosen twice is followed once" {
  expect read("5 guests\nfollow guest 1\ntrace room 6 as Ada\nfollow guest 1 as Bob").followed
    == [Followed { guest: :original(positive(1)), name: "Ada", traced_at: 1 }]
}

test "a room is traced from the arrival that's named, even one further down" {
  expect read("Trace room 7, after Arrival one as C# # me\n5 guests\na bus").followed
    == [Followed { guest: :original(positive(2)), name: "C#", traced_at: 1 }]
}

test "naming the last arrival is a plain trace" {
  expect read("5 guests, a bus\ntrace room 7 after arrival 2")
    == read("5 guests, a bus\ntrace room 7")
}

test "the first line that traces a guest decides the stage" {
  (early, late) = ("trace room 6 after arrival 1", "trace room 12")
  (first, second, stage) = each((early, late, 1), (late, early, 2))
  expect read("5 guests, a bus\nfollow guest 1\n{first}\n{second} as Ada").followed
    == [Followed { guest: :original(positive(1)), name: "Ada", traced_at: stage }]
}

test "a damaged script is read or refused, without a panic" (position: u16, new_byte: u8?) {
  var input = concat([
    "5 guests # hi\n3 endless buses\nendlessly many buses\na guest, an infinite bus.\n",
    "follow arrival 3, bus 10^2, seat 1,000 as Ada#\ntrace room 9\n",
    "trace room 7 after arrival 2 as Emmy\na bus, 2 guests as the C# club. # hi\n",
  ])
  index = Int(position) % input.size
  if new_byte is some(byte) { input[index] = byte } else { input.truncate(index) }
  _ = read(input.utf8_lossy()) catch _ { return }
}
