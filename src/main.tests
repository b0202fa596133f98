// These tests run the real main on a simulated machine. After the helpers they go by command:
// explain, follow, trace, rooms and draw, and then what several commands share.
import server/scenarios {
  CommandResult, check_all_or_nothing, read_file, read_file_bytes, run_command, write_file,
}

const lesson = "five guests\nan endless bus\nendlessly many buses\n"
const named_lesson = "five guests as the Smiths\nan endless bus as The Choir\n"

fn with_tool(scene: fn()) {
  scenarios.run(main, autostart: false, files: [("lesson", lesson)], scene)
}

// Runs a command with this standard input, and expects it to print just this.
fn expect_printed(command: Str, input: Str, stdout: Str) {
  with_tool(() => {
    expect run_command(command, input: input) == CommandResult { stdout }
  })
}

// A run that prints only this message.
fn refusal(exit_code: u8, message: Str) -> CommandResult {
  CommandResult { exit_code, stderr: "hotel: {message}\n" }
}

// Runs a command with this standard input, and expects it to exit with 1 and just this message.
fn expect_mistake(command: Str, input: [u8], message: Str) {
  with_tool(() => {
    expect run_command(command, input: input) == refusal(1, message)
  })
}

// What a command prints, for another's output to be compared with.
fn output_of(command: Str, input: Str) -> Text {
  var output = ""
  with_tool(() => {
    run = run_command(command, input: input)
    expect run.exit_code == 0
    output = run.stdout
  })

  output
}

fn not_a_number(word: Str) -> Text {
  "\"{word}\" isn't a whole number such as five, 1,200 or 10^100"
}

const not_a_line = "expected a line such as \"5 guests\", \"an endless bus\", \"3 buses\", "
  + "\"endlessly many buses\", \"follow guest 1\" or \"trace room 100\". "
  + "A line may list arrivals, with a comma and a space between them"

// The explain command.

test "explain prints each rule both ways, and then the composed formulas" with scenarios {
  expected = """
    The hotel starts full, with original guest n in room n.

    Arrival 1: 5 guests
      Shift everyone along, to free the first 5 rooms.
      forward   room n moves to room n + 5
                guest g takes room g
      backward  a room r above 5 came from room r − 5
                any other room r holds guest r

    Arrival 2: an endless bus
      Double every room number, to free all the odd rooms.
      forward   room n moves to room 2n
                seat s takes room 2s − 1
      backward  an even room r came from room r / 2
                an odd room r holds seat (r + 1) / 2

    Arrival 3: endlessly many buses
      Queue the passengers along diagonals, and give the queue the odd rooms.
      forward   room n moves to room 2n
                bus b, seat s takes room 2q − 1, where q = (b + s − 2)(b + s − 1) / 2 + b
      backward  an even room r came from room r / 2
                an odd room r holds whoever has place q = (r + 1) / 2 in the queue

    Where everyone ends up
      original guest n          room 4n + 20
      arrival 1, guest g        room 4g
      arrival 2, seat s         room 4s − 2
      arrival 3, bus b, seat s  room 2q − 1

    """
  expect_printed("explain lesson", "", expected)
  expect_printed("explain -", lesson, expected)
}

test "explain ends with the guests that the script chooses" with scenarios {
  expected = """

    Ada: arrival 1, guest 1
      after arrival 1   room 1

    room 1,000
      after arrival 1   room 1,000
      at the start      room 999
      That's original guest 999.

    """
  input = "a guest\nfollow arrival 1 guest 1 as Ada\ntrace room 1000"
  expect_printed("explain -", input, output_of("explain -", "a guest") + expected)
}

test "explain traces a room from an earlier stage, and then follows its guest on" with scenarios {
  input = """
    trace room 3 after arrival 1 as Emmy
    2 guests, a bus, a guest
    trace room 7 as Ada
    trace room 4 after arrival 3

    """
  expect_printed(
    "explain -",
    input,
    output_of("explain -", "2 guests, a bus, a guest") + """

      Emmy: room 3 after arrival 1
        after arrival 1   room 3
        at the start      room 1
        That's original guest 1.
        after arrival 2   room 6
        after arrival 3   room 7

      room 4
        after arrival 3   room 4
        after arrival 2   room 3
        That's arrival 2, seat 2.

      """,
  )
}

test "explain heads an arrival with its name, and is otherwise the same" with scenarios {
  (named, unnamed, headings) = each(
    (
      "{named_lesson}follow arrival 1 guest 2 as Ada\n",
      "five guests\nan endless bus\nfollow arrival 1 guest 2 as Ada\n",
      ["Arrival 1: 5 guests (the Smiths)", "Arrival 2: an endless bus (The Choir)"][..],
    ),
    (
      "a guest, 3 buses AS  Class   7B.\ninfinitely many buses\n",
      "a guest, 3 buses\ninfinitely many buses\n",
      [
        "Arrival 1: 1 guest",
        "Arrival 2: 3 endless buses (Class 7B)",
        "Arrival 3: endlessly many buses",
      ][..],
    ),
    (
      "2 guests as the C# <R&D> club # they come twice\na bus as the C# <R&D> club\n",
      "2 guests\na bus\n",
      [
        "Arrival 1: 2 guests (the C# <R&D> club)",
        "Arrival 2: an endless bus (the C# <R&D> club)",
      ][..],
    ),
  )
  var expected = output_of("explain -", unnamed)
  for heading in headings {
    plain = "\n{heading.cut_text(" (").0}\n"
    expect expected.count(plain) == 1
    expected = expected.replace(plain, "\n{heading}\n")
  }

  expect_printed("explain -", named, expected)
}

test "explain gives a name with its #, and without its comment" with scenarios {
  input = "5 guests#note\nfollow guest 1 as C#\nfollow arrival 1, guest 2 as Ada # the first\n"
  expect output_of("explain -", input).ends_with("""
      original guest n          room n + 5
      arrival 1, guest g        room g

    C#: original guest 1
      at the start      room 1
      after arrival 1   room 6

    Ada: arrival 1, guest 2
      after arrival 1   room 2

    """)
}

test "a name that only sounds like part of a lesson is kept" with scenarios {
  input = """
    five guests as Paris, France # and a bus
    a bus as the school bus
    follow guest 1 as the guest of honour
    trace room 7 as Room 7, after dark

    """
  rules = output_of("explain -", "five guests\na bus")
    .replace("1: 5 guests\n", "1: 5 guests (Paris, France)\n")
    .replace("2: an endless bus\n", "2: an endless bus (the school bus)\n")
  expect_printed(
    "explain -",
    input,
    rules + """

      the guest of honour: original guest 1
        at the start      room 1
        after arrival 1   room 6
        after arrival 2   room 12

      Room 7, after dark: room 7
        after arrival 2   room 7
        That's arrival 2, seat 4.

      """,
  )
}

test "explain has no rule to print if nobody arrives" with scenarios {
  expect_printed(
    "explain -",
    "# Nobody comes today.\nfollow guest seven as Ada\n",
    """
      The hotel starts full, with original guest n in room n.

      Where everyone ends up
        original guest n          room n

      Ada: original guest 7
        at the start      room 7

      """,
  )
}

test "explain keeps a misspelt arrival in a name, and replaces a direction mark" with scenarios {
  input = "2 guests as 2.5 guests, an endles bus\nfollow guest 123 as \u{202e}Emmy\n"
  expect_printed("explain -", input, """
    The hotel starts full, with original guest n in room n.

    Arrival 1: 2 guests (2.5 guests, an endles bus)
      Shift everyone along, to free the first 2 rooms.
      forward   room n moves to room n + 2
                guest g takes room g
      backward  a room r above 2 came from room r − 2
                any other room r holds guest r

    Where everyone ends up
      original guest n          room n + 2
      arrival 1, guest g        room g

    \u{fffd}Emmy: original guest 123
      at the start      room 123
      after arrival 1   room 125

    """)
}

// The follow command.

test "follow lists a guest's rooms" with scenarios {
  expect_printed(
    "follow lesson guest 1",
    "",
    """
      original guest 1
        at the start      room 1
        after arrival 1   room 6
        after arrival 2   room 12
        after arrival 3   room 24

      """,
  )
  expect_printed(
    "follow lesson 'arrival 2, seat 10^20'",
    "",
    """
      arrival 2, seat 100,000,000,000,000,000,000
        after arrival 2   room 199,999,999,999,999,999,999
        after arrival 3   room 399,999,999,999,999,999,998

      """,
  )
}

test "arrivals on one line are numbered from left to right" with scenarios {
  input = "1,200 guests, 1,000 buses, a guest # not this, a bus\n2 guests\n"
  expect_printed("follow - guest 1", input, """
    original guest 1
      at the start      room 1
      after arrival 1   room 1,201
      after arrival 2   room 1,202,201
      after arrival 3   room 1,202,202
      after arrival 4   room 1,202,204

    """)
}

test "a textbook's words can be followed" with scenarios {
  input = "Infinitely many buses\nan infinite bus. # just one\n3 infinite buses\n"
  expect_printed("follow - arrival 1 bus 2 seat 3", input, """
    arrival 1, bus 2, seat 3
      after arrival 1   room 15
      after arrival 2   room 30
      after arrival 3   room 120

    """)
}

test "follow keeps every digit of a huge room" with scenarios {
  input = "endlessly many buses, six buses, 2^64 guests\n"
  expect_printed("follow - arrival 1 bus 10^15 seat 10^12", input, """
    arrival 1, bus 1,000,000,000,000,000, seat 1,000,000,000,000
      after arrival 1   room 1,002,000,999,999,998,997,000,000,000,001
      after arrival 2   room 7,014,006,999,999,992,979,000,000,000,007
      after arrival 3   room 7,014,007,000,018,439,723,073,709,551,623

    """)
}

// The trace command.

test "trace goes back to where the guest came in" with scenarios {
  expect_printed(
    "trace lesson 2026",
    "",
    """
      room 2,026
        after arrival 3   room 2,026
        after arrival 2   room 1,013
        That's arrival 2, seat 507.

      """,
  )
}

test "trace goes back from the stage that's asked for" with scenarios {
  expect_printed(
    "trace - 14 --after 2",
    "{lesson}follow arrival 3 bus 2 seat 9 as Georg\n",
    """
      room 14
        after arrival 2   room 14
        after arrival 1   room 7
        at the start      room 2
        That's original guest 2.

      """,
  )
}

test "a trace at a stage is the trace of just the arrivals until then" with scenarios {
  (written, stage) = each(("0", 0), ("One", 1), ("2^1", 2), ("3", 3))
  shorter = output_of("trace - 12", lesson.lines()[..stage].join("\n"))
  expect_printed("trace lesson 12 --after {written}", "", shorter)
}

test "the spec's own list of arrivals can be traced" with scenarios {
  expect_printed(
    "trace - 2026",
    "five guests, an endless bus, endlessly many buses.\n",
    """
      room 2,026
        after arrival 3   room 2,026
        after arrival 2   room 1,013
        That's arrival 2, seat 507.

      """,
  )
}

test "a pasted list with no-break spaces can be traced" with scenarios {
  expect_printed(
    "trace - 18",
    "five\u{a0}guests,\u{a0}two\u{202f}buses\u{a0}\n\u{a0}\n",
    """
      room 18
        after arrival 2   room 18
        after arrival 1   room 6
        at the start      room 1
        That's original guest 1.

      """,
  )
}

test "a script with a byte order mark and mixed line ends can be traced" with scenarios {
  input = "\u{feff}# Monday\u{2028}3 guests\r\n# then\r2 buses\r\n"
  expect_printed("trace - Twelve", input, """
    room 12
      after arrival 2   room 12
      after arrival 1   room 4
      at the start      room 1
      That's original guest 1.

    """)
}

// The rooms command.

test "rooms lists the first twelve rooms after the last arrival" with scenarios {
  expect_printed("rooms -", lesson, """
    after arrival 3
      room 1   arrival 3, bus 1, seat 1
      room 2   arrival 2, seat 1
      room 3   arrival 3, bus 1, seat 2
      room 4   arrival 1, guest 1
      room 5   arrival 3, bus 2, seat 1
      room 6   arrival 2, seat 2
      room 7   arrival 3, bus 1, seat 3
      room 8   arrival 1, guest 2
      room 9   arrival 3, bus 2, seat 2
      room 10  arrival 2, seat 3
      room 11  arrival 3, bus 3, seat 1
      room 12  arrival 1, guest 3

    """)
}

test "rooms pads each number to the longest that it lists" with scenarios {
  expect_printed(
    "rooms - --from 998 --count four --after 2",
    "a guest, 2 buses, a bus\n",
    """
      after arrival 2
        room 998    arrival 2, bus 2, seat 333
        room 999    original guest 332
        room 1,000  arrival 2, bus 1, seat 334
        room 1,001  arrival 2, bus 2, seat 334

      """,
  )
}

test "rooms lists huge rooms at the start" with scenarios {
  expect_printed("rooms - --after 0 --from 10^20 --count 2", lesson, """
    at the start
      room 100,000,000,000,000,000,000  original guest 100,000,000,000,000,000,000
      room 100,000,000,000,000,000,001  original guest 100,000,000,000,000,000,001

    """)
}

test "a script with no arrivals has its rooms listed at the start" with scenarios {
  expect_printed("rooms - --from Nine --count 1", "", "at the start\n  room 9  original guest 9\n")
}

test "a bad count or first room exits with 1" with scenarios {
  (option, message) = each(
    ("--count 0", "numbers start from 1, not 0"),
    ("--count 1,001", "--count has to be from 1 to 1,000"),
    ("--count 2^64", "--count has to be from 1 to 1,000"),
    ("--count -1", not_a_number("-1")),
    ("--from 0", "numbers start from 1, not 0"),
    ("--from 1,00", not_a_number("1,00")),
  )
  expect_mistake("rooms - {option}", lesson, message)
}

// The draw command.

test "draw prints its picture or saves it, but never over the script" with scenarios {
  with_tool(() => {
    printed = run_command("draw lesson").stdout
    expect printed.starts_with("<svg ") and printed.ends_with("</svg>\n")
    expect run_command("draw lesson -o hotel.svg") == CommandResult {}
    expect read_file("hotel.svg") == printed

    expect run_command("draw lesson -o ./lesson")
      == refusal(2, "--out would overwrite the script \"./lesson\"")

    expect read_file("lesson") == lesson
    expect run_command("draw lesson -o missing/hotel.svg").exit_code == 3
  })
}

test "draw saves a still, but not of a stage that the script doesn't have" with scenarios {
  with_tool(() => {
    expect run_command("draw lesson --after two -o still.svg") == CommandResult {}
    expect read_file("still.svg") is some(saved) and saved.contains(">After arrival 2 of 3: ")
    expect run_command("draw lesson --after 4 -o none.svg")
      == refusal(1, "--after: there's no arrival 4, as the script has 3 arrivals")

    expect read_file("none.svg") is none
  })
}

test "a picture can't both step and be a still" with scenarios {
  stage = each("1", "4", "last")
  with_tool(() => {
    expect run_command("draw lesson --steps").stdout.contains(">Next<")
    refused = run_command("draw lesson --steps --after {stage} -o none.svg")
    expect refused.exit_code == 2 and refused.stdout == "" and read_file("none.svg") is none
    expect refused.stderr.contains("--steps can't be used with --after")
  })
}

test "draw doesn't replace its own script, even an empty one" with scenarios {
  with_tool(() => {
    write_file("empty", "")
    expect run_command("draw empty -o empty")
      == refusal(2, "--out would overwrite the script \"empty\"")
    expect read_file("empty") == ""
  })
}

test "draw doesn't replace a script that comes through a pipe, or another one" with scenarios {
  with_tool(() => {
    expect run_command("draw - -o lesson", input: each(lesson, "a bus"))
      == refusal(2, "--out would overwrite \"lesson\", which doesn't begin with <svg")

    expect run_command("trace lesson 6").stdout.ends_with("That's arrival 2, seat 2.\n")
  })
}

test "draw replaces a file just if it's empty or begins with <svg" (rest: List<u8>, form: u8)
    with scenarios {
  start = each("", "<", "<sv", "<svg", "<SVG", " <svg", "\u{feff}<svg", "<?xml?><svg", "# <svg")
  had = concat([start, rest])
  command = ["draw -", "draw - --steps", "draw - --after 0"][Int(form) % 3]
  with_tool(() => {
    write_file("old.svg", had)
    run = run_command("{command} -o old.svg")
    if had.is_empty() or had.starts_with("<svg") {
      expect run == CommandResult {} and read_file("old.svg") == run_command(command).stdout
    } else {
      expect run.exit_code == 2 and run.stdout == "" and run.stderr.contains("old.svg")
      expect read_file_bytes("old.svg") == had
    }
  })
}

test "draw replaces its file all at once, whatever fails" with scenarios {
  scenarios.run(
    main,
    autostart: false,
    files: [("quiet", "# Nobody"), ("hotel.svg", "<svg>old</svg>")],
    () => { check_all_or_nothing("draw quiet -o hotel.svg") },
  )
}

// What several commands share.

test "capitals don't matter on the command line" with scenarios {
  expect_printed("trace - Five", lesson, output_of("trace - 5", lesson))
  expect_printed("follow - GUEST Five", lesson, output_of("follow - guest 5", lesson))
}

test "trace, rooms and follow never show an arrival's name" with scenarios {
  expect_printed("trace - 6", named_lesson, """
    room 6
      after arrival 2   room 6
      after arrival 1   room 3
      That's arrival 1, guest 3.

    """)
  expect_printed("rooms - --from 4 --count 3 --after 1", named_lesson, """
    after arrival 1
      room 4  arrival 1, guest 4
      room 5  arrival 1, guest 5
      room 6  original guest 1

    """)
  expect_printed(
    "follow - arrival 3 bus 2 seat 3",
    "{named_lesson}endlessly many buses as the Martians.\n",
    "arrival 3, bus 2, seat 3\n  after arrival 3   room 15\n",
  )
}

test "a guest or a room that doesn't exist exits with 1" with scenarios {
  expect_mistake("follow lesson arrival 1 guest 6", "", "arrival 1 is only 5 guests")
  expect_mistake(
    "follow - arrival 2 bus 4 seat 1",
    "five guests, 3 buses\n",
    "arrival 2 is only 3 endless buses",
  )
  expect_mistake("trace lesson 0", "", "numbers start from 1, not 0")
}

const commands_with_stages: List<Text> = ["trace - 1", "rooms -", "draw -"]

test "a stage that's badly written, or that the script doesn't have, exits with 1" with scenarios {
  (stage, message) = each(
    ("4", "there's no arrival 4, as the script has 3 arrivals"),
    ("10^30", "there's no arrival 1{",000".repeat(10)}, as the script has 3 arrivals"),
    ("-1", not_a_number("-1")),
    ("1.5", not_a_number("1.5")),
    ("last", not_a_number("last")),
    ("''", not_a_number("")),
  )
  expect_mistake("{each(commands_with_stages)} --after {stage}", lesson, "--after: {message}")
}

test "the whole script is checked, whatever the stage" with scenarios {
  expect_mistake(
    "{each(commands_with_stages)} --after 1",
    "{lesson}a train",
    "line 4: {not_a_line}",
  )
}

// Mistakes in a script, which every command reads in the same way.

test "a bad script exits with 1, and a missing one with 2" with scenarios {
  expect_mistake("explain -", "a bus\n0 guests", "line 2: numbers start from 1, not 0")
  expect_mistake("explain -", [0xff], "the script isn't UTF-8 text")
  with_tool(() => {
    expect run_command("explain x") == refusal(2, "\"x\": no such file or folder")
  })
}

test "a bad list exits with 1, and gives only its line" with scenarios {
  (input, line) = each(
    ("a guest, a bus, 3 buses\n1, 200 guests\n", 2),
    ("a bus\n\nfive guests, follow guest 1\n", 3),
    ("five guests a bus\n", 1),
  )
  expect_mistake("trace - 1", input, "line {line}: {not_a_line}")
}

test "a trace after an arrival that doesn't exist is reported with its line" with scenarios {
  input = "five guests, a bus\n\ntrace room 7 after arrival 3\n"
  expect_mistake(
    "rooms - --after 1",
    input,
    "line 3: there's no arrival 3, as the script has 2 arrivals",
  )
}

test "an arrival's missing name is reported with its line" with scenarios {
  input = "five guests as the Smiths\nan endless bus as\n"
  expect_mistake("draw -", input, "line 2: expected a name after \"as\"")
}

test "an arrival, a choice or a stage after a name is a mistake, in every command" with scenarios {
  (input, line, words) = each(
    ("five guests as the Smiths, an endless bus\n", 1, "an endless bus"),
    ("a guest as Ada\nfive guests as well as 1,000 Endless Buses.\n", 2, "1,000 endless buses"),
    ("five guests, a bus, a bus\n\ntrace room 7 as Emmy after arrival 2\n", 3, "after arrival"),
    ("a bus as The Choir\nfollow guest 1 as Ada. Follow guest 2 as Bob\n", 2, "follow guest"),
    ("a guest\nfollow arrival 2 seat 1\nfollow guest 1 as Ada,a bus\n", 3, "a bus"),
  )
  expect_mistake(
    each("trace - 7", "draw -", "explain -", "rooms - --after 0", "follow - guest 1"),
    input,
    "line {line}: a name can't have \"{words}\" in it, so move those words or reword the name",
  )
}
