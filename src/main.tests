// These tests run the real main on a simulated machine.
import server/scenarios { CommandResult, check_all_or_nothing, read_file, run_command }

const lesson = "five guests\nan endless bus\nendlessly many buses\n"

fn with_tool(scene: fn()) {
  scenarios.run(main, autostart: false, files: [("lesson", lesson)], scene)
}

test "explain prints each rule both ways, and then the composed formulas" with scenarios {
  expected = """
    The hotel starts full, with original guest n in room n.

    Arrival 1: 5 guests
      Shift everyone along, to free the first 5 rooms.
      forward   room n moves to room n + 5
                guest g takes room g
      backward  a room r above 5 came from room r − 5
                any other room r holds guest r

    Arrival 2: an endless bus
      Double every room number, to free all the odd rooms.
      forward   room n moves to room 2n
                seat s takes room 2s − 1
      backward  an even room r came from room r / 2
                an odd room r holds seat (r + 1) / 2

    Arrival 3: endlessly many buses
      Queue the passengers along diagonals, and give the queue the odd rooms.
      forward   room n moves to room 2n
                bus b, seat s takes room 2q − 1, where q = (b + s − 2)(b + s − 1) / 2 + b
      backward  an even room r came from room r / 2
                an odd room r holds whoever has place q = (r + 1) / 2 in the queue

    Where everyone ends up
      original guest n          room 4n + 20
      arrival 1, guest g        room 4g
      arrival 2, seat s         room 4s − 2
      arrival 3, bus b, seat s  room 2q − 1

    """
  with_tool(() => {
    expect run_command("explain lesson") == CommandResult { stdout: expected }
    expect run_command("explain -", input: lesson) == CommandResult { stdout: expected }
  })
}

test "a bad script exits with 1, and a missing one with 2" with scenarios {
  with_tool(() => {
    expect run_command("explain -", input: "a bus\n0 guests")
      == CommandResult { exit_code: 1, stderr: "hotel: line 2: numbers start from 1, not 0\n" }
    expect run_command("explain -", input: [0xff])
      == CommandResult { exit_code: 1, stderr: "hotel: the script isn't UTF-8 text\n" }
    expect run_command("explain x")
      == CommandResult { exit_code: 2, stderr: "hotel: \"x\": no such file or folder\n" }
  })
}

test "follow lists a guest's rooms" with scenarios {
  expected = """
    original guest 1
      at the start      room 1
      after arrival 1   room 6
      after arrival 2   room 12
      after arrival 3   room 24

    """
  with_tool(() => {
    expect run_command("follow lesson guest 1") == CommandResult { stdout: expected }
    expect run_command("follow lesson 'arrival 2, seat 10^20'").stdout
      .ends_with("after arrival 3   room 399,999,999,999,999,999,998\n")
  })
}

test "trace goes back to where the guest came in" with scenarios {
  expected = """
    room 2,026
      after arrival 3   room 2,026
      after arrival 2   room 1,013
      That's arrival 2, seat 507.

    """
  with_tool(() => {
    expect run_command("trace lesson 2026") == CommandResult { stdout: expected }
  })
}

test "capitals don't matter on the command line" with scenarios {
  with_tool(() => {
    expect run_command("trace lesson Five") == run_command("trace lesson 5")
    expect run_command("follow lesson GUEST Five") == run_command("follow lesson guest 5")
  })
}

test "explain ends with the guests that the script chooses" with scenarios {
  expected = """

    Ada: arrival 1, guest 1
      after arrival 1   room 1

    room 1,000
      after arrival 1   room 1,000
      at the start      room 999
      That's original guest 999.

    """
  input = "a guest\nfollow arrival 1 guest 1 as Ada\ntrace room 1000"
  with_tool(() => {
    expect run_command("explain -", input: input).stdout.ends_with(expected)
  })
}

test "a guest or a room that doesn't exist exits with 1" with scenarios {
  with_tool(() => {
    expect run_command("follow lesson arrival 1 guest 6")
      == CommandResult { exit_code: 1, stderr: "hotel: arrival 1 is only 5 guests\n" }
    expect run_command("trace lesson 0")
      == CommandResult { exit_code: 1, stderr: "hotel: numbers start from 1, not 0\n" }
  })
}

test "draw prints its picture or saves it, but never over the script" with scenarios {
  with_tool(() => {
    printed = run_command("draw lesson").stdout
    expect printed.starts_with("<svg ") and printed.ends_with("</svg>\n")
    expect run_command("draw lesson -o hotel.svg") == CommandResult {}
    expect read_file("hotel.svg") == printed

    expect run_command("draw lesson -o ./lesson")
      == CommandResult { exit_code: 2, stderr: "hotel: --out would overwrite the script\n" }
    expect read_file("lesson") == lesson
    expect run_command("draw lesson -o missing/hotel.svg").exit_code == 3
  })
}

test "draw replaces its file all at once, whatever fails" with scenarios {
  scenarios.run(
    main,
    autostart: false,
    files: [("quiet", "# Nobody"), ("hotel.svg", "old")],
    () => { check_all_or_nothing("draw quiet -o hotel.svg") },
  )
}
