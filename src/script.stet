// Reads a teacher's script, which has an arrival or a guest to follow on each line.
import ./arrivals { Arrival }
import ./formula { positive }
import ./guests
import ./hotel { Guest }
import ./numbers { Mistake }

// `is_traced` means that the teacher chose the guest by the room that they end up in.
pub data Followed { guest: Guest, name: Text?, is_traced: Bool }

pub data Script { history: List<Arrival>, followed: List<Followed> }

pub data BadLine { number: Int, message: Text }

pub fn read(text: Str) -> Script {
  claim if succeeds {
    every followed in result.followed { hotel.is_staying(result.history, followed.guest) }
  }

  lines = lines_of(text)

  // The arrivals come first, since a guest can be named above the line that brings them.
  var history = List<Arrival>()
  for at, line in lines {
    if line.is_empty() or names_a_guest(line) { continue }
    arrival = read_arrival(line) catch e { fail BadLine { number: at + 1, message: e.message } }
    history.push(arrival)
  }

  var followed = List<Followed>()
  for at, line in lines {
    if not names_a_guest(line) { continue }
    next = read_followed(history, line) catch e {
      fail BadLine { number: at + 1, message: e.message }
    }

    // A traced room may well turn out to hold a guest who's already followed.
    if followed.find_where(earlier => earlier.guest == next.guest) is some(found) {
      if followed[found].name is none { followed[found].name = next.name }
      if next.is_traced { followed[found].is_traced = true }
    } else {
      followed.push(next)
    }
  }

  Script { history, followed }
}

// The script's lines, without their comments. A lone CR ends a line too, or else one comment would
// hide all the arrivals after it.
fn lines_of(text: Str) -> List<Text> {
  plain = text.replace("\r\n", "\n").replace("\r", "\n")
  plain.lines().map(line => "{line.cut('#').0.trim()}")
}

fn names_a_guest(line: Str) -> Bool { guests.words_of(line) is ["follow" | "trace", ..] }

fn read_arrival(line: Str) -> Arrival {
  match guests.words_of(line) {
    ["endlessly", "many", "buses"] => :endless_buses
    ["a", "guest"] => :party(positive(1))
    ["a", "bus"] | ["an", "endless", "bus"] => :buses(positive(1))
    [size, "guest" | "guests"] => :party(numbers.read(size))
    [count, "bus" | "buses"] if count != "endless" => :buses(numbers.read(count))
    [count, "endless", "bus" | "buses"] => :buses(numbers.read(count))
    else => fail Mistake {
      message: "expected a line such as \"5 guests\", \"an endless bus\", \"3 buses\", "
        + "\"endlessly many buses\", \"follow guest 1\" or \"trace room 100\"",
    }
  }
}

// Reads "follow GUEST" or "trace room NUMBER", either of which may end with "as NAME".
fn read_followed(history: [Arrival], line: Str) -> Followed {
  written = line.words().list()
  end = written.find_where(word => word.equals_no_case_ascii("as")) else written.size
  if end == written.size - 1 { fail Mistake { message: "expected a name after \"as\"" } }
  name: Text? = if end < written.size { written[end + 1..].join(" ") } else { none }

  match guests.words_of(written[..end].join(" ")) {
    ["trace", "room", room] => {
      Followed { guest: hotel.guest_in(history, numbers.read(room)), name, is_traced: true }
    }
    ["follow", ..] => {
      Followed { guest: guests.read(history, written[1..end].join(" ")), name, is_traced: false }
    }
    else => fail Mistake { message: "expected a line such as \"trace room 100\"" }
  }
}
