// Reads the `follow` and `trace` lines, which choose guests.
import ../arrivals { Arrival }
import ../guests { words_in }
import ../hotel { Guest }
import ../numbers { Mistake, spells }
import ../script { BadLine, Followed }
import ./naming

pub spec fn is_choice(line: [u8]) -> Bool { words_in(line) is ["follow" | "trace", ..] }

// Whether this line describes this guest, or their room at the end or after the arrival that it
// gives.
spec fn chooses(line: [u8], history: [Arrival], guest: Guest) -> Bool {
  all = words_in(line)
  words = all[..all.find_where(word => word == "as") else all.size]
  match words {
    ["follow", ..] => guests.describes(words[1..], history, guest)
    ["trace", "room", room] => spells(room, hotel.final_room(history, guest))
    ["trace", "room", room, "after", "arrival", number] => any stage in 1..=history.size {
      spells(number, stage)
        and hotel.is_staying(history[..stage], guest)
        and spells(room, hotel.final_room(history[..stage], guest))
    }
    else => false
  }
}

// Whether each line that chooses a guest has them followed, and nobody else is.
pub spec fn are_choices_of(followed: [Followed], history: [Arrival], lines: [Text]) -> Bool {
  (every line in lines {
    if is_choice(line) {
      any chosen in followed { chooses(line, history, chosen.guest) }
    }
  })
    and every chosen in followed {
      any line in lines { chooses(line, history, chosen.guest) }
    }
}

pub fn chooses_a_guest(line: Str) -> Bool { guests.words_of(line) is ["follow" | "trace", ..] }

pub fn read_choices(history: [Arrival], lines: [Text]) -> List<Followed> {
  claim if succeeds { are_choices_of(result, history, lines) }
  claim if succeeds {
    every chosen in result { hotel.is_staying(history, chosen.guest) }
  }

  var followed = List<Followed>()
  for at, line in lines {
    if not chooses_a_guest(line) { continue }
    next = read_followed(history, line) catch e {
      fail BadLine { number: at + 1, message: e.message }
    }

    // A traced room may well turn out to hold a guest who's already followed.
    if followed.find_where(earlier => earlier.guest == next.guest) is some(found) {
      if followed[found].name is none { followed[found].name = next.name }
      if followed[found].traced_at is none { followed[found].traced_at = next.traced_at }
    } else {
      followed.push(next)
    }
  }

  followed
}

// Reads "follow GUEST", "trace room NUMBER" or "trace room NUMBER after arrival NUMBER", any of
// which may end with "as NAME".
fn read_followed(history: [Arrival], line: Str) -> Followed {
  claim if succeeds {
    hotel.is_staying(history, result.guest) and chooses(line, history, result.guest)
  }

  (written, words) = (line.words().list(), guests.words_of(line))
  (end, name) = naming.read_name(written, words)

  match words[..end] {
    ["trace", "room", room] => {
      Followed { guest: hotel.guest_in(history, numbers.read(room)), name, traced_at: history.size }
    }
    ["trace", "room", room, "after", "arrival", number] => {
      stage = guests.read_arrival_number(history, number)
      Followed {
        guest: hotel.guest_in(history[..stage], numbers.read(room)),
        name,
        traced_at: stage,
      }
    }
    ["follow", ..] => {
      Followed { guest: guests.read_words(history, words[1..end]), name, traced_at: none }
    }
    ["trace", "room", _, "after", ..] => {
      fail Mistake { message: "expected a line such as \"trace room 7 after arrival 2\"" }
    }
    else => fail Mistake { message: "expected a line such as \"trace room 100\"" }
  }
}
