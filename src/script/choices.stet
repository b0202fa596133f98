// Reads the `follow` and `trace` lines, which choose guests.
import ../arrivals { Arrival }
import ../guests { words_in }
import ../hotel { Guest }
import ../numbers { Mistake, spells }
import ../script { BadLine, Followed }
import ./naming { Phrase }

// A line that chooses a guest, who can't be looked up until all the arrivals are known.
pub data Choice { line_number: Int, phrase: Phrase }

pub spec fn is_choice(line: [u8]) -> Bool { words_in(line) is ["follow" | "trace", ..] }

// Whether this line describes this guest, or their room at the end or after the arrival that it
// gives.
spec fn chooses(line: [u8], history: [Arrival], guest: Guest) -> Bool {
  words = naming.words_before_as(line)
  match words {
    ["follow", ..] => guests.describes(words[1..], history, guest)
    ["trace", "room", room] => spells(room, hotel.final_room(history, guest))
    ["trace", "room", room, "after", "arrival", number] => any stage in 1..=history.size {
      spells(number, stage)
        and hotel.is_staying(history[..stage], guest)
        and spells(room, hotel.final_room(history[..stage], guest))
    }
    else => false
  }
}

// Whether each line that chooses a guest has them followed, and nobody else is.
pub spec fn are_choices_of(followed: [Followed], history: [Arrival], lines: [Text]) -> Bool {
  (every line in lines {
    if is_choice(line) {
      any chosen in followed { chooses(line, history, chosen.guest) }
    }
  })
    and every chosen in followed {
      any line in lines { chooses(line, history, chosen.guest) }
    }
}

// Whether these are all the lines that choose a guest, and no others.
pub spec fn are_all_in(choices: [Choice], lines: [Text]) -> Bool {
  (every line in lines {
    if is_choice(line) {
      any choice in choices { choice.phrase.text == line }
    }
  })
    and every choice in choices {
      any line in lines { choice.phrase.text == line }
    }
}

pub fn chooses_a_guest(line: Str) -> Bool { guests.words_of(line) is ["follow" | "trace", ..] }

pub fn read(history: [Arrival], choices: [Choice]) -> List<Followed> {
  claim if succeeds {
    every choice in choices {
      any chosen in result { chooses(choice.phrase.text, history, chosen.guest) }
    }
  }

  claim if succeeds {
    every chosen in result {
      hotel.is_staying(history, chosen.guest)
        and any choice in choices { chooses(choice.phrase.text, history, chosen.guest) }
    }
  }

  var followed = List<Followed>()
  for choice in choices {
    next = read_followed(history, choice.phrase) catch e {
      fail BadLine { number: choice.line_number, message: e.message }
    }

    // A traced room may well turn out to hold a guest who's already followed.
    if followed.find_where(earlier => earlier.guest == next.guest) is some(found) {
      if followed[found].name is none { followed[found].name = next.name }
      if followed[found].traced_at is none { followed[found].traced_at = next.traced_at }
    } else {
      followed.push(next)
    }
  }

  followed
}

// Reads "follow GUEST", "trace room NUMBER" or "trace room NUMBER after arrival NUMBER", any of
// which may end with "as NAME".
fn read_followed(history: [Arrival], phrase: Phrase) -> Followed {
  claim if succeeds {
    hotel.is_staying(history, result.guest) and chooses(phrase.text, history, result.guest)
  }

  name = phrase.given_name()
  match phrase.words {
    ["trace", "room", room] => {
      Followed { guest: hotel.guest_in(history, numbers.read(room)), name, traced_at: history.size }
    }
    ["trace", "room", room, "after", "arrival", number] => {
      stage = guests.read_arrival_number(history, number)
      Followed {
        guest: hotel.guest_in(history[..stage], numbers.read(room)),
        name,
        traced_at: stage,
      }
    }
    ["follow", ..] => {
      Followed { guest: guests.read_words(history, phrase.words[1..]), name, traced_at: none }
    }
    ["trace", "room", _, "after", ..] => {
      fail Mistake { message: "expected a line such as \"trace room 7 after arrival 2\"" }
    }
    else => fail Mistake { message: "expected a line such as \"trace room 100\"" }
  }
}
