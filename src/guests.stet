// How guests are described, as in "arrival 2 seat 7". Whatever `describe` writes, `read` accepts.
// A name is something else: it's what follows "as" in a script.
import big
import ./arrivals { Arrival }
import ./diagonals { Ticket }
import ./formula { Positive, positive }
import ./hotel { Guest }
import ./numbers { Mistake, exact, spells }

pub spec fn words_in(phrase: [u8]) -> List<List<u8>> {
  phrase.word_list().map(word => (word.strip_suffix(",") else word).lower_ascii())
}

// Splits a phrase into words in lower case, without the commas that end them.
pub fn words_of(phrase: Str) -> List<Text> {
  claim result == words_in(phrase)

  phrase.words().map(word => word.trim_suffix(",").lower_ascii())
}

// Whether these words are a description of this guest.
pub spec fn describes(words: [[u8]], history: [Arrival], guest: Guest) -> Bool {
  match words {
    ["guest", number] | ["original", "guest", number] =>
      guest is :original(room) and spells(number, room.value())
    ["arrival", number, ..] => guest is :newcomer(at, ticket)
      and at < history.size
      and spells(number, at + 1)
      and describes_ticket(words[2..], history[at], ticket)
    else => false
  }
}

// The bus can be left out only where there's no choice of one.
spec fn describes_ticket(words: [[u8]], arrival: Arrival, ticket: Ticket) -> Bool {
  match words {
    ["guest", seat] => arrival is :party(_) and spells(seat, ticket.seat.value())
    ["seat", seat] =>
      arrival is :buses(count) and count.value() == 1 and spells(seat, ticket.seat.value())
    ["bus", bus, "seat", seat] =>
      spells(bus, ticket.bus.value()) and spells(seat, ticket.seat.value())
    else => false
  }
}

// Reads a description such as "guest 7" or "arrival 3 bus 2 seat 9", and checks that this guest
// exists.
pub fn read(history: [Arrival], phrase: Str) -> Guest {
  claim if succeeds {
    hotel.is_staying(history, result) and describes(words_in(phrase), history, result)
  }

  read_words(history, words_of(phrase))
}

pub fn read_words(history: [Arrival], words: [Text]) -> Guest {
  claim if succeeds {
    hotel.is_staying(history, result) and describes(words, history, result)
  }

  match words {
    ["guest", room] | ["original", "guest", room] => :original(numbers.read(room))
    ["arrival", number, ..] =>
      read_newcomer(history, read_arrival_number(history, number) - 1, words[2..])
    else => fail Mistake {
      message: "name a guest as in \"guest 7\", \"arrival 1 guest 3\", \"arrival 2 seat 5\" or "
        + "\"arrival 3 bus 2 seat 9\"",
    }
  }
}

// Reads the number of one of these arrivals.
pub fn read_arrival_number(history: [Arrival], word: Str) -> Int {
  claim if succeeds { 1 <= result <= history.size and spells(word, result) }

  number = numbers.read(word)
  if number.compare(big.Integer.from_int(history.size)) > 0 {
    fail Mistake {
      message: "there's no arrival {exact(number)}, as the script has "
        + history.size.with_noun("arrival", "arrivals"),
    }
  }

  number.to_int() else panic("it's at most the list's size")
}

fn read_newcomer(history: [Arrival], at: Int, words: [Text]) -> Guest {
  arrival = history[at]
  ticket = read_ticket(arrival, words) else fail Mistake {
    message: "arrival {at + 1} is {describe_arrival(arrival)}, so write "
      + "\"arrival {at + 1} {ticket_pattern(arrival)}\"",
  }

  if not arrival.brings(ticket) {
    fail Mistake { message: "arrival {at + 1} is only {describe_arrival(arrival)}" }
  }

  :newcomer(at, ticket)
}

fn read_ticket(arrival: Arrival, words: [Text]) -> Ticket? {
  is_party = arrival is :party(_)
  match words {
    ["guest", seat] if is_party => Ticket { bus: positive(1), seat: numbers.read(seat) }
    ["seat", seat] if is_one_bus(arrival) => Ticket { bus: positive(1), seat: numbers.read(seat) }
    ["bus", bus, "seat", seat] if not is_party => {
      Ticket { bus: numbers.read(bus), seat: numbers.read(seat) }
    }
    else => none
  }
}

pub fn is_one_bus(arrival: Arrival) -> Bool { arrival is :buses(count) and count == positive(1) }

// Describes a newcomer within their arrival. The bus and the seat may be numbers or letters.
pub fn describe_ticket(arrival: Arrival, bus: Str, seat: Str) -> Text {
  if arrival is :party(_) { return "guest {seat}" }
  if is_one_bus(arrival) { "seat {seat}" } else { "bus {bus}, seat {seat}" }
}

fn ticket_pattern(arrival: Arrival) -> Text { describe_ticket(arrival, "NUMBER", "NUMBER") }

pub fn describe(history: [Arrival], guest: Guest) -> Text {
  match guest {
    :original(room) => "original guest {exact(room)}"
    :newcomer(at, ticket) => {
      "arrival {at + 1}, {describe_ticket(history[at], exact(ticket.bus), exact(ticket.seat))}"
    }
  }
}

pub fn describe_arrival(arrival: Arrival) -> Text {
  match arrival {
    :party(size) => if size == positive(1) { "1 guest" } else { "{exact(size)} guests" }
    :buses(_) if is_one_bus(arrival) => "an endless bus"
    :buses(count) => "{exact(count)} endless buses"
    :endless_buses => "endlessly many buses"
  }
}
