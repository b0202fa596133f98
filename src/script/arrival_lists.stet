// Reads the arrivals that a line lists, as in "five guests, an endless bus".
import ../arrivals { Arrival }
import ../formula { positive }
import ../guests { words_in }
import ../numbers { Mistake, spells }
import ./naming { Phrase }

// Whether these words are a way to write this arrival.
spec fn brings(words: [[u8]], arrival: Arrival) -> Bool {
  match arrival {
    :party(size) => match words {
      ["a", "guest"] => size.value() == 1
      [number, "guest" | "guests"] => spells(number, size.value())
      else => false
    }
    :buses(count) => match words {
      ["a", "bus"] | ["an", "endless" | "infinite", "bus"] => count.value() == 1
      [number, "bus" | "buses"] | [number, "endless" | "infinite", "bus" | "buses"] =>
        spells(number, count.value())
      else => false
    }
    :endless_buses => words is ["endlessly" | "infinitely", "many", "buses"]
  }
}

// Whether the first `count` words of this list are just these arrivals, from left to right, with a
// comma between each and the next.
spec fn lists(list: [u8], count: Int, listed: [Arrival]) -> Bool {
  last = listed.last() else return count == 0
  count <= words_in(list).size and any start in 0..count {
    lists(list, start, listed[..listed.size - 1])
      and (start == 0 or list.word_list()[start - 1].ends_with(","))
      and brings(words_in(list)[start..count], last)
  }
}

// Whether all of these words, up to any "as", are a list of these arrivals.
pub spec fn is_list_of(list: [u8], listed: [Arrival]) -> Bool {
  listed.size > 0 and lists(list, naming.words_before_as(list).size, listed)
}

pub spec fn is_arrival(words: [[u8]]) -> Bool {
  words.size > 0
    and not numbers.is_too_large(words[0])
    and any arrival: Arrival { brings(words, arrival) }
}

// Reads one or more arrivals. Only a comma after an arrival's last word ends it, so "5, guests" is
// one arrival.
pub fn read(list: Phrase) -> List<Arrival> {
  claim if succeeds { is_list_of(list.text, result) }

  (written, words) = (list.text.words().list(), list.words)
  var listed = List<Arrival>(), start = 0
  for next in 1..words.size {
    // The words before `start` have given their arrivals.
    invariant lists(list.text, start, listed)
    invariant start == 0 or written[start - 1].ends_with(",")

    is_last_word = words[next - 1] is "guest" | "guests" | "bus" | "buses"
    if is_last_word and written[next - 1].ends_with(",") {
      listed.push(read_arrival(words[start..next]))
      start = next
    }
  }

  listed.push(read_arrival(words[start..]))
  listed
}

pub fn read_arrival(words: [Text]) -> Arrival {
  claim if succeeds { brings(words, result) }
  claim succeeds == is_arrival(words)

  match words {
    ["endlessly" | "infinitely", "many", "buses"] => :endless_buses
    ["a", "guest"] => :party(positive(1))
    ["a", "bus"] | ["an", "endless" | "infinite", "bus"] => :buses(positive(1))
    [size, "guest" | "guests"] => :party(numbers.read(size))
    [count, "bus" | "buses"] if count is not "endless" | "infinite" => :buses(numbers.read(count))
    [count, "endless" | "infinite", "bus" | "buses"] => :buses(numbers.read(count))
    else => fail Mistake {
      message: "expected a line such as \"5 guests\", \"an endless bus\", \"3 buses\", "
        + "\"endlessly many buses\", \"follow guest 1\" or \"trace room 100\". "
        + "A line may list arrivals, with a comma and a space between them",
    }
  }
}
