// Reads the arrivals that a line lists, as in "five guests, an endless bus".
import ../arrivals { Arrival }
import ../formula { positive }
import ../guests { words_in }
import ../numbers { Mistake, spells }
import ./naming

// Whether these words are a way to write this arrival.
spec fn brings(words: [[u8]], arrival: Arrival) -> Bool {
  match arrival {
    :party(size) => match words {
      ["a", "guest"] => size.value() == 1
      [number, "guest" | "guests"] => spells(number, size.value())
      else => false
    }
    :buses(count) => match words {
      ["a", "bus"] | ["an", "endless" | "infinite", "bus"] => count.value() == 1
      [number, "bus" | "buses"] | [number, "endless" | "infinite", "bus" | "buses"] =>
        spells(number, count.value())
      else => false
    }
    :endless_buses => words is ["endlessly" | "infinitely", "many", "buses"]
  }
}

// Whether the first `count` words of this list are just these arrivals, from left to right, with a
// comma between each and the next.
spec fn lists(list: [u8], count: Int, listed: [Arrival]) -> Bool {
  last = listed.last() else return count == 0
  count <= words_in(list).size and any start in 0..count {
    lists(list, start, listed[..listed.size - 1])
      and (start == 0 or list.word_list()[start - 1].ends_with(","))
      and brings(words_in(list)[start..count], last)
  }
}

// Whether all of this line's words, up to an "as" or a full stop at the end, are a list of these
// arrivals.
pub spec fn is_list_of(line: [u8], listed: [Arrival]) -> Bool {
  list = line.strip_suffix(".") else line
  words = words_in(list)
  listed.size > 0 and lists(list, words.find_where(word => word == "as") else words.size, listed)
}

pub spec fn is_arrival(words: [[u8]]) -> Bool {
  words.size > 0
    and not numbers.is_too_large(words[0])
    and any arrival: Arrival { brings(words, arrival) }
}

// Reads a line of one or more arrivals, and any name for the last of them. Only a comma after an
// arrival's last word ends it, so "5, guests" is one arrival.
pub fn read_list(line: Str) -> (List<Arrival>, Text?) {
  claim if succeeds { words_in(line).size > 0 and is_list_of(line, result.0) }

  claim if succeeds { naming.gives_name(line, result.1) }

  list = line.trim_suffix(".")
  (written, words) = (list.words().list(), guests.words_of(list))
  (end, name) = naming.read_name(written, words)
  var listed = List<Arrival>(), start = 0
  for next in 1..end {
    // The words before `start` have given their arrivals.
    invariant lists(list, start, listed)
    invariant start == 0 or written[start - 1].ends_with(",")

    is_last_word = words[next - 1] is "guest" | "guests" | "bus" | "buses"
    if is_last_word and written[next - 1].ends_with(",") {
      listed.push(read_arrival(words[start..next]))
      start = next
    }
  }

  listed.push(read_arrival(words[start..end]))
  (listed, name)
}

pub fn read_arrival(words: [Text]) -> Arrival {
  claim if succeeds { brings(words, result) }
  claim succeeds == is_arrival(words)

  match words {
    ["endlessly" | "infinitely", "many", "buses"] => :endless_buses
    ["a", "guest"] => :party(positive(1))
    ["a", "bus"] | ["an", "endless" | "infinite", "bus"] => :buses(positive(1))
    [size, "guest" | "guests"] => :party(numbers.read(size))
    [count, "bus" | "buses"] if count is not "endless" | "infinite" => :buses(numbers.read(count))
    [count, "endless" | "infinite", "bus" | "buses"] => :buses(numbers.read(count))
    else => fail Mistake {
      message: "expected a line such as \"5 guests\", \"an endless bus\", \"3 buses\", "
        + "\"endlessly many buses\", \"follow guest 1\" or \"trace room 100\". "
        + "A line may list arrivals, with a comma and a space between them",
    }
  }
}
