// Reads a teacher's script, which has arrivals or a guest to follow on each line.
import ./arrivals { Arrival }
import ./formula { positive }
import ./guests { words_in }
import ./hotel { Guest }
import ./numbers { Mistake, spells }

// If the teacher chose the guest by their room, `traced_at` is the stage at which they have it.
pub data Followed { guest: Guest, name: Text?, traced_at: Int? }

// `names` has an entry for each arrival. They're kept out of `history`, so that nothing which
// describes a guest can show one.
pub data Script { history: List<Arrival>, names: List<Text?>, followed: List<Followed> }

pub data BadLine { number: Int, message: Text }

// A script's lines, without a byte order mark, comments or the spaces around them.
spec fn lines_in(text: [u8]) -> List<List<u8>> {
  plain = text
    .replace("\r\n", "\n")
    .replace("\r", "\n")
    .replace("\u{b}", "\n")
    .replace("\u{c}", "\n")
    .replace("\u{85}", "\n")
    .replace("\u{2028}", "\n")
    .replace("\u{2029}", "\n")
    .replace("\t", " ")
    .replace("\u{a0}", " ")
    .replace("\u{202f}", " ")
  (plain.strip_prefix("\u{feff}") else plain).line_list().map(line => before_comment(line).trim())
}

// Once a name has begun, it takes a space before a # to start a comment.
spec fn before_comment(line: [u8]) -> [u8] {
  start = line.cut('#').0
  words = words_in(start)
  has_name = any at in 1..words.size { words[at - 1] == "as" }
  if has_name { line[..line.find_bytes(" #") else line.size] } else { start }
}

spec fn is_choice(line: [u8]) -> Bool { words_in(line) is ["follow" | "trace", ..] }

// Every line that has words brings arrivals, unless it chooses a guest.
spec fn has_arrivals(line: [u8]) -> Bool { words_in(line).size > 0 and not is_choice(line) }

// Whether these words are a way to write this arrival.
spec fn brings(words: [[u8]], arrival: Arrival) -> Bool {
  match arrival {
    :party(size) => match words {
      ["a", "guest"] => size.value() == 1
      [number, "guest" | "guests"] => spells(number, size.value())
      else => false
    }
    :buses(count) => match words {
      ["a", "bus"] | ["an", "endless" | "infinite", "bus"] => count.value() == 1
      [number, "bus" | "buses"] | [number, "endless" | "infinite", "bus" | "buses"] =>
        spells(number, count.value())
      else => false
    }
    :endless_buses => words is ["endlessly" | "infinitely", "many", "buses"]
  }
}

// Whether the first `count` words of this list are just these arrivals, from left to right, with a
// comma between each and the next.
spec fn lists(list: [u8], count: Int, listed: [Arrival]) -> Bool {
  last = listed.last() else return count == 0
  count <= words_in(list).size and any start in 0..count {
    lists(list, start, listed[..listed.size - 1])
      and (start == 0 or list.word_list()[start - 1].ends_with(","))
      and brings(words_in(list)[start..count], last)
  }
}

// Whether all of this line's words, up to an "as" or a full stop at the end, are a list of these
// arrivals.
spec fn is_list_of(line: [u8], listed: [Arrival]) -> Bool {
  list = line.strip_suffix(".") else line
  words = words_in(list)
  listed.size > 0 and lists(list, words.find_where(word => word == "as") else words.size, listed)
}

// Whether this is what follows the line's first "as", without one full stop at the end and with a
// space between each word and the next. A line with no "as" gives no name.
spec fn gives_name(line: [u8], name: Text?) -> Bool {
  list = line.strip_suffix(".") else line
  at = words_in(list).find_where(word => word == "as") else return name is none
  words = list.word_list()[at + 1..]
  words.size > 0 and name is some(given) and given == words.join(" ")
}

// Whether the last of a line's arrivals has the name that the line gives, and the others have none.
spec fn are_names_of(line: [u8], names: [Text?]) -> Bool {
  names.size > 0
    and gives_name(line, names[names.size - 1])
    and every at in 0..names.size - 1 { names[at] is none }
}

// Whether these words are an arrival that a script accepts, or the start of a choice or a stage.
spec fn is_instruction(words: [[u8]]) -> Bool {
  match words {
    ["follow", "guest" | "arrival"] | ["follow", "original", "guest"] => true
    ["trace", "room"] | ["after", "arrival"] => true
    else => is_arrival(words)
  }
}

spec fn is_arrival(words: [[u8]]) -> Bool {
  words.size > 0
    and not numbers.is_too_large(words[0])
    and any arrival: Arrival { brings(words, arrival) }
}

spec fn has_instruction(words: [[u8]]) -> Bool {
  any start in 0..words.size {
    any end in start..=words.size { is_instruction(words[start..end]) }
  }
}

// Whether this is a comma or a full stop, other than one inside a number such as 1,000 or 2.5.
spec fn is_pause(text: [u8], at: Int) -> Bool {
  0 <= at < text.size
    and text[at] is ',' | '.'
    and not (0 < at < text.size - 1 and text[at - 1].is_digit() and text[at + 1].is_digit())
}

spec fn without_pauses(text: [u8]) -> List<u8> {
  range_list(0, text.size).map(at => if is_pause(text, at) { ' ' } else { text[at] })
}

// Whether there's an instruction after this line's first "as", where it would pass for a name.
spec fn hides_instruction(line: [u8]) -> Bool {
  at = words_in(line).find_where(word => word == "as") else return false
  has_instruction(words_in(without_pauses(line.word_list()[at + 1..].join(" "))))
}

// Whether these are each line's arrivals with their names, in the order written, and no others are
// written anywhere on a line, even in a name.
spec fn are_arrivals_of(history: [Arrival], names: [Text?], lines: [Text]) -> Bool {
  if names.size != history.size { return false }
  line = lines.last() else return history.size == 0
  above = lines[..lines.size - 1]
  if hides_instruction(line) { return false }
  if not has_arrivals(line) { return are_arrivals_of(history, names, above) }
  any start in 0..history.size {
    are_arrivals_of(history[..start], names[..start], above)
      and is_list_of(line, history[start..])
      and are_names_of(line, names[start..])
  }
}

// Whether this line describes this guest, or their room at the end or after the arrival that it
// gives.
spec fn chooses(line: [u8], history: [Arrival], guest: Guest) -> Bool {
  all = words_in(line)
  words = all[..all.find_where(word => word == "as") else all.size]
  match words {
    ["follow", ..] => guests.describes(words[1..], history, guest)
    ["trace", "room", room] => spells(room, hotel.final_room(history, guest))
    ["trace", "room", room, "after", "arrival", number] => any stage in 1..=history.size {
      spells(number, stage)
        and hotel.is_staying(history[..stage], guest)
        and spells(room, hotel.final_room(history[..stage], guest))
    }
    else => false
  }
}

// Whether each line that chooses a guest has them followed, and nobody else is.
spec fn are_choices_of(followed: [Followed], history: [Arrival], lines: [Text]) -> Bool {
  (every line in lines {
    if is_choice(line) {
      any chosen in followed { chooses(line, history, chosen.guest) }
    }
  })
    and every chosen in followed {
      any line in lines { chooses(line, history, chosen.guest) }
    }
}

pub fn read(text: Str) -> Script {
  claim if succeeds {
    are_arrivals_of(result.history, result.names, lines_of(text))
  }

  claim if succeeds {
    are_choices_of(result.followed, result.history, lines_of(text))
  }

  claim if succeeds {
    every followed in result.followed { hotel.is_staying(result.history, followed.guest) }
  }

  lines = lines_of(text)

  // The arrivals come first, since a guest can be chosen above the line that brings them.
  (history, names) = read_arrivals(lines)
  followed = read_choices(history, lines)
  Script { history, names, followed }
}

// Reads a stage of this script, which is 0 for the start or else the number of an arrival.
pub fn Script.read_stage(self, word: Str) -> Int {
  claim if succeeds { 0 <= result <= @history.size and spells(word, result) }

  if word == "0" { 0 } else { guests.read_arrival_number(@history, word) }
}

// The script's lines, with plain spaces and without their comments. Each of Unicode's line breaks
// ends a line, or else a comment would hide the arrivals that are seen below it.
fn lines_of(text: Str) -> List<Text> {
  claim result == lines_in(text)

  plain = text
    .replace("\r\n", "\n")
    .replace("\r", "\n")
    .replace("\u{b}", "\n")
    .replace("\u{c}", "\n")
    .replace("\u{85}", "\n")
    .replace("\u{2028}", "\n")
    .replace("\u{2029}", "\n")
    .replace("\t", " ")
    .replace("\u{a0}", " ")
    .replace("\u{202f}", " ")
  plain.lines().map(line => "{without_comment(line).trim()}")
}

// A # that comes straight after a character of a name is part of it, as in "as C#".
fn without_comment(line: Str) -> Str {
  claim result == before_comment(line)

  (start, some(_)) = line.cut('#') else return line
  words = guests.words_of(start)
  is_in_name = words.size > 0 and words[..words.size - 1].has("as")
  if is_in_name { line[..line.find_bytes(" #") else line.size] } else { start }
}

fn chooses_a_guest(line: Str) -> Bool { guests.words_of(line) is ["follow" | "trace", ..] }

// Returns the arrivals, and the name of each.
fn read_arrivals(lines: [Text]) -> (List<Arrival>, List<Text?>) {
  claim if succeeds { are_arrivals_of(result.0, result.1, lines) }

  var history = List<Arrival>(), names = List<Text?>()
  for at, line in lines {
    // The lines that are done have given their arrivals, in order.
    invariant are_arrivals_of(history, names, lines[..at])

    // A guest's name is checked here too, or the arrival that it hides would be missed elsewhere.
    check_name(line) catch e { fail BadLine { number: at + 1, message: e.message } }
    if line.is_empty() or chooses_a_guest(line) { continue }
    (listed, name) = read_list(line) catch e { fail BadLine { number: at + 1, message: e.message } }
    var new_names: List<Text?> = List.filled(listed.size - 1, none)
    new_names.push(name)
    proof one_more_line(history, names, listed, new_names, lines[..at + 1])
    history.append(listed)
    names.append(new_names)
  }

  (history, names)
}

proof fn one_more_line(
  history: [Arrival],
  names: [Text?],
  listed: [Arrival],
  new_names: [Text?],
  lines: [Text],
) {
  require lines.size > 0, are_arrivals_of(history, names, lines[..lines.size - 1])
  require has_arrivals(lines[lines.size - 1]), is_list_of(lines[lines.size - 1], listed)
  require not hides_instruction(lines[lines.size - 1])
  require new_names.size == listed.size, are_names_of(lines[lines.size - 1], new_names)
  claim are_arrivals_of(history + listed, names + new_names, lines)

  prove (history + listed)[history.size..] == listed
}

// Reads a line of one or more arrivals, and any name for the last of them. Only a comma after an
// arrival's last word ends it, so "5, guests" is one arrival.
fn read_list(line: Str) -> (List<Arrival>, Text?) {
  claim if succeeds { words_in(line).size > 0 and is_list_of(line, result.0) }
  claim if succeeds { gives_name(line, result.1) }

  list = line.trim_suffix(".")
  (written, words) = (list.words().list(), guests.words_of(list))
  (end, name) = read_name(written, words)
  var listed = List<Arrival>(), start = 0
  for next in 1..end {
    // The words before `start` have given their arrivals.
    invariant lists(list, start, listed)
    invariant start == 0 or written[start - 1].ends_with(",")

    is_last_word = words[next - 1] is "guest" | "guests" | "bus" | "buses"
    if is_last_word and written[next - 1].ends_with(",") {
      listed.push(read_arrival(words[start..next]))
      start = next
    }
  }

  listed.push(read_arrival(words[start..end]))
  (listed, name)
}

// Returns how many of a line's words come before its first "as", and the name that follows it.
// `written` has the same words, with their capitals and commas.
fn read_name(written: [Str], words: [Text]) -> (Int, Text?) {
  end = words.find_where(word => word == "as") else return (words.size, none)
  if end == written.size - 1 { fail Mistake { message: "expected a name after \"as\"" } }
  (end, written[end + 1..].join(" "))
}

// A name is the rest of its line, so anything else that's written there would be lost in it.
fn check_name(line: Str) {
  claim fails == hides_instruction(line)

  at = guests.words_of(line).find_where(word => word == "as") else return
  words = guests.words_of(with_spaces_for_pauses(line.words().list()[at + 1..].join(" ")))
  for start in 0..words.size {
    invariant every earlier in 0..start {
      every end in earlier..=words.size { not is_instruction(words[earlier..end]) }
    }

    // Every instruction has two or three words.
    for end in start + 2..min(start + 3, words.size) + 1 {
      invariant every shorter in start..end {
        if shorter <= words.size { not is_instruction(words[start..shorter]) }
      }

      if reads_as_instruction(words[start..end]) {
        fail Mistake {
          message: "a name can't have \"{words[start..end].join(" ")}\" in it, "
            + "so move those words or reword the name",
        }
      }
    }
  }
}

// Commas and full stops part words as spaces do, unless they're inside a number.
fn with_spaces_for_pauses(name: Str) -> Text {
  claim result == without_pauses(name)

  spaced: List<u8> = List.filled_by(name.size, at => {
    is_in_number = 0 < at < name.size - 1 and name[at - 1].is_digit() and name[at + 1].is_digit()
    if name[at] is ',' | '.' and not is_in_number { ' ' } else { name[at] }
  })

  spaced.into_text() else panic("only ASCII was replaced")
}

fn reads_as_instruction(words: [Text]) -> Bool {
  claim result == is_instruction(words)

  match words {
    ["follow", "guest" | "arrival"] | ["follow", "original", "guest"] => true
    ["trace", "room"] | ["after", "arrival"] => true
    else => {
      _ = read_arrival(words) catch _ { return false }
      true
    }
  }
}

fn read_arrival(words: [Text]) -> Arrival {
  claim if succeeds { brings(words, result) }
  claim succeeds == is_arrival(words)

  match words {
    ["endlessly" | "infinitely", "many", "buses"] => :endless_buses
    ["a", "guest"] => :party(positive(1))
    ["a", "bus"] | ["an", "endless" | "infinite", "bus"] => :buses(positive(1))
    [size, "guest" | "guests"] => :party(numbers.read(size))
    [count, "bus" | "buses"] if count is not "endless" | "infinite" => :buses(numbers.read(count))
    [count, "endless" | "infinite", "bus" | "buses"] => :buses(numbers.read(count))
    else => fail Mistake {
      message: "expected a line such as \"5 guests\", \"an endless bus\", \"3 buses\", "
        + "\"endlessly many buses\", \"follow guest 1\" or \"trace room 100\". "
        + "A line may list arrivals, with a comma and a space between them",
    }
  }
}

fn read_choices(history: [Arrival], lines: [Text]) -> List<Followed> {
  claim if succeeds { are_choices_of(result, history, lines) }
  claim if succeeds {
    every chosen in result { hotel.is_staying(history, chosen.guest) }
  }

  var followed = List<Followed>()
  for at, line in lines {
    if not chooses_a_guest(line) { continue }
    next = read_followed(history, line) catch e {
      fail BadLine { number: at + 1, message: e.message }
    }

    // A traced room may well turn out to hold a guest who's already followed.
    if followed.find_where(earlier => earlier.guest == next.guest) is some(found) {
      if followed[found].name is none { followed[found].name = next.name }
      if followed[found].traced_at is none { followed[found].traced_at = next.traced_at }
    } else {
      followed.push(next)
    }
  }

  followed
}

// Reads "follow GUEST", "trace room NUMBER" or "trace room NUMBER after arrival NUMBER", any of
// which may end with "as NAME".
fn read_followed(history: [Arrival], line: Str) -> Followed {
  claim if succeeds {
    hotel.is_staying(history, result.guest) and chooses(line, history, result.guest)
  }

  (written, words) = (line.words().list(), guests.words_of(line))
  (end, name) = read_name(written, words)

  match words[..end] {
    ["trace", "room", room] => {
      Followed { guest: hotel.guest_in(history, numbers.read(room)), name, traced_at: history.size }
    }
    ["trace", "room", room, "after", "arrival", number] => {
      stage = guests.read_arrival_number(history, number)
      Followed {
        guest: hotel.guest_in(history[..stage], numbers.read(room)),
        name,
        traced_at: stage,
      }
    }
    ["follow", ..] => {
      Followed { guest: guests.read_words(history, words[1..end]), name, traced_at: none }
    }
    ["trace", "room", _, "after", ..] => {
      fail Mistake { message: "expected a line such as \"trace room 7 after arrival 2\"" }
    }
    else => fail Mistake { message: "expected a line such as \"trace room 100\"" }
  }
}
