// Reads a teacher's script, which has arrivals or a guest to follow on each line.
import ./arrivals { Arrival }
import ./guests { words_in }
import ./hotel { Guest }
import ./numbers { spells }
import ./script/arrival_lists
import ./script/choices
import ./script/cleaning
import ./script/naming

// If the teacher chose the guest by their room, `traced_at` is the stage at which they have it.
pub data Followed { guest: Guest, name: Text?, traced_at: Int? }

// `names` has an entry for each arrival. They're kept out of `history`, so that nothing which
// describes a guest can show one.
pub data Script { history: List<Arrival>, names: List<Text?>, followed: List<Followed> }

pub data BadLine { number: Int, message: Text }

// Every line that has words brings arrivals, unless it chooses a guest.
spec fn has_arrivals(line: [u8]) -> Bool { words_in(line).size > 0 and not choices.is_choice(line) }

// Whether the last of a line's arrivals has the name that the line gives, and the others have none.
spec fn are_names_of(line: [u8], names: [Text?]) -> Bool {
  names.size > 0
    and naming.gives_name(line, names[names.size - 1])
    and every at in 0..names.size - 1 { names[at] is none }
}

// Whether these are each line's arrivals with their names, in the order written, and no others are
// written anywhere on a line, even in a name.
spec fn are_arrivals_of(history: [Arrival], names: [Text?], lines: [Text]) -> Bool {
  if names.size != history.size { return false }
  line = lines.last() else return history.size == 0
  above = lines[..lines.size - 1]
  if naming.hides_instruction(line) { return false }
  if not has_arrivals(line) { return are_arrivals_of(history, names, above) }
  any start in 0..history.size {
    are_arrivals_of(history[..start], names[..start], above)
      and arrival_lists.is_list_of(line, history[start..])
      and are_names_of(line, names[start..])
  }
}

pub fn read(text: Str) -> Script {
  claim if succeeds {
    are_arrivals_of(result.history, result.names, cleaning.lines_of(text))
  }

  claim if succeeds {
    choices.are_choices_of(result.followed, result.history, cleaning.lines_of(text))
  }

  claim if succeeds {
    every followed in result.followed { hotel.is_staying(result.history, followed.guest) }
  }

  lines = cleaning.lines_of(text)

  // The arrivals come first, since a guest can be chosen above the line that brings them.
  (history, names) = read_arrivals(lines)
  followed = choices.read_choices(history, lines)
  Script { history, names, followed }
}

// Reads a stage of this script, which is 0 for the start or else the number of an arrival.
pub fn Script.read_stage(self, word: Str) -> Int {
  claim if succeeds { 0 <= result <= @history.size and spells(word, result) }

  if word == "0" { 0 } else { guests.read_arrival_number(@history, word) }
}

// Returns the arrivals, and the name of each.
fn read_arrivals(lines: [Text]) -> (List<Arrival>, List<Text?>) {
  claim if succeeds { are_arrivals_of(result.0, result.1, lines) }

  var history = List<Arrival>(), names = List<Text?>()
  for at, line in lines {
    // The lines that are done have given their arrivals, in order.
    invariant are_arrivals_of(history, names, lines[..at])

    // A guest's name is checked here too, or the arrival that it hides would be missed elsewhere.
    naming.check_name(line) catch e { fail BadLine { number: at + 1, message: e.message } }
    if line.is_empty() or choices.chooses_a_guest(line) { continue }
    (listed, name) = arrival_lists.read_list(line) catch e {
      fail BadLine { number: at + 1, message: e.message }
    }

    var new_names: List<Text?> = List.filled(listed.size - 1, none)
    new_names.push(name)
    proof one_more_line(history, names, listed, new_names, lines[..at + 1])
    history.append(listed)
    names.append(new_names)
  }

  (history, names)
}

proof fn one_more_line(
  history: [Arrival],
  names: [Text?],
  listed: [Arrival],
  new_names: [Text?],
  lines: [Text],
) {
  require lines.size > 0, are_arrivals_of(history, names, lines[..lines.size - 1])
  require has_arrivals(lines[lines.size - 1]),
    arrival_lists.is_list_of(lines[lines.size - 1], listed)
  require not naming.hides_instruction(lines[lines.size - 1])
  require new_names.size == listed.size, are_names_of(lines[lines.size - 1], new_names)
  claim are_arrivals_of(history + listed, names + new_names, lines)

  prove (history + listed)[history.size..] == listed
}
