// Reads a teacher's script, which has arrivals or a guest to follow on each line. The modules in
// script/ each read one part of a line, and this one puts the lines together.
import ./arrivals { Arrival }
import ./guests { words_in }
import ./hotel { Guest }
import ./numbers { spells }
import ./script/arrival_lists
import ./script/choices { Choice }
import ./script/cleaning
import ./script/naming

// If the teacher chose the guest by their room, `traced_at` is the stage at which they have it.
pub data Followed { guest: Guest, name: Text?, traced_at: Int? }

// `names` has an entry for each arrival. They're kept out of `history`, so that nothing which
// describes a guest can show one.
pub data Script { history: List<Arrival>, names: List<Text?>, followed: List<Followed> }

pub data BadLine { number: Int, message: Text }

// A script whose arrivals have been read, but whose chosen guests are still to be looked up.
data Draft { history: List<Arrival>, names: List<Text?>, choices: List<Choice> }

// Every line that has words brings arrivals, unless it chooses a guest.
spec fn has_arrivals(line: [u8]) -> Bool { words_in(line).size > 0 and not choices.is_choice(line) }

// Whether this line, without one full stop at its end, lists these arrivals and hides no others.
// The last has the name that the line gives, and the others have none.
spec fn is_line_of(line: [u8], listed: [Arrival], names: [Text?]) -> Bool {
  list = line.strip_suffix(".") else line
  arrival_lists.is_list_of(list, listed)
    and not naming.hides_instruction(list)
    and names.size == listed.size
    and naming.gives_name(list, names[names.size - 1])
    and every at in 0..names.size - 1 { names[at] is none }
}

// Whether these are each line's arrivals with their names, in the order written, and no others are
// written anywhere on a line, even in a name.
spec fn are_arrivals_of(history: [Arrival], names: [Text?], lines: [Text]) -> Bool {
  if names.size != history.size { return false }
  line = lines.last() else return history.size == 0
  above = lines[..lines.size - 1]
  if not has_arrivals(line) {
    return not naming.hides_instruction(line) and are_arrivals_of(history, names, above)
  }

  any start in 0..history.size {
    are_arrivals_of(history[..start], names[..start], above)
      and is_line_of(line, history[start..], names[start..])
  }
}

pub fn read(text: Str) -> Script {
  claim if succeeds {
    are_arrivals_of(result.history, result.names, cleaning.lines_of(text))
  }

  claim if succeeds {
    choices.are_choices_of(result.followed, result.history, cleaning.lines_of(text))
  }

  claim if succeeds {
    every followed in result.followed { hotel.is_staying(result.history, followed.guest) }
  }

  lines = cleaning.lines_of(text)

  // The arrivals come first, since a guest can be chosen above the line that brings them.
  draft = read_lines(lines)
  followed = choices.read(draft.history, draft.choices)
  Script { history: draft.history, names: draft.names, followed }
}

// Reads a stage of this script, which is 0 for the start or else the number of an arrival.
pub fn Script.read_stage(self, word: Str) -> Int {
  claim if succeeds { 0 <= result <= @history.size and spells(word, result) }

  if word == "0" { 0 } else { guests.read_arrival_number(@history, word) }
}

fn read_lines(lines: [Text]) -> Draft {
  claim if succeeds { are_arrivals_of(result.history, result.names, lines) }
  claim if succeeds { choices.are_all_in(result.choices, lines) }

  var history = List<Arrival>(), names = List<Text?>(), pending = List<Choice>()
  for at, line in lines {
    // The lines that are done have given their arrivals, in order.
    invariant are_arrivals_of(history, names, lines[..at])

    // Those of them that choose a guest are waiting.
    invariant choices.are_all_in(pending, lines[..at])

    if line.is_empty() { continue }
    {
      if choices.chooses_a_guest(line) {
        pending.push(Choice { line_number: at + 1, phrase: naming.read(line) })
      } else {
        (listed, new_names) = read_arrivals(line)
        proof one_more_line(history, names, listed, new_names, lines[..at + 1])
        history.append(listed)
        names.append(new_names)
      }
    } catch e {
      fail BadLine { number: at + 1, message: e.message }
    }
  }

  Draft { history, names, choices: pending }
}

// Returns a line's arrivals, and the name of each. Only the last can have one.
fn read_arrivals(line: Str) -> (List<Arrival>, List<Text?>) {
  claim if succeeds {
    words_in(line).size > 0 and is_line_of(line, result.0, result.1)
  }

  list = naming.read(line.trim_suffix("."))
  name = list.given_name()
  listed = arrival_lists.read(list)
  var names: List<Text?> = List.filled(listed.size - 1, none)
  names.push(name)
  (listed, names)
}

proof fn one_more_line(
  history: [Arrival],
  names: [Text?],
  listed: [Arrival],
  new_names: [Text?],
  lines: [Text],
) {
  require lines.size > 0, are_arrivals_of(history, names, lines[..lines.size - 1])
  require has_arrivals(lines[lines.size - 1]), is_line_of(lines[lines.size - 1], listed, new_names)
  claim are_arrivals_of(history + listed, names + new_names, lines)

  prove (history + listed)[history.size..] == listed
}
