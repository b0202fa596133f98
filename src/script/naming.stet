// Reads and checks a name, which is what follows a line's first "as".
import ../guests { words_in }
import ../numbers { Mistake }
import ./arrival_lists

// It's `missing` if the "as" is the last word.
pub type Name = unnamed | missing | given(Text)

// A line's `text`, cut at its first "as". `words` are those before it, as `words_of` gives them.
pub type Phrase { pub readonly text: Str, pub readonly words: List<Text>, pub readonly name: Name }
  claim @words == words_before_as(@text) and is_after_as(@text, @name)

pub spec fn words_before_as(line: [u8]) -> [List<u8>] {
  words = words_in(line)
  words[..words.find_where(word => word == "as") else words.size]
}

spec fn is_after_as(line: [u8], name: Name) -> Bool {
  match name {
    :unnamed => gives_name(line, none)
    :missing => words_in(line).find_where(word => word == "as") == words_in(line).size - 1
    :given(text) => gives_name(line, text)
  }
}

// Whether this is what follows the line's first "as", with a space between each word and the next.
// A line with no "as" gives no name.
pub spec fn gives_name(line: [u8], name: Text?) -> Bool {
  at = words_in(line).find_where(word => word == "as") else return name is none
  words = line.word_list()[at + 1..]
  words.size > 0 and name is some(given) and given == words.join(" ")
}

// Whether these words are an arrival that a script accepts, or the start of a choice or a stage.
spec fn is_instruction(words: [[u8]]) -> Bool {
  match words {
    ["follow", "guest" | "arrival"] | ["follow", "original", "guest"] => true
    ["trace", "room"] | ["after", "arrival"] => true
    else => arrival_lists.is_arrival(words)
  }
}

spec fn has_instruction(words: [[u8]]) -> Bool {
  any start in 0..words.size {
    any end in start..=words.size { is_instruction(words[start..end]) }
  }
}

// Whether this is a comma or a full stop, other than one inside a number such as 1,000 or 2.5.
spec fn is_pause(text: [u8], at: Int) -> Bool {
  0 <= at < text.size
    and text[at] is ',' | '.'
    and not (0 < at < text.size - 1 and text[at - 1].is_digit() and text[at + 1].is_digit())
}

spec fn without_pauses(text: [u8]) -> List<u8> {
  range_list(0, text.size).map(at => if is_pause(text, at) { ' ' } else { text[at] })
}

// Whether there's an instruction after this line's first "as", where it would pass for a name.
pub spec fn hides_instruction(line: [u8]) -> Bool {
  at = words_in(line).find_where(word => word == "as") else return false
  has_instruction(words_in(without_pauses(line.word_list()[at + 1..].join(" "))))
}

// This is the only place that looks for the "as".
pub fn cut(text: Str) -> Phrase {
  claim result.text == text

  var words = guests.words_of(text)
  at = words.find_where(word => word == "as") else return Phrase { text, words, name: :unnamed }
  name: Name = if at == words.size - 1 {
    :missing
  } else {
    :given(text.words().list()[at + 1..].join(" "))
  }

  words.truncate(at)
  Phrase { text, words, name }
}

// Cuts a line at its "as", and checks its name, whether that's an arrival's or a guest's.
pub fn read(text: Str) -> Phrase {
  claim fails == hides_instruction(text)
  claim if succeeds { result.text == text }

  phrase = cut(text)
  if phrase.name is :given(name) { check(name) }
  phrase
}

// Fails if the name is missing. That's left until the words before the "as" are read, so that
// mistakes in choices are reported from the top down.
pub fn Phrase.given_name(self) -> Text? {
  claim if succeeds { gives_name(@text, result) }

  match @name {
    :unnamed => none
    :missing => fail Mistake { message: "expected a name after \"as\"" }
    :given(name) => name
  }
}

// A name is the rest of its line, so anything else that's written there would be lost in it.
fn check(name: Str) {
  claim fails == has_instruction(words_in(without_pauses(name)))

  words = guests.words_of(with_spaces_for_pauses(name))
  for start in 0..words.size {
    // No instruction starts at an earlier word.
    invariant every earlier in 0..start {
      every end in earlier..=words.size { not is_instruction(words[earlier..end]) }
    }

    // Every instruction has two or three words.
    for end in start + 2..min(start + 3, words.size) + 1 {
      invariant every shorter in start..end {
        if shorter <= words.size { not is_instruction(words[start..shorter]) }
      }

      if reads_as_instruction(words[start..end]) {
        fail Mistake {
          message: "a name can't have \"{words[start..end].join(" ")}\" in it, "
            + "so move those words or reword the name",
        }
      }
    }
  }
}

// Commas and full stops part words as spaces do, unless they're inside a number.
fn with_spaces_for_pauses(name: Str) -> Text {
  claim result == without_pauses(name)

  spaced: List<u8> = List.filled_by(name.size, at => {
    is_in_number = 0 < at < name.size - 1 and name[at - 1].is_digit() and name[at + 1].is_digit()
    if name[at] is ',' | '.' and not is_in_number { ' ' } else { name[at] }
  })

  spaced.into_text() else panic("only ASCII was replaced")
}

fn reads_as_instruction(words: [Text]) -> Bool {
  claim result == is_instruction(words)

  match words {
    ["follow", "guest" | "arrival"] | ["follow", "original", "guest"] => true
    ["trace", "room"] | ["after", "arrival"] => true
    else => {
      _ = arrival_lists.read_arrival(words) catch _ { return false }
      true
    }
  }
}
