// A line of the picture's text, just as it's shown. A plain Text has every digit, and a Sentence
// has its long numbers shortened, except for those in a name.
import ./numbers { abridge }
import ./wording

pub type Sentence { pub readonly text: Text, pub readonly has_name: Bool }

pub fn Sentence.new(words: Str) -> Sentence { Sentence { text: abridge(words), has_name: false } }

pub fn Sentence.of_name(name: Str) -> Sentence {
  Sentence { text: wording.shown_name(name), has_name: true }
}

pub fn Sentence.then(take self, words: Str) -> Sentence {
  Sentence { text: @text + abridge(words), has_name: @has_name }
}

// Adds the name in brackets, if there is one.
pub fn Sentence.then_name(take self, name: Text?) -> Sentence {
  Sentence { text: @text + wording.name_suffix(name), has_name: @has_name or name is not none }
}
