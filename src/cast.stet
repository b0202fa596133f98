// The guests that the picture follows, with their room at every stage.
import ./arrivals { Arrival }
import ./formula { Positive, positive }
import ./guests
import ./hotel { Guest }
import ./script { Followed, Script }
import ./sentence { Sentence }
import ./wording

// `tag` is short enough to float above the guest's head. `rooms` starts at their first stage.
pub data Star { guest: Guest, tag: Text, who: Sentence, rooms: List<Positive>, traced_at: Int? }

const max_tag_chars = 6

// Whether each star is a guest of this hotel, and has that guest's own rooms.
pub spec fn is_true_to(cast: [Star], history: [Arrival]) -> Bool {
  every member in cast {
    hotel.is_staying(history, member.guest)
      and hotel.is_journey(history, member.guest, member.rooms)
  }
}

// If the script chooses nobody, the picture follows the guest who starts in room 1.
pub fn stars(lesson: Script) -> List<Star> {
  claim is_true_to(result, lesson.history)
  claim every at, followed in lesson.followed {
    at < result.size and result[at].guest == followed.guest
  }

  // No two followed guests look alike.
  claim every at in 0..result.size {
    every earlier in 0..at { result[earlier].tag != result[at].tag }
  }

  if lesson.followed.is_empty() {
    first = Followed { guest: :original(positive(1)), name: none, traced_at: none }
    return [star(lesson, first, letters(0))]
  }

  var cast = List<Star>()
  for followed in lesson.followed {
    cast.push(star(lesson, followed, free_tag(lesson, followed, cast)))
  }

  cast
}

// A guest is tagged with their name if no earlier star has that tag. Otherwise they get the first
// letter, from their own place in the order on, that's nobody's tag or name.
fn free_tag(lesson: Script, followed: Followed, earlier: [Star]) -> Text {
  claim every other in earlier { other.tag != result }

  if followed.name is some(name) {
    tag = tag_for(name)
    if not earlier.any(other => other.tag == tag) { return tag }
  }

  var position: Int = earlier.size
  loop {
    tag = letters(position)
    is_a_name = lesson.followed.any(other => other.name == tag)
    if not is_a_name and not earlier.any(other => other.tag == tag) { return tag }
    position += 1
  }
}

fn star(lesson: Script, followed: Followed, tag: Str) -> Star {
  claim result.tag == tag
  claim result.guest == followed.guest and hotel.is_staying(lesson.history, result.guest)
  claim hotel.is_journey(lesson.history, result.guest, result.rooms)

  rooms = hotel.journey(lesson.history, followed.guest)
  who = title(followed.name else tag, tag)
    .then(": {guests.describe(lesson.history, followed.guest)}")
  Star { guest: followed.guest, tag, who, rooms, traced_at: followed.traced_at }
}

// A card calls a guest by their name, and by their tag too if that's something else.
fn title(name: Str, tag: Str) -> Sentence {
  if tag_for(name) == tag { Sentence.of_name(name) } else { Sentence(tag).then_name(name) }
}

// A to Z, then AA, AB and so on.
fn letters(position: Int) -> Text {
  last = "{Char(u8(Int('A') + position % 26))}"
  if position < 26 { last } else { letters(position / 26 - 1) + last }
}

fn tag_for(name: Str) -> Text {
  shown = wording.shown_name(name)
  if shown.char_count() <= max_tag_chars { return shown }
  shown.char_list()[..max_tag_chars - 1].map(char => "{char}").join("") + "…"
}

// The rooms that this guest has had, up to and including this stage.
pub fn Star.rooms_until(self, stage: Int) -> [Positive] {
  @rooms[..max(stage + 1 - @guest.first_stage(), 0)]
}

// The first line of this guest's card. A traced room waits until the stage at which they have it.
pub fn Star.caption(self, stage: Int) -> Sentence {
  traced_at = @traced_at else return @who
  if stage < traced_at { return @who }

  first = @guest.first_stage()
  room = wording.traced_room(@rooms[traced_at - first], traced_at, first + @rooms.size - 1)
  @who.then(", traced from {room}")
}

pub fn rooms_at(cast: [Star], stage: Int) -> List<Positive> {
  claim every member in cast {
    at = stage - member.guest.first_stage()
    if at >= 0 { at < member.rooms.size and result.has(member.rooms[at]) }
  }

  cast.flat_map(each_star => copy each_star.rooms_until(stage).last_items(1))
}

pub fn tag_of(cast: [Star], guest: Guest) -> Text? {
  (try cast.first_where(candidate => candidate.guest == guest)).tag
}
