// What all of the picture's scenes share: the arrivals, the followed guests and the frame.
import markup
import ./arrivals { Arrival }
import ./cast { Star }
import ./corridor { Part, Slot, Span }
import ./guests
import ./hotel { Guest }
import ./panels
import ./scenery
import ./script { Script }
import ./sentence { Sentence }

pub const margin = 30
const least_width = 1600
const least_height = 900

// Below the corridor, the street or the summary is on the left, and the cards are on the right.
pub const lower_top = 496
const cards_left = 880

pub type Film {
  pub readonly history: List<Arrival>,
  pub readonly names: List<Text?>,
  pub readonly stars: List<Star>,
  pub readonly width: Int,
  pub readonly height: Int,
}
  claim cast.is_true_to(@stars, @history)

// The frame grows if it needs to, so that every followed guest has a door and a card.
pub fn plan(lesson: Script) -> Film {
  claim result.history == lesson.history and result.names == lesson.names
  claim every followed in lesson.followed {
    any star in result.stars { star.guest == followed.guest }
  }

  stars = cast.stars(lesson)
  var width = least_width
  for stage in 0..=lesson.history.size {
    row = parts_for(stars, max(stage - 1, 0), stage)
    width = max(width, corridor.least_width(row) + 2 * margin)
  }

  height = max(least_height, lower_top + panels.cards_height(stars) + margin)
  Film { history: lesson.history, names: lesson.names, stars, width, height }
}

fn parts_for(stars: [Star], before: Int, after: Int) -> List<Part> {
  corridor.parts(cast.rooms_at(stars, before) + cast.rooms_at(stars, after))
}

// Whether each followed guest who has arrived by this stage has a door to their room then.
spec fn Film.shows_its_stars(self, row: [Part], stage: Int) -> Bool {
  every star in @stars {
    if star.guest.first_stage() <= stage {
      corridor.has_door(row, hotel.final_room(@history[..stage], star.guest))
    }
  }
}

// The corridor that has a door for each followed guest's room at both of these stages.
pub fn Film.slots(self, before: Int, after: Int) -> List<Slot> {
  require 0 <= before <= after <= @history.size
  claim corridor.is_whole(corridor.parts_of(result))
  claim every room in 1..=12 { corridor.has_door(corridor.parts_of(result), room) }
  claim @shows_its_stars(corridor.parts_of(result), before)
  claim @shows_its_stars(corridor.parts_of(result), after)

  within = Span { left: margin, width: @width - 2 * margin }
  corridor.lay_out(parts_for(@stars, before, after), within)
}

pub fn Film.person(self, guest: Guest) -> Html {
  scenery.person(guest.first_stage(), @badge(guest), cast.tag_of(@stars, guest))
}

// What a guest's coat says: their first room, their seat, or their bus and their seat.
// A number that's too long for a coat is left out.
fn Film.badge(self, guest: Guest) -> Text {
  written = match guest {
    :original(room) => "{room}"
    :newcomer(at, ticket) => {
      is_one_row = @history[at] is :party(_) or guests.is_one_bus(@history[at])
      if is_one_row { "{ticket.seat}" } else { "{ticket.bus}·{ticket.seat}" }
    }
  }

  if written.char_count() <= 4 { written } else { "…" }
}

// These words, and then the arrival that leads to this stage, with its name.
pub fn Film.about_arrival(self, stage: Int, start: Str) -> Sentence {
  require 1 <= stage <= @history.size

  described = guests.describe_arrival(@history[stage - 1])
  Sentence("{start} {described}").then_name(@names[stage - 1])
}

pub fn Film.heading(self, title: Sentence, subtitle: Sentence) -> Html {
  scenery.placed(margin, 0, panels.heading(title, subtitle, @width - 2 * margin))
}

// Where the lower half starts, so that it stays in the middle of a wide frame.
pub fn Film.lower_left(self) -> Int { margin + (@width - least_width) / 2 }

pub fn Film.cards_x(self) -> Int { @lower_left() + cards_left }

// The stars' cards, in the stars' order.
pub fn Film.cards(self, stage: Int) -> List<Html> {
  panels.cards(@stars, stage).map(card => scenery.placed(@cards_x(), lower_top, card))
}
