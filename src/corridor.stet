// Which rooms the picture shows, which it folds away, and where each of them goes.
import ./formula { Positive, positive }

// The first rooms are always shown, so that each rule's pattern can be seen.
pub const near_rooms = 12

// Widths are in pixels. A wide door has space for a long number.
const narrow_door_width = 52
const wide_door_width = 96
const least_fold_width = 64
const most_fold_width = 150
const least_rest_width = 130

// `rest` is every room from this one on.
pub type Part = door(room: Positive) | fold(first: Positive, last: Positive) | rest(first: Positive)

pub fn Part.first_room(self) -> Positive {
  match self {
    :door(room) | :fold(room, _) | :rest(room) => room
  }
}

pub spec fn Part.holds(self, room: Int) -> Bool {
  match self {
    :door(number) => room == number.value()
    :fold(first, last) => first.value() <= room <= last.value()
    :rest(first) => first.value() <= room
  }
}

// Whether `next` starts with the room after this part's last.
spec fn Part.is_followed_by(self, next: Int) -> Bool {
  match self {
    :door(room) => next == room.value() + 1
    :fold(first, last) => first.value() < last.value() and next == last.value() + 1
    :rest(_) => false
  }
}

// Whether these parts run from room 1 on forever, with every room in exactly one of them.
pub spec fn is_whole(row: [Part]) -> Bool {
  row.size >= 1
    and row[0].first_room().value() == 1
    and row[row.size - 1] is :rest(_)
    and every at in 1..row.size { row[at - 1].is_followed_by(row[at].first_room().value()) }
}

pub spec fn has_door(row: [Part], room: Int) -> Bool {
  any part in row { part is :door(number) and number.value() == room }
}

spec fn is_wanted(chosen: [Positive], room: Int) -> Bool {
  1 <= room <= near_rooms or any number in chosen { number.value() == room }
}

// A door is for a wanted room, or for a single room between two of those.
spec fn Part.is_needed(self, chosen: [Positive]) -> Bool {
  :door(room) = self else return true
  is_wanted(chosen, room.value())
    or (is_wanted(chosen, room.value() - 1) and is_wanted(chosen, room.value() + 1))
}

// Divides the endless corridor into parts, with a door for each near room and each chosen one.
pub fn parts(chosen: [Positive]) -> List<Part> {
  claim is_whole(result)
  claim every room in chosen { has_door(result, room.value()) }
  claim every room in 1..=near_rooms { has_door(result, room) }

  // The other rooms are folded away.
  claim every part in result { part.is_needed(chosen) }

  var found: List<Part> = [:rest(positive(1))]
  shown = in_order(chosen)
  for at, room in shown {
    invariant is_whole(found)
    invariant found[found.size - 1].first_room().value()
      == if at == 0 { 1 } else { shown[at - 1].value() + 1 }
    invariant every earlier in 0..at { has_door(found, shown[earlier].value()) }

    // Each door is cut from the front of what's left.
    next = found[found.size - 1].first_room()
    if room.compare(next) < 0 { continue }
    _ = found.pop()
    if room.compare(next) > 0 {
      last: Positive = room.sub_int(1)
      found.push(if last.compare(next) == 0 { :door(next) } else { :fold(next, last) })
    }

    found.push(:door(room))
    found.push(:rest(room.add_int(1)))
  }

  found
}

// The near rooms and the chosen ones, from the lowest up.
fn in_order(chosen: [Positive]) -> List<Positive> {
  claim result.sorted((a, b) => a.value() < b.value())
  claim every room in result { is_wanted(chosen, room.value()) }
  claim every room in chosen { result.has(room) }
  claim every room in 1..=near_rooms {
    any shown in result { shown.value() == room }
  }

  var shown = List.filled_by(near_rooms, at => positive(at + 1))
  shown.extend(chosen)
  shown.sort_with((a, b) => a.compare(b) < 0)
  shown
}

proof fn parts_rise(row: [Part], earlier: Int, later: Int, room: Int) {
  require is_whole(row), 0 <= earlier < later < row.size, row[earlier].holds(room)
  decreases later
  claim room < row[later].first_room().value()

  if earlier + 1 < later { parts_rise(row, earlier, later - 1, room) }
}

// A room that has a door isn't also in a fold or the endless end, and has no second door.
pub proof fn no_room_is_in_two_parts(row: [Part], a: Int, b: Int, room: Int) {
  require is_whole(row), 0 <= a < b < row.size
  claim not (row[a].holds(room) and row[b].holds(room))

  if row[a].holds(room) { parts_rise(row, a, b, room) }
}

pub data Span { left: Int, width: Int }

pub fn Span.right(self) -> Int { @left + @width }
pub fn Span.middle(self) -> Int { @left + @width / 2 }

pub data Slot { part: Part, span: Span }

pub spec fn parts_of(slots: [Slot]) -> [Part] { slots.map(slot => slot.part) }

fn Part.least_width(self) -> Int {
  match self {
    :door(room) => if room.compare(positive(10_000)) < 0 {
      narrow_door_width
    } else {
      wide_door_width
    }
    :fold(_, _) => least_fold_width
    :rest(_) => least_rest_width
  }
}

pub fn least_width(row: [Part]) -> Int { row.sum(part => part.least_width()) }

// Sets the parts side by side. Spare space lets the folds open a little, and the rest takes what's
// left over.
pub fn lay_out(row: [Part], within: Span) -> List<Slot> {
  claim parts_of(result) == row

  spare = within.width - least_width(row)
  if spare < 0 { panic("the picture is made wide enough for every corridor") }

  folds = row.count(part => part is :fold(_, _))
  fold_width = min(least_fold_width + spare / (folds + 1), most_fold_width)
  var slots = List<Slot>(), left = within.left
  for part in row {
    width = match part {
      :door(_) => part.least_width()
      :fold(_, _) => fold_width
      :rest(_) => within.right() - left
    }

    slots.push(Slot { part, span: Span { left, width } })
    left += width
  }

  slots
}

// The position of the slot that holds this room.
pub fn find(slots: [Slot], room: Positive) -> Int {
  claim if is_whole(parts_of(slots)) {
    0 <= result < slots.size and slots[result].part.holds(room.value())
  }

  slots.partition_point(slot => slot.part.first_room().compare(room) <= 0) - 1
}

pub fn doors(slots: [Slot]) -> List<Positive> {
  claim every room: Positive { result.has(room) == parts_of(slots).has(:door(room)) }

  slots.filter_map(slot => if slot.part is :door(room) { room } else { none })
}

// `open` has every door that `folded` has, and more. Returns the span of each of its slots once
// it's been squeezed into `folded`.
pub fn squeezed(open: [Slot], folded: [Slot]) -> List<Span> {
  opened = stretched(folded, open)
  open.map(slot => {
    at = find(folded, slot.part.first_room())
    (wide, narrow) = (opened[at], folded[at].span)
    left = narrow.left + (slot.span.left - wide.left) * narrow.width / wide.width
    right = narrow.left + (slot.span.right() - wide.left) * narrow.width / wide.width
    Span { left, width: right - left }
  })
}

// The other way around: the span that the rooms in each of `folded`'s slots take up in `open`.
pub fn stretched(folded: [Slot], open: [Slot]) -> List<Span> {
  var edges = folded.map(slot => open[find(open, slot.part.first_room())].span.left)
  edges.push(open[open.size - 1].span.right())
  List.filled_by(folded.size, at => Span { left: edges[at], width: edges[at + 1] - edges[at] })
}
