// Which rooms the picture shows, which it folds away, and where each of them goes.
import ./formula { Positive, positive }

// The first rooms are always shown, so that each rule's pattern can be seen.
pub const near_rooms = 12

// Widths are in pixels. A wide door has space for a long number.
const narrow_door_width = 52
const wide_door_width = 96
const least_fold_width = 64
const most_fold_width = 150
const least_rest_width = 130

// `rest` is every room from this one on.
pub type Part = door(room: Positive) | fold(first: Positive, last: Positive) | rest(first: Positive)

pub fn Part.first_room(self) -> Positive {
  match self {
    :door(room) | :fold(room, _) | :rest(room) => room
  }
}

// Whether `next` starts with the room after this part's last.
spec fn Part.is_followed_by(self, next: Int) -> Bool {
  match self {
    :door(room) => next == room.value() + 1
    :fold(first, last) => first.value() < last.value() and next == last.value() + 1
    :rest(_) => false
  }
}

// Divides the endless corridor into parts, with a door for each near room and each chosen one.
pub fn parts(chosen: [Positive]) -> List<Part> {
  // Every room is in exactly one part.
  claim result.size >= 1 and result[0].first_room().value() == 1
  claim every at in 1..result.size {
    result[at - 1].is_followed_by(result[at].first_room().value())
  }

  claim result[result.size - 1] is :rest(_)

  var shown = List.filled_by(near_rooms, at => positive(at + 1))
  shown.extend(chosen)
  shown.sort_with((a, b) => a.compare(b) < 0)

  var found: List<Part> = [:rest(positive(1))]
  for room in shown {
    // Each door is cut from the front of what's left.
    next = found[found.size - 1].first_room()
    if room.compare(next) < 0 { continue }
    _ = found.pop()
    if room.compare(next) > 0 {
      last: Positive = room.sub_int(1)
      found.push(if last.compare(next) == 0 { :door(next) } else { :fold(next, last) })
    }

    found.push(:door(room))
    found.push(:rest(room.add_int(1)))
  }

  found
}

pub data Span { left: Int, width: Int }

pub fn Span.right(self) -> Int { @left + @width }
pub fn Span.middle(self) -> Int { @left + @width / 2 }

pub data Slot { part: Part, span: Span }

fn Part.least_width(self) -> Int {
  match self {
    :door(room) => if room.compare(positive(10_000)) < 0 {
      narrow_door_width
    } else {
      wide_door_width
    }
    :fold(_, _) => least_fold_width
    :rest(_) => least_rest_width
  }
}

pub fn least_width(row: [Part]) -> Int { row.sum(part => part.least_width()) }

// Sets the parts side by side. Spare space lets the folds open a little, and the rest takes what's
// left over.
pub fn lay_out(row: [Part], within: Span) -> List<Slot> {
  spare = within.width - least_width(row)
  if spare < 0 { panic("the picture is made wide enough for every corridor") }

  folds = row.count(part => part is :fold(_, _))
  fold_width = min(least_fold_width + spare / (folds + 1), most_fold_width)
  var slots = List<Slot>(), left = within.left
  for part in row {
    width = match part {
      :door(_) => part.least_width()
      :fold(_, _) => fold_width
      :rest(_) => within.right() - left
    }

    slots.push(Slot { part, span: Span { left, width } })
    left += width
  }

  slots
}

// The position of the slot that holds this room.
pub fn find(slots: [Slot], room: Positive) -> Int {
  slots.partition_point(slot => slot.part.first_room().compare(room) <= 0) - 1
}

pub fn doors(slots: [Slot]) -> List<Positive> {
  slots.filter_map(slot => if slot.part is :door(room) { room } else { none })
}

// `open` has every door that `folded` has, and more. Returns the span of each of its slots once
// it's been squeezed into `folded`.
pub fn squeezed(open: [Slot], folded: [Slot]) -> List<Span> {
  opened = stretched(folded, open)
  open.map(slot => {
    at = find(folded, slot.part.first_room())
    (wide, narrow) = (opened[at], folded[at].span)
    left = narrow.left + (slot.span.left - wide.left) * narrow.width / wide.width
    right = narrow.left + (slot.span.right() - wide.left) * narrow.width / wide.width
    Span { left, width: right - left }
  })
}

// The other way around: the span that the rooms in each of `folded`'s slots take up in `open`.
pub fn stretched(folded: [Slot], open: [Slot]) -> List<Span> {
  var edges = folded.map(slot => open[find(open, slot.part.first_room())].span.left)
  edges.push(open[open.size - 1].span.right())
  List.filled_by(folded.size, at => Span { left: edges[at], width: edges[at + 1] - edges[at] })
}
