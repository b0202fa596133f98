fn far_parts(chosen: [Int]) -> Text {
  row = parts(chosen.map(room => positive(room)))
  row[near_rooms..]
    .map(part => match part {
      :door(room) => "{room}"
      :fold(first, last) => "({first}-{last})"
      :rest(first) => "({first}-)"
    })
    .join(" ")
}

expect far_parts([]) == "(13-)"
expect far_parts([3, 13]) == "13 (14-)"
expect far_parts([1000, 20, 1000, 21]) == "(13-19) 20 21 (22-999) 1000 (1001-)"

// A fold would be wider than the one door that it hid.
expect far_parts([14]) == "13 14 (15-)"

test "each chosen room has a door, and the slots fill the width" (numbers: List<u16>, spare: u16) {
  chosen = numbers.map(number => positive(Int(number) + 1))
  row = parts(chosen)
  within = Span { left: 30, width: least_width(row) + spare }
  slots = lay_out(row, within)
  for room in chosen { expect slots[find(slots, room)].part == :door(room) }

  var left = within.left
  for slot in slots {
    expect slot.span.left == left and slot.span.width >= slot.part.least_width()
    left = slot.span.right()
  }

  expect left == within.right()
}

test "a hidden room is found in its fold" {
  slots = lay_out(parts([positive(50)]), Span { left: 0, width: 1000 })
  expect slots[find(slots, positive(each(13, 49)))].part == :fold(positive(13), positive(49))
  expect slots[find(slots, positive(10).pow(each(2, 99)))].part == :rest(positive(51))
}

type NearbyRoom = Int where 1 <= it <= 30

test "folding hides only the extra doors, each inside its fold" (
  kept: List<NearbyRoom>,
  extra: List<NearbyRoom>,
) {
  within = Span { left: 30, width: 3000 }
  folded = lay_out(parts(kept.map(room => positive(room))), within)
  open = lay_out(parts((kept + extra).map(room => positive(room))), within)
  for at, span in squeezed(open, folded) {
    home = folded[find(folded, open[at].part.first_room())]
    expect home.span.left <= span.left <= span.right() <= home.span.right()
    if home.part is :door(_) { expect open[at].part == home.part and span == home.span }
  }

  expect stretched(folded, open).sum(span => span.width) == within.width
}
