import ./formula { positive }

table Doorway.sign(self) -> Str {
  :taken   => "#"
  :free    => "_"
  :skipped => "…"
}

fn seen(arrival: Arrival, first: Int) -> Text {
  doorways(arrival, positive(first), 10).map(doorway => "{doorway.sign()}").join("")
}

test "each distant door has its own room's guest, or nobody" {
  expect seen(:party(positive(5)), 13) == "##########"
  expect seen(:party(positive(16)), 13) == "____######"
  expect seen(:endless_buses, 13) == "_#_#_#_#_#"
  expect seen(:buses(positive(3)), 16) == "#___#___#_"
}

test "the doors skip a run of free rooms that would fill their nearer half" {
  expect seen(:party(positive(each(17, 1000))), 13) == "_…########"
  expect seen(:buses(positive(5)), 13) == "_…#_____#_"
  expect seen(:buses(positive(10).pow(30)), 13) == "_…#_______"
}
