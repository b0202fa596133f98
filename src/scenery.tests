test "a fold counts the rooms that it hides, including both ends" {
  expect corridor_part(:fold(positive(13), positive(1012)), 100).text().contains(">1,000</tspan>")
}

test "a door's plate has every digit of a long number" {
  drawn = corridor_part(:door(positive(2).pow(40)), 96).text()
  expect drawn.contains(">1,099,511,</tspan>") and drawn.contains(">627,776</tspan>")
}

test "a name can't add markup" {
  expect person(0, "1", "<b>&").text().contains(">&lt;b&gt;&amp;</text>")
}

test "the original guests' color is theirs alone" {
  expect group_color(each(1..30)) != group_color(0)
}
