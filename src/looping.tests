test "the scenes play in a loop, and only the last shows without animation" {
  blank: Html = ""
  played = play(List.filled_by(3, number => (Scene { number, length: 1000 }, blank)))
  expect played[0].text().contains("begin=\"0s;scene2.end\"")
  expect played[2].text().contains("begin=\"scene1.end\"")
  expect played.map(group => group.text().starts_with("<g display=\"none\">"))
    == [true, true, false]
}
