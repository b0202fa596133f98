import ./script

fn card_at(text: Str, stage: Int) -> Text {
  Html.join(cards(cast.stars(script.read(text)), stage)).xml()
}

test "a card lists the guest's rooms so far" {
  lesson = "5 guests\na bus\nfollow guest 1\nfollow arrival 2 seat 4"
  expect card_at(lesson, 1).contains(">1 → </tspan>6<") and card_at(lesson, 1).contains("not here")
  expect card_at(lesson, 2).contains(">1 → 6 → </tspan>12<")
}

test "a long list of rooms keeps the latest" {
  expect card_at("a bus\n".repeat(30), 30)
    .contains(">… → 134,217,728 → 268,435,456 → 536,870,912 → </tspan>1,073,741,824<")
}

test "a room that's too long for its card is there in full, for hovering" {
  drawn = card_at("follow guest 10^300", 0)
  expect drawn.contains(">301 digits<") and drawn.contains("<title>room 1{",000".repeat(100)}<")
}

test "a long script's summary keeps the original guests and the latest arrivals" {
  drawn = summary(script.read("a guest\n".repeat(9)).history).xml()
  expect drawn.contains("is in room n + 9") and drawn.contains("3 earlier arrivals")
  expect drawn.contains("arrival 4, guest g") and not drawn.contains("arrival 3, guest g")
}
