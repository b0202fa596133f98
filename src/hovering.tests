fn card_change(can_be_hovered: Bool) -> Text {
  scene = Scene { number: 3, length: 2000, can_be_hovered }
  scene_group(scene, change_card(scene, "old", "new", 500, 800)).into_text()
}

test "each card ignores the pointer unless it's the only one that's seen" {
  expect card_change(true).contains("begin=\"scene3.begin+500ms\" dur=\"1500ms\"/>old<")
  expect card_change(true).contains("begin=\"scene3.begin+0ms\" dur=\"800ms\"/><animate ")
}

test "a scene whose cards don't ignore the pointer ignores it as a whole" {
  expect card_change(false).starts_with("<g display=\"none\" pointer-events=\"none\">")
  expect not card_change(false).contains("<set")
}
