const scene = Scene { number: 3, length: 2000 }

test "a value holds before its first key and after its last" {
  expect scene.fade([(500, 0.0), (1000, 1.0)])
    .text()
    .contains("values=\"0;0;1;1\" keyTimes=\"0;0.25;0.5;1\"")
}

test "what never changes isn't animated" {
  expect scene.slide([(500, 0.0), (1000, 0.0)]).text() == ""
}

const paused = Scene { number: 4, length: 3000, pause: 1000 }

test "a scene with a pause has its keys shared between its halves" {
  expect paused.runs([(0, 0.0), (500, 1.0), (2000, 1.0), (3000, 0.0)]) == [
    (Scene { number: 4, length: 1000 }, [(0, 0.0), (500, 1.0), (1000, 1.0)]),
    (Scene { number: 5, length: 2000 }, [(0, 1.0), (1000, 1.0), (2000, 0.0)]),
  ]
}

test "a change may start just as the pause ends" {
  expect paused.fade([(1000, 0.0), (2000, 1.0)]).text().contains("values=\"0;0;0;1;1\"")
}

expect paused.fade([]).text() == ""

test "a walk that comes after the pause isn't animated before it" {
  drawn = paused.travel([], 1500, 2000).text()
  expect drawn.count("<animateMotion") == 1 and drawn.contains("begin=\"scene5.begin\"")
  expect drawn.contains("keyPoints=\"0;0;0;1;1\" keyTimes=\"0;0;0.25;0.5;1\"")
}

test "a walk that ends before the pause stays at its end after it" {
  drawn = paused.travel([], 200, 800).text()
  expect drawn.count("<animateMotion") == 2 and drawn.contains("keyPoints=\"1;1;1\"")
}
