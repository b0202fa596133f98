test "with nobody chosen, the guest from room 1 is followed" {
  expect stars(script.read("a bus")).map(found => found.caption(0).text) == ["A: original guest 1"]
}

test "a guest has no room until they arrive" {
  cast = stars(script.read("a bus\na bus\nfollow guest 3\ntrace room 10 as Augustina"))
  expect cast[1].caption(each(0, 1)).text == "Augustina: arrival 1, seat 3"
  expect cast[1].caption(2).text == "Augustina: arrival 1, seat 3, traced from room 10"
  expect tag_of(cast, cast[1].guest) == "Augus…"
  expect List.filled_by(3, stage => "{rooms_at(cast, stage)}") == ["[3]", "[6, 5]", "[12, 10]"]
}

test "a card gains an earlier traced room at its stage, and keeps it" {
  [traced] = stars(script.read("a guest, a bus, a bus, a bus\ntrace room 6 after arrival 2"))
    else panic("one guest is chosen")
  expect traced.caption(each(0, 1)).text == "A: original guest 2"
  expect traced.caption(each(2, 3, 4)).text
    == "A: original guest 2, traced from room 6 after arrival 2"
}

expect [0, 25, 26, 27, 702].map(position => letters(position)) == ["A", "Z", "AA", "AB", "AAA"]

test "two followed guests can be told apart by their tags" {
  lesson = each(
    "follow guest 10^6 as Student A\nfollow guest 10^7 as Student B",
    "follow guest 10^6 as B\nfollow guest 10^7",
    "follow guest 10^6 as \u{202e}Emmy\nfollow guest 10^7 as \u{202b}Emmy",
  )
  cast = stars(script.read(lesson))
  expect cast[0].tag != cast[1].tag
}

test "a guest whose tag is taken gets a free letter, and their card says which" {
  cast = stars(script.read("""
    follow guest 1
    follow guest 2 as Alexander
    follow guest 3 as Alexandra
    follow guest 4
    follow guest 5 as A
    """))
  expect cast.map(found => found.tag) == ["B", "Alexa…", "C", "D", "A"]
  expect cast.map(found => "{found.caption(0).text.cut(':').0}")
    == ["B", "Alexander", "C (Alexandra)", "D", "A"]
}
