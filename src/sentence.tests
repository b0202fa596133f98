const long = "1,000,000,000,000,000,000,000,000,000,000"
const short = "[1,000…000: 31 digits]"

test "a long number is shortened on each side of a name, but not in it" {
  expect Sentence("{long} guests").then_name(long).then(" and {long}").text
    == "{short} guests ({long}) and {short}"
  expect Sentence.of_name(long).then(": guest {long}").text == "{long}: guest {short}"
}

test "a sentence knows whether it has a name" {
  expect Sentence("a bus").then_name(none) == Sentence("a bus") and not Sentence("a bus").has_name
  expect Sentence("a bus").then_name("The Choir").then(".").has_name
}
