expect read("five") == positive(5)
expect read("twelve") == positive(12)
expect read("1200") == positive(1200)
expect read("1,200") == positive(1200)
expect exact(read("2^64")) == "18,446,744,073,709,551,616"
expect read("7^0") == positive(1)

test "what isn't a whole number is refused" {
  word = each("", "-1", "+1", "1.5", "1,5", ",100", "1e9", "2^", "^2", "2^2^2", "many", "٣")
  expect read(word) fails Mistake { .. }
}

test "zero is refused" {
  expect read(each("0", "000", "0^5")) fails Mistake { message: "numbers start from 1, not 0" }
}

test "a power that would fill the memory is refused" {
  word = each("10^1000001", "9^99999999999999999999999")
  expect read(word) fails Mistake { .. }
}

test "the largest powers that are allowed are read" {
  expect read("1^4,000,000") == positive(1)
  expect read("1^4,000,001") fails Mistake { .. }
  expect read("2^2000000").magnitude.bit_length() == 2_000_001
  expect read("2^2000001") fails Mistake { .. }
}

test "a comma is allowed only between the thousands" {
  at = each(0..=7)
  word = "1234567"[..at] + "," + "1234567"[at..]
  expect read(word) fails Mistake { .. }
  expect read("1,234,567^2") == positive(1_234_567 * 1_234_567)
}

test "a decimal fraction that starts with 0 isn't taken for a whole number" {
  expect read(each("0,500", "0,001", "00,100", "2^0,010")) fails Mistake { .. }
}

test "a number of thousands of digits is read back exactly" {
  number = positive(7).pow(each(1, 30, 9_000))
  expect read(exact(number)) == number
}

expect in_three_lines(read("7"), 2) == ["7"]
expect in_three_lines(read("2^40"), 2) == ["1,099,", "511,627,", "776"]
expect in_three_lines(read("2^59"), 2) == ["576,460,", "752,303,", "423,488"]
expect in_three_lines(read("2^60"), 2) == ["1,152…", "19 digits", "…846,976"]

expect abridge("bus 1,000, seat {exact(read("2^100"))} → 2n")
  == "bus 1,000, seat [1,267…376: 31 digits] → 2n"

// Digits are one long number only if their commas are between the thousands.
expect abridge("Class 1,2,3,4,5,6,7,8,9,10") == "Class 1,2,3,4,5,6,7,8,9,10"
