fn formula(scale: Int, offset: Int) -> Formula {
  Formula { scale: positive(scale), offset: Integer.from_int(offset) }
}

test "a formula runs forward and backward" {
  expect formula(4, 20).forward(positive(3)) == positive(32)
  expect formula(4, 20).backward(positive(32)) == positive(3)
}

test "backward finds nobody for a room that the formula skips" {
  expect formula(4, 20).backward(positive(each(1, 16, 20, 23, 33))) is none
}

test "a shift and then a doubling make one formula" {
  expect formula(1, 5).then(formula(2, 0)) == formula(2, 10)
  expect stay().then(formula(2, -1)) == formula(2, -1)
}

test "no digit is lost from a huge number" {
  huge = positive(10).pow(500).add_int(7)
  expect formula(3, 1).backward(formula(3, 1).forward(huge)) is some(n) and n == huge
}
