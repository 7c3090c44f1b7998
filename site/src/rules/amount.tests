test "a shift never makes or loses anything" (a: Amount, b: Amount, wanted: Transfer) {
  var from: Amount = a, to: Amount = b
  shift(edit from, edit to, wanted)
  expect from + to == a + b
}

test "a shift stops when the giver runs out, in either direction" {
  var from: Amount = 5, to: Amount = 2
  shift(edit from, edit to, 9)
  expect (from, to) == (0, 7)
  shift(edit from, edit to, -3)
  expect (from, to) == (3, 4)
  shift(edit from, edit to, -9)
  expect (from, to) == (7, 0)
}

expect amount(-3.0) == 0 and amount(2.6) == 3 and transfer(-2.6) == -3
