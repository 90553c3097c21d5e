type Digit = Int where 0 <= it <= 9

test "any run of digits names a fair, and its last digit matters" (digits: List<Digit>) {
  start = digits.map(digit => "{digit}").join("").repeat(each(1, 20))
  expect fair_number("/#{start}1") is not none
  expect fair_number("/#{start}1") != fair_number("/#{start}2")
  expect fair_number("/#x{start}1") is none and fair_number("/{start}1") is none
}

expect fair_number("/") is none and fair_number("/#") is none

test "a number that fits in an Int names the fair of that number" (number: Int) {
  expect fair_number("/#{number}") == number
}
