import ./helpers { farm, miscopies }

type Digit = Int where 0 <= it <= 9

test "any run of digits names a fair, and its last digit matters" (digits: List<Digit>) {
  start = digits.map(digit => "{digit}").join("").repeat(each(1, 20))
  expect fair_number("/#{start}1") is not none
  expect fair_number("/#{start}1") != fair_number("/#{start}2")
  expect fair_number("/#x{start}1") is none and fair_number("/{start}1") is none
}

expect fair_number("/") is none and fair_number("/#") is none

test "a number that fits in an Int names the fair of that number" (number: Int) {
  expect fair_number("/#{number}") == number
}

expect opening_at("/#7") == :numbered(7) and opening_at("/#{farm(4).link()}") == :drawn(farm(4))
expect not is_refused(each("/", "/#", "/#7", "/#{farm(4).link()}"))
expect is_refused(each("/#hello", "/#7x", "/##7", "/#{farm(4).link()}b", "/#é"))

test "the farm's link is refused if it's cut short or has a character wrong" {
  copies = miscopies(farm(4, are_rivals_resting: each(false, true)).link())
  expect copies.size == 13 + 14 * 35
  for copied in copies {
    expect is_refused("/#{copied}") and opening_at("/#{copied}") is none
  }
}

expect with_opening("https://fair.test/a?b#hello", :numbered(7)) == "https://fair.test/a?b#7"

test "the address that's made for a fair opens that fair" (address: Text, opening: Opening) {
  expect opening_at(with_opening(address, opening)) == opening
}
