// Whole numbers in any base. The least digit comes first.

pub spec fn value_of(digits: [Int], base: Int) -> Int {
  if digits.is_empty() { 0 } else { digits[0] + base * value_of(digits[1..], base) }
}

pub spec fn are_digits(digits: [Int], base: Int) -> Bool {
  every digit in digits { 0 <= digit < base }
}

pub fn read(digits: [Int], base: Int) -> Int {
  proved require are_digits(digits, base) and value_of(digits, base) <= Int.max_value()
  claim result == value_of(digits, base) and result >= 0

  if digits.is_empty() { return 0 }
  digits[0] + base * read(digits[1..], base)
}

pub fn write(number: Int, base: Int, count: Size) -> List<Int> {
  require number >= 0 and base >= 2
  claim result.size == count and are_digits(result, base)
  claim if number < base.power(count) { value_of(result, base) == number }

  if count == 0 { return [] }
  var digits = write(number / base, base, count - 1)
  digits.insert(0, number % base)
  digits
}

pub proof fn fits(digits: [Int], base: Int) {
  require are_digits(digits, base)
  claim 0 <= value_of(digits, base) < base.power(digits.size)

  if not digits.is_empty() { fits(digits[1..], base) }
}

pub proof fn has_one_spelling(one: [Int], other: [Int], base: Int) {
  require are_digits(one, base) and are_digits(other, base) and one.size == other.size
  claim if value_of(one, base) == value_of(other, base) { one == other }

  if not one.is_empty() { has_one_spelling(one[1..], other[1..], base) }
}
