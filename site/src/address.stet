// An address that ends in a number, such as "#7", always opens the same fair.

// This many digits always fit in an Int. A number that doesn't fit goes by its last ones.
const kept_digits = 18

pub fn fair_number(address: Str) -> Int? {
  (_, some(number)) = address.cut('#') else return none
  if number.to_int() is some(whole) { return whole }
  if not number.bytes.all(byte => byte.is_digit()) { return none }
  number.bytes[max(number.size - kept_digits, 0)..].parse_digits(10)
}
