// An address that ends in a number, such as "#7", always opens the same fair.

pub fn fair_number(address: Str) -> Int? {
  (_, after) = address.cut('#')
  after?.to_int()
}
