// An address that ends in a number, such as "#7", or in a drawing's link, always opens the same
// fair.
import ./drawing { Drawing }
import ./fair { Fair }

// This many digits always fit in an Int. A number that doesn't fit goes by its last ones.
const kept_digits = 18

// All that decides how a fair starts.
pub type Opening = numbered(Int) | drawn(Drawing)

pub fn Opening.fair(self) -> Fair {
  match self {
    :numbered(number) => Fair(number)
    :drawn(drawn) => Fair.drawn(drawn)
  }
}

pub fn opening_at(address: Str) -> Opening? {
  if fair_number(address) is some(number) { return :numbered(number) }
  :drawn(try drawing.from_link(try address.cut('#').1))
}

// The same address, but for a fair that opens like this.
pub fn with_opening(address: Str, opening: Opening) -> Text {
  claim opening_at(result) == opening

  ending = match opening {
    :numbered(number) => "{number}"
    :drawn(drawn) => drawn.link()
  }

  "{address.cut('#').0}#{ending}"
}

// It has text after its `#`, which opens no fair.
pub fn is_refused(address: Str) -> Bool {
  address.cut('#').1 is some(text) and not text.is_empty() and opening_at(address) is none
}

fn fair_number(address: Str) -> Int? {
  (_, some(number)) = address.cut('#') else return none
  if number.to_int() is some(whole) { return whole }
  if not number.bytes.all(byte => byte.is_digit()) { return none }
  number.bytes[max(number.size - kept_digits, 0)..].parse_digits(10)
}

pub proof fn a_miscopied_link_is_refused(drawn: Drawing, copied: Str) {
  claim if copied != "" and drawing.is_miscopied(drawn.link().bytes, copied.bytes) {
    is_refused("/#{copied}") and opening_at("/#{copied}") is none
  }

  proof drawing.a_miscopied_link_is_unsound(drawn, copied)
}
