// The proof that a miscopied link gives no drawing. A wrong letter alters the link's value by some
// step times the worth of its place, and no such slip leads from one sealed value to another.
part of drawing

// A copy that's cut short, or has one character wrong.
pub spec fn is_miscopied(link: [u8], copied: [u8]) -> Bool {
  (copied.size < link.size and copied.is_prefix_of(link))
    or (copied.size == link.size and any at in 0..link.size { differ_only_at(link, copied, at) })
}

spec fn differ_only_at<T: Equal>(one: [T], other: [T], at: Int) -> Bool {
  every k in 0..min(one.size, other.size) { (one[k] != other[k]) == (k == at) }
}

pub proof fn a_miscopied_link_is_unsound(drawing: Drawing, copied: Str) {
  claim if is_miscopied(drawing.link().bytes, copied.bytes) { from_link(copied) is none }

  link = drawing.link()
  if copied.size == link_size {
    prove every at in 0..link_size {
      if differ_only_at(link.bytes, copied.bytes, at) { from_link(copied) is none }
    } by {
      a_wrong_letter_is_caught(link, copied, at)
    }
  }
}

proof fn a_wrong_letter_is_caught(link: Str, copied: Str, at: Int) {
  require link.size == link_size and copied.size == link_size and 0 <= at < link_size
  require is_sealed(digits_in(link))
  claim if differ_only_at(link.bytes, copied.bytes, at) { not is_sealed(digits_in(copied)) }

  (one, other) = (digits_in(link), digits_in(copied))
  if differ_only_at(link.bytes, copied.bytes, at) and are_digits(other, base) {
    a_wrong_digit_breaks_the_seal(one, other, at)
  }
}

proof fn a_wrong_digit_breaks_the_seal(one: [Int], other: [Int], at: Int) {
  require 0 <= at < link_size and one.size == link_size and other.size == link_size
  require are_digits(one, base) and are_digits(other, base) and differ_only_at(one, other, at)
  claim not (is_sealed(one) and is_sealed(other))

  a_wrong_digit_adds_its_worth(one, other, at)
  no_slip_is_a_seal_or_a_mark(one[at] - other[at], at)
}

proof fn a_wrong_digit_adds_its_worth(one: [Int], other: [Int], at: Int) {
  require 0 <= at < one.size == other.size and differ_only_at(one, other, at)
  claim value_of(one, base) - value_of(other, base) == (one[at] - other[at]) * base.power(at)

  if at > 0 { a_wrong_digit_adds_its_worth(one[1..], other[1..], at - 1) }
}

proof fn no_slip_is_a_seal_or_a_mark(slip: Int, at: Int) {
  require slip != 0 and -base < slip < base and 0 <= at < link_size

  spec left_over = (slip * base.power(at)).floor_mod(seal)
  claim left_over != 0 and left_over != mark and left_over != seal - mark
}
