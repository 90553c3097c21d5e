// All that a drawn fair opens with, and the link that spells it.
import ./numerals { are_digits, value_of }
import ./village { Signs, Stall, Way, Wind, path_count, stall_count }

pub data Drawing { signs: Signs, wind: Wind, player: Stall, are_rivals_resting: Bool }

// With no digits, no slip can turn a link into a fair's number. With no vowels, a link spells no
// word, and it has no l to be taken for a 1.
const letters = "bcdfghjkmnpqrstvwxz"
const base = letters.size
const link_size = 14

// A link spells a multiple of this prime, or else a multiple plus the mark. A wrong letter, or two
// that are swapped, can't lead from either kind to either kind. Only some marks would do for that.
const seal = 2099
const mark = 21

// Links were handed out when the wind went from 5 to 60, and have to open the same fairs. So the
// winds are counted from 5 up to 100, and then from 1.
const first_wind = 5
const wind_count = 100

// Each post can be set in three ways, so this is 3 to the 24th.
const sign_patterns = 282_429_536_481

// The drawings in those first 56 winds use up the multiples that fit in a link. The rest start
// over, with the mark.
const unmarked_count = 56 * stall_count * 2 * sign_patterns

// No two drawings have the same number.
pub fn Drawing.number(self) -> Int {
  claim 0 <= result < 2 * unmarked_count
  claim from_number(result) == self

  wind_order = (@wind - first_wind).floor_mod(wind_count)
  settings = (wind_order * stall_count + @player) * 2 + Int(@are_rivals_resting)
  settings * sign_patterns + pattern_of(@signs)
}

fn from_number(number: Int) -> Drawing? {
  require number >= 0

  settings = number / sign_patterns
  wind_order = settings / 2 / stall_count
  if wind_order >= wind_count { return none }
  Drawing {
    signs: signs_in(number % sign_patterns),
    wind: (wind_order + first_wind - 1) % wind_count + 1,
    player: settings / 2 % stall_count,
    are_rivals_resting: settings % 2 == 1,
  }
}

fn pattern_of(signs: Signs) -> Int {
  claim 0 <= result < sign_patterns and signs_in(result) == signs

  digits = signs.map(way => Int(way))
  proof numerals.fits(digits, 3)
  proof numerals.has_one_spelling(digits, numerals.write(value_of(digits, 3), 3, path_count), 3)
  numerals.read(digits, 3)
}

fn signs_in(pattern: Int) -> Signs {
  require pattern >= 0
  claim result.map(way => Int(way)) == numerals.write(pattern, 3, path_count)

  var signs: Signs = [Way.bare; path_count]
  for id, digit in numerals.write(pattern, 3, path_count) { signs[id] = Way.all[digit] }

  signs
}

fn sealed(number: Int) -> Int {
  require 0 <= number < 2 * unmarked_count
  claim 0 <= result < base.power(link_size) and unsealed(result) == number

  if number < unmarked_count { number * seal } else { (number - unmarked_count) * seal + mark }
}

fn unsealed(value: Int) -> Int? {
  multiple = value / seal
  if multiple >= unmarked_count { return none }
  match value % seal {
    0 => multiple
    drawing.mark => unmarked_count + multiple
    else => none
  }
}

// What follows the `#`.
pub fn Drawing.link(self) -> Text {
  claim result.size == link_size and result.bytes.all(letter => letters.has(letter))
  claim value_of(digits_in(result), base) == sealed(@number()) and is_sealed(digits_in(result))

  digits = numerals.write(sealed(@number()), base, link_size)
  var link = ""
  for digit in digits { link.push(letters[digit]) }

  prove digits_in(link) == digits
  link
}

// A character that isn't one of the letters gives -1.
fn digits_in(link: Str) -> List<Int> {
  link.bytes.map(letter => letters.bytes.find(letter) else -1)
}

spec fn is_sealed(digits: [Int]) -> Bool {
  left_over = value_of(digits, base) % seal
  digits.size == link_size and are_digits(digits, base) and (left_over == 0 or left_over == mark)
}

pub fn from_link(link: Str) -> Drawing? {
  claim never panics except ["deep recursion"]
  claim if result is not none { is_sealed(digits_in(link)) }

  digits = digits_in(link)
  if digits.size != link_size or digits.has(-1) { return none }
  from_number(try unsealed(numerals.read(digits, base)))
}

pub proof fn a_link_gives_its_drawing(drawing: Drawing) {
  claim from_link(drawing.link()) == drawing
}

pub proof fn a_link_suits_a_blackboard(drawing: Drawing) {
  claim drawing.link().size <= 20
  claim every letter in drawing.link().bytes { 'a' <= letter <= 'z' }
}

// A copy that's cut short, or has one character wrong.
pub spec fn is_miscopied(link: [u8], copied: [u8]) -> Bool {
  (copied.size < link.size and copied.is_prefix_of(link))
    or (copied.size == link.size and any at in 0..link.size { differ_only_at(link, copied, at) })
}

spec fn differ_only_at<T: Equal>(one: [T], other: [T], at: Int) -> Bool {
  every k in 0..min(one.size, other.size) { (one[k] != other[k]) == (k == at) }
}

pub proof fn a_miscopied_link_is_unsound(drawing: Drawing, copied: Str) {
  claim if is_miscopied(drawing.link().bytes, copied.bytes) { from_link(copied) is none }

  link = drawing.link()
  if copied.size == link_size {
    prove every at in 0..link_size {
      if differ_only_at(link.bytes, copied.bytes, at) { from_link(copied) is none }
    } by {
      a_wrong_letter_is_caught(link, copied, at)
    }
  }
}

proof fn a_wrong_letter_is_caught(link: Str, copied: Str, at: Int) {
  require link.size == link_size and copied.size == link_size and 0 <= at < link_size
  require is_sealed(digits_in(link))
  claim if differ_only_at(link.bytes, copied.bytes, at) { not is_sealed(digits_in(copied)) }

  (one, other) = (digits_in(link), digits_in(copied))
  if differ_only_at(link.bytes, copied.bytes, at) and are_digits(other, base) {
    a_wrong_digit_breaks_the_seal(one, other, at)
  }
}

proof fn a_wrong_digit_breaks_the_seal(one: [Int], other: [Int], at: Int) {
  require 0 <= at < link_size and one.size == link_size and other.size == link_size
  require are_digits(one, base) and are_digits(other, base) and differ_only_at(one, other, at)
  claim not (is_sealed(one) and is_sealed(other))

  a_wrong_digit_adds_its_worth(one, other, at)
  no_slip_is_a_seal_or_a_mark(one[at] - other[at], at)
}

proof fn a_wrong_digit_adds_its_worth(one: [Int], other: [Int], at: Int) {
  require 0 <= at < one.size == other.size and differ_only_at(one, other, at)
  claim value_of(one, base) - value_of(other, base) == (one[at] - other[at]) * base.power(at)

  if at > 0 { a_wrong_digit_adds_its_worth(one[1..], other[1..], at - 1) }
}

proof fn no_slip_is_a_seal_or_a_mark(slip: Int, at: Int) {
  require slip != 0 and -base < slip < base and 0 <= at < link_size

  spec left_over = (slip * base.power(at)).floor_mod(seal)
  claim left_over != 0 and left_over != mark and left_over != seal - mark
}
