// All that a drawn fair opens with, and how that becomes a link of fourteen letters.
//
// 1. Numbering. The drawing is read as one number. From the greatest place to the least, that has
//    its wind, its stall, its switch, and a digit in base 3 for each post.
// 2. Sealing. The number is multiplied by a prime, the seal, so that a slip in copying shows.
// 3. Spelling. The product is written in base 19, least digit first, with a letter for each digit.
//
// The first links were handed out when the wind went only from 5% to 60%. So the winds are numbered
// in the order 5 to 100 and then 1 to 4, which leaves the old drawings their numbers. Those take up
// nearly every multiple of the seal that fits in a link. So the drawings in the newer winds use the
// same multiples over again, with a small mark added.
//
// None of this can ever change. A link has to keep its spelling, and a drawing has to keep its
// number, which seeds its fair's luck. That fixes each constant here, and also the order of the
// stalls, the paths and Way's cases in village.stet. drawing.tests has links that show a change.
import ./numerals { are_digits, value_of }
import ./village { Signs, Stall, Way, Wind, path_count, stall_count }

part miscopy

pub data Drawing { signs: Signs, wind: Wind, player: Stall, are_rivals_resting: Bool }

// ## Numbering

const lightest_old_wind = 5
const strongest_old_wind = 60
const wind_count = 100

// Each post can be set in three ways, so this is 3 to the 24th.
const sign_patterns = 282_429_536_481

// The 2 is for the switch.
const drawings_per_wind = stall_count * 2 * sign_patterns
const drawing_count = wind_count * drawings_per_wind

// No two drawings have the same number.
pub fn Drawing.number(self) -> Int {
  claim 0 <= result < drawing_count
  claim from_number(result) == self

  wind_order = (@wind - lightest_old_wind).floor_mod(wind_count)
  settings = (wind_order * stall_count + @player) * 2 + Int(@are_rivals_resting)
  settings * sign_patterns + pattern_of(@signs)
}

fn from_number(number: Int) -> Drawing? {
  require number >= 0

  settings = number / sign_patterns
  wind_order = settings / 2 / stall_count
  if wind_order >= wind_count { return none }
  Drawing {
    signs: signs_in(number % sign_patterns),
    wind: (wind_order + lightest_old_wind - 1) % wind_count + 1,
    player: settings / 2 % stall_count,
    are_rivals_resting: settings % 2 == 1,
  }
}

fn pattern_of(signs: Signs) -> Int {
  claim 0 <= result < sign_patterns and signs_in(result) == signs

  digits = signs.map(way => Int(way))
  proof numerals.fits(digits, 3)
  proof numerals.has_one_spelling(digits, numerals.write(value_of(digits, 3), 3, path_count), 3)
  numerals.read(digits, 3)
}

fn signs_in(pattern: Int) -> Signs {
  require pattern >= 0
  claim result.map(way => Int(way)) == numerals.write(pattern, 3, path_count)

  var signs: Signs = [Way.bare; path_count]
  for id, digit in numerals.write(pattern, 3, path_count) { signs[id] = Way.all[digit] }

  signs
}

// ## Sealing

// A sealed value is a multiple of the seal, or else a multiple plus the mark. A wrong letter, or
// two that are swapped, can't lead from either kind to either kind. Only some marks would do for
// that.
const seal = 2099
const mark = 21

// The drawings in the old winds have the lowest numbers, and get no mark.
const unmarked_count = (strongest_old_wind - lightest_old_wind + 1) * drawings_per_wind

// As many again can have the mark, which is more than the newer winds need.
const sealable_count = 2 * unmarked_count

fn sealed(number: Int) -> Int {
  require 0 <= number < sealable_count
  claim 0 <= result < base.power(link_size) and unsealed(result) == number

  if number < unmarked_count { number * seal } else { (number - unmarked_count) * seal + mark }
}

fn unsealed(value: Int) -> Int? {
  multiple = value / seal
  if multiple >= unmarked_count { return none }
  match value % seal {
    0 => multiple
    drawing.mark => unmarked_count + multiple
    else => none
  }
}

// ## Spelling

// With no digits, no slip can turn a link into a fair's number. With no vowels, a link spells no
// word, and it has no l to be taken for a 1.
const letters = "bcdfghjkmnpqrstvwxz"
const base = letters.size
const link_size = 14

// What follows the `#`.
pub fn Drawing.link(self) -> Text {
  claim result.size == link_size and result.bytes.all(letter => letters.has(letter))
  claim value_of(digits_in(result), base) == sealed(@number()) and is_sealed(digits_in(result))

  digits = numerals.write(sealed(@number()), base, link_size)
  var link = ""
  for digit in digits { link.push(letters[digit]) }

  prove digits_in(link) == digits
  link
}

pub fn from_link(link: Str) -> Drawing? {
  claim never panics except ["deep recursion"]
  claim if result is not none { is_sealed(digits_in(link)) }

  digits = digits_in(link)
  if digits.size != link_size or digits.has(-1) { return none }
  from_number(try unsealed(numerals.read(digits, base)))
}

// A character that isn't one of the letters gives -1.
fn digits_in(link: Str) -> List<Int> {
  link.bytes.map(letter => letters.bytes.find(letter) else -1)
}

spec fn is_sealed(digits: [Int]) -> Bool {
  left_over = value_of(digits, base) % seal
  digits.size == link_size and are_digits(digits, base) and (left_over == 0 or left_over == mark)
}

pub proof fn a_link_gives_its_drawing(drawing: Drawing) {
  claim from_link(drawing.link()) == drawing
}

pub proof fn a_link_suits_a_blackboard(drawing: Drawing) {
  claim drawing.link().size <= 20
  claim every letter in drawing.link().bytes { 'a' <= letter <= 'z' }
}
