import ./helpers { farm, miscopies }

// Links get handed out, so their spelling must never change. These were worked out separately.
expect farm(4).link() == "dqxxggfkvkcrfh"

expect from_link("bbbbbbbbbbbbbb")
  == Drawing { signs: [Way.bare; path_count], wind: 5, player: 0, are_rivals_resting: false }

expect from_link("zrhvdjmdfwqzxz")
  == Drawing { signs: [Way.back; path_count], wind: 60, player: 11, are_rivals_resting: true }

// A fair's luck comes from its drawing's number, so that must never change either.
expect farm(4).number() == 104_007_335_025_078

fn link_in(wind: Wind) -> Text { Drawing { ..farm(4), wind }.link() }

test link_in {
  1   => "srwgnvzqmcnjrs"
  4   => "mkgwvwwxwvwqrt"
  61  => "pbfznwrvqqbgdb"
  100 => "dmtsbvjwhnjxhs"
}

expect from_link("dwwktbwwkvzvwt")
  == Drawing { signs: [Way.back; path_count], wind: 4, player: 11, are_rivals_resting: true }

// These come just after the last link without the mark, and the last with it.
expect from_link(each("mnqvdjmdfwqzxz", "qrfmtbwwkvzvwt")) is none

test "the farm's link gives it back in every wind" {
  for wind in 1..=100 {
    expect from_link(link_in(wind)) == Drawing { ..farm(4), wind }
  }
}

test "a link gives back its drawing, and no miscopy of it is sound" (drawing: Drawing) {
  expect from_link(drawing.link()) == drawing
  for copied in miscopies(drawing.link()) { expect from_link(copied) is none }
}

test "a link with two of its letters swapped isn't sound either" (drawing: Drawing) {
  link = drawing.link()
  for one in 0..link.size {
    for other in 0..one {
      var swapped = link.bytes.map(letter => letter)
      swapped.swap(one, other)
      expect link[one] == link[other] or from_link(swapped.utf8_lossy()) is none
    }
  }
}

// Whatever the link, a wrong letter adds a step times its place's worth, and a swap also takes that
// step from another place.
test "no wrong letter or swap makes up a whole seal, or the difference that the mark makes" {
  worths = List.filled_by(link_size, place => base.pow(place) % seal)
  for step in 1 - base..base {
    for place, worth in worths {
      for other in [0] + worths[..place] {
        expect step == 0 or not [0, mark].has((step * (worth - other)).floor_mod(seal))
      }
    }
  }
}
