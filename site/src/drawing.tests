import ./helpers { farm, miscopies }

// Links get handed out, so their spelling must never change. These were worked out separately.
expect farm(4).link() == "dqxxggfkvkcrfh"

expect from_link("bbbbbbbbbbbbbb")
  == Drawing { signs: [Way.bare; path_count], wind: 5, player: 0, are_rivals_resting: false }

expect from_link("zrhvdjmdfwqzxz")
  == Drawing { signs: [Way.back; path_count], wind: 60, player: 11, are_rivals_resting: true }

// This is a multiple of the seal, but its wind would be 61.
expect from_link("mnqvdjmdfwqzxz") is none

test "a link gives back its drawing, and no miscopy of it is sound" (drawing: Drawing) {
  expect from_link(drawing.link()) == drawing
  for copied in miscopies(drawing.link()) { expect from_link(copied) is none }
}

test "a link with two of its letters swapped isn't sound either" (drawing: Drawing) {
  link = drawing.link()
  for one in 0..link.size {
    for other in 0..one {
      var swapped = link.bytes.map(letter => letter)
      swapped.swap(one, other)
      expect link[one] == link[other] or from_link(swapped.utf8_lossy()) is none
    }
  }
}
