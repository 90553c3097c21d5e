// Ranks the stalls by their rings. Rounding can part equal shares by a ticket, so rings that close
// tie. Ties carry on: a stall that ties with any one of a group is in that group.
import ./board { Board }
import ./village { Amounts, Stall, stall_count }

must not panic

// Some size in between belongs to no ring, so no run of ties leads from the lower up to the higher.
spec fn is_clear_above(rings: Amounts, higher: Int, lower: Int) -> Bool {
  any size in lower + 1..higher { not rings.has(size) }
}

// 1 is first place. A group shares the best of its places.
pub fn place_of(rings: Amounts, stall: Stall) -> Int {
  claim result == 1 + rings.count(ring => is_clear_above(rings, ring, rings[stall]))
  claim terminates

  top = top_of_group(rings, rings[stall])
  1 + rings.count(ring => ring > top)
}

fn top_of_group(rings: Amounts, ring: Size) -> Int {
  claim result >= ring and rings.all(other => other - result != 1)
  claim every size in ring + 1..=result { rings.has(size) }

  var top: Int = ring
  while rings.any(other => other - top == 1) {
    decreases rings.count(other => other > top)

    top += 1
  }

  top
}

pub fn is_joint(rings: Amounts, stall: Stall) -> Bool {
  claim result == any other: Stall {
    other != stall and place_of(rings, other) == place_of(rings, stall)
  }

  place = place_of(rings, stall)
  for other in 0..stall_count {
    if other != stall and place_of(rings, other) == place { return true }
  }

  false
}

pub proof fn places_go_by_ring(rings: Amounts, one: Stall, other: Stall) {
  claim (place_of(rings, one) < place_of(rings, other))
    == is_clear_above(rings, rings[one], rings[other])
}

// A larger ring never has a worse place, and nor has one that's a ticket short.
pub proof fn rounding_never_decides_a_place(rings: Amounts, one: Stall, other: Stall) {
  claim if rings[one] >= rings[other] - 1 { place_of(rings, one) <= place_of(rings, other) }
}

pub proof fn all_are_joint_first_in_a_full_wind(board: Board, stall: Stall) {
  claim if board.wind == 100 {
    place_of(board.shares, stall) == 1 and is_joint(board.shares, stall)
  }
}
