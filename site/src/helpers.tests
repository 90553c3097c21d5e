import ./drawing { Drawing }
import ./village { PathId, Signs, Stall, Way }

// The signpost between two stalls, and the way that it points when it leads `from` one `to` the
// other.
pub fn post_for(from: Stall, to: Stall) -> (PathId, Way) {
  for id in 0..village.path_count {
    for way in Way.all {
      if village.sign_on(id, way) == village.Sign { from, to } { return (id, way) }
    }
  }

  panic("no path joins those stalls")
}

// A village that has only these signs.
pub fn signs_of(pairs: [(Stall, Stall)]) -> Signs {
  var signs: Signs = [Way.bare; village.path_count]
  for (from, to) in pairs {
    (id, way) = post_for(from, to)
    signs[id] = way
  }

  signs
}

// Three stalls feed Coconut Shy, which feeds a circle of Tombola, Hot Pies and Fiddlers.
pub const farm_signs: List<(Stall, Stall)> = [
  (0, 4), (1, 4), (3, 4), (4, 8), (8, 10), (10, 11), (11, 8),
]

pub fn farm(player: Stall, are_rivals_resting: Bool = false) -> Drawing {
  Drawing { signs: signs_of(farm_signs), wind: 20, player, are_rivals_resting }
}

// A link cut short at each place, and with each character replaced by each other small letter or
// digit.
pub fn miscopies(link: Str) -> List<Text> {
  var found = List<Text>()
  for at in 0..link.size {
    if at > 0 { found.push(link[..at]) }
    for wrong in "abcdefghijklmnopqrstuvwxyz0123456789".bytes {
      if wrong != link[at] { found.push("{link[..at]}{Char(wrong)}{link[at + 1..]}") }
    }
  }

  found
}
