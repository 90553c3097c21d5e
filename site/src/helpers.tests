import ./village { PathId, Signs, Stall, Way }

// The signpost between two stalls, and the way that it points when it leads `from` one `to` the
// other.
pub fn post_for(from: Stall, to: Stall) -> (PathId, Way) {
  for id in 0..village.path_count {
    for way in Way.all {
      if village.sign_on(id, way) == village.Sign { from, to } { return (id, way) }
    }
  }

  panic("no path joins those stalls")
}

// A village that has only these signs.
pub fn signs_of(pairs: [(Stall, Stall)]) -> Signs {
  var signs: Signs = [Way.bare; village.path_count]
  for (from, to) in pairs {
    (id, way) = post_for(from, to)
    signs[id] = way
  }

  signs
}
