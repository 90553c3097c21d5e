// The village's stalls, the paths between them, and the signs on those paths.

pub const stall_count = 12
pub const path_count = 24
pub const ticket_count = 100_000

pub type Stall = Int where 0 <= it < stall_count
pub type PathId = Int where 0 <= it < path_count

// A number for each stall.
pub type Amounts = List<Size> where it.size == stall_count

// Out of every hundred tickets that leave a stall, this many blow away to a fresh start. There's
// always some wind, since without it the long-run shares could depend on where the tickets began.
pub type Wind = Int where 1 <= it <= 100

pub data Path { start: Stall, end: Stall }

// The stalls stand in four rows, and paths join each one to its neighbors:
//
//       0   1   2
//     3   4   5   6
//       7   8   9
//        10  11
const ends: [(Stall, Stall); path_count] = [
  (0, 1), (1, 2), (3, 4), (4, 5), (5, 6), (7, 8), (8, 9), (10, 11),
  (0, 3), (0, 4), (1, 4), (1, 5), (2, 5), (2, 6),
  (3, 7), (4, 7), (4, 8), (5, 8), (5, 9), (6, 9),
  (7, 10), (8, 10), (8, 11), (9, 11),
]

pub fn path(id: PathId) -> Path { Path { start: ends[id].0, end: ends[id].1 } }

// Each path has one signpost, so it runs one way at most. An `onward` sign leads from the path's
// start to its end.
pub type Way = bare | onward | back
pub type Signs = [Way; path_count]

// A sign belongs to the stall that it leads away from.
pub data Sign { from: Stall, to: Stall }

pub fn sign_on(id: PathId, way: Way) -> Sign? {
  Path { start, end } = path(id)
  match way {
    :bare => none
    :onward => Sign { from: start, to: end }
    :back => Sign { from: end, to: start }
  }
}

// The stalls that a stall's signs lead to.
pub fn exits_from(signs: Signs, stall: Stall) -> List<Stall> {
  claim every to: Stall {
    result.has(to) == any id: PathId { sign_on(id, signs[id]) == Sign { from: stall, to } }
  }

  var found = List<Stall>()
  for id in 0..path_count {
    if sign_on(id, signs[id]) is some(sign) and sign.from == stall { found.push(sign.to) }
  }

  found
}

// Every stall's exits, for code that looks them up many times.
pub type Exits = List<List<Stall>> where it.size == stall_count

pub fn exits(signs: Signs) -> Exits {
  List.filled_by(stall_count, stall => exits_from(signs, stall))
}

// In a gust, no ticket gets to read the signs.
pub fn open_exits(signs: Signs, gust: Stall?) -> Exits {
  var open = exits(signs)
  if gust is some(stall) { open[stall] = [] }
  open
}

pub fn with_way(take signs: Signs, id: PathId, way: Way) -> Signs {
  signs[id] = way
  signs
}
