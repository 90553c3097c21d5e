// Where the player's share comes from, and what they stand to gain at each signpost.
import ./board { Board }
import ./village { Amounts, PathId, Stall, Way, path_count }

pub data Choice { id: PathId, way: Way, gain: Int }

pub fn choices_at(board: Board, id: PathId) -> List<Choice> {
  now = board.shares[board.player]
  [Way.onward, Way.back, Way.bare].map(way => Choice {
    id,
    way,
    gain: board.shares_if(id, way)[board.player] - now,
  })
}

// What a row of a post's menu does.
pub type Deed = point(Way) | untie

// The rings that a deed would leave, or none if it would alter no sign.
pub fn preview(board: Board, id: PathId, deed: Deed) -> Amounts? {
  way = match deed {
    :point(chosen) => chosen
    :untie => try board.ribbons.get(id)
  }

  if way == board.signs[id] { none } else { board.shares_if(id, way) }
}

// A preview is just what doing the deed brings. One that's refused for want of a ribbon does
// nothing.
pub proof fn preview_comes_true(board: Board, id: PathId, deed: Deed) {
  require board.can_tie(id)

  spec after = having_done(board, id, deed)
  claim preview(board, id, deed)
    == if after.signs == board.signs { none } else { some(after.shares) }
}

fn having_done(take board: Board, id: PathId, deed: Deed) -> Board {
  match deed {
    :point(way) => board.tie(id, way)
    :untie => board.untie(id)
  }

  board
}

// The one change that would help most. It looks no further ahead, so a person can often do better.
pub fn hint(board: Board) -> Choice? {
  var choices = List<Choice>()
  for id in 0..path_count {
    if board.can_tie(id) { choices.extend(choices_at(board, id)) }
  }

  choices.filter(choice => choice.gain > 0).max_by(choice => choice.gain)
}

// `from` is none for the wind.
pub data Source { from: Stall?, tickets: Int }

// Splits the player's share by how the tickets arrive, largest first. The wind gets what rounding
// leaves over, and a stall that sends none is left out.
pub fn sources(board: Board) -> List<Source> {
  claim every source in result { source.from is none or source.tickets > 0 }
  claim if board.wind == 100 {
    result == [Source { from: none, tickets: board.shares[board.player] }]
  }

  var found = List<Source>()
  for from, exits in village.exits(board.signs) {
    if not exits.has(board.player) { continue }
    tickets = board.shares[from] * (100 - board.wind) / 100 / exits.size
    if tickets > 0 { found.push(Source { from, tickets }) }
  }

  by_signs = found.sum(source => source.tickets)
  found.push(Source { from: none, tickets: board.shares[board.player] - by_signs })
  found.sorted_by(source => -source.tickets)
}
