// What the player stands to gain from each thing that they could do to a signpost.
import ./board { Board }
import ./village { PathId, Way, path_count }

pub data Choice { id: PathId, way: Way, gain: Int }

pub fn choices_at(board: Board, id: PathId) -> List<Choice> {
  now = board.shares[board.player]
  [Way.onward, Way.back, Way.bare].map(way => Choice {
    id,
    way,
    gain: board.shares_if(id, way)[board.player] - now,
  })
}

// The one change that would help most. It looks no further ahead, so a person can often do better.
pub fn hint(board: Board) -> Choice? {
  var choices = List<Choice>()
  for id in 0..path_count {
    if board.can_tie(id) { choices.extend(choices_at(board, id)) }
  }

  choices.filter(choice => choice.gain > 0).max_by(choice => choice.gain)
}
