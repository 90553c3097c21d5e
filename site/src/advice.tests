import ./helpers { post_for, signs_of }
import ./village { Signs, Wind }

test "the hint closes a circle through the player's stall, and gains what it promised" {
  var board = Board(signs_of([(0, 1), (1, 4)]), 0, 15)
  choice = hint(board) else panic("no hint")
  expect (choice.id, choice.way) == post_for(4, 0)

  before = board.shares[0]
  board.tie(choice.id, choice.way)
  expect board.shares[0] == before + choice.gain
}

test "with every ribbon in use, a hint is only for a post that has one" {
  var board = Board(signs_of([(0, 1), (1, 4)]), 0, 15)
  for id in 19..24 { board.tie(id, :bare) }
  expect (hint(board)?.id else 19) >= 19
}

fn gain_from_tying(take board: Board, id: PathId, way: Way) -> Int {
  before = board.shares[board.player]
  board.tie(id, way)
  board.shares[board.player] - before
}

test "each menu says what tying would bring, and the hint is the best of them" (
  signs: Signs,
  wind: Wind,
  player: Stall,
  tied: List<PathId>,
) {
  var board = Board(signs, player, wind), best = 0
  for id in tied { board.tie(id, :onward) }

  for id in 0..path_count {
    for way in Way.all {
      gain = gain_from_tying(board, id, way)
      best = max(best, gain)
      if board.can_tie(id) { expect choices_at(board, id).has(Choice { id, way, gain }) }
    }
  }

  hinted = hint(board)
  expect (hinted is none) == (best == 0)
  if hinted is some(choice) {
    expect choice.gain == gain_from_tying(board, choice.id, choice.way) == best
  }
}

// In a wind of 20, each stall of a lone circle has five times what the wind brings it.
test "a share is split between the signs that lead in and the wind" {
  found = sources(Board(signs_of([(0, 1), (1, 4), (4, 0)]), 0, 20))
  expect found.map(source => source.from) == [some(4), none]
  expect found[0].tickets is 16_666 | 16_667 and found[1].tickets is 4166..=4168
}

// The wind's part is only what's left over, so it's right only if all the other parts are. Each of
// those, six at most, can be out by under two tickets.
test "the wind's part is a twelfth of all that blows away" (
  signs: Signs,
  wind: Wind,
  player: Stall,
) {
  board = Board(signs, player, wind)
  var blown = 0.0
  for stall, exits in village.exits(signs) {
    blown += F64(board.shares[stall]) * if exits.is_empty() { 1.0 } else { F64(wind) / 100.0 }
  }

  found = sources(board)
  by_wind = found.first_where(source => source.from is none) else panic("no wind")
  expect (F64(by_wind.tickets) - blown / 12.0).abs() < 14.0
  expect found.sum(source => source.tickets) == board.shares[player]
}

test "in a wind of 100 there's no hint, and the wind is the only source" (
  signs: Signs,
  player: Stall,
) {
  board = Board(signs, player, 100)
  expect hint(board) is none
  expect sources(board) == [Source { from: none, tickets: board.shares[player] }]
}

test "in any other wind, every stall that points to the player's is a source" (
  signs: Signs,
  player: Stall,
) {
  pointing = village.exits(signs).count(exits => exits.has(player))
  found = sources(Board(signs, player, each(1, 15, 99)))
  expect found.size == pointing + 1 and found.all(source => source.tickets > 0)
}
