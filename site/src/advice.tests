import ./helpers { post_for, signs_of }

test "the hint closes a circle through the player's stall, and gains what it promised" {
  var board = Board(signs_of([(0, 1), (1, 4)]), 0, 15)
  choice = hint(board) else panic("no hint")
  expect (choice.id, choice.way) == post_for(4, 0)

  before = board.shares[0]
  board.tie(choice.id, choice.way)
  expect board.shares[0] == before + choice.gain
}

test "with every ribbon in use, a hint is only for a post that has one" {
  var board = Board(signs_of([(0, 1), (1, 4)]), 0, 15)
  for id in 19..24 { board.tie(id, :bare) }
  expect (hint(board)?.id else 19) >= 19
}

// In a wind of 20, each stall of a lone circle has five times what the wind brings it.
test "a share is split between the signs that lead in and the wind" {
  found = sources(Board(signs_of([(0, 1), (1, 4), (4, 0)]), 0, 20))
  expect found.map(source => source.from) == [some(4), none]
  expect found[0].tickets is 16_666 | 16_667 and found[1].tickets is 4166..=4168
}
