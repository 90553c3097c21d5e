import random
import ./circles
import ./helpers { signs_of }
import ./village { Wind }

test "a rival moves its sign to close a circle" {
  var board = Board(signs_of([(0, 1), (1, 4), (4, 8)]), 11, 15)
  move = take_turn(edit board, 4) else panic("it didn't move")
  expect move.taken_down?.neighbor == 8 and move.put_up?.neighbor == 0
  expect circles.find(board.signs) == [[0, 1, 4]]
  expect take_turn(edit board, 4) is none
}

test "a rival doesn't take down its last sign, even where that would pay" {
  var board = Board(signs_of([(0, 1), (1, 2), (2, 6), (6, 5), (5, 2)]), 11, 15)
  expect board.shares_if(0, :bare)[0] > board.shares[0] + least_gain
  _ = take_turn(edit board, 0)
  expect not village.exits_from(board.signs, 0).is_empty()
}

test "a rival reports just what it did and gained" (
  signs: Signs,
  wind: Wind,
  rival: Stall,
  tied: PathId,
) {
  var board = Board(signs, 11, wind)
  board.tie(tied, signs[tied])
  before = board
  if take_turn(edit board, rival) is some(move) {
    expect board.shares[rival] - before.shares[rival] == move.gain >= 50
    expect board.signs == signs_after(signs, move.taken_down, move.put_up)
  } else {
    expect board == before
  }
}

// Circles aren't certain, since in some villages no single move can close one.
test "left to themselves, the rivals form circles in most villages" {
  var rng = random.new(1), with_circles = 0
  for _ in 0..40 {
    var signs: Signs = [Way.bare; path_count]
    for edit way in signs {
      way = if rng.chance(0.5) { :onward } else { :back }
    }

    var board = Board(signs, 0, 15)
    for turn in 0..120 { _ = take_turn(edit board, turn % 12) }
    if not circles.find(board.signs).is_empty() { with_circles += 1 }
  }

  expect with_circles >= 34
}
