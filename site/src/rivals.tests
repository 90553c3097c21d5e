import random
import ./circles
import ./helpers { signs_of }
import ./village { Wind }

test "a rival moves its sign to close a circle" {
  var board = Board(signs_of([(0, 1), (1, 4), (4, 8)]), 11, 15)
  move = take_turn(edit board, 4) else panic("it didn't move")
  expect move.taken_down?.neighbor == 8 and move.put_up?.neighbor == 0
  expect circles.find(board.signs) == [[0, 1, 4]]
  expect take_turn(edit board, 4) is none
}

test "a rival doesn't take down its last sign, even where that would pay" {
  var board = Board(signs_of([(0, 1), (1, 2), (2, 6), (6, 5), (5, 2)]), 11, 15)
  expect board.shares_if(0, :bare)[0] > board.shares[0] + least_gain
  _ = take_turn(edit board, 0)
  expect not village.exits_from(board.signs, 0).is_empty()
}

test "a rival reports just what it did and gained" (
  signs: Signs,
  wind: Wind,
  rival: Stall,
  tied: PathId,
) {
  var board = Board(signs, 11, wind)
  board.tie(tied, signs[tied])
  before = board
  if take_turn(edit board, rival) is some(move) {
    expect board.shares[rival] - before.shares[rival] == move.gain >= 50
    expect board.signs == signs_after(signs, move.taken_down, move.put_up)

    (was, now) = (village.exits_from(signs, rival), village.exits_from(board.signs, rival))
    expect move.taken_down?.neighbor == was.first_where(stall => not now.has(stall))
    expect move.put_up?.neighbor == now.first_where(stall => not was.has(stall))
  } else {
    expect board == before
  }
}

// The most that a rival could gain by adding, removing or moving one sign, straight from the rules.
fn best_gain(board: Board, rival: Stall) -> Int {
  var own = List<PathId>(), bare = List<(PathId, Way)>()
  for id, way in board.signs {
    path = village.path(id)
    if rival != path.start and rival != path.end { continue }
    outward = if rival == path.start { Way.onward } else { Way.back }
    if way == outward { own.push(id) }
    if way == :bare { bare.push((id, outward)) }
  }

  var tries = List<Signs>()
  for (id, way) in bare { tries.push(village.with_way(board.signs, id, way)) }
  for taken in own {
    without = village.with_way(board.signs, taken, :bare)
    if own.size > 1 { tries.push(without) }
    for (id, way) in bare { tries.push(village.with_way(without, id, way)) }
  }

  tries.retain(signs => board.ribbons.all((tied, _) => signs[tied] == board.signs[tied]))
  tries.map(signs => forecast.shares(signs, board.wind)[rival] - board.shares[rival]).max() else 0
}

test "each rival makes the best move that it has, if that's worth 50 tickets" (
  signs: Signs,
  wind: Wind,
  player: Stall,
  tied: PathId,
) {
  var board = Board(signs, player, wind)
  board.tie(tied, signs[tied])
  for rival in 0..12 {
    best = best_gain(board, rival)
    gain = take_turn(edit board, rival)?.gain
    if rival != player and best >= 50 { expect gain == best } else { expect gain is none }
  }
}

// Circles aren't certain, since in some villages no single move can close one.
test "left to themselves, the rivals form circles in most villages" {
  var rng = random.new(1), with_circles = 0
  for _ in 0..40 {
    var signs: Signs = [Way.bare; path_count]
    for edit way in signs {
      way = if rng.chance(0.5) { :onward } else { :back }
    }

    var board = Board(signs, 0, 15)
    for turn in 0..120 { _ = take_turn(edit board, turn % 12) }
    if not circles.find(board.signs).is_empty() { with_circles += 1 }
  }

  expect with_circles >= 34
}
