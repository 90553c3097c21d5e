import ./helpers { post_for, signs_of }

// Stall 4 could close a circle with 0 and 1, but its sign leads away to 8.
fn open_circle(player: Stall) -> Board { Board(signs_of([(0, 1), (1, 4), (4, 8)]), player, 15) }

fn closed_circle() -> Signs { signs_of([(0, 1), (1, 4), (4, 0)]) }

test "the player can hold five posts, and a sixth only after untying one" {
  var board = Board(signs_of([]), 0, 15)
  for id in 0..6 { board.tie(id, :onward) }
  expect board.signs.count(way => way == :onward) == 5 and board.signs[5] == :bare

  board.untie(2)
  board.tie(5, :back)
  expect board.signs[2] == :bare and board.signs[5] == :back
}

test "untying puts back the sign that was there before the ribbon, however often it was turned" {
  var board = open_circle(11)
  (id, _) = post_for(0, 1)
  board.tie(id, :back)
  board.tie(id, :bare)
  board.untie(id)
  expect board == open_circle(11)
}

test "each ribbon remembers its own post, through a change of wind and of stall" {
  var board = open_circle(11)
  ((first, _), (second, _)) = (post_for(0, 1), post_for(4, 5))
  board.tie(first, :back)
  board.tie(second, :back)
  board.set_wind(40)
  board.choose(3)
  expect board.ribbons.size == 2 and board.signs == signs_of([(1, 0), (1, 4), (4, 8), (5, 4)])

  board.untie(first)
  expect board.signs == signs_of([(0, 1), (1, 4), (4, 8), (5, 4)])

  // The second time, there's no ribbon to untie.
  for _ in 0..2 {
    board.untie(second)
    expect board == Board(open_circle(11).signs, 3, 40)
  }
}

test "a rival closes a circle, but won't open it again" {
  var board = open_circle(11)
  board.consider(4, closed_circle())
  expect board.signs == closed_circle()

  board.consider(4, open_circle(11).signs)
  expect board.signs == closed_circle()
}

test "a ribbon stops both a rival and the warden" {
  var board = open_circle(11)
  (id, way) = post_for(4, 8)
  board.tie(id, way)
  board.consider(4, closed_circle())
  board.repaint(id, :bare)
  expect board.signs == open_circle(11).signs
}

test "a rival can't put up another stall's sign, however well it would pay" {
  var board = open_circle(11)
  board.consider(4, signs_of([(0, 1), (1, 4), (4, 8), (3, 4)]))
  expect board == open_circle(11)
}

test "a rival can't take down another stall's sign, and nobody moves for the player" {
  var board = Board(signs_of([(0, 1), (1, 4), (1, 2)]), 1, 15)
  before = board
  proposal = signs_of([(0, 1), (1, 4)])
  expect forecast.shares(proposal, 15)[4] > board.shares[4]
  board.consider(4, proposal)
  expect board == before

  board = open_circle(4)
  board.consider(4, closed_circle())
  expect board == open_circle(4)
}
