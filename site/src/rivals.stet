// How a rival chooses its move. This only proposes, and the board decides.
import ./board { Board, alters_only_its_own, is_lawful_turn }
import ./forecast
import ./village { PathId, Signs, Stall, Way, path_count }

// A rival doesn't bother to move for fewer tickets than this. It's far more than rounding could
// account for.
const least_gain = 50

// What a rival did. With both `taken_down` and `put_up`, it moved a sign to another path.
pub data Move { rival: Stall, taken_down: Post?, put_up: Post?, gain: Int }

// A post beside the rival's stall, and the neighbor at the other end of its path.
pub data Post { id: PathId, way: Way, neighbor: Stall }

// Makes the move that raises this rival's share most, if there's one that's worth making.
pub fn take_turn(edit board: Board, rival: Stall) -> Move? {
  claim is_lawful_turn(old board, board, rival)
  claim is_pass_or_one_move(old board, board, rival)

  // What's reported is what happened.
  claim match result {
    none => identical(board, old board)
    some(move) => move.rival == rival
      and move.gain == board.shares[rival] - (old board).shares[rival]
      and board.signs == signs_after((old board).signs, move.taken_down, move.put_up)
  }

  claim if result is some(move) { move.gain >= 50 }

  move = try best_move(board, rival)
  board.consider(rival, signs_after(board.signs, move.taken_down, move.put_up))
  move
}

// A move alters one sign, gains 50 tickets or more, and leaves the rival a sign.
pub spec fn is_pass_or_one_move(before: Board, after: Board, rival: Stall) -> Bool {
  identical(after, before)
    or (is_one_sign_apart(before.signs, after.signs)
      and after.shares[rival] - before.shares[rival] >= 50
      and not village.exits_from(after.signs, rival).is_empty())
}

// At most one sign has come down, and at most one has gone up.
spec fn is_one_sign_apart(was: Signs, now: Signs) -> Bool {
  opaque

  every one: PathId {
    every other in 0..one {
      if now[one] != was[one] and now[other] != was[other] {
        (now[one] == :bare) != (now[other] == :bare)
      }
    }
  }
}

// The board would allow this move, which has the right gain and leaves the rival a sign.
spec fn is_sound(board: Board, rival: Stall, move: Move) -> Bool {
  opaque

  signs = signs_after(board.signs, move.taken_down, move.put_up)
  move.rival == rival
    and alters_only_its_own(board, signs, rival)
    and is_one_sign_apart(board.signs, signs)
    and not village.exits_from(signs, rival).is_empty()
    and if forecast.shares(signs, board.wind) returns shares {
      move.gain == shares[rival] - board.shares[rival]
    }
}

fn best_move(board: Board, rival: Stall) -> Move? {
  claim if result is some(move) { is_sound(board, rival, move) and move.gain >= least_gain }

  posts = posts_open_to(board, rival)
  own = or_neither(posts.filter(post => board.signs[post.id] != :bare))
  bare = or_neither(posts.filter(post => board.signs[post.id] == :bare))

  var moves = List<Move>()
  for taken_down in own {
    invariant every move in moves { is_sound(board, rival, move) }

    for put_up in bare {
      invariant every move in moves { is_sound(board, rival, move) }

      signs = signs_after(board.signs, taken_down, put_up)

      // Becoming a dead end can pay a little, but a village of dead ends could never form circles.
      if village.exits_from(signs, rival).is_empty() { continue }
      shares = forecast.shares(signs, board.wind)
      move = Move { rival, taken_down, put_up, gain: shares[rival] - board.shares[rival] }
      prove alters_only_its_own(board, signs, rival)
      prove is_one_sign_apart(board.signs, signs)
      prove is_sound(board, rival, move)
      moves.push(move)
    }
  }

  moves.filter(move => move.gain >= least_gain).max_by(move => move.gain)
}

fn posts_open_to(board: Board, rival: Stall) -> List<Post> {
  claim every post in result {
    post.way != :bare and board.lets_alter(rival, post.id, post.way)
  }

  var posts = List<Post>()
  for id in 0..path_count {
    for way in Way.all {
      sign = village.sign_on(id, way) else continue
      if board.lets_alter(rival, id, way) { posts.push(Post { id, way, neighbor: sign.to }) }
    }
  }

  posts
}

fn or_neither(posts: [Post]) -> List<Post?> {
  claim every choice in result {
    if choice is some(post) { posts.has(post) }
  }

  var choices: List<Post?> = [none]
  for post in posts { choices.push(post) }

  choices
}

fn signs_after(take signs: Signs, taken_down: Post?, put_up: Post?) -> Signs {
  if taken_down is some(post) { signs[post.id] = :bare }
  if put_up is some(post) { signs[post.id] = post.way }
  signs
}
