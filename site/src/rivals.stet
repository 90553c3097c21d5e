// How a rival chooses its move. This only proposes, and the board decides.
import ./board { Board, is_lawful_turn }
import ./forecast
import ./village { PathId, Signs, Stall, Way, path_count }

// A rival doesn't bother to move for fewer tickets than this. It's far more than rounding could
// account for.
const least_gain = 50

// What a rival did. With both `taken_down` and `put_up`, it moved a sign to another path.
pub data Move { rival: Stall, taken_down: Post?, put_up: Post?, gain: Int }

// A post beside the rival's stall, and the neighbor at the other end of its path.
pub data Post { id: PathId, way: Way, neighbor: Stall }

// Makes the move that raises this rival's share most, if there's one that's worth making.
pub fn take_turn(edit board: Board, rival: Stall) -> Move? {
  claim is_lawful_turn(old board, board, rival)

  move = try best_move(board, rival)
  board.consider(rival, signs_after(board.signs, move.taken_down, move.put_up))
  move
}

fn best_move(board: Board, rival: Stall) -> Move? {
  posts = posts_open_to(board, rival)
  own = or_neither(posts.filter(post => board.signs[post.id] != :bare))
  bare = or_neither(posts.filter(post => board.signs[post.id] == :bare))

  var moves = List<Move>()
  for taken_down in own {
    for put_up in bare {
      signs = signs_after(board.signs, taken_down, put_up)

      // Becoming a dead end can pay a little, but a village of dead ends could never form circles.
      if village.exits_from(signs, rival).is_empty() { continue }
      shares = forecast.shares(signs, board.wind)
      moves.push(Move { rival, taken_down, put_up, gain: shares[rival] - board.shares[rival] })
    }
  }

  moves.filter(move => move.gain >= least_gain).max_by(move => move.gain)
}

fn posts_open_to(board: Board, rival: Stall) -> List<Post> {
  var posts = List<Post>()
  for id in 0..path_count {
    for way in Way.all {
      sign = village.sign_on(id, way) else continue
      if board.lets_alter(rival, id, way) { posts.push(Post { id, way, neighbor: sign.to }) }
    }
  }

  posts
}

fn or_neither(posts: [Post]) -> List<Post?> {
  var choices: List<Post?> = [none]
  for post in posts { choices.push(post) }

  choices
}

fn signs_after(take signs: Signs, taken_down: Post?, put_up: Post?) -> Signs {
  if taken_down is some(post) { signs[post.id] = :bare }
  if put_up is some(post) { signs[post.id] = post.way }
  signs
}
