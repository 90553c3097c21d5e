// The drawing board. Its tickets wander as a fair's do, but only the player alters a sign, and
// there's no raffle.
import random { Rng }
import extra/undo { History }
import ./board { Board }
import ./crowd { Crowd, Ticket, TicketId, is_due_move }
import ./drawing { Drawing }
import ./fair { Fair }
import ./village { PathId, Signs, Stall, Way, Wind, path_count }

// `are_rivals_resting` is only for the fair that will be opened. `steps` goes on from the fair that
// was set aside, so that the picture doesn't jump.
pub type Easel {
  pub readonly board: Board,
  pub gust: Stall? = none,
  pub are_rivals_resting: Bool,
  pub readonly crowd: Crowd,
  pub readonly steps: Size,
  history: History<Signs>,
  rng: Rng,
}
  claim @board.ribbons.size == 0
  // Each control alters only its own part of the drawing.
  claim every pub method except [point, clear_signs, undo] { @board.signs == (old @board).signs }
  claim every method except [set_wind] { @board.wind == (old @board).wind }
  claim every method except [choose] { @board.player == (old @board).player }
  claim every method except [step, tip_all] { identical(@crowd, old @crowd) }

pub fn Easel.new(fair: Fair) -> Easel {
  claim result.drawing() == Drawing {
    signs: fair.board.signs,
    wind: fair.board.wind,
    player: fair.board.player,
    are_rivals_resting: fair.are_rivals_resting,
  }

  Easel {
    board: with_signs(fair.board, fair.board.signs),
    are_rivals_resting: fair.are_rivals_resting,
    crowd: fair.crowd,
    steps: fair.steps,
    history: History<Signs>.new(max_steps: Size.largest()),
    rng: random.new(fair.steps),
  }
}

// The board is made afresh, so it has no ribbons, even if it's taken from a fair that has some.
fn with_signs(board: Board, signs: Signs) -> Board { Board(signs, board.player, board.wind) }

pub fn Easel.drawing(self) -> Drawing {
  Drawing {
    signs: @board.signs,
    wind: @board.wind,
    player: @board.player,
    are_rivals_resting: @are_rivals_resting,
  }
}

pub fn Easel.step(edit self) {
  claim every id: TicketId {
    is_due_move(
      (old @crowd).tickets[id],
      @crowd.tickets[id],
      @crowd.age_of(id),
      village.open_exits(@board.signs, @gust),
    )
  }

  claim if @board.wind == 100 { @crowd.are_all_leavers_blown() }

  @crowd.step(village.open_exits(@board.signs, @gust), @board.wind, edit @rng)
  @steps += 1
}

pub fn Easel.set_wind(edit self, wind: Wind) { @board.set_wind(wind) }

pub fn Easel.choose(edit self, stall: Stall) { @board.choose(stall) }

// No post is ever refused.
pub fn Easel.point(edit self, id: PathId, way: Way) {
  claim every post: PathId {
    @board.signs[post] == if post == id { way } else { (old @board).signs[post] }
  }

  @change_signs(village.with_way(@board.signs, id, way))
}

pub fn Easel.clear_signs(edit self) {
  claim every way in @board.signs { way == :bare }

  @change_signs([Way.bare; path_count])
}

fn Easel.change_signs(edit self, signs: Signs) {
  // A press that alters no sign leaves nothing to undo.
  claim if signs == (old @board).signs { identical(self, old self) }

  if signs == @board.signs { return }
  @history.record(@board.signs)
  @board = with_signs(@board, signs)
}

pub fn Easel.can_undo(self) -> Bool { @history.can_undo() }

pub fn Easel.undo(edit self) {
  var signs = copy @board.signs
  if @history.undo(edit signs) { @board = with_signs(@board, signs) }
}

pub fn Easel.tip_all(edit self) {
  claim @crowd.heaps[@board.player] == 100_000
  claim every ticket in @crowd.tickets {
    ticket == Ticket { stall: @board.player, bound_for: @board.player, is_blown: false }
  }

  @crowd.tip_all(@board.player)
}
